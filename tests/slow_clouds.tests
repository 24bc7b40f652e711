// Slow movers that go behind a cloud, where a trail is least sure of the way.

import math { tau }
import random
import ../core/ledger { Track }
import ../core/motion { Detection, Point, fit }
import ./answers { ends_of, frames_of }
import ./judge { Exposure, link_both_kinds }
import ./scenes { as_pair, asteroid, cloud_over, moved, night_of, only_if, with_noise }

fn spans(track: Track, first: Int, last: Int) -> Bool {
  ends_of(track).0 <= first and ends_of(track).1 >= last
}

test "a mover that comes out of a long cloud 2.4 pixels from its prediction is one track" {
  var night = night_of(350, f => [(0.2 * f + 0.4 * (7.0 * f).sin(), 0.0)])
  cloud_over(edit night, 20, 319)
  [track] = link_both_kinds(night) else panic("expected one track")
  expect track.kind is :slow and spans(track, 19, 320)
}

test "a short, noisy pass is seldom lost across a long cloud" {
  set_time_limit(120s)
  var lost = 0
  for seed in 0..1000 {
    var rng = random.new(seed)
    var night = night_of(368, f => with_noise([(0.15 * f, 0.0)], edit rng))
    cloud_over(edit night, 26, 325)
    if link_both_kinds(night).is_empty() { lost += 1 }
  }

  expect lost <= 10
}

// A steady mover. Its step is per frame, and it's at `place` in the first frame after the cloud.
type Mover { place: Point = Point { x: 0.0, y: 0.0 }, step: F64, heading: F64 }

// The first and last frames of a cloud, and the length of its night.
type Cloud { first: Int, last: Int, frame_count: Int }

fn Mover.point_at(self, f: F64, cloud: Cloud) -> Point {
  moved(@place, @heading, @step * (f - F64(cloud.last + 1)))
}

fn Mover.at(self, f: F64, cloud: Cloud) -> (F64, F64) { as_pair(@point_at(f, cloud)) }

fn any_mover(edit rng: random.Rng) -> Mover {
  Mover { step: 0.06 * 10.0.pow(rng.float()), heading: tau * rng.float() }
}

// The mover goes so far in clear frames before it, and so far after it.
fn any_cloud(mover: Mover, before: F64, after: F64, edit rng: random.Rng) -> Cloud {
  frames = [before, after].map(way => 2 + (way / mover.step).to_int_clamped(0, 1000))
  last = frames[0] + rng.between(3, 300)
  Cloud { first: frames[0], last, frame_count: last + 1 + frames[1] }
}

fn Cloud.night(self, places: fn(F64) -> List<(F64, F64)>) -> List<Exposure> {
  var night = night_of(@frame_count, places)
  cloud_over(edit night, @first, @last)
  night
}

// Returns how far the first points of some frames are from predicting that of another.
fn prediction_error(night: [Exposure], first: Int, last: Int, other: Int) -> F64 {
  seen = List.filled_by(last + 1 - first, at => {
    Exposure { time, points, .. } = night[first + at]
    Detection { frame: first + at, index: 0, time, position: points[0] }
  })

  fit(seen).position_at(night[other].time).distance_to(night[other].points[0])
}

test "a noisy pass is one track across a cloud, if each side points near the other" {
  set_time_limit(120s)
  var off_course = 0
  for seed in 0..400 {
    var rng = random.new(seed)
    mover = any_mover(edit rng)
    before = 3.0 + 4.0 * rng.float()
    cloud = any_cloud(mover, before, after: 11.0 - before, edit rng)
    night = cloud.night(f => with_noise([mover.at(f, cloud)], edit rng))
    error = max(
      prediction_error(night, 0, cloud.first - 1, cloud.last + 1),
      prediction_error(night, cloud.last + 1, night.size - 1, cloud.first - 1),
    )

    tracks = link_both_kinds(night)
    if error > 6.0 or tracks.any(track => track.kind is :ordinary) { continue }
    expect tracks.map(track => spans(track, cloud.first, cloud.last)) == [true]
    if error > 2.0 { off_course += 1 }
  }

  expect off_course > 80
}

test "a speck in the first frame after a cloud, which misses the mover, costs it nothing" {
  end = each(199, 339)
  var night = night_of(end + 1, f => if f == 140.0 { [(14.0, 3.0)] } else { asteroid(f) })
  cloud_over(edit night, 40, 139)
  [track] = link_both_kinds(night) else panic("expected one track")
  expect track.kind is :slow and spans(track, 15, end - 15) and not frames_of(track).has(140)
  expect (track.motion.vx - 0.01).abs() < 1e-12 and track.motion.vy == 0.0
}

// Returns the frames that miss a mover: fewer than `star_wait` in a row, from the cloud's end.
fn Cloud.any_misses(self, edit rng: random.Rng) -> List<F64> {
  count = min(if rng.chance(0.7) { 1 } else { rng.below(10) }, (@frame_count - @last) / 3)
  List.filled_by(count, at => F64(@last + 1 + at))
}

// Returns a speck's frame and place, on one side of the cloud and near where a mover is then.
fn Cloud.any_speck(self, mover: Mover, edit rng: random.Rng) -> (F64, (F64, F64)) {
  f = F64(if rng.chance(0.8) { @last + 1 } else { @first - 1 })
  distance = 9.0 * rng.float().powi(2)
  (f, as_pair(moved(mover.point_at(f, self), tau * rng.float(), distance)))
}

test "whatever is missed or stray beside a cloud, a pass is one track with its own motion" {
  set_time_limit(120s)
  for seed in 0..1000 {
    var rng = random.new(seed)
    mover = any_mover(edit rng)
    cloud = any_cloud(mover, 2.0 + 6.0 * rng.float(), 7.0, edit rng)
    missed = cloud.any_misses(edit rng)
    (when, speck) = cloud.any_speck(mover, edit rng)
    tracks = link_both_kinds(cloud.night(f => {
      only_if(not missed.has(f) and f != when, [mover.at(f, cloud)]) + only_if(f == when, [speck])
    }))

    if tracks.any(track => track.kind is :ordinary) { continue }
    expect tracks.map(track => spans(track, cloud.first, cloud.last)) == [true]
    expect (10.0 * tracks[0].motion.speed() / mover.step - 1.0).abs() < 0.01
  }
}

// Counts a track's points that are nearer to y = 0 than to y = 6.
fn low_count(track: Track) -> Int { track.detections.count(seen => seen.position.y < 3.0) }

test "two movers keep their own points, though one is missed just after a cloud" {
  missed = each(0.0, 6.0)
  var night = night_of(180, f => {
    [(0.5 * f, 0.0), (0.5 * f, 6.0)].filter(((_, y)) => f != 120.0 or y != missed)
  })

  cloud_over(edit night, 20, 119)
  tracks = link_both_kinds(night)
  expect tracks.map(low_count).sorted() == [0, 20]
  for track in tracks {
    expect track.kind is :slow and spans(track, 19, 121)
    expect (track.motion.vx - 0.05).abs() < 1e-12 and track.motion.vy.abs() < 1e-12
  }
}

test "two noisy movers 6 pixels apart seldom change places in a cloud" {
  set_time_limit(120s)
  var mixed = 0
  for seed in 0..1000 {
    var rng = random.new(seed)
    var night = night_of(180, f => {
      with_noise([(0.5 * f, 0.0), (0.5 * f, 6.0)].filter(_ => rng.chance(0.8)), edit rng)
    })

    cloud_over(edit night, 20, 119)
    if link_both_kinds(night).any(track => 3 <= low_count(track) <= track.detections.size - 3) {
      mixed += 1
    }
  }

  expect mixed <= 30
}

fn Mover.made(self, seen: Detection, cloud: Cloud) -> Bool {
  @point_at(F64(seen.frame), cloud) == seen.position
}

test "no slow track mixes two exact movers that stay four times star_radius apart" {
  set_time_limit(120s)
  for seed in 0..1000 {
    var rng = random.new(seed)
    one = any_mover(edit rng)
    cloud = any_cloud(one, 1.0 + 9.0 * rng.float(), 8.0, edit rng)

    // The other keeps to its own side, and may be there on only one side of the cloud.
    other = Mover {
      ..one,
      place: moved(one.place, one.heading + tau / 4.0, 6.0 + 3.0 * rng.float().powi(3)),
      step: if rng.chance(0.6) { one.step } else { any_mover(edit rng).step },
    }

    (is_there_before, is_there_after) = (rng.chance(0.8), rng.chance(0.8))
    (missed, others_missed) = (cloud.any_misses(edit rng), cloud.any_misses(edit rng))
    (when, speck) = cloud.any_speck(one, edit rng)
    (has_speck, is_first) = (rng.chance(0.3), rng.chance(0.5))
    tracks = link_both_kinds(cloud.night(f => {
      is_there = if f < F64(cloud.first) { is_there_before } else { is_there_after }
      places = only_if(not missed.has(f), [one.at(f, cloud)])
        + only_if(is_there and not others_missed[min(1, others_missed.size)..].has(f), [
          other.at(f, cloud),
        ])
        + only_if(has_speck and f == when, [speck])
      if is_first { places } else { places.reversed() }
    }))

    expect tracks.any(track => track.detections.any(seen => one.made(seen, cloud)))
    for track in tracks.filter(each => each.kind is :slow) {
      expect [one, other].count(mover => track.detections.any(seen => mover.made(seen, cloud))) == 1
    }
  }
}

test "a mover that ends in a cloud isn't joined to another that begins there" {
  (step, before, after) = (each(0.1, 0.5), each(2.0, 5.0, 10.0), each(2.0, 5.0, 10.0))
  var rng = random.new(0)
  one = Mover { step, heading: 0.0 }
  other = Mover { ..one, place: Point { x: 0.0, y: 6.0 } }
  cloud = any_cloud(one, before, after, edit rng)
  night = cloud.night(f => [(if f < F64(cloud.first) { one } else { other }).at(f, cloud)])
  slow = link_both_kinds(night).filter(track => track.kind is :slow)
  expect slow.all(track => track.rms_residual < 1e-9)
}

test "a speck between two movers doesn't lead the one that ended in the cloud to the other" {
  var night = night_of(104, f => {
    only_if(f < 10.0, [(0.57 * f, 6.0)]) + [(0.57 * f, if f == 95.0 { 1.4 } else { 0.0 })]
  })

  cloud_over(edit night, 10, 94)
  expect link_both_kinds(night).filter(track => low_count(track) > 0).map(ends_of) == [(0, 103)]
}
