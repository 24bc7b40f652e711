// Lone slow movers under drawn settings, weather and misses. Which of a mover's points a slow track
// has is left open, so in place of a model these say plainly when there has to be one.

import math { tau }
import random
import ../core/ledger { Track }
import ../core/motion { Point }
import ../core/settings { Settings }
import ../core/stars { Sky }
import ../skylink { Linker }
import ./answers { ends_of, frames_of }
import ./judge { Exposure, link_both_kinds, link_by_call }

// `step` is per frame. The mover is the last point of each frame that it's in.
type Pass { limits: Settings, step: F64, heading: F64, night: List<Exposure>, seen: List<Int> }

test "a lone mover that has to be reported is one track, from end to end" {
  set_time_limit(120s)
  var slow_count = 0
  for seed in 0..400 {
    var rng = random.new(seed)
    pass = Pass(edit rng, share_seen: 0.5 + 0.6 * rng.float())
    tracks = link_both_kinds(pass.night, pass.limits)
    if not pass.has_to_be_reported() { continue }

    expect not tracks.is_empty() and tracks.count(track => track.kind is :slow) <= 1
    if tracks.all(track => track.kind is :slow) {
      pass.expect_whole(tracks[0])
      slow_count += 1
    }
  }

  expect slow_count > 150
}

test "each request has what a lone mover has done since its last track, if that has to be reported" {
  set_time_limit(120s)
  var requested = 0, afterward = 0
  for seed in 0..700 {
    var rng = random.new(seed)
    pass = Pass(edit rng, share_seen: 0.7 + 0.6 * rng.float(), farthest: 8.0)
    requests = pass.any_requests(edit rng)
    if link_both_kinds(pass.night, pass.limits, requests).any(track => track.kind is :ordinary) {
      continue
    }

    (found, contested) = (link_by_call(pass.night, pass.limits, requests), pass.contested_calls())
    var reported = -1, previous = -1
    for call in requests + [pass.night.size] {
      so_far = pass.so_far(after: reported, call)
      tracks = found.filter(((own, _)) => previous < own <= call).map(((_, track)) => track)
      if so_far.has_to_be_reported() and not contested.has(call) {
        expect tracks.size == 1
        so_far.expect_whole(tracks[0])
        if call < pass.night.size { requested += 1 }
        if reported >= 0 { afterward += 1 }
      }

      previous = call
      for track in tracks {
        expect track.detections.all(seen => so_far.seen.has(seen.frame))
        reported = ends_of(track).1
      }
    }
  }

  expect requested > 100 and afterward > 100
}

test "whatever the settings and requests, a long pass has no hole of six times star_radius" {
  set_time_limit(120s)
  for seed in 0..300 {
    var rng = random.new(seed)
    var limits = Settings { ..any_settings(edit rng), slow_window: rng.between(20, 80) }
    limits.star_wait += rng.below(4 * limits.slow_window)
    limits.star_memory += limits.star_wait

    least = 6.0 / F64(limits.slow_window - 1)
    step = limits.star_radius * (least + (0.5 - least) * rng.float())
    var pass = Pass { limits, step, heading: tau * rng.float(), night: [], seen: [] }
    for frame in 0..limits.star_wait + 3 * limits.slow_window {
      pass.add_frame(:clear)
      pass.night[frame].points.push(pass.place(frame))
    }

    var covered_to = 0
    tracks = link_both_kinds(pass.night, limits, pass.any_requests(edit rng))
    for track in tracks.sorted_by(each => ends_of(each).0) {
      expect step * F64(ends_of(track).0 - covered_to) < 6.0 * limits.star_radius
      covered_to = max(covered_to, ends_of(track).1)
    }

    expect step * F64(pass.night.size - 2 - covered_to) < 6.0 * limits.star_radius
  }
}

test "no speed falls between the two kinds of track" (seed: u32) {
  var rng = random.new(seed)
  limits = any_settings(edit rng)
  step = limits.star_radius * (0.5 + 5.5 * rng.float().powi(3))
  sightings = max((6.0 * limits.star_radius / step).to_int_clamped(0, 12) + 2, limits.min_length)
  night = List.filled_by(sightings + rng.below(20), frame => {
    Exposure { time: F64(frame), sky: :clear, points: [Point { x: step * F64(frame), y: 0.0 }] }
  })

  expect not link_both_kinds(night, limits).is_empty()
}

test "a star in every clear frame is in no slow track, wherever it is on the way" (seed: u32) {
  var rng = random.new(seed)
  var pass = Pass(edit rng, share_seen: 0.3 + rng.float())
  on_path = pass.place(rng.below(pass.night.size))
  star = Point { ..on_path, y: on_path.y + pass.limits.star_radius * (2.0 * rng.float() - 1.0) }
  for edit exposure in pass.night {
    if exposure.sky is :clear { exposure.points.insert(0, star) }
  }

  requests = pass.any_requests(edit rng)
  tracks =
    link_both_kinds(pass.night, pass.limits) + link_both_kinds(pass.night, pass.limits, requests)
  for track in tracks { expect track.detections.all(seen => seen.index == 1) }
}

fn any_settings(edit rng: random.Rng) -> Settings {
  star_radius = 0.2 + 5.0 * rng.float()
  min_length = rng.between(3, 8)
  star_sightings = rng.between(2, min_length)
  star_wait = star_sightings + rng.below(12)
  Settings {
    star_radius,
    star_sightings,
    star_wait,
    star_memory: star_wait + rng.below(100),
    max_speed: 10.0 * star_radius,
    search_radius: 5.0 * star_radius,
    fit_tolerance: star_radius * (0.1 + 2.0 * rng.float()),
    max_misses: rng.below(4),
    min_length,
    max_length: min_length + rng.below(if rng.chance(0.5) { 2 } else { 30 }),
    slow_window: rng.between(30, 200),
  }
}

// The pass ends a little short of a window. Ordinary tracks could still want its last points if it
// didn't, and they come first. It goes up to `farthest` times the least distance.
fn Pass.new(edit rng: random.Rng, share_seen: F64, farthest: F64 = 3.0) -> Pass {
  limits = any_settings(edit rng)
  clear_frames = rng.between(13, limits.slow_window - 2 * (limits.max_misses + 1))
  radii = 6.0 * (1.0 + (farthest - 1.0) * rng.float().powi(2)) / F64(clear_frames - 1)
  step = limits.star_radius * min(radii, 0.5)
  var pass = Pass { limits, step, heading: tau * rng.float(), night: [], seen: [] }

  (before, cloud_chance) = (rng.below(30), if rng.chance(0.5) { 0.0 } else { 0.2 * rng.float() })
  for at in 0..before + clear_frames + rng.below(30) {
    pass.add_frame(:clear)
    if 0 <= at - before < clear_frames and rng.chance(share_seen) {
      frame = pass.night.size - 1
      pass.night[frame].points.push(pass.place(frame))
      pass.seen.push(frame)
    }

    if rng.chance(cloud_chance) {
      for _ in 0..rng.below(60) { pass.add_frame(:cloudy) }
    }
  }

  pass
}

fn Pass.add_frame(edit self, sky: Sky) {
  @night.push(Exposure { time: 1.8e9 + 10.0 * F64(@night.size), sky, points: [] })
}

// Returns the frames that a request follows, from a few to all of them.
fn Pass.any_requests(self, edit rng: random.Rng) -> List<Int> {
  chance = 0.01.pow(rng.float().sqrt())
  List.filled_by(@night.size, frame => frame).filter(_ => rng.chance(chance))
}

// Returns it with just the sightings after a frame that aren't waiting at a request, or at
// `finish`.
fn Pass.so_far(self, after: Int, call: Int) -> Pass {
  seen = @seen.filter(frame => {
    after < frame <= call
      and (call == @night.size or @clear_between(frame + 1, call + 1) >= @limits.star_wait)
  })

  Pass { ..self, seen }
}

// Returns the frames after which an ordinary track could still take one of the mover's points. That
// is so for a while after a point is linked without having been taken for a star.
fn Pass.contested_calls(self) -> Set<Int> {
  var linker = Linker(@limits), clear = List<Int>(), calls = Set<Int>(), frames_left = 0
  for call, Exposure { time, sky, points } in @night {
    linker.push(points)
    _ = linker.end_frame(time, sky)
    if sky is :clear {
      clear.push(call)
      frames_left -= 1
      if clear.get(clear.size - 1 - @limits.star_wait) is some(linked)
          and @seen.has(linked)
          and linker.stars().all(star => star.distance_to(@place(linked)) > @limits.star_radius) {
        frames_left = 2 * (@limits.max_misses + 1)
      }
    }

    if frames_left > 0 { calls.add(call) }
  }

  calls
}

fn Pass.place(self, frame: Int) -> Point {
  Point { x: @step * F64(frame) * @heading.cos(), y: @step * F64(frame) * @heading.sin() }
}

fn Pass.clear_between(self, first: Int, end: Int) -> Int {
  @night[first..end].count(exposure => exposure.sky is :clear)
}

fn Pass.has_to_be_reported(self) -> Bool {
  if @seen.size < @limits.min_length { return false }

  (first, last) = (@seen[0], @seen[@seen.size - 1])
  var covered = 0.0
  for frame in first..last {
    if @clear_between(frame, frame + 2) == 2 { covered += @step }
  }

  for at in 1..@seen.size {
    if @clear_between(@seen[at - 1] + 1, @seen[at]) > @limits.star_wait { return false }
  }

  covered >= 6.0 * @limits.star_radius and 2 * @seen.size >= @clear_between(first, last + 1)
}

fn Pass.expect_whole(self, track: Track) {
  frames = frames_of(track)
  expect @step * F64(frames[0] - @seen[0]) <= @limits.star_radius
  expect @step * F64(@seen[@seen.size - 1] - frames[frames.size - 1]) <= @limits.star_radius
  expect (10.0 * track.motion.speed() - @step).abs() < 1e-9

  // No gap is much longer than its share of the pass, unless the mover was missed there.
  share = @clear_between(@seen[0], @seen[@seen.size - 1]) / (frames.size - 1)
  for at in 1..frames.size {
    expect @clear_between(frames[at - 1], frames[at]) <= 3 * (share + 1) + @limits.star_wait
  }
}
