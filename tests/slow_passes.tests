// Lone slow movers under drawn settings, weather and misses. Which of a mover's points a slow track
// has is left open, so in place of a model these say plainly when there has to be one.

import math { tau }
import random
import ../core/ledger { Track }
import ../core/motion { Point }
import ../core/settings { Settings }
import ../core/stars { Sky }
import ./judge { Exposure, link_both_kinds }

// `step` is per frame. The mover is the last point of each frame that it's in.
type Pass { limits: Settings, step: F64, heading: F64, night: List<Exposure>, seen: List<Int> }

test "a lone mover that has to be reported is one track, from end to end" {
  set_time_limit(120s)
  var slow_count = 0
  for seed in 0..400 {
    var rng = random.new(seed)
    pass = Pass(edit rng, share_seen: 0.5 + 0.6 * rng.float())
    tracks = link_both_kinds(pass.night, pass.limits)
    if not pass.has_to_be_reported() { continue }

    expect not tracks.is_empty() and tracks.count(track => track.kind is :slow) <= 1
    if tracks.all(track => track.kind is :slow) {
      pass.expect_whole(tracks[0])
      slow_count += 1
    }
  }

  expect slow_count > 150
}

test "no speed falls between the two kinds of track" (seed: u32) {
  var rng = random.new(seed)
  limits = any_settings(edit rng)
  step = limits.star_radius * (0.5 + 5.5 * rng.float().powi(3))
  sightings = max((6.0 * limits.star_radius / step).to_int_clamped(0, 12) + 2, limits.min_length)
  night = List.filled_by(sightings + rng.below(20), frame => {
    Exposure { time: F64(frame), sky: :clear, points: [Point { x: step * F64(frame), y: 0.0 }] }
  })

  expect not link_both_kinds(night, limits).is_empty()
}

test "a star in every clear frame is in no slow track, wherever it is on the way" (seed: u32) {
  var rng = random.new(seed)
  var pass = Pass(edit rng, share_seen: 0.3 + rng.float())
  on_path = pass.place(rng.below(pass.night.size))
  star = Point { ..on_path, y: on_path.y + pass.limits.star_radius * (2.0 * rng.float() - 1.0) }
  for edit exposure in pass.night {
    if exposure.sky is :clear { exposure.points.insert(0, star) }
  }

  for track in link_both_kinds(pass.night, pass.limits) {
    expect track.detections.all(seen => seen.index == 1)
  }
}

fn any_settings(edit rng: random.Rng) -> Settings {
  star_radius = 0.2 + 5.0 * rng.float()
  min_length = rng.between(3, 8)
  star_sightings = rng.between(2, min_length)
  star_wait = star_sightings + rng.below(12)
  Settings {
    star_radius,
    star_sightings,
    star_wait,
    star_memory: star_wait + rng.below(100),
    max_speed: 10.0 * star_radius,
    search_radius: 5.0 * star_radius,
    fit_tolerance: star_radius * (0.1 + 2.0 * rng.float()),
    max_misses: rng.below(4),
    min_length,
    max_length: min_length + rng.below(if rng.chance(0.5) { 2 } else { 30 }),
    slow_window: rng.between(30, 200),
  }
}

// The pass ends a little short of a window. Ordinary tracks could still want its last points if it
// didn't, and they come first.
fn Pass.new(edit rng: random.Rng, share_seen: F64) -> Pass {
  limits = any_settings(edit rng)
  clear_frames = rng.between(13, limits.slow_window - 2 * (limits.max_misses + 1))
  radii = 6.0 * (1.0 + 2.0 * rng.float().powi(2)) / F64(clear_frames - 1)
  step = limits.star_radius * min(radii, 0.5)
  var pass = Pass { limits, step, heading: tau * rng.float(), night: [], seen: [] }

  (before, cloud_chance) = (rng.below(30), if rng.chance(0.5) { 0.0 } else { 0.2 * rng.float() })
  for at in 0..before + clear_frames + rng.below(30) {
    pass.add_frame(:clear)
    if 0 <= at - before < clear_frames and rng.chance(share_seen) {
      frame = pass.night.size - 1
      pass.night[frame].points.push(pass.place(frame))
      pass.seen.push(frame)
    }

    if rng.chance(cloud_chance) {
      for _ in 0..rng.below(60) { pass.add_frame(:cloudy) }
    }
  }

  pass
}

fn Pass.add_frame(edit self, sky: Sky) {
  @night.push(Exposure { time: 1.8e9 + 10.0 * F64(@night.size), sky, points: [] })
}

fn Pass.place(self, frame: Int) -> Point {
  Point { x: @step * F64(frame) * @heading.cos(), y: @step * F64(frame) * @heading.sin() }
}

fn Pass.clear_between(self, first: Int, end: Int) -> Int {
  @night[first..end].count(exposure => exposure.sky is :clear)
}

fn Pass.has_to_be_reported(self) -> Bool {
  if @seen.size < @limits.min_length { return false }

  (first, last) = (@seen[0], @seen[@seen.size - 1])
  var covered = 0.0
  for frame in first..last {
    if @clear_between(frame, frame + 2) == 2 { covered += @step }
  }

  for at in 1..@seen.size {
    if @clear_between(@seen[at - 1] + 1, @seen[at]) > @limits.star_wait { return false }
  }

  covered >= 6.0 * @limits.star_radius and 2 * @seen.size >= @clear_between(first, last + 1)
}

fn Pass.expect_whole(self, track: Track) {
  frames = track.detections.map(seen => seen.frame)
  expect @step * F64(frames[0] - @seen[0]) <= @limits.star_radius
  expect @step * F64(@seen[@seen.size - 1] - frames[frames.size - 1]) <= @limits.star_radius
  expect (10.0 * track.motion.speed() - @step).abs() < 1e-9

  // No gap is much longer than its share of the pass, unless the mover was missed there.
  share = @clear_between(@seen[0], @seen[@seen.size - 1]) / (frames.size - 1)
  for at in 1..frames.size {
    expect @clear_between(frames[at - 1], frames[at]) <= 3 * (share + 1) + @limits.star_wait
  }
}
