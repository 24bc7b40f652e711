// Whole nights, judged only by what goes into the linker and what comes out.

import random
import ../core/ledger { Track }
import ../core/motion { Point }
import ../core/settings { Settings }
import ../core/stars { Sky }
import ./answers { frames_of }
import ./judge { Exposure, expect_rules, link }

// Returns a field so crowded that chance tracks fight over most of its points.
fn crowded_night(edit rng: random.Rng) -> (List<Exposure>, Settings) {
  var night = List<Exposure>(), time = 0.0
  for _ in 0..25 {
    time += 0.5 + rng.float()
    points =
      List.filled_by(rng.below(9), _ => Point { x: 25.0 * rng.float(), y: 25.0 * rng.float() })
    night.push(Exposure { time, sky: if rng.chance(0.2) { :cloudy } else { :clear }, points })
  }

  min_length = 3 + rng.below(3)
  limits = Settings {
    star_radius: 0.3,
    star_wait: 3 + rng.below(3),
    max_misses: rng.below(3),
    min_length,
    max_length: min_length + rng.below(4),
  }

  (night, limits)
}

test "the rules hold in a crowded field" {
  var total = 0
  for seed in 0..100 {
    var rng = random.new(seed)
    (night, limits) = crowded_night(edit rng)
    tracks = link(night, limits)
    expect_rules(night, limits, tracks)
    total += tracks.size
  }

  expect total > 500
}

test "empty cloudy frames change no track, wherever they come" {
  for seed in 0..50 {
    var rng = random.new(seed)
    (night, limits) = crowded_night(edit rng)

    var clouded = List<Exposure>()
    for exposure in night {
      for early in reverse 1..=rng.below(8) {
        clouded.push(Exposure { time: exposure.time - 0.01 * F64(early), sky: :cloudy, points: [] })
      }

      clouded.push(exposure)
    }

    expect without_frames(link(clouded, limits)) == without_frames(link(night, limits))
  }
}

test "cloudy frames with far specks in them change no track of a clear night" {
  // In the last of these nights, a held track's successor loses its points just before a cloud.
  for seed in List.filled_by(300, at => at) + [1282] {
    var rng = random.new(seed)
    (mixed, limits) = crowded_night(edit rng)
    night = mixed.map(exposure => Exposure { ..exposure, sky: :clear })

    var clouded = List<Exposure>()
    for exposure in night {
      for early in reverse 1..=rng.below(15) {
        points: List<Point> = [Point { x: 1e6 * (1.0 + rng.float()), y: 1e6 * rng.float() }]
        clouded.push(Exposure { time: exposure.time - 0.01 * F64(early), sky: :cloudy, points })
      }

      clouded.push(exposure)
    }

    expect without_frames(link(clouded, limits)) == without_frames(link(night, limits))
  }
}

test "after four clear points, far specks in cloud don't change a track" (seed: u32) {
  var rng = random.new(seed)
  limits = Settings { max_misses: rng.below(4), max_cloudy_looks: rng.between(1, 12) }

  var plain = List<Exposure>(), speckled = List<Exposure>(), sightings = List<Sky>()
  while sightings.size < limits.max_length {
    time = 10.0 * F64(plain.size)
    is_well_seen = sightings.count(sky => sky is :clear) >= 4
    is_hidden = is_well_seen and rng.chance(0.9)
    sky: Sky = if is_hidden or rng.chance(0.5) { :cloudy } else { :clear }

    var points = List<Point>()
    if not is_hidden {
      points.push(Point { x: 5.0 * time, y: 0.0 })
      sightings.push(sky)
    }

    plain.push(Exposure { time, sky, points })
    if is_well_seen and sky is :cloudy { points.push(Point { x: 500.0 * time, y: 9000.0 }) }
    speckled.push(Exposure { time, sky, points })
  }

  tracks = link(speckled, limits)
  expect tracks.map(track => track.detections.size) == [sightings.size]
  expect tracks == link(plain, limits)
}

fn without_frames(tracks: [Track]) -> List<List<(F64, Int)>> {
  tracks.map(track => track.detections.map(seen => (seen.time, seen.index)))
}

test "steady movers among stars are reported whole, and nothing else is" {
  for seed in 0..50 {
    var rng = random.new(seed)

    // Movers and stars have lanes of their own, so there's one right answer.
    stars =
      List.filled_by(40, _ => Point { x: 500.0 * rng.float(), y: -500.0 - 500.0 * rng.float() })
    speeds =
      List.filled_by(4, _ => (0.5 + 9.0 * rng.float()) * if rng.chance(0.5) { 1.0 } else { -1.0 })
    var night = List<Exposure>(), truth = List.filled(4, List<Int>()), misses = [0; 4]
    for frame in 0..20 {
      time = 10.0 * F64(frame) + rng.float()
      sky: Sky = if 8 <= frame < 11 { :cloudy } else { :clear }
      var points = List<Point>()
      for star in stars {
        if rng.chance(0.9) { points.push(jittered(edit rng, star.x, star.y)) }
      }

      for lane, speed in speeds {
        if sky is :cloudy {
          if rng.chance(0.5) { continue }
        } else if misses[lane] < 2 and frame >= 3 and rng.chance(0.25) {
          misses[lane] += 1
          continue
        }

        misses[lane] = 0
        truth[lane].push(frame)
        points.push(jittered(edit rng, speed * time, 1000.0 * F64(lane)))
      }

      rng.shuffle(edit points)
      night.push(Exposure { time: 1.8e9 + time, sky, points })
    }

    tracks = link(night, Settings {}).sorted_by(track => track.motion.position.y)
    expect_rules(night, Settings {}, tracks)
    expect tracks.map(frames_of) == truth
    for lane, track in tracks {
      expect (track.motion.vx - speeds[lane]).abs() < 0.02 and track.motion.vy.abs() < 0.02
    }
  }
}

test "a lone mover loses no point, if tracks of the allowed lengths can hold them all" (seed: u32) {
  var rng = random.new(seed)
  min_length = rng.between(3, 8)
  limits = Settings {
    min_length,
    max_length: 2 * min_length - 1 + rng.below(10),
    max_misses: rng.below(3),
  }

  var night = List<Exposure>(), sightings = List<Int>()
  for _ in 0..rng.between(min_length, 3 * limits.max_length) {
    time = 10.0 * F64(night.size)
    sightings.push(night.size)
    night.push(Exposure { time, sky: :clear, points: [jittered(edit rng, 5.0 * time, 0.0)] })
    for _ in 0..rng.between(0, limits.max_misses) {
      night.push(Exposure { time: 10.0 * F64(night.size), sky: :clear, points: [] })
    }
  }

  // The pass ends by its misses, or by `finish`.
  for _ in 0..rng.below(4) {
    night.push(Exposure { time: 10.0 * F64(night.size), sky: :clear, points: [] })
  }

  tracks = link(night, limits)
  expect_rules(night, limits, tracks)
  expect tracks.flat_map(frames_of) == sightings
}

fn jittered(edit rng: random.Rng, x: F64, y: F64) -> Point {
  Point { x: x + 0.6 * (rng.float() - 0.5), y: y + 0.6 * (rng.float() - 0.5) }
}

test "a track that loses a point to a rival is fitted to the points that it keeps" {
  // The loser ends before the winner, or is still growing when the winner is released.
  (first, last) = each((1, 6), (5, 12))
  night = List.filled_by(13, frame => {
    var points = List<Point>()
    if frame <= 8 {
      points.push(Point { x: 1.0 + 20.0 * F64(frame - 6), y: 0.0 })
    }

    // In frame 6 the loser takes the winner's point, which is a pixel off its own line.
    if first <= frame <= last and frame != 6 {
      points.push(Point { x: 0.0, y: 30.0 * F64(frame - 6) })
    }

    Exposure { time: 10.0 * F64(frame), sky: :clear, points }
  })

  [winner, loser] = link(night, Settings {}).sorted_by(track => -track.detections.size) else {
    panic("expected two tracks")
  }

  expect_rules(night, Settings {}, [winner, loser])
  expect (winner.detections.size, loser.detections.size) == (9, last - first)
  expect (loser.motion.position.x, loser.motion.vx) == (0.0, 0.0) and loser.rms_residual < 1e-12
}

test "a loser also drops a point that fitted only beside the one that it lost" {
  night = List.filled_by(10, frame => {
    var points: List<Point> = [Point { x: 1.9 + 20.0 * F64(frame - 3), y: 0.0 }]
    if frame <= 7 and frame != 3 {
      points.push(Point { x: if frame == 4 { 1.9 } else { 0.0 }, y: 30.0 * F64(frame - 3) })
    }

    Exposure { time: 10.0 * F64(frame), sky: :clear, points }
  })

  [winner, loser] = link(night, Settings {}) else panic("expected two tracks")
  expect_rules(night, Settings {}, [winner, loser])
  expect frames_of(loser) == [0, 1, 2, 5, 6, 7]
}

test "a curving pass comes out in pieces, though each piece fits better than the last" {
  // Any five points in a row fit a line, and no six do.
  night = List.filled_by(40, frame => {
    t = F64(frame)
    point = Point { x: 30.0 * t, y: 0.6 * t.powi(2) - 0.0003 * t.powi(3) }
    Exposure { time: 10.0 * t, sky: :clear, points: [point] }
  })

  tracks = link(night, Settings {})
  expect_rules(night, Settings {}, tracks)

  reported = tracks.flat_map(frames_of)
  for first in 0..=35 { expect reported.any(frame => first <= frame < first + 5) }
}

test "one faint star before a cloud and another after it aren't a mover" {
  limits = each(Settings { star_sightings: 5 }, Settings { min_length: 4 })
  night = List.filled_by(90, frame => {
    var points = List<Point>()
    if frame < limits.min_length - 2 or frame >= 80 { points.push(Point { x: 100.0, y: 50.0 }) }
    if frame is 65 | 67 or frame >= 80 { points.push(Point { x: 106.0, y: 50.0 }) }
    Exposure {
      time: 10.0 * F64(frame),
      sky: if 4 <= frame < 65 { :cloudy } else { :clear },
      points,
    }
  })

  expect link(night, limits) == []
}

test "the rules hold for numbers at the ends of their ranges" {
  scales = [5e-324, 1e-160, 1.0, 1e160, 1e307]
  (space, pace, limit) = (each(scales), each(scales), each(scales))
  night = List.filled_by(8, frame => {
    x = F64(frame) * space
    points = [Point { x, y: 0.0 }, Point { x: -x, y: x }, Point { x, y: 0.0 }]
    Exposure { time: F64(frame - 4) * pace, sky: :clear, points }
  })

  limits = Settings {
    star_radius: 1e-200,
    star_wait: Int.max_value(),
    star_memory: Int.max_value(),
    max_speed: limit,
    search_radius: limit,
    fit_tolerance: limit,
    max_misses: Int.max_value(),
    max_length: Int.max_value(),
  }

  expect_rules(night, limits, link(night, limits))
}
