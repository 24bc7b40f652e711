// Slow movers, in nights that are spelled out. slow_drift.tests has the fields that drift.

import random
import ../core/settings { Settings }
import ../skylink { Linker }
import ./answers { calls_and_ends, ends_of, expect_asteroid, frames_of, only_track }
import ./judge { Exposure, link_both_kinds, link_by_call }
import ./scenes { asteroid, cloud_over, night_of, only_if, with_noise }

test "a slow mover is one slow track, from end to end" {
  expect_asteroid(only_track(night_of(120, asteroid)))

  faster = only_track(night_of(120, f => [(0.5 * f, 0.0)]))
  expect (faster.motion.vx - 0.05).abs() < 1e-12 and ends_of(faster) == (0, 119)
}

test "there's no track if it hardly moves, or slow tracks are off" {
  expect link_both_kinds(night_of(120, f => [(0.02 * f, 0.0)])) == []
  expect link_both_kinds(night_of(120, asteroid), Settings { slow_window: 0 }) == []
  expect Linker(Settings { slow_window: -1 }) fails :slow_window
}

test "an asteroid and debris come from one linker" {
  night = night_of(120, f => {
    asteroid(f) + [(0.0, 500.0)] + only_if(10.0 <= f <= 33.0, [(50.0 * f, 100.0)])
  })

  expect link_by_call(night, Settings {}).map(((call, track)) => (call, track.kind, ends_of(track)))
    == [(46, :ordinary, (10, 28)), (46, :ordinary, (29, 33)), (120, :slow, (0, 119))]
  expect_asteroid(link_both_kinds(night)[2])
}

test "a long pass is cut into tracks of a window each" {
  night = night_of(1000, asteroid)
  expect link_both_kinds(night).all(track => track.kind is :slow)
  expect calls_and_ends(night) == [(370, (0, 359)), (730, (360, 719)), (1000, (720, 999))]
}

test "a pass that fits one window is one track, however late or slow it is" {
  late = night_of(420, f => only_if(f >= 300.0, asteroid(f)) + [(0.0, 500.0)])
  expect ends_of(only_track(late)) == (300, 419)
  expect ends_of(only_track(night_of(360, f => [(0.026 * f, 0.0)]))) == (0, 359)
}

test "a slow track crosses any cloud, and misses that would end an ordinary one" {
  var clouded = night_of(620, asteroid)
  cloud_over(edit clouded, 60, 559)
  expect ends_of(only_track(clouded)) == (0, 619)

  gappy = night_of(126, f => only_if(f.to_int_clamped(0, 125) % 10 <= 5, asteroid(f)))
  expect ends_of(only_track(gappy)) == (0, 125)
}

test "a mover that goes on being seen in cloudy frames gets no point from them" {
  var night = night_of(240, asteroid)
  for frame, edit exposure in night {
    if frame is 60..=119 | 200..=239 { exposure.sky = :cloudy }
  }

  track = only_track(night)
  expect calls_and_ends(night) == [(240, (0, 199))]
  expect track.detections.size == 20 and (track.motion.vx - 0.01).abs() < 1e-12
  expect not frames_of(track).any(frame => 60 <= frame <= 119)
}

test "cloudy frames put off a slow track's deadline" {
  var night = night_of(500, f => only_if(f < 120.0, asteroid(f)))
  cloud_over(edit night, 200, 249)
  expect_asteroid(only_track(night))
  expect calls_and_ends(night) == [(420, (0, 119))]
}

test "a slow track leaves out a point that is off its exact line, though it's within tolerance" {
  night = night_of(20, f => [(0.5 * f, if f == 10.0 { 1.0 } else { 0.0 })])
  track = only_track(night)
  expect calls_and_ends(night) == [(20, (0, 19))]
  expect track.detections.size == 19 and not frames_of(track).has(10)
  expect (track.motion.vx - 0.05).abs() < 1e-12 and track.motion.vy == 0.0
}

test "a frame's end returns its ordinary tracks before its slow ones" {
  night = night_of(400, f => {
    only_if(f < 120.0, asteroid(f)) + only_if(350.0 <= f <= 357.0, [(50.0 * (f - 350.0), 100.0)])
  })

  expect link_both_kinds(night).map(track => track.kind) == [:ordinary, :slow]
  expect calls_and_ends(night) == [(370, (350, 357)), (370, (0, 119))]
}

test "finish forgets slow movers" {
  var linker = Linker(Settings {}), ends = List<(Int, Int)>()
  for frame, Exposure { time, sky, points } in night_of(240, asteroid) {
    linker.push(points)
    expect linker.end_frame(time, sky) == []
    if frame is 19 | 139 | 239 { ends += linker.finish().map(ends_of) }
  }

  expect ends == [(20, 139), (140, 239)]
}

test "a slow track leaves out the points that an ordinary track has, or takes later" {
  // The asteroid is missed but for one frame, where it's in line with debris. That has been
  // released when the slow track is due, or is held, or is growing, or is yet to start.
  (meeting, start) = each((30, 28), (59, 42), (59, 50), (59, 59))
  night = night_of(100, f => {
    step = f - F64(meeting)
    is_near = 0.0 < step.abs() <= 6.0
    only_if(not is_near, [(0.7 * f, 0.0)])
      + only_if(step != 0.0 and 0.0 <= f - F64(start) < 22.0, [(0.7 * F64(meeting), 50.0 * step)])
  })

  tracks = link_both_kinds(night, Settings { slow_window: 60 })
  expect tracks.filter(track => frames_of(track).has(meeting)).map(track => track.kind)
    == [:ordinary]
  expect tracks.count(track => track.kind is :slow) == 2
}

test "a slow mover that passes a star stays one track, and takes none of the star's points" {
  // The star may outshine it.
  is_outshone = each(false, true)
  track = only_track(night_of(300, f => {
    [(15.0, 0.5)] + only_if(not (is_outshone and 136.0 <= f <= 164.0), asteroid(f))
  }))

  expect ends_of(track) == (0, 299) and track.detections.all(seen => seen.index == 1)
}

test "a row of blinking stars isn't a slow mover" (seed: u32) {
  var rng = random.new(seed)
  night = night_of(400, _ => {
    stars = List.filled_by(6, at => (2.0 * F64(at), 0.0))
    with_noise(stars, edit rng).filter(_ => rng.chance(0.5))
  })

  expect link_both_kinds(night).all(track => track.kind is :ordinary)
}

test "stars that come and go one after another aren't a slow mover" {
  (gap, stay) = (each(1.6, 2.0, 2.9, 4.0), each(3.0, 10.0, 40.0))
  night = night_of(200, f => [(gap * (f / stay).floor(), 0.0)])
  expect link_both_kinds(night).all(track => track.kind is :ordinary)
}

test "a mover whose positions are rounded to whole pixels is still one" {
  expect only_track(night_of(200, f => [((0.1 * f).round(), 0.0)])).detections.size == 20
}

test "five specks in line, far apart in time, aren't a slow mover" {
  night = night_of(40, f => only_if([0.0, 11.0, 22.0, 33.0, 35.0].has(f), [(0.5 * f, 0.0)]))
  expect link_both_kinds(night) == []
}

test "a speck beyond a long cloud isn't a slow track's end" {
  var night = night_of(1060, asteroid)
  speck = each(0, 1059)
  if speck == 0 { cloud_over(edit night, 1, 959) } else { cloud_over(edit night, 100, 1058) }
  night[speck].points[0].y = 5.0
  expect ends_of(only_track(night)) == if speck == 0 { (960, 1059) } else { (0, 99) }
}

test "max_speed rules out a fast mover, but not a slow one" {
  limits = Settings { max_speed: 0.001 }
  expect link_both_kinds(night_of(40, f => [(2.0 * f, 0.0)]), limits) == []
  expect_asteroid(only_track(night_of(120, asteroid), limits))
}

test "a mover that starts beside a star doesn't stay with it" {
  track = only_track(night_of(360, f => {
    is_seen = (f >= 180.0 or (f / 4.0).floor() == f / 4.0) and (0.0656 * f - 2.44).abs() > 1.48
    [(2.44, -0.21)] + only_if(is_seen, [(0.0656 * f, 0.0)])
  }))

  expect ends_of(track) == (0, 359) and track.detections.all(seen => seen.index == 1)
}

test "a short pass is reported though a star hides a third of it, wherever that is" {
  star = 0.5 * F64(each(0..=18))
  track = only_track(night_of(91, f => [(star, 0.0)] + asteroid(f)))
  expect track.detections.all(seen => seen.index == 1)
}

test "a pass that curves comes out in pieces, with little lost between them" {
  tracks = link_both_kinds(night_of(700, f => [(0.1 * f, 0.0002 * f * f)]))
  reported = tracks.flat_map(frames_of)
  for first in 0..=660 { expect reported.any(frame => first <= frame < first + 40) }
}

test "a pass that ended long ago is released when it's due" {
  night = night_of(500, f => only_if(f < 120.0, asteroid(f)))
  expect link_by_call(night, Settings {}).map(((call, _)) => call) == [370]
  expect_asteroid(only_track(night))
}

test "movers that cross, overtake or follow each other are each one track" {
  (x, y, dx, dy) = each((15.0, -15.0, 0.0, 0.1), (-15.0, 0.0, 0.2, 0.0), (-6.0, 0.0, 0.1, 0.0))
  tracks = link_both_kinds(night_of(300, f => asteroid(f) + [(x + dx * f, y + dy * f)]))
  expect tracks.map(ends_of) == [(0, 299), (0, 299)]
  expect tracks.all(track => track.rms_residual < 1e-9)
}

test "the units don't matter, and no count is too large" {
  (space, pace) = (each(1e-100, 1.0, 1e100), each(1e-100, 1.0, 1e100))
  night = night_of(120, f => [(0.1 * f * space, 0.0), (6.0 * space, 0.0)])
    .map(exposure => Exposure { ..exposure, time: exposure.time * pace })
  limits = Settings {
    star_radius: 1.5 * space,
    star_wait: Int.max_value(),
    star_memory: Int.max_value(),
    max_speed: 10.0 * space / pace,
    search_radius: 8.0 * space,
    fit_tolerance: 1.5 * space,
    max_length: Int.max_value(),
    slow_window: Int.max_value(),
  }

  track = only_track(night, limits)
  expect ends_of(track) == (0, 119) and track.detections.all(seen => seen.index == 0)
}
