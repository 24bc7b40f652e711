const nan = 0.0 / 0.0

// A row of stars, spaced so that hopping from each to the next would look like steady motion.
fn star_row(y: F64 = 500.0) -> List<Point> {
  List.filled_by(12, i => Point { x: 20.0 * F64(i), y })
}

fn mover(frame: Int) -> Point { Point { x: 30.0 * F64(frame), y: 100.0 - 5.0 * F64(frame) } }

fn Linker.frame(edit self, points: [Point], sky: Sky = :clear) -> List<Track> {
  @push(points)
  @end_frame(10.0 * F64(@frame_number), sky)
}

fn frames_in(tracks: [Track]) -> List<List<Int>> {
  tracks.map(track => track.detections.map(detection => detection.frame))
}

test "a mover among stars is released after its misses and the stars' wait" {
  var linker = Linker(Settings {})
  for frame in 0..17 {
    linker.push(star_row())
    expect linker.frame(if frame < 5 { [mover(frame)] } else { [] }) == []
  }

  [track] = linker.frame(star_row()) else panic("expected one track")
  expect track.detections == List.filled_by(5, frame => {
    Detection { frame, index: 12, time: 10.0 * F64(frame), position: mover(frame) }
  })

  expect (track.motion.vx, track.motion.vy, track.rms_residual) == (3.0, -0.5, 0.0)
  expect track.motion.position_at(90.0) == mover(9)
  expect linker.stars() == star_row()
  expect linker.finish() == []
}

test "stars that are new, at the start or later, never make a track" {
  var linker = Linker(each(Settings {}, Settings { star_wait: 3, star_memory: 3, min_length: 3 }))
  sky = each(Sky.all)
  for frame in 0..40 {
    expect linker.frame(star_row(y: 500.0 * F64(frame / 10)), sky) == []
  }

  expect linker.finish() == []
}

test "the stars of a field with just two clear frames don't make specks into a track" {
  var linker = Linker(Settings {})
  for _ in 0..2 { expect linker.frame(star_row()) == [] }
  for step in 1..=3 {
    expect linker.frame([Point { x: -20.0 * F64(step), y: 500.0 }], :cloudy) == []
  }

  expect linker.finish() == []
}

test "stars that were glimpsed early in a long cloud are learned in time" {
  // A wait that is too short for this has to be refused.
  var linker = Linker(Settings { star_wait: each(0..=10) }) catch BadSetting.star_wait { return }
  for star in star_row() { expect linker.frame([star], :cloudy) == [] }
  for frame in 0..110 {
    expect linker.frame([Point { x: 1e4 * F64(frame), y: 0.0 }], :cloudy) == []
  }

  for _ in 0..5 { expect linker.frame(star_row()) == [] }
  expect linker.finish() == []
}

test "a track crosses frames that are marked cloudy, but not the same frames marked clear" {
  gap = each(Sky.all)
  var linker = Linker(Settings {}), tracks = List<Track>()
  for frame in 0..3 { tracks += linker.frame(star_row() + [mover(frame)]) }
  for _ in 3..500 { tracks += linker.frame(star_row()[..4], gap) }
  for frame in 500..502 { tracks += linker.frame(star_row() + [mover(frame)]) }
  tracks += linker.finish()
  expect frames_in(tracks) == if gap is :cloudy { [[0, 1, 2, 500, 501]] } else { [] }
}

test "a mover that passes over a star loses that point" {
  var linker = Linker(Settings {})
  for frame in 0..7 {
    _ = linker.frame(if frame == 3 { [mover(3)] } else { [mover(3), mover(frame)] })
  }

  expect frames_in(linker.finish()) == [[0, 1, 2, 4, 5, 6]]
}

test "a slow mover is in ordinary tracks, and no slow one, once a star needs more sightings" {
  patient = Settings { star_sightings: 30, star_wait: 30, min_length: 30, max_length: 40 }
  cases: [(Settings, List<Int>)] = [
    (Settings { slow_window: 0 }, []),
    (Settings {}, [20]),
    (patient, [40, 40]),
  ]
  for (limits, lengths) in cases {
    var linker = Linker(limits), tracks = List<Track>()
    for frame in 0..80 {
      tracks += linker.frame(star_row() + [Point { x: 0.2 * F64(frame), y: 0.0 }])
    }

    expect (tracks + linker.finish()).map(track => track.detections.size) == lengths
  }
}

test "after finish, nothing carries over but the frame numbers" {
  var linker = Linker(Settings {})
  for frame in 0..4 { _ = linker.frame(star_row() + [mover(frame)]) }
  expect linker.finish() == [] and linker.stars() == []

  for frame in 4..9 {
    linker.push([mover(frame)])
    _ = linker.end_frame(10.0 * F64(frame - 4), :clear)
  }

  expect frames_in(linker.finish()) == [[4, 5, 6, 7, 8]]
}

test "refused calls and discarded frames leave no trace" {
  var linker = Linker(Settings {})
  for frame in 0..5 {
    linker.push(star_row())
    expect linker.finish() fails :frame_not_ended
    expect linker.release_now() fails :frame_not_ended
    linker.discard_frame()

    bad = each(nan, F64.infinity())
    expect linker.push([mover(0), Point { x: 0.0, y: bad }]) fails :point_not_finite(1)
    linker.push([mover(frame)])
    expect linker.end_frame(bad, :clear) fails :time_not_finite
    if frame > 0 {
      expect linker.end_frame(10.0 * F64(frame - 1), :clear) fails :time_not_later
    }

    _ = linker.frame([])
  }

  [track] = linker.finish() else panic("expected one track")
  expect track.detections.map(detection => (detection.frame, detection.index))
    == [(0, 0), (1, 0), (2, 0), (3, 0), (4, 0)]
}

expect Linker(Settings { min_length: 2 }) fails BadSetting.min_length
