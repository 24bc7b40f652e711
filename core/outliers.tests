import ./samples { sighting_at }

// Returns the frames that a filter leaves of a mover that goes 0.5 along x in each. `off` gives a
// frame's offset from there.
fn frames_left(
  frames: [Size],
  off: fn(Size) -> (F64, F64),
  filter: fn(List<Sighting>) -> List<Sighting>,
) -> List<Int> {
  sightings = frames.map(frame => sighting_at(frame, 0.5 * F64(frame) + off(frame).0, off(frame).1))
  filter(sightings).map(seen => seen.clear)
}

fn aside(is_off: Bool, y: F64) -> (F64, F64) {
  (0.0, if is_off { y } else { 0.0 })
}

test "one sighting off an exact line is a stray, but two aren't" {
  frames: [Size] = [0, 1, 2, 3, 4, 5]
  expect frames_left(frames, f => aside(f == 2, 1.0), all => without_stray(all, radius: 1.5))
    == [0, 1, 3, 4, 5]
  expect frames_left(
    frames,
    f => aside(f is 2 | 4, 1.0),
    all => without_stray(all, radius: 1.5),
  ).size == 6
}

test "sightings that stay in one place are a pause" {
  motion = motion_of([sighting_at(0, 0.0), sighting_at(1, 0.5)])
  left = frames_left(
    [0, 1, 2, 10, 11, 12],
    f => (if f >= 10 { -0.5 * F64(f - 10) } else { 0.0 }, 0.0),
    all => without_pauses(all, motion, radius: 1.5),
  )

  expect left == [0, 1, 2]
}

test "the smaller part beyond a gap is a stranger's, if the other rules it out" {
  (y, count) = each((5.0, 7), (6.0, 4))
  left = frames_left(
    [0, 1, 2, 3, 50, 51, 52],
    f => aside(f >= 50, y),
    all => { without_strangers(all, radius: 1.5) },
  )

  expect left.size == count and left[..4] == [0, 1, 2, 3]
}

test "an end is loose if the other sightings don't lead to it" {
  frames: [[Size]] = [[0, 50, 51, 52, 53], [50, 51, 52, 53, 100]]
  left = frames_left(
    frames[each(0, 1)],
    f => aside(f is 0 | 100, 2.0),
    all => { without_loose_ends(all, radius: 1.5) },
  )

  expect left == [50, 51, 52, 53]
}
