import ./samples { sighting_at }

// Follows one mover through clear frames. Returns the frame in which its trail started, and that
// trail at the end.
fn follow_mover(frames: Int, limits: Settings, place: fn(Int) -> F64?) -> (Int, Trail)? {
  var spots = Spots(limits), ticks = List<Tick>(), found: (Int, Trail)? = none
  for frame in 0..frames {
    tick = Tick { frame, clear: frame, time: 10.0 * F64(frame) }
    ticks.push(tick)
    sighting = place(frame).map(x => sighting_at(frame, x))
    is_worth_trying = sighting is some(seen) and spots.add(seen)
    if edit found is some(started) {
      started.1.follow(ticks, edit spots, limits)
    } else if is_worth_trying and sighting is some(seen) {
      found = Trail.start(seen, edit spots, ticks, limits).map(trail => (frame, trail))
    }
  }

  found
}

test "a trail starts soon after its mover has left one spot, and goes back to its beginning" {
  speed = each(0.025, 0.1, 0.75, 3.0)
  (started, trail) = follow_mover(300, Settings {}, frame => speed * F64(frame)) else {
    panic("no trail")
  }

  expect started == 4 or 3.375 < speed * F64(started) <= 5.25
  expect (trail.line.first().clear, trail.line.last().clear) == (0, 299)
    and trail.line.sightings.size <= 60
  expect (10.0 * trail.line.motion.vx - speed).abs() < 1e-12
}

expect follow_mover(300, Settings {}, _ => 7.0) is none

test "a trail outlasts star_wait misses in a row, and no more" {
  // The first gap is crossed as the trail is traced back, and the second as it's followed.
  (gap_start, missed) = (each(2, 60), each(10, 11))
  found = follow_mover(100, Settings {}, frame => {
    if gap_start <= frame < gap_start + missed { none } else { 0.2 * F64(frame) }
  })

  expected = if missed == 10 { (0, 99) } else if gap_start == 2 { (13, 99) } else { (0, 59) }
  expect found.map(((_, trail)) => (trail.line.first().clear, trail.line.last().clear)) == expected
}

test "a trail stops when its window is full" {
  found = follow_mover(100, Settings { slow_window: 50 }, frame => 0.2 * F64(frame))
  expect found.map(((_, trail)) => trail.line.last().clear) == 49
}
