import random
import ./samples { sighting_at }

fn Spots.frames_at(self, x: F64) -> List<Int> {
  @within(Point { x, y: 0.0 }, 1.5).map(seen => seen.clear)
}

test "a star keeps a small, even sample of its sightings, with the first and the latest" {
  var spots = Spots(Settings {}), asked = 0
  for frame in 0..1000 {
    if spots.add(sighting_at(frame, 0.0)) { asked += 1 }
    kept = spots.frames_at(0.0)
    expect min(frame + 1, 8) <= kept.size <= 16
    expect kept.first() == 0 and kept.last() == frame
    for at in 1..kept.size { expect kept[at] - kept[at - 1] <= 1 + frame / 4 }
  }

  expect asked == 25
}

test "a search finds what a look at every sighting does, until that is removed" (seed: u32) {
  var rng = random.new(seed), spots = Spots(Settings {})
  var all = List.filled_by(200, frame => {
    sighting_at(frame, 100.0 * rng.float() - 50.0, 100.0 * rng.float() - 50.0)
  })

  for seen in all { _ = spots.add(seen) }
  while all.pop() is some(last) {
    spots.remove(last.detection)
    reach = 1.5 * widest_search * rng.float()
    expect spots.within(last.position(), reach).sorted_by(seen => seen.clear)
      == all.filter(seen => seen.position().distance_to(last.position()) <= reach)
  }
}

test "old sightings are forgotten, but for one of a place that has been seen since" {
  var spots = Spots(Settings {})
  for frame in 0..8 {
    _ = spots.add(sighting_at(frame, 0.0))
    if frame < 5 { _ = spots.add(sighting_at(frame, 100.0, index: 1)) }
  }

  spots.forget_before(5)
  expect spots.frames_at(0.0) == [4, 5, 6, 7] and spots.frames_at(100.0) == []
  spots.forget_before(8)
  expect spots.cells.is_empty()
}
