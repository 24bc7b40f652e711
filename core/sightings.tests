import ./samples { sighting_at }

fn thinned(frames: [Size], count: Int) -> List<Int> {
  var sightings = frames.map(frame => sighting_at(frame, 0.0))
  thin(edit sightings, count)
  sightings.map(seen => seen.clear)
}

test thinned {
  [0, 1, 2, 3, 4, 5, 6, 7, 8], 5 => [0, 2, 4, 6, 8]
  [0, 1, 2, 3, 50, 98, 99], 3    => [0, 50, 99]
  [0, 1, 2], 5                   => [0, 1, 2]
}
