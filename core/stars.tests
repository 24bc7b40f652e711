const here = Point { x: 10.0, y: 20.0 }
const elsewhere = Point { x: 500.0, y: 500.0 }

fn catalog() -> Catalog { Catalog(Settings { star_wait: 4, star_memory: 4 }) }

fn Catalog.repeat(edit self, frames: Int, points: [Point], sky: Sky) {
  for _ in 0..frames { @observe(points, sky) }
}

test "a place is a star from its third sighting, at its mean position" {
  sky = each(Sky.all)
  var stars = catalog()
  for x in [9.5, 10.5] { stars.observe([Point { x, y: 20.0 }], sky) }
  expect not stars.has_star_at(here)

  stars.observe([here], sky)
  expect stars.stars() == [here]
  expect stars.has_star_at(Point { x: 11.5, y: 20.0 })
  expect not stars.has_star_at(Point { x: 11.51, y: 20.0 })
}

test "many points in one frame are one sighting" {
  var stars = catalog()
  stars.repeat(2, [here, here, here], :clear)
  expect stars.stars() == []
}

test "a faint star is learned from scattered sightings" {
  var stars = catalog()
  for _ in 0..3 {
    stars.observe([here], :clear)
    stars.repeat(4, [], :clear)
  }

  expect stars.stars() == [here]
}

test "a point that moves by a star's radius in each frame is never a star" {
  var stars = catalog()
  for frame in 0..30 {
    stars.observe([Point { x: 1.5 * F64(frame), y: 0.0 }], :clear)
    expect stars.stars() == []
  }
}

test "a star is forgotten in clear frames, but not in cloudy ones" {
  var stars = catalog()
  stars.repeat(3, [here], each(Sky.all))
  stars.repeat(50, [elsewhere], :cloudy)
  stars.repeat(4, [], :clear)
  expect stars.has_star_at(here)

  stars.observe([], :clear)
  expect not stars.has_star_at(here)
}

test "a star is learned from clear frames with long clouds between them" {
  var stars = catalog()
  for _ in 0..3 {
    stars.observe([here], :clear)
    stars.repeat(50, [elsewhere], :cloudy)
  }

  expect stars.has_star_at(here)
}

test "at the end, a place that was in every clear frame is a star, if there were two" {
  (seen, missed, is_star) = each((1, 0, false), (2, 0, true), (2, 1, false))
  var stars = catalog()
  stars.repeat(seen, [here], :clear)
  stars.repeat(missed, [], :clear)
  stars.repeat(2, [elsewhere], :cloudy)
  stars.finish(seen + missed)
  expect stars.stars() == if is_star { [here] } else { [] }
}

test "specks in a long cloud don't pile up" {
  var stars = catalog()
  for frame in 0..100 {
    stars.observe([Point { x: 10.0 * F64(frame), y: 0.0 }], :cloudy)
  }

  expect stars.sites.size == 5
}
