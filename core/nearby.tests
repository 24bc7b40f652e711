// A small grid makes ties, repeats and points exactly on the circle common.
type Small = Int where -6 <= it <= 6

fn at(place: (Small, Small)) -> Point { Point { x: F64(place.0), y: F64(place.1) } }

test "searches agree with looking at every point" (
  places: List<(Small, Small)>,
  center: (Small, Small),
  radius: Small,
) {
  squared = places.map(((x, y)) => (x - center.0).pow(2) + (y - center.1).pow(2))
  inside = List.filled_by(places.size, i => i).filter(i => squared[i] <= radius * radius)
  index = PointIndex(places.map(place => at(place)))

  expect index.within(at(center), F64(radius.abs())).sorted().map(i => Int(i)) == inside

  nearest_odd = inside.filter(i => i % 2 == 1).min_by(i => (squared[i], i))
  expect index.nearest(at(center), F64(radius.abs()), i => i % 2 == 1) == nearest_odd
}

test "a search across many strips finds the whole circle" {
  index = PointIndex(List.filled_by(10_000, i => Point { x: F64(i % 100), y: F64(i / 100) }))
  count = index.within(Point { x: 50.0, y: 50.0 }, 10.0).size
  expect count == 317  // Gauss's circle problem, for a radius of 10.
}

test "nothing is near a place that isn't finite" {
  index = PointIndex([Point { x: 0.0, y: 0.0 }])
  x = each(0.0 / 0.0, F64.infinity(), -F64.infinity())
  expect index.nearest(Point { x, y: 0.0 }, 1.0, _ => true) is none
}
