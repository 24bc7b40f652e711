// Finds the points that are near a place, without looking at all of them.

import ./motion { Point }

type Entry { point: Point, index: Size }

// A horizontal band of the sky. Its entries are in order of x.
type Strip { min_y: F64, max_y: F64, entries: List<Entry> }

// Strips hold equal numbers of points, so unlike a grid they need no cell size, and one point far
// from the rest does no harm. They are in order of y.
pub type PointIndex { strips: List<Strip>, pub readonly points: ProofOnly<List<Point>> }
  claim every strip in @strips {
    every entry in strip.entries { entry.index < @points.size }
  }

// The points have to be finite. Searches give their positions in this list.
pub fn PointIndex.new(points: [Point]) -> PointIndex {
  claim identical(result.points, points)

  var entries = List.filled_by(points.size, index => Entry { point: points[index], index })
  entries.sort_by(entry => entry.point.y)

  var strips = List<Strip>()
  for band in entries.chunks(points.size.isqrt() + 1) {
    strips.push(Strip {
      min_y: band[0].point.y,
      max_y: band[band.size - 1].point.y,
      entries: band.sorted_by(entry => entry.point.x),
    })
  }

  PointIndex { strips, points: proof_only(points) }
}

// Calls `visit` with the index and distance of each point that is at most `radius` from `center`.
pub fn PointIndex.each_within(self, center: Point, radius: F64, visit: fn(Size, F64)) {
  first_strip = @strips.partition_point(strip => center.y - strip.max_y > radius)
  for strip in @strips[first_strip..] {
    if strip.min_y - center.y > radius { break }

    first = strip.entries.partition_point(entry => center.x - entry.point.x > radius)
    for entry in strip.entries[first..] {
      if entry.point.x - center.x > radius { break }
      distance = entry.point.distance_to(center)
      if distance <= radius { visit(entry.index, distance) }
    }
  }
}

// Returns the nearest point within `radius` that is allowed. A tie goes to the lowest index.
pub fn PointIndex.nearest(self, center: Point, radius: F64, is_allowed: fn(Size) -> Bool) -> Size? {
  claim if result is some(at) { at < @points.size and is_allowed(at) }

  var best: (F64, Size)? = none
  @each_within(center, radius, (index, distance) => {
    is_nearer = if best is some(so_far) { (distance, index) < so_far } else { true }
    if is_nearer and is_allowed(index) { best = (distance, index) }
  })

  best.map(found => found.1)
}
