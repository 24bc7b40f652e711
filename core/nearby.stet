// Finds the points that are near a place, without looking at all of them.

import ./motion { Point }

type Entry { point: Point, index: Size }

// A horizontal band of the sky. Its entries are in order of x.
type Strip { min_y: F64, max_y: F64, entries: List<Entry> }
  claim every i in 0..@entries.size {
    every j in 0..i { not @entries[j].point.x > @entries[i].point.x }
  }

// Strips hold equal numbers of points, so unlike a grid they need no cell size, and one point far
// from the rest does no harm. They are in order of y.
pub type PointIndex { strips: List<Strip>, pub readonly points: ProofOnly<List<Point>> }
  claim every strip in @strips {
    every entry in strip.entries {
      entry.index < @points.size and identical(entry.point, @points[entry.index])
    }
  }
  claim every at in 0..@points.size { holds(@strips, at) }
  claim are_stacked(@strips)

spec fn holds(strips: [Strip], index: Int) -> Bool {
  any strip in strips {
    any entry in strip.entries { entry.index == index }
  }
}

spec fn are_stacked(strips: [Strip]) -> Bool {
  every i in 0..strips.size {
    every j in 0..=i {
      (every low in strips[j].entries { not low.point.y > strips[i].max_y })
        and every high in strips[i].entries { not strips[j].min_y > high.point.y }
    }
  }
}

// The points have to be finite. Searches give their positions in this list.
pub fn PointIndex.new(points: [Point]) -> PointIndex {
  claim identical(result.points, points)

  var entries = List.filled_by(points.size, index => Entry { point: points[index], index })
  entries.sort_by(entry => entry.point.y)

  prove every i in 0..entries.size {
    every j in 0..=i { not entries[j].point.y > entries[i].point.y }
  }

  var strips = List<Strip>(), done = 0
  band_size = points.size.isqrt() + 1
  while done < entries.size {
    invariant every at in 0..done { holds(strips, entries[at].index) }
    invariant every strip in strips {
      every at in done..entries.size {
        not strip.min_y > entries[at].point.y
          and every low in strip.entries { not low.point.y > entries[at].point.y }
      }
    }

    band = entries[done..min(done + band_size, entries.size)]
    done += band.size
    strips.push(Strip {
      min_y: band[0].point.y,
      max_y: band[band.size - 1].point.y,
      entries: band.sorted_by(entry => entry.point.x),
    })
  }

  PointIndex { strips, points: proof_only(points) }
}

// The tests of x and y follow from the distance, unless a square is too small for a float.
pub spec fn is_near(point: Point, center: Point, radius: F64) -> Bool {
  point.distance_to(center) <= radius
    and is_close(point.x, center.x, radius)
    and is_close(point.y, center.y, radius)
}

spec fn is_close(a: F64, b: F64, radius: F64) -> Bool { a - b <= radius and b - a <= radius }

// Returns the index of each point that is at most `radius` from `center`.
pub fn PointIndex.within(self, center: Point, radius: F64) -> List<Size> {
  claim every at in result {
    at < @points.size and @points[at].distance_to(center) <= radius
  }

  claim every at, point in @points {
    if is_near(point, center, radius) { result.has(at) }
  }

  var found = List<Size>()
  (first_strip, end_strip) = @strips_near(center.y, radius)
  for row in first_strip..end_strip {
    invariant every done in 0..row {
      every entry in @strips[done].entries {
        if is_near(entry.point, center, radius) { found.has(entry.index) }
      }
    }

    strip = @strips[row]
    for at in strip.first_near(center.x, radius)..strip.entries.size {
      Entry { point, index } = strip.entries[at]
      if point.x - center.x > radius {
        proof rest_are_not_close(strip, at, center.x, radius)
        break
      }

      if point.distance_to(center) <= radius { found.push(index) }
    }
  }

  found
}

// Returns the nearest point within `radius` that is allowed. A tie goes to the lowest index.
pub fn PointIndex.nearest(self, center: Point, radius: F64, is_allowed: fn(Size) -> Bool) -> Size? {
  claim if result is some(at) {
    at < @points.size and is_allowed(at) and @points[at].distance_to(center) <= radius
  }

  claim every other, point in @points {
    if is_near(point, center, radius) and is_allowed(other) returns true {
      result is some(at) and @points[at].distance_to(center) <= point.distance_to(center)
    }
  }

  var best: (F64, Size)? = none
  (first_strip, end_strip) = @strips_near(center.y, radius)
  for row in first_strip..end_strip {
    invariant @is_measured(best, center, radius)
    invariant every done in 0..row {
      every entry in @strips[done].entries {
        if is_allowed(entry.index) { is_no_farther(best, entry.point, center, radius) }
      }
    }

    strip = @strips[row]
    for at in strip.first_near(center.x, radius)..strip.entries.size {
      invariant every done in 0..row {
        every entry in @strips[done].entries {
          if is_allowed(entry.index) { is_no_farther(best, entry.point, center, radius) }
        }
      }

      invariant every done in 0..at {
        if is_allowed(strip.entries[done].index) {
          is_no_farther(best, strip.entries[done].point, center, radius)
        }
      }

      invariant @is_measured(best, center, radius)

      Entry { point, index } = strip.entries[at]
      if point.x - center.x > radius {
        proof rest_are_not_close(strip, at, center.x, radius)
        break
      }

      distance = point.distance_to(center)
      if distance <= radius {
        is_nearer = if best is some(so_far) { (distance, index) < so_far } else { true }
        if is_nearer and is_allowed(index) { best = (distance, index) }
      }
    }
  }

  best.map(found => found.1)
}

spec fn PointIndex.is_measured(self, best: (F64, Size)?, center: Point, radius: F64) -> Bool {
  (distance, at) = best else return true
  at < @points.size and identical(distance, @points[at].distance_to(center)) and distance <= radius
}

spec fn is_no_farther(best: (F64, Size)?, point: Point, center: Point, radius: F64) -> Bool {
  not is_near(point, center, radius)
    or (best is some((distance, _)) and distance <= point.distance_to(center))
}

// Returns the start and end of the strips that could have a point close to `y`.
fn PointIndex.strips_near(self, y: F64, radius: F64) -> (Size, Size) {
  claim result.0 <= result.1 <= @strips.size
  claim every row, strip in @strips {
    every entry in strip.entries {
      if is_close(entry.point.y, y, radius) { result.0 <= row < result.1 }
    }
  }

  first = @strips.partition_point(strip => y - strip.max_y > radius)
  var end = first
  while end < @strips.size and not @strips[end].min_y - y > radius { end += 1 }
  prove every row in 0..first {
    every entry in @strips[row].entries { not is_close(entry.point.y, y, radius) }
  } by {
    beyond_is_not_close(entry.point.y, @strips[first - 1].max_y, y, radius)
  }

  prove every row in end..@strips.size {
    every entry in @strips[row].entries { not is_close(entry.point.y, y, radius) }
  } by {
    beyond_is_not_close(entry.point.y, @strips[end].min_y, y, radius)
  }

  (first, end)
}

// Returns where the entries that are close to `x` start.
fn Strip.first_near(self, x: F64, radius: F64) -> Size {
  claim result <= @entries.size
  claim every entry in @entries[..result] { not is_close(entry.point.x, x, radius) }

  @entries.partition_point(entry => x - entry.point.x > radius)
}

proof fn beyond_is_not_close(value: F64, edge: F64, center: F64, radius: F64) {
  claim if center - edge > radius and not value > edge { not is_close(value, center, radius) }
  claim if edge - center > radius and not edge > value { not is_close(value, center, radius) }
}

proof fn rest_are_not_close(strip: Strip, at: Size, x: F64, radius: F64) {
  require at < strip.entries.size and strip.entries[at].point.x - x > radius

  claim every later in at..strip.entries.size {
    not is_close(strip.entries[later].point.x, x, radius)
  }
}
