// Remembers what has been seen at each place, for as long as a slow track could need it.
//
// A window's detections wouldn't fit in memory, but nearly all of them are the same stars over and
// over. So a place that is seen often keeps only a sample of its sightings.

import ./motion { Detection, Motion, Point }
import ./settings { Settings }
import ./sightings { Sighting, are_among, has_detection, stand_still, thin }

// Sightings that are within about `star_radius` of each other. A star makes one spot, and a slow
// mover leaves a row of them.
type Spot {
  // The mean of its sightings.
  position: Point,
  // Oldest first. The last is always the latest that was added, whatever the spacing.
  sightings: List<Sighting>,
  // The clear frames between the sightings that it keeps. While this is 0, it keeps them all.
  spacing: Size = 0,
  // Until this clear frame, a new sighting replaces the last. Working that out from the sightings
  // would cost a cache miss for each star in each frame.
  replaces_until: Int = 0,
}
  claim @sightings.size >= 1

// A square of the sky, known by the bits of its column and row. They're floats, since the sky has
// no edge.
type Cell = (u64, u64)

// The distances here are in units of `star_radius`.
//
// Geometry: a cell is at least twice as wide as any search reaches, so a search stays within two
// rows and columns.
const cell_width = 2.0 * (widest_search + 1.0)

// Tuned: the most that a search may reach. It has to cover line.stet's `widest_gate`.
pub const widest_search = 7.0

// Tuned: a spot that is thinned keeps this many sightings, or `min_length` if that's more.
const least_sample = 8

// Tuned: a spot is worth trying for a trail at each sighting until it has this many, and then at
// each multiple of it. Trying more often would cost time for every star.
const retry_interval = 4

// Tuned: thinning is uneven, so a gap of this many times a spot's spacing may have had no miss.
const thinned_gap = 3

// How far a search looks beyond its own reach: for cells, and for the means of the spots in them.
//
// A spot's cell is within 1 of all its sightings, so a search for sightings needs just that margin.
// Its mean has no such limit, since that moves as sightings come and go.
table Search  | cell_margin: F64 | mean_margin: F64 {
  // Geometry: this is what makes a spot.
  to_join     | 1.0              | 1.0
  // Tuned: a sighting was within 1 of the mean when it joined, and the mean may move as far again.
  to_read     | 1.0              | 2.0
  // Tuned: it allows more, since a sighting that it overlooked would stay to be taken again.
  to_remove   | 1.0              | 3.0
  // A dropped sighting would have been within 1 of the place, so the 2 is geometry. The 1.5 is
  // tuned. With more, a spot would excuse misses that are farther from it.
  for_thinned | 2.0              | 1.5
  // Tuned: a mover's last spot may be on the far side of a star that hid it.
  for_earlier | widest_search    | widest_search
}

// A spot's cell, and its place in that cell's list.
type Address = (Cell, Size)

pub type Spots {
  radius: F64,
  // A spot that is thinned keeps this many sightings.
  sample_size: Int,
  // A spot stays in the cell where it began, and its sightings are within `radius` of that cell.
  cells: Map<Cell, List<Spot>> = Map(),
}

pub spec fn Spots.has(self, detection: Detection) -> Bool {
  any _, spots in @cells {
    any spot in spots { has_detection(spot.sightings, detection) }
  }
}

pub spec fn Spots.has_nothing_new(self, before: Spots) -> Bool {
  every detection: Detection {
    if @has(detection) { before.has(detection) }
  }
}

pub fn Spots.new(settings: Settings) -> Spots {
  claim every detection: Detection { not result.has(detection) }

  Spots { radius: settings.star_radius, sample_size: max(settings.min_length, least_sample) }
}

// Returns whether the sighting's spot has grown enough for it to be worth asking again if it moves.
// That's ever less often, so a star soon costs nothing.
pub fn Spots.add(edit self, sighting: Sighting) -> Bool {
  claim every detection: Detection {
    if @has(detection) {
      (old self).has(detection) or identical(detection, sighting.detection)
    }
  }

  position = sighting.position()
  var nearest: Address? = none, least = @radius
  @each_near(position, :to_join, 0.0, (_, address, distance) => {
    if distance <= least {
      nearest = address
      least = distance
    }
  })

  if nearest is some((cell, at)) { return @cells[cell][at].add(sighting, @sample_size) }

  home = (@line_of(position.x), @line_of(position.y))
  edit spots = @cells.get_or_insert(home, [])
  spots.push(Spot { position, sightings: [sighting] })

  // Otherwise each cell would keep room for the most specks that it has ever had.
  spots.shrink_to_fit()
  true
}

// Forgets a detection that a mover accounts for.
pub fn Spots.remove(edit self, detection: Detection) {
  claim @has_nothing_new(old self)

  ((cell, at), own) = @first_near(detection.position, :to_remove, 0.0, (spot, address, _) => {
    (address, try spot.sightings.find_where(seen => seen.detection.id() == detection.id()))
  }) else return

  edit spots = @cells[cell]
  if spots[at].sightings.size == 1 { _ = spots.remove(at) } else { spots[at].remove(own) }
}

// Forgets the sightings from before a clear frame. A spot that has been seen since keeps the latest
// of them, to show that it was already there.
pub fn Spots.forget_before(edit self, clear: Int) {
  claim @has_nothing_new(old self)

  for _, edit spots in @cells {
    spots.retain(spot => spot.last().clear >= clear)
    for edit spot in spots {
      while spot.sightings.size >= 2 and spot.sightings[1].clear < clear { spot.remove(0) }
    }
  }

  @cells.retain((_, spots) => not spots.is_empty())
}

// Returns the sightings that it has kept within `reach` of a place. That's at most `widest_search`
// times `star_radius`.
pub fn Spots.within(self, place: Point, reach: F64) -> List<Sighting> {
  claim every seen in result { @has(seen.detection) }

  var found = List<Sighting>()
  @each_near(place, :to_read, reach, (spot, _, _) => {
    for seen in spot.sightings {
      if seen.position().distance_to(place) <= reach { found.push(seen) }
    }
  })

  found
}

// Returns whether a sighting that a frame had near a place could have been dropped by thinning.
pub fn Spots.is_thinned_at(self, place: Point, clear: Int) -> Bool {
  thinned = @first_near(place, :for_thinned, 0.0, (spot, address, _) => {
    spans_frame = spot.spacing > 0 and spot.sightings[0].clear <= clear <= spot.last().clear
    if spans_frame { some(address) } else { none }
  })

  thinned is not none
}

// Returns the sightings that lead up to this one in its spot, with at most `max_gap` frames missed
// between any two. Returns none of them if it isn't a spot's latest.
pub fn Spots.leading_to(self, latest: Sighting, max_gap: Int) -> List<Sighting> {
  @first_near(latest.position(), :to_read, 0.0, (spot, _, _) => {
    if spot.last().detection.id() != latest.detection.id() { return none }
    some(spot.latest_run(max_gap))
  }) else []
}

// Returns the latest run of each spot near a sighting that was last seen before it.
pub fn Spots.runs_before(self, later: Sighting, max_gap: Int) -> List<List<Sighting>> {
  var runs = List<List<Sighting>>()
  @each_near(later.position(), :for_earlier, 0.0, (spot, _, _) => {
    if spot.last().clear < later.clear { runs.push(spot.latest_run(max_gap)) }
  })

  runs
}

// Returns the sightings that it has kept from a range of clear frames.
pub fn Spots.between(self, first: Int, last: Int) -> List<Sighting> {
  var found = List<Sighting>()
  for _, spots in @cells {
    for spot in spots {
      for seen in spot.sightings {
        if first <= seen.clear <= last { found.push(seen) }
      }
    }
  }

  found
}

// Returns the stars that were in view around a clear frame, and didn't share a motion. Their
// sightings just before and after it have to be their own. It stops looking once it has `enough`.
pub fn Spots.fixed_stars(
  self,
  clear: Int,
  motion: Motion,
  enough: Int,
  is_own: fn(Sighting) -> Bool,
) -> List<Point> {
  var found = List<Point>()
  for _, spots in @cells {
    for spot in spots {
      if spot.is_in_view(clear)
          and stand_still(spot.sightings, motion)
          and spot.sightings.last_where(seen => seen.clear < clear) is some(before)
          and spot.sightings.first_where(seen => seen.clear > clear) is some(after)
          and is_own(before)
          and is_own(after) {
        found.push(spot.position)
      }
    }

    if found.size >= enough { break }
  }

  found
}

// Goes through the spots near a place, and returns the first answer that one gives. `ask` is also
// told the spot's address, and the distance to its mean.
fn Spots.first_near<T>(
  self,
  place: Point,
  search: Search,
  reach: F64,
  ask: fn(Spot, Address, F64) -> T?,
) -> T? {
  farthest = reach + search.mean_margin * @radius
  (cells, count) = @cells_near(place, reach + search.cell_margin * @radius)
  for cell in cells[..count] {
    spots = @cells.get(cell) else continue
    for at, spot in spots {
      distance = spot.position.distance_to(place)
      if distance <= farthest and ask(spot, (cell, at), distance) is some(answer) { return answer }
    }
  }

  none
}

fn Spots.each_near(self, place: Point, search: Search, reach: F64, visit: fn(Spot, Address, F64)) {
  _ = @first_near<Bool>(place, search, reach, (spot, address, distance) => {
    visit(spot, address, distance)
    none
  })
}

// Returns the cells that are within `reach` of a place, and how many there are.
fn Spots.cells_near(self, place: Point, reach: F64) -> ([Cell; 4], Size) {
  claim result.1 <= 4

  (left, right) = (@line_of(place.x - reach), @line_of(place.x + reach))
  (low, high) = (@line_of(place.y - reach), @line_of(place.y + reach))
  if left == right {
    ([(left, low), (left, high), (left, low), (left, low)], if low == high { 1 } else { 2 })
  } else {
    ([(left, low), (right, low), (left, high), (right, high)], if low == high { 2 } else { 4 })
  }
}

// Adding zero turns -0 into 0.
fn Spots.line_of(self, coordinate: F64) -> u64 {
  ((coordinate / (cell_width * @radius)).floor() + 0.0).bits()
}

fn Spot.last(self) -> Sighting { @sightings[@sightings.size - 1] }

// It was seen before and after the frame, and often. Two movers that cross one place at different
// times leave a long gap, which is taken to be half of its span.
fn Spot.is_in_view(self, clear: Int) -> Bool {
  (first, last) = (@sightings[0].clear, @last().clear)
  for at in 1..@sightings.size {
    if 2 * (@sightings[at].clear - @sightings[at - 1].clear) >= last - first { return false }
  }

  first < clear < last
}

fn Spot.latest_run(self, max_gap: Int) -> List<Sighting> {
  var first = @sightings.size - 1
  while first > 0 {
    missed = @sightings[first].clear - @sightings[first - 1].clear - 1
    if missed < 0 or missed - thinned_gap * @spacing > max_gap { break }
    first -= 1
  }

  copy @sightings[first..]
}

fn Spot.add(edit self, sighting: Sighting, sample_size: Int) -> Bool {
  claim are_among(@sightings, old @sightings + [sighting])

  size = @sightings.size
  if sighting.clear < @replaces_until {
    @sightings[size - 1] = sighting
    return false
  }

  is_full = size / 2 >= sample_size
  if is_full {
    thin(edit @sightings, sample_size)
    @spacing = max(sighting.clear - @sightings[0].clear, 0) / @sightings.size
  }

  @sightings.push(sighting)
  @replaces_until = sighting.clear + @spacing
  @position = mean_position(@sightings)
  is_full or @sightings.size <= retry_interval or @sightings.size % retry_interval == 0
}

fn Spot.remove(edit self, at: Size) {
  proved require at < @sightings.size and @sightings.size >= 2

  claim are_among(@sightings, old @sightings)

  _ = @sightings.remove(at)
  @replaces_until = 0
  @position = mean_position(@sightings)
}

fn mean_position(sightings: [Sighting]) -> Point {
  var x = 0.0, y = 0.0
  for seen in sightings {
    x += seen.position().x
    y += seen.position().y
  }

  Point { x: x / F64(sightings.size), y: y / F64(sightings.size) }
}
