// Tells a field that drifts from slow movers that go the same way.
//
// The trails say how the field may be drifting. They aren't enough to count its stars by, since
// some will have none yet, or one that is bent by the time when the star stood still.

import ./line { Line, starting_length }
import ./motion { Motion, Point }
import ./nearby { PointIndex }
import ./settings { Settings }
import ./sightings { Sighting, duration, elsewhere, motion_of, stand_still, star_width }
import ./spots { Spots }
import ./trail { Trail }

// This is NOTES.md's rule, and not a choice of the code's.
const fewest_drifting_stars = 20

// Tuned: looking for the stars that have no trail is slow, so it's done only if it could matter.
// Some trail has to have gone nearly far enough to be reported, in units of `star_radius`. And
// there can't be this many fixed stars for each one that does have a trail.
const telling_distance = 3.5
const hopeless_odds = 4

// Tuned: a star keeps pace if it strays by no more than this share of the way.
const pace_tolerance = 0.1

// Tuned: a star with no trail needs a sighting for each so many clear frames of the drift, but no
// more than would start a trail. They have to span at least a third of the drift's time.
const frames_per_sighting = 4
const span_divisor = 3.0

// Tuned: with fewer sightings than this in and around a group, its pace can't be measured. That
// happens in a brief drift, and it's then enough that the group doesn't stand still.
const measurable_crowd = 5

// If the field was drifting in a clear frame, returns the last one in which it's known to have
// been. Sightings up to `after` aren't counted, as their trails may be gone.
pub fn end_of_drift(
  clear: Int,
  after: Int,
  trails: [Trail],
  spots: Spots,
  settings: Settings,
) -> Int? {
  radius = settings.star_radius
  courses = trails.filter_map(trail => {
    line = trail.line
    if line.first().clear <= clear <= line.last().clear { Course(line, after) } else { none }
  })

  // If most of them move together, this is how.
  common = Motion {
    time: try median(courses.map(course => course.motion.time)),
    position: Point { x: 0.0, y: 0.0 },
    vx: try median(courses.map(course => course.motion.vx)),
    vy: try median(courses.map(course => course.motion.vy)),
  }

  together = courses.filter(course => keeps_pace(course.motion, common, course.seconds, radius))
  drift = Drift {
    motion: common,
    first: try median_sighting(together.map(course => course.first)),
    last: try median_sighting(together.map(course => course.last)),
    radius,
  }

  var stars = together.map(course => course.motion.position_at(common.time))
  limit = hopeless_odds * max(stars.size, fewest_drifting_stars)
  fixed = try drift.count_fixed(stars, spots, limit)
  if is_drift(stars.size, fixed) { return drift.last.clear }
  if together.all(course => course.motion.speed() * course.seconds < telling_distance * radius) {
    return none
  }

  stars += drift.other_stars(stars, drift.sightings_in(trails, spots))
  if is_drift(stars.size, try drift.count_fixed(stars, spots, limit)) {
    drift.last.clear
  } else {
    none
  }
}

fn is_drift(moving: Int, fixed: Int) -> Bool { moving >= fewest_drifting_stars and moving > fixed }

// What matters here of a trail.
type Course { motion: Motion, seconds: F64, first: Sighting, last: Sighting }

fn Course.new(line: Line, after: Int) -> Course {
  first = line.sightings.first_where(seen => seen.clear > after) else line.last()
  Course { motion: line.motion, seconds: duration(line.sightings), first, last: line.last() }
}

// In that time, it strays from the common motion by at most `radius`, or a small share of the way.
fn keeps_pace(motion: Motion, common: Motion, seconds: F64, radius: F64) -> Bool {
  difference = (motion.vx - common.vx).hypot(motion.vy - common.vy)
  difference * seconds <= radius or difference <= pace_tolerance * common.speed()
}

// How the field may have moved, from the frame of one sighting to that of another. A star that
// shares the motion is known by its place at the motion's time.
type Drift { motion: Motion, first: Sighting, last: Sighting, radius: F64 }

fn Drift.place_of(self, seen: Sighting) -> Point {
  shift = @motion.position_at(seen.detection.time)
  Point { x: seen.position().x - shift.x, y: seen.position().y - shift.y }
}

// Counts the stars that stood still, unless there are `limit` or more. A place that the drifting
// stars were leaving or passing through isn't one.
fn Drift.count_fixed(self, drifting: [Point], spots: Spots, limit: Int) -> Int? {
  index = PointIndex(drifting.filter(place => place.is_finite()))
  found = spots.fixed_stars((@first.clear + @last.clear) / 2, @motion, limit, seen => {
    index.within(@place_of(seen), elsewhere * @radius).is_empty()
  })

  if found.size >= limit { return none }

  // Noise can give one star two spots.
  places = found.filter(place => place.is_finite())
  near = PointIndex(places)
  Set.of(places.filter_map(place => near.within(place, @radius).min())).size
}

fn Drift.sightings_in(self, trails: [Trail], spots: Spots) -> List<Sighting> {
  (first, last) = (@first.clear, @last.clear)
  spots.between(first, last)
    + trails.flat_map(trail => trail.line.sightings.filter(seen => first <= seen.clear <= last))
}

// Returns the places of the stars that some sightings show to share it, apart from the known ones.
fn Drift.other_stars(self, known: [Point], all: [Sighting]) -> List<Point> {
  sightings = all.filter(seen => @place_of(seen).is_finite())
  places = sightings.map(seen => @place_of(seen))
  index = PointIndex(places)

  var found = List<Point>()
  var used = Set.of(known.flat_map(star => index.within(star, star_width * @radius)))
  for at, place in places {
    if used.has(at) { continue }

    near = index.within(place, @radius).filter(each => not used.has(each))
    group = near.map(each => sightings[each]).sorted_by(seen => seen.clear)
    if @star_in(group, index.within(place, star_width * @radius).size) is some(star) {
      found.push(star)
      used.extend(near + index.within(star, star_width * @radius))
    }
  }

  found
}

// Returns the place of the star that made a group of sightings, if one did. `crowd` counts those
// just around it too.
fn Drift.star_in(self, group: [Sighting], crowd: Int) -> Point? {
  seconds = @last.detection.time - @first.detection.time
  fewest = ((@last.clear - @first.clear) / frames_per_sighting).clamp(2, starting_length)
  if group.size < fewest or span_divisor * duration(group) < seconds { return none }

  motion = motion_of(group)
  is_star = keeps_pace(motion, @motion, seconds, @radius)
    or (crowd < measurable_crowd and not stand_still(group, @motion))
  if is_star { motion.position_at(@motion.time) } else { none }
}

fn median(numbers: [F64]) -> F64? { numbers.sorted_by(number => number).get(numbers.size / 2) }

fn median_sighting(sightings: [Sighting]) -> Sighting? {
  sightings.sorted_by(seen => seen.clear).get(sightings.size / 2)
}
