// A guess at the line that a slow mover keeps to, and how to look for the mover along it.

part crossing

import ./forecast { least_reach, reach }
import ./motion { Motion, Point }
import ./outliers { without_outliers, without_stray }
import ./settings { Settings }
import ./sightings { Sighting, Tick, are_picked_from, elsewhere, motion_of, stand_still }
import ./spots { Spots }

// Tuned: it takes this many sightings to start a trail, or to make a stretch.
pub const starting_length = 5

// Tuned: however unsure a prediction is, as after a long cloud, a line looks no farther than this
// many times `star_radius`.
const widest_gate = 6.0

// Tuned: it takes this many sightings to tell that a place near the mover stands still.
const still_length = 6

pub type Line {
  // Oldest first.
  pub readonly sightings: List<Sighting>,
  // The fit to them, unless the line is `resampled`.
  pub readonly motion: Motion,
}
  claim @sightings.size >= 2

// What a frame has on a line. If it's hidden, the mover may have been there.
pub type Look = seen(Sighting) | hidden | missed

pub fn Line.new(take sightings: List<Sighting>) -> Line {
  proved require sightings.size >= 2

  Line { motion: motion_of(sightings), sightings }
}

pub fn Line.first(self) -> Sighting { @sightings[0] }

pub fn Line.last(self) -> Sighting { @sightings[@sightings.size - 1] }

// Returns a line that also goes through a sighting from before or after its own.
pub fn Line.plus(take self, seen: Sighting) -> Line {
  at = if seen.clear < @first().clear { 0 } else { @sightings.size }
  var sightings = take @sightings
  sightings.insert(at, seen)
  Line(sightings)
}

// Returns the same motion, with another selection of its mover's sightings.
pub fn Line.resampled(self, take sightings: List<Sighting>) -> Line {
  proved require sightings.size >= 2

  Line { sightings, motion: @motion }
}

// Fits a new line to some sightings that were found along this one, without their outliers. Returns
// none if too few are left.
pub fn Line.refitted_to(self, take found: List<Sighting>, settings: Settings) -> Line? {
  claim if result is some(line) { are_picked_from(line.sightings, old found) }

  if found.size < starting_length { return none }

  needed = max(starting_length, settings.min_length)
  kept = without_outliers(found, @motion, settings.star_radius, needed)
  if kept.size >= starting_length { Line(kept) } else { none }
}

// Returns the sighting in a frame that is nearest to its prediction, and isn't a star's.
pub fn Line.look(self, tick: Tick, spots: Spots, settings: Settings) -> Look {
  claim if result is :seen(seen) {
    spots.has(seen.detection) and seen.detection.frame == tick.frame
  }

  place = @motion.position_at(tick.time)
  uncertainty = @uncertainty(tick.time)
  near = @near(tick, uncertainty, spots, settings)
  for seen in near.sorted_by(each => each.position().distance_to(place)) {
    if @could_take(seen, uncertainty, spots, settings) { return :seen(seen) }
  }

  is_hidden = spots.is_thinned_at(place, tick.clear)
    or near.any(seen => seen.position().distance_to(place) <= settings.star_radius)
    or @has_star_at(place, spots, settings)
  if is_hidden { :hidden } else { :missed }
}

// Returns a frame's sightings that are as near to its prediction as its mover could be.
fn Line.near(
  self,
  tick: Tick,
  uncertainty: F64,
  spots: Spots,
  settings: Settings,
) -> List<Sighting> {
  claim every seen in result {
    spots.has(seen.detection) and seen.detection.frame == tick.frame
  }

  radius = settings.star_radius
  var gate = radius * min(uncertainty, widest_gate)
  if uncertainty > least_reach {
    gate = min(gate, reach(@sightings, @motion, tick.time, radius))
  }

  spots.within(@motion.position_at(tick.time), gate)
    .filter(seen => seen.detection.frame == tick.frame)
}

// Returns whether a sighting isn't a star's. A mover that is off an unsure line would seem to be
// one, so it's then judged by the line that goes through it.
fn Line.could_take(
  self,
  seen: Sighting,
  uncertainty: F64,
  spots: Spots,
  settings: Settings,
) -> Bool {
  if @is_unsure(uncertainty) {
    return not @plus(seen).has_star_at(seen.position(), spots, settings)
  }

  not @has_star_at(seen.position(), spots, settings)
}

// The catalog can't say, since it takes a slow mover for a row of stars. What sets a fixed star
// apart is that it's also seen while the mover is somewhere else. Once could be a speck.
pub fn Line.has_star_at(self, place: Point, spots: Spots, settings: Settings) -> Bool {
  near = spots.within(place, settings.star_radius)
  meanwhile =
    near.filter(seen => @motion.residual(seen.detection) <= elsewhere * settings.star_radius)

  // A mover that has never been far from a star would otherwise take its points, and stay with it.
  near.size - meanwhile.size >= 2
    or (meanwhile.size >= still_length and stand_still(meanwhile, @motion))
}

pub fn Line.uncertainty(self, time: F64) -> F64 { forecast.uncertainty(@sightings, @motion, time) }
