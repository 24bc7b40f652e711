// How far a mover's sightings can be trusted to say where it is at another time.

import ./motion { Motion }
import ./sightings { Sighting, are_picked_from, duration, motion_of }

// However exact its sightings are, a mover may be this many times `star_radius` from their
// prediction, as when its pass curves a little. One that stays 4 away is never taken for it.
pub const least_reach = 3.5

// Returns the standard error of a prediction for this time, in units of a point's own.
pub fn uncertainty(sightings: [Sighting], motion: Motion, time: F64) -> F64 {
  (
    1.0 + 1.0 / F64(sightings.size) + (time - motion.time).powi(2) / spread(sightings, motion)
  ).sqrt()
}

// Returns how far from a prediction the mover could be, going by its sightings' own noise. A few of
// them can understate that badly, so the margin is wide.
pub fn reach(sightings: [Sighting], motion: Motion, time: F64, radius: F64) -> F64 {
  if sightings.size < 3 { return F64.infinity() }

  noise = (misfit(sightings, motion) / (2.0 * F64(sightings.size - 2))).sqrt()
  max(least_reach * radius, 10.0 * noise * uncertainty(sightings, motion, time))
}

fn spread(sightings: [Sighting], motion: Motion) -> F64 {
  var squares = 0.0
  for seen in sightings { squares += (seen.detection.time - motion.time).powi(2) }
  squares
}

fn misfit(sightings: [Sighting], motion: Motion) -> F64 {
  var squares = 0.0
  for seen in sightings { squares += motion.residual(seen.detection).powi(2) }
  squares
}

// Leaves out a sighting that is off the line, if all the others are far better than that. It's a
// speck in a frame that missed the mover, and would bend a prediction.
pub fn without_stray(sightings: [Sighting], radius: F64) -> List<Sighting> {
  claim are_picked_from(result, sightings) and result.size >= min(sightings.size, 3)

  if sightings.size < 4 { return copy sightings }

  // A sighting near an end pulls the line toward itself, so its residual counts for more.
  motion = motion_of(sightings)
  (count, times) = (F64(sightings.size), spread(sightings, motion))
  worst = sightings.find_max_by(seen => {
    pull = 1.0 / count + (seen.detection.time - motion.time).powi(2) / times
    motion.residual(seen.detection).powi(2) / (1.0 - pull)
  }) else never

  var others = copy sightings
  stray = others.remove(worst)
  line = motion_of(others)
  is_stray = line.residual(stray.detection) > 0.1 * radius
    and 1000.0 * misfit(others, line) < misfit(sightings, motion)
  if is_stray { others } else { copy sightings }
}

// Drops the smaller part wherever the sightings on one side of a gap rule out those on the other.
// Two movers can fit one line, if one is seen only before a cloud and the other only after it.
pub fn drop_strangers(edit sightings: List<Sighting>, radius: F64) {
  claim are_picked_from(sightings, old sightings)

  while first_break(sightings, radius) is some(cut) {
    if 2 * cut >= sightings.size { sightings.truncate(cut) } else { sightings.remove_range(0, cut) }
  }
}

fn first_break(sightings: [Sighting], radius: F64) -> Size? {
  claim if result is some(cut) { 0 < cut < sightings.size }

  for cut in 1..sightings.size {
    (before, after) = (sightings[..cut], sightings[cut..])
    (last, next) = (sightings[cut - 1], sightings[cut])

    // Across a short gap, the fit itself would show a jump.
    gap = next.detection.time - last.detection.time
    if 2.0 * gap > min(duration(before), duration(after))
        and (rules_out(before, next, radius) or rules_out(after, last, radius)) {
      return cut
    }
  }

  none
}

fn rules_out(side: [Sighting], other: Sighting, radius: F64) -> Bool {
  if side.size < 3 { return false }

  steady = without_stray(side, radius)
  motion = motion_of(steady)
  motion.residual(other.detection) > reach(steady, motion, other.detection.time, radius)
}
