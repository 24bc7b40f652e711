// How far a mover's sightings can be trusted to say where it is at another time.

import ./motion { Motion }
import ./sightings { Sighting, are_picked_from, motion_of }

// Returns the standard error of a prediction for this time, in units of a point's own.
pub fn uncertainty(sightings: [Sighting], motion: Motion, time: F64) -> F64 {
  (
    1.0 + 1.0 / F64(sightings.size) + (time - motion.time).powi(2) / spread(sightings, motion)
  ).sqrt()
}

fn spread(sightings: [Sighting], motion: Motion) -> F64 {
  var squares = 0.0
  for seen in sightings { squares += (seen.detection.time - motion.time).powi(2) }
  squares
}

fn misfit(sightings: [Sighting], motion: Motion) -> F64 {
  var squares = 0.0
  for seen in sightings { squares += motion.residual(seen.detection).powi(2) }
  squares
}

// Leaves out a sighting that is off the line, if all the others are far better than that. It's a
// speck in a frame that missed the mover, and would bend a prediction.
pub fn without_stray(sightings: [Sighting], radius: F64) -> List<Sighting> {
  claim are_picked_from(result, sightings) and result.size >= min(sightings.size, 3)

  if sightings.size < 4 { return copy sightings }

  // A sighting near an end pulls the line toward itself, so its residual counts for more.
  motion = motion_of(sightings)
  (count, times) = (F64(sightings.size), spread(sightings, motion))
  worst = sightings.find_max_by(seen => {
    pull = 1.0 / count + (seen.detection.time - motion.time).powi(2) / times
    motion.residual(seen.detection).powi(2) / (1.0 - pull)
  }) else never

  var others = copy sightings
  stray = others.remove(worst)
  line = motion_of(others)
  is_stray = line.residual(stray.detection) > 0.1 * radius
    and 1000.0 * misfit(others, line) < misfit(sightings, motion)
  if is_stray { others } else { copy sightings }
}
