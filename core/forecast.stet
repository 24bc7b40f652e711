// How far a mover's sightings can be trusted to say where it is at another time.

import ./motion { Motion }
import ./sightings { Sighting }

// Tuned: however exact its sightings are, a mover may be this many times `star_radius` from their
// prediction, as when its pass curves a little. It has to be under 4, so that a neighbor which
// stays that far away is never taken for it.
pub const least_reach = 3.5

// Tuned: a mover may be this many standard errors from a prediction. A few sightings can understate
// their noise badly, so the margin is wide.
const error_margin = 10.0

// Returns the standard error of a prediction for this time, in units of a point's own.
pub fn uncertainty(sightings: [Sighting], motion: Motion, time: F64) -> F64 {
  (
    1.0 + 1.0 / F64(sightings.size) + (time - motion.time).powi(2) / spread(sightings, motion)
  ).sqrt()
}

// Returns how far from a prediction the mover could be, going by its sightings' own noise.
pub fn reach(sightings: [Sighting], motion: Motion, time: F64, radius: F64) -> F64 {
  if sightings.size < 3 { return F64.infinity() }

  // Each sighting has two coordinates, and the fit uses up two sightings.
  noise = (misfit(sightings, motion) / (2.0 * F64(sightings.size - 2))).sqrt()
  max(least_reach * radius, error_margin * noise * uncertainty(sightings, motion, time))
}

// Returns the sum of the squares of their times, counted from the motion's.
pub fn spread(sightings: [Sighting], motion: Motion) -> F64 {
  var squares = 0.0
  for seen in sightings { squares += (seen.detection.time - motion.time).powi(2) }
  squares
}

// Returns the sum of the squares of their residuals.
pub fn misfit(sightings: [Sighting], motion: Motion) -> F64 {
  var squares = 0.0
  for seen in sightings { squares += motion.residual(seen.detection).powi(2) }
  squares
}
