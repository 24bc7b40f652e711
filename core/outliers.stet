// Leaves out the sightings that don't belong with the rest of a slow mover's. Each filter takes a
// list, and returns what is left of it.

import ./forecast { misfit, reach, spread }
import ./motion { Motion }
import ./sightings { Sighting, are_among, are_picked_from, duration, motion_of, stand_still }

// Geometry: any two sightings fit a line, so it takes a third to show how good the line is.
const telling_length = 3

// Tuned: a stray is more than this many times `star_radius` off the others' line. With exact points
// the next test alone would take a rounding error for one.
const stray_offset = 0.1

// Tuned: and the others' squared residuals are this many times smaller without it. That's far more
// than ordinary noise gives, so noisy sightings are seldom left out.
const stray_misfit_ratio = 1000.0

// Applies all four filters. `motion` is the one that the sightings were gathered by. A stray stays
// unless there are more than `needed`.
pub fn without_outliers(
  take sightings: List<Sighting>,
  motion: Motion,
  radius: F64,
  needed: Int,
) -> List<Sighting> {
  claim are_picked_from(result, old sightings)

  steady = if sightings.size > needed { without_stray(sightings, radius) } else { sightings }
  moving = without_pauses(steady, motion, radius)
  one_mover = without_strangers(moving, radius)
  without_loose_ends(one_mover, radius)
}

// Leaves out a sighting that is off the line, if all the others are far better than that. It's a
// speck in a frame that missed the mover, and would bend a prediction.
pub fn without_stray(take sightings: List<Sighting>, radius: F64) -> List<Sighting> {
  claim are_picked_from(result, old sightings) and result.size >= min(old sightings.size, 3)

  if sightings.size <= telling_length { return sightings }

  // A sighting near an end pulls the line toward itself, so its residual counts for more.
  motion = motion_of(sightings)
  (count, times) = (F64(sightings.size), spread(sightings, motion))
  worst = sightings.find_max_by(seen => {
    pull = 1.0 / count + (seen.detection.time - motion.time).powi(2) / times
    motion.residual(seen.detection).powi(2) / (1.0 - pull)
  }) else never

  var others = copy sightings
  stray = others.remove(worst)
  line = motion_of(others)
  is_stray = line.residual(stray.detection) > stray_offset * radius
    and stray_misfit_ratio * misfit(others, line) < misfit(sightings, motion)
  if is_stray { others } else { sightings }
}

// Leaves out each run of sightings that stays in one place, when it should have been moving. Stars
// that come and go one after another can line up, without one being seen at another's time.
fn without_pauses(take sightings: List<Sighting>, motion: Motion, radius: F64) -> List<Sighting> {
  claim are_picked_from(result, old sightings)

  var kept = List<Sighting>(), start = 0
  while start < sightings.size {
    invariant 0 <= start <= sightings.size and are_among(kept, sightings[..start])

    (place, later) = (sightings[start].position(), sightings[start + 1..])
    more = later.find_where(seen => seen.position().distance_to(place) > radius) else later.size
    run = sightings[start..=start + more]
    if not stand_still(run, motion) { kept.extend(run) }
    start += run.size
  }

  kept
}

// Leaves out the smaller part wherever the sightings on one side of a gap rule out those on the
// other. Two movers can fit one line, if one is seen only before a cloud and the other only after.
fn without_strangers(take sightings: List<Sighting>, radius: F64) -> List<Sighting> {
  claim are_picked_from(result, old sightings)

  while first_break(sightings, radius) is some(cut) {
    if 2 * cut >= sightings.size { sightings.truncate(cut) } else { sightings.remove_range(0, cut) }
  }

  sightings
}

fn first_break(sightings: [Sighting], radius: F64) -> Size? {
  claim if result is some(cut) { 0 < cut < sightings.size }

  for cut in 1..sightings.size {
    (before, after) = (sightings[..cut], sightings[cut..])
    (last, next) = (sightings[cut - 1], sightings[cut])

    // Across a short gap, the fit itself would show a jump. A gap is long, by a tuned rule, if it
    // lasts over half as long as the shorter side.
    gap = next.detection.time - last.detection.time
    if 2.0 * gap > min(duration(before), duration(after))
        and (rules_out(before, next, radius) or rules_out(after, last, radius)) {
      return cut
    }
  }

  none
}

fn rules_out(side: [Sighting], other: Sighting, radius: F64) -> Bool {
  if side.size < telling_length { return false }

  steady = without_stray(side, radius)
  motion = motion_of(steady)
  motion.residual(other.detection) > reach(steady, motion, other.detection.time, radius)
}

// Leaves out the first or last sighting if the others don't lead to it. One speck that is far out,
// as beyond a cloud, fits any line by bending it.
fn without_loose_ends(take sightings: List<Sighting>, radius: F64) -> List<Sighting> {
  claim are_picked_from(result, old sightings)

  if sightings.size > telling_length
      and motion_of(sightings[1..]).residual(sightings[0].detection) > radius {
    _ = sightings.remove(0)
  }

  last = sightings.size - 1
  if last >= telling_length
      and motion_of(sightings[..last]).residual(sightings[last].detection) > radius {
    _ = sightings.remove(last)
  }

  sightings
}
