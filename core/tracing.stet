// Finds a new slow mover, by tracing it back through the spots that it has left.

import ./line { Line, foresight }
import ./settings { Settings }
import ./sightings { Sighting, Tick, are_in_frame_order, are_ticks_in_order }
import ./spots { Spots }
import ./stretch { Stretch, outruns_a_star, starting_distance }

// Tuned: a line's first two sightings can be this many times `star_radius` apart.
const seed_reach = 3.0

// Tuned: only this many of the spots that a mover could have come from are tried, to save time.
const most_origins = 3

// Returns the stretch that leads up to a sighting from the last of the ticks, if a mover made it.
pub fn find_mover(latest: Sighting, spots: Spots, ticks: [Tick], settings: Settings) -> Stretch? {
  proved require are_ticks_in_order(ticks)

  claim if result is some(stretch) { are_found_in(stretch.line.sightings, spots, ticks) }

  for seed in seeds(latest, spots, settings) {
    if traced_back(seed, spots, ticks, settings) is some(stretch) { return stretch }
  }

  none
}

pub spec fn are_found_in(sightings: [Sighting], spots: Spots, ticks: [Tick]) -> Bool {
  are_in_frame_order(sightings) and every seen in sightings {
    spots.has(seen.detection) and any tick in ticks { seen.detection.frame == tick.frame }
  }
}

// Returns first guesses at a line: the sightings that lead up to the latest in its own spot, alone
// and with those of a spot that the mover could have come from.
fn seeds(latest: Sighting, spots: Spots, settings: Settings) -> List<Line> {
  run = spots.leading_to(latest, settings.star_wait)
  first = run.first() else return []

  // Several sightings on each side are worth joining even across a star that hides the mover.
  earlier_runs = spots.runs_before(first, settings.star_wait).filter(earlier => {
    last = earlier.last() else return false
    (earlier.size >= 2 and run.size >= 2)
      or (first.clear - last.clear - 1 <= settings.star_wait
        and last.position().distance_to(first.position()) <= seed_reach * settings.star_radius)
  })

  most_recent = earlier_runs.sorted_by(earlier => earlier.last().map(last => -last.clear) else 0)
  runs = [run] + most_recent.first_items(most_origins).map(earlier => earlier + run)
  runs.filter_map(sightings => if sightings.size >= 2 { Line(sightings) } else { none })
}

// Gathers the sightings along a guess, from the last of the ticks back to where it loses its mover.
fn traced_back(take seed: Line, spots: Spots, ticks: [Tick], settings: Settings) -> Stretch? {
  proved require are_ticks_in_order(ticks)

  claim if result is some(stretch) { are_found_in(stretch.line.sightings, spots, ticks) }

  least = starting_distance * settings.star_radius
  history = (try ticks.last()).time - ticks[0].time
  if not seed.motion.speed() * history > least { return none }

  var began = seed.last().clear, guess = seed, found = List<Sighting>(), misses = 0
  for at, tick in reverse ticks {
    invariant every seen in found {
      spots.has(seen.detection)
        and any done in at..ticks.size { seen.detection.frame == ticks[done].frame }
    }

    invariant every i in 0..found.size {
      every j in 0..i { found[i].detection.frame < found[j].detection.frame }
    }

    look = if guess.is_unsure(guess.uncertainty(tick.time)) {
      beyond = ticks[..at].last_items(foresight(settings)).reversed()
      guess.best_way(tick, beyond, spots, settings).line.look(tick, spots, settings)
    } else {
      guess.look(tick, spots, settings)
    }

    match look {
      :seen(sighting) => {
        found.push(sighting)
        misses = 0
        if sighting.clear < guess.first().clear { guess = guess.plus(sighting) }
      }
      :hidden => misses = 0
      :missed => misses += 1
    }

    if found.is_empty() or misses > settings.star_wait { break }
    if misses == 0 { began = tick.clear }
  }

  line = try guess.refitted_to(found.reversed(), settings)
  if not outruns_a_star(line, ticks, settings) { return none }
  Stretch { line, began, ended: line.last().clear }
}
