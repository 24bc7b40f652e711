// The stretch of a slow mover that one slow track will be chosen from.
//
// It takes many frames to see that a slow mover has moved at all. So a trail is first traced back
// through the spots that its mover has left, and is then followed from frame to frame.

import ./line { Line, Look, elsewhere, foresight, settling_length, starting_length }
import ./motion { Detection, DetectionId }
import ./settings { Settings }
import ./sightings {
  Sighting, Tick, are_in_frame_order, are_picked_from, are_ticks_in_order, has_detection, thin,
}
import ./spots { Spots }

// The distances here are in units of `star_radius`.
//
// Two sightings of one star are at most 2 apart.
const starting_distance = 2.25

// This includes what stars hide. It leaves room for noise below the 6 that has to be reported. And
// by the time that one drifting star has gone so far, the others have trails too.
const reported_distance = 4.0

// Ordinary tracks find anything that goes farther than this from one clear frame to the next.
const longest_step = 2.0

// A line's first two sightings can be this far apart.
const seed_reach = 3.0

// This many of the last sightings before a track's end are never thinned, as ordinary tracks may
// still want the very last. More would pull the fit to that end.
const unthinned_length = 6

pub type Trail {
  // Its older sightings are thinned as it grows.
  pub readonly line: Line,
  // How many of those are from an earlier stretch, which a request ended. Those only guide the
  // motion.
  reported: Size = 0,
  // Its latest sightings, with none left out. A request ends a track just before the waiting
  // frames.
  pub readonly recent: List<Sighting> = [],
  // The clear frames in a row that have missed its mover.
  misses: Int = 0,
  has_turned: Bool = false,
  // The first and last clear frames in which its mover was seen or hidden.
  began: Size,
  ended: Size,
  // The number of the last frame in which it has looked.
  looked: Int,
  // While it waits to settle a way, the offset of the best so far.
  pub readonly doubt: F64 = 0.0,
}
  claim @reported <= @line.sightings.size

pub spec fn Trail.has(self, detection: Detection) -> Bool {
  has_detection(@line.sightings, detection) or has_detection(@recent, detection)
}

pub spec fn Trail.is_in_order(self) -> Bool {
  are_in_frame_order(@line.sightings)
    and are_in_frame_order(@recent)
    and every detection: Detection {
      if @has(detection) { detection.frame <= @looked }
    }
}

// They're some of its sightings, and are in order if it is.
pub spec fn Trail.gives(self, sightings: [Sighting]) -> Bool {
  (every seen in sightings { @has(seen.detection) })
    and if @is_in_order() { are_in_frame_order(sightings) }
}

// It has nothing that the other hasn't, and is in order if that is.
pub spec fn Trail.is_part_of(self, whole: Trail) -> Bool {
  (if whole.is_in_order() { @is_in_order() }) and every detection: Detection {
    if @has(detection) { whole.has(detection) }
  }
}

// Starts a trail that ends with a sighting from the last of the ticks, and takes its sightings out
// of the spots.
pub fn Trail.start(
  latest: Sighting,
  edit spots: Spots,
  ticks: [Tick],
  settings: Settings,
) -> Trail? {
  proved require are_ticks_in_order(ticks)

  claim spots.has_nothing_new(old spots)
  claim if result is some(trail) { trail.is_found_in(old spots, ticks) }

  for seed in seeds(latest, spots, settings) {
    trail = traced_back(seed, spots, ticks, settings) else continue
    for seen in trail.line.sightings { spots.remove(seen.detection) }
    return trail
  }

  none
}

pub spec fn Trail.is_found_in(self, spots: Spots, ticks: [Tick]) -> Bool {
  @recent.is_empty() and @is_in_order() and every seen in @line.sightings {
    spots.has(seen.detection) and any tick in ticks { seen.detection.frame == tick.frame }
  }
}

// Returns first guesses at a line: the sightings that lead up to the latest in its own spot, alone
// and with those of a spot that the mover could have come from.
fn seeds(latest: Sighting, spots: Spots, settings: Settings) -> List<Line> {
  run = spots.leading_to(latest, settings.star_wait)
  first = run.first() else return []

  // Several sightings on each side are worth joining even across a star that hides the mover.
  earlier_runs = spots.runs_before(first, settings.star_wait).filter(earlier => {
    last = earlier.last() else return false
    (earlier.size >= 2 and run.size >= 2)
      or (first.clear - last.clear - 1 <= settings.star_wait
        and last.position().distance_to(first.position()) <= seed_reach * settings.star_radius)
  })

  most_recent = earlier_runs.sorted_by(earlier => earlier.last().map(last => -last.clear) else 0)
  runs = [run] + most_recent.first_items(3).map(earlier => earlier + run)
  runs.filter_map(sightings => if sightings.size >= 2 { Line(sightings) } else { none })
}

fn Trail.new(take line: Line) -> Trail {
  (began, last) = (line.first().clear, line.last())
  Trail { line, began, ended: last.clear, looked: last.detection.frame }
}

fn traced_back(take seed: Line, spots: Spots, ticks: [Tick], settings: Settings) -> Trail? {
  proved require are_ticks_in_order(ticks)

  claim if result is some(trail) { trail.is_found_in(spots, ticks) }

  least = starting_distance * settings.star_radius
  history = (try ticks.last()).time - ticks[0].time
  if not seed.motion.speed() * history > least { return none }

  var began = seed.last().clear, guess = seed, found = List<Sighting>(), misses = 0
  for at, tick in reverse ticks {
    invariant every seen in found {
      spots.has(seen.detection)
        and any done in at..ticks.size { seen.detection.frame == ticks[done].frame }
    }

    invariant every i in 0..found.size {
      every j in 0..i { found[i].detection.frame < found[j].detection.frame }
    }

    look = if guess.is_unsure(guess.uncertainty(tick.time)) {
      beyond = ticks[..at].last_items(foresight(settings)).reversed()
      guess.best_way(tick, beyond, spots, settings).line.look(tick, spots, settings)
    } else {
      guess.look(tick, spots, settings)
    }

    match look {
      :seen(sighting) => {
        found.push(sighting)
        misses = 0
        if sighting.clear < guess.first().clear { guess = guess.plus(sighting) }
      }
      :hidden => misses = 0
      :missed => misses += 1
    }

    if found.is_empty() or misses > settings.star_wait { break }
    if misses == 0 { began = tick.clear }
  }

  trail = Trail(try guess.refitted_to(found.reversed(), settings))
  if trail.covered(ticks, settings) > least { Trail { ..trail, began } } else { none }
}

// Returns the clear frame from which its window and its deadline are counted.
pub fn Trail.stretch_start(self) -> Size {
  (@line.sightings.get(@reported) else @line.last()).clear
}

// Looks for its mover in the frames since its last look, until that has ended or turned, or the
// window is full. Where it's unsure, it waits for up to `star_wait` more frames to settle the way,
// unless none is to come. No track could have had a point from those frames yet.
pub fn Trail.follow(
  edit self,
  ticks: [Tick],
  edit spots: Spots,
  settings: Settings,
  is_last: Bool = false,
) {
  proved require @is_in_order()

  claim spots.has_nothing_new(old spots) and @is_in_order()
  claim every detection: Detection {
    if @has(detection) { (old self).has(detection) or (old spots).has(detection) }
  }

  while not @has_lost_mover(settings) {
    at = (ticks.find_last_where(tick => tick.frame <= @looked) else -1) + 1
    tick = ticks.get(at) else return
    if @is_full_by(tick, settings) { return }

    look = if @line.is_unsure(@line.uncertainty(tick.time)) {
      beyond = ticks[at + 1..].first_items(foresight(settings))
      way = @line.best_way(tick, beyond, spots, settings)
      can_wait = beyond.size < foresight(settings) and not is_last
      if can_wait and 0 < way.support < settling_length {
        @doubt = way.offset
        return
      }

      way.line.look(tick, spots, settings)
    } else {
      @line.look(tick, spots, settings)
    }

    @record(look, tick, edit spots, settings)
  }
}

fn Trail.record(edit self, look: Look, tick: Tick, edit spots: Spots, settings: Settings) {
  proved require @is_in_order() and @looked < tick.frame
  proved require if look is :seen(seen) {
    spots.has(seen.detection) and seen.detection.frame == tick.frame
  }

  claim spots.has_nothing_new(old spots) and @is_in_order()
  claim every detection: Detection {
    if @has(detection) { (old self).has(detection) or (old spots).has(detection) }
  }

  @looked = tick.frame
  @doubt = 0.0
  match look {
    :seen(sighting) => {
      var kept = with_room(@line.sightings[@reported..], settings)
      if @reported > 0 { kept = @line.sightings[..@reported] + kept }
      longer = Line(kept + [sighting])
      if has_left_its_start(longer, settings.star_radius) {
        @has_turned = true
      } else {
        spots.remove(sighting.detection)
        if @recent.size >= unthinned_length
            and @recent.size - unthinned_length >= settings.star_wait {
          _ = @recent.remove(0)
        }

        @recent.push(sighting)
        @line = longer
        @misses = 0
        @ended = sighting.clear
      }
    }
    :hidden => {
      @misses = 0
      @ended = tick.clear
    }
    :missed => @misses += 1
  }
}

fn Trail.has_lost_mover(self, settings: Settings) -> Bool {
  @has_turned or @misses > settings.star_wait
}

fn Trail.is_full_by(self, tick: Tick, settings: Settings) -> Bool {
  tick.clear - @stretch_start() >= settings.slow_window
}

// Returns whether it had its mover to the end of its window, and there have been frames since.
pub fn Trail.is_outlasted(self, ticks: [Tick], settings: Settings) -> Bool {
  not @has_lost_mover(settings) and ticks.last() is some(now) and @is_full_by(now, settings)
}

// Returns whether another trail goes on along its line, from the end of its window.
pub fn Trail.leads_to(self, next: Trail, settings: Settings) -> Bool {
  next.stretch_start() >= @line.last().clear and [next.line.first(), next.line.last()].all(seen => {
    @line.motion.residual(seen.detection) <= elsewhere * settings.star_radius
  })
}

// On a curve, the fit follows the mover. The trail has to end before that costs it its beginning.
fn has_left_its_start(line: Line, radius: F64) -> Bool {
  line.sightings.first_items(3).all(seen => line.motion.residual(seen.detection) > 0.75 * radius)
}

// Keeps twice as many sightings as a track can have, since stars and rivals may take some, and the
// last few too.
fn with_room(sightings: [Sighting], settings: Settings) -> List<Sighting> {
  claim are_picked_from(result, sightings) and result.size >= min(sightings.size, 2)

  (count, recent) = (max(settings.max_length, 20), max(sightings.size - unthinned_length, 0))
  if recent / 2 < count { return copy sightings }

  var older = copy sightings[..recent]
  thin(edit older, 2 * count)
  older + sightings[recent..]
}

// Returns how far its mover went during clear frames. The way from each to the next counts for at
// most `star_radius`, since a jump across cloud doesn't show that anything has moved.
fn Trail.covered(self, ticks: [Tick], settings: Settings) -> F64 {
  speed = @line.motion.speed()
  var distance = 0.0
  for at in 1..ticks.size {
    if @began < ticks[at].clear <= @ended {
      distance += min(speed * (ticks[at].time - ticks[at - 1].time), settings.star_radius)
    }
  }

  distance
}

// Returns what is left to report after a clear frame, and away from stars. More is known of those
// by now than when its sightings were taken.
pub fn Trail.cleaned(self, after: Int, spots: Spots, settings: Settings) -> Trail? {
  claim if result is some(trail) { are_picked_from(trail.line.sightings, @line.sightings) }

  @cleaned_from(@line.sightings[@reported..], after, spots, settings)
}

fn Trail.cleaned_from(
  self,
  stretch: [Sighting],
  after: Int,
  spots: Spots,
  settings: Settings,
) -> Trail? {
  claim if result is some(trail) { are_picked_from(trail.line.sightings, stretch) }

  apart = stretch.filter(seen => {
    seen.clear > after and not @line.has_star_at(seen.position(), spots, settings)
  })

  trail = Trail(try @line.refitted_to(apart, settings))
  Trail { ..trail, began: max(@began, after), ended: @ended }
}

// Returns the sightings that haven't been reported, with all of the recent ones.
pub fn Trail.stretch(self) -> List<Sighting> {
  claim @gives(result)

  oldest = @recent.first() else return copy @line.sightings[@reported..]
  @line.sightings[@reported..].filter(seen => seen.detection.frame < oldest.detection.frame)
    + @recent
}

// Returns what `cleaned` would leave, but only up to the last of the ticks.
pub fn Trail.so_far(self, after: Int, ticks: [Tick], spots: Spots, settings: Settings) -> Trail? {
  claim if result is some(trail) { @gives(trail.line.sightings) }

  (try @cleaned_from(@stretch(), after, spots, settings)).up_to(ticks, spots, settings)
}

fn Trail.up_to(self, ticks: [Tick], spots: Spots, settings: Settings) -> Trail? {
  claim if result is some(trail) { are_picked_from(trail.line.sightings, @line.sightings) }

  end = (try ticks.last()).clear
  sightings = @line.sightings.filter(seen => seen.clear <= end)
  if sightings.size < starting_length { return none }

  var part = Trail { ..Trail(Line(sightings)), began: @began }
  if @ended <= end {
    part.ended = @ended
  } else {
    hidden = ticks.last_where(tick => {
      tick.clear > part.ended and @line.look(tick, spots, settings) is not :missed
    })

    part.ended = hidden?.clear else part.ended
  }

  part
}

// If one of these detections is its own, returns it with a new stretch that begins after that one.
pub fn Trail.rest_after(self, ends: Set<DetectionId>) -> Trail? {
  claim if ends.is_empty() { result is none }
  claim if result is some(rest) { rest.is_part_of(self) }

  stretch = @stretch()
  at = try stretch.find_where(seen => ends.has(seen.detection.id()))
  if stretch.size < 2 { return none }

  var rest = Trail {
    ..self,
    line: @line.resampled(stretch),
    reported: at + 1,
    recent: stretch[at + 1..],
  }

  rest.began = rest.stretch_start()
  rest
}

// If its mover has outlasted its window, returns it with a new stretch that begins there.
pub fn Trail.next_stretch(self, ticks: [Tick], settings: Settings) -> Trail? {
  claim if result is some(rest) { rest.is_part_of(self) }

  if @is_outlasted(ticks, settings) {
    @rest_after(Set.of([@line.last().detection.id()]))
  } else {
    none
  }
}

// Returns whether it shows a slow mover well enough to be reported.
pub fn Trail.is_convincing(self, ticks: [Tick], spots: Spots, settings: Settings) -> Bool {
  var way = Trail(@line)
  in_view = way.covered(ticks, settings)
  (before, after) = ((@began + way.began) / 2, (way.ended + @ended) / 2)
  if @had_fixed_star(before, ticks, spots, settings) { way.began = @began }
  if @had_fixed_star(after, ticks, spots, settings) { way.ended = @ended }

  in_view > starting_distance * settings.star_radius
    and way.covered(ticks, settings) >= reported_distance * settings.star_radius
    and not could_be_chance(@line.sightings)
    and @is_slow(settings)
}

// Returns whether its place in a clear frame, in which it was hidden, was also seen during the
// other half of its way. A star that drifts seems to come out from behind itself, or to go behind
// itself when it stops, and would have gone far enough before the others have trails. But it leaves
// that place empty.
fn Trail.had_fixed_star(self, clear: Int, ticks: [Tick], spots: Spots, settings: Settings) -> Bool {
  tick = ticks.first_where(each => each.clear >= clear) else return false
  middle = (@line.first().clear + @line.last().clear) / 2
  near = spots.within(@line.motion.position_at(tick.time), 2.0 * settings.star_radius)
  near.any(seen => (seen.clear < middle) != (clear < middle))
}

// A few specks line up now and then, but seldom in frames that are close together. A mover that is
// seen half of the time always has a dozen sightings, or five within 15 frames.
fn could_be_chance(sightings: [Sighting]) -> Bool {
  for at in 4..sightings.size {
    if sightings[at].clear - sightings[at - 4].clear < 15 { return false }
  }

  sightings.size < 12
}

// `max_speed` rules out only what is too fast to be taken for a star.
fn Trail.is_slow(self, settings: Settings) -> Bool {
  speed = @line.motion.speed()
  limit = settings.star_radius * if speed <= settings.max_speed { longest_step } else { 1.0 }
  for at in 1..@line.sightings.size {
    (earlier, later) = (@line.sightings[at - 1], @line.sightings[at])
    step = speed * (later.detection.time - earlier.detection.time)
    if step <= limit * F64(later.clear - earlier.clear) { return true }
  }

  false
}
