// A slow mover that is being followed.
//
// It takes many frames to see that a slow mover has moved at all. So a trail is first traced back
// through the spots that its mover has left, and is then followed from frame to frame. When it's
// due, or on request, it gives a stretch to be judged.

import ./line { Line, Look, foresight, settling_length }
import ./motion { Detection, DetectionId }
import ./settings { Settings }
import ./sightings {
  Sighting, Tick, are_in_frame_order, are_picked_from, are_ticks_in_order, elsewhere, has_detection,
  thin,
}
import ./spots { Spots }
import ./stretch { Stretch }
import ./tracing { are_found_in, find_mover }

// Tuned: this many of the last sightings before a track's end are never thinned, as ordinary tracks
// may still want the very last. More would pull the fit to that end.
const unthinned_length = 6

// Tuned: a trail has room for a track of at least this length, so that a small `max_length` doesn't
// make its fit worse.
const least_room = 20

// Tuned: a line has left its start when this many of its first sightings are all off it, by this
// many times `star_radius`. One or two could be noise. The distance is short of `elsewhere`, where
// they would be taken for a star's.
const start_length = 3
const start_offset = 0.75

pub type Trail {
  // Its older sightings are thinned as it grows.
  pub readonly line: Line,
  // How many of the line's sightings are from an earlier stretch, which a request ended. Those only
  // guide the motion.
  earlier_count: Size = 0,
  // Its latest sightings, with none left out. A request ends a track just before the waiting
  // frames.
  recent: List<Sighting> = [],
  // The clear frames in a row that have missed its mover.
  misses: Int = 0,
  // Its mover has curved away from where the line began.
  has_turned: Bool = false,
  // The first and last clear frames in which its mover was seen or hidden.
  began: Size,
  ended: Size,
  // The number of the last frame in which it has looked.
  looked: Int,
  // While it waits to settle a way, the offset of the best so far.
  pub readonly doubt: F64 = 0.0,
}
  claim @earlier_count <= @line.sightings.size

pub spec fn Trail.has(self, detection: Detection) -> Bool {
  has_detection(@line.sightings, detection) or has_detection(@recent, detection)
}

pub spec fn Trail.is_in_order(self) -> Bool {
  are_in_frame_order(@line.sightings)
    and are_in_frame_order(@recent)
    and every detection: Detection {
      if @has(detection) { detection.frame <= @looked }
    }
}

// They're some of its sightings, and are in order if it is.
pub spec fn Trail.gives(self, sightings: [Sighting]) -> Bool {
  (every seen in sightings { @has(seen.detection) })
    and if @is_in_order() { are_in_frame_order(sightings) }
}

// It has nothing that the other hasn't, and is in order if that is.
pub spec fn Trail.is_part_of(self, whole: Trail) -> Bool {
  (if whole.is_in_order() { @is_in_order() }) and every detection: Detection {
    if @has(detection) { whole.has(detection) }
  }
}

// Starts a trail that ends with a sighting from the last of the ticks, and takes its sightings out
// of the spots.
pub fn Trail.start(
  latest: Sighting,
  edit spots: Spots,
  ticks: [Tick],
  settings: Settings,
) -> Trail? {
  proved require are_ticks_in_order(ticks)

  claim spots.has_nothing_new(old spots)
  claim if result is some(trail) { trail.is_found_in(old spots, ticks) }

  found = try find_mover(latest, spots, ticks, settings)
  Stretch { line, began, ended } = take found
  for seen in line.sightings { spots.remove(seen.detection) }
  Trail { looked: line.last().detection.frame, line, began, ended }
}

pub spec fn Trail.is_found_in(self, spots: Spots, ticks: [Tick]) -> Bool {
  @recent.is_empty() and @is_in_order() and are_found_in(@line.sightings, spots, ticks)
}

// Returns the clear frame from which its window and its deadline are counted.
pub fn Trail.stretch_start(self) -> Size {
  (@line.sightings.get(@earlier_count) else @line.last()).clear
}

// Looks for its mover in the frames since its last look, until that has ended or turned, or the
// window is full. Where it's unsure, it waits for up to `star_wait` more frames to settle the way,
// unless none is to come. No track could have had a point from those frames yet.
pub fn Trail.follow(
  edit self,
  ticks: [Tick],
  edit spots: Spots,
  settings: Settings,
  is_last: Bool = false,
) {
  proved require @is_in_order()

  claim spots.has_nothing_new(old spots) and @is_in_order()
  claim every detection: Detection {
    if @has(detection) { (old self).has(detection) or (old spots).has(detection) }
  }

  while not @has_lost_mover(settings) {
    at = (ticks.find_last_where(tick => tick.frame <= @looked) else -1) + 1
    tick = ticks.get(at) else return
    if @is_full_by(tick, settings) { return }

    look = if @line.is_unsure(@line.uncertainty(tick.time)) {
      beyond = ticks[at + 1..].first_items(foresight(settings))
      way = @line.best_way(tick, beyond, spots, settings)
      can_wait = beyond.size < foresight(settings) and not is_last
      if can_wait and 0 < way.support < settling_length {
        @doubt = way.offset
        return
      }

      way.line.look(tick, spots, settings)
    } else {
      @line.look(tick, spots, settings)
    }

    @record(look, tick, edit spots, settings)
  }
}

fn Trail.record(edit self, look: Look, tick: Tick, edit spots: Spots, settings: Settings) {
  proved require @is_in_order() and @looked < tick.frame
  proved require if look is :seen(seen) {
    spots.has(seen.detection) and seen.detection.frame == tick.frame
  }

  claim spots.has_nothing_new(old spots) and @is_in_order()
  claim every detection: Detection {
    if @has(detection) { (old self).has(detection) or (old spots).has(detection) }
  }

  @looked = tick.frame
  @doubt = 0.0
  match look {
    :seen(sighting) => {
      var kept = with_room(@line.sightings[@earlier_count..], settings)
      if @earlier_count > 0 { kept = @line.sightings[..@earlier_count] + kept }
      longer = Line(kept + [sighting])
      if has_left_its_start(longer, settings.star_radius) {
        @has_turned = true
      } else {
        spots.remove(sighting.detection)
        if @recent.size >= unthinned_length
            and @recent.size - unthinned_length >= settings.star_wait {
          _ = @recent.remove(0)
        }

        @recent.push(sighting)
        @line = longer
        @misses = 0
        @ended = sighting.clear
      }
    }
    :hidden => {
      @misses = 0
      @ended = tick.clear
    }
    :missed => @misses += 1
  }
}

fn Trail.has_lost_mover(self, settings: Settings) -> Bool {
  @has_turned or @misses > settings.star_wait
}

fn Trail.is_full_by(self, tick: Tick, settings: Settings) -> Bool {
  tick.clear - @stretch_start() >= settings.slow_window
}

// Returns whether it had its mover to the end of its window, and there have been frames since.
pub fn Trail.is_outlasted(self, ticks: [Tick], settings: Settings) -> Bool {
  not @has_lost_mover(settings) and ticks.last() is some(now) and @is_full_by(now, settings)
}

// Returns whether another trail goes on along its line, from the end of its window.
pub fn Trail.leads_to(self, next: Trail, settings: Settings) -> Bool {
  next.stretch_start() >= @line.last().clear and [next.line.first(), next.line.last()].all(seen => {
    @line.motion.residual(seen.detection) <= elsewhere * settings.star_radius
  })
}

// On a curve, the fit follows the mover. The trail has to end before that costs it its beginning.
fn has_left_its_start(line: Line, radius: F64) -> Bool {
  start = line.sightings.first_items(start_length)
  start.all(seen => line.motion.residual(seen.detection) > start_offset * radius)
}

// Keeps twice as many sightings as a track can have, since stars and rivals may take some, and the
// last few too.
fn with_room(sightings: [Sighting], settings: Settings) -> List<Sighting> {
  claim are_picked_from(result, sightings) and result.size >= min(sightings.size, 2)

  (count, recent) =
    (max(settings.max_length, least_room), max(sightings.size - unthinned_length, 0))
  if recent / 2 < count { return copy sightings }

  var older = copy sightings[..recent]
  thin(edit older, 2 * count)
  older + sightings[recent..]
}

// Returns the stretch to judge when it's due, without the clear frames up to that of a drift.
pub fn Trail.whole_stretch(self, drift: Int, spots: Spots, settings: Settings) -> Stretch? {
  claim if result is some(stretch) { are_picked_from(stretch.line.sightings, @line.sightings) }

  @stretch_of(@line.sightings[@earlier_count..], drift, spots, settings)
}

// Returns the stretch to judge for a request, which also ends with the last of the ticks.
pub fn Trail.stretch_so_far(
  self,
  drift: Int,
  ticks: [Tick],
  spots: Spots,
  settings: Settings,
) -> Stretch? {
  claim if result is some(stretch) { @gives(stretch.line.sightings) }

  (try @stretch_of(@unreleased(), drift, spots, settings)).up_to(ticks, spots, settings)
}

// Makes a stretch of those of the sightings that come after a drift, and are away from stars. More
// is known of those by now than when the sightings were taken.
fn Trail.stretch_of(
  self,
  sightings: [Sighting],
  drift: Int,
  spots: Spots,
  settings: Settings,
) -> Stretch? {
  claim if result is some(stretch) { are_picked_from(stretch.line.sightings, sightings) }

  apart = sightings.filter(seen => {
    seen.clear > drift and not @line.has_star_at(seen.position(), spots, settings)
  })

  Stretch { line: try @line.refitted_to(apart, settings), began: max(@began, drift), ended: @ended }
}

// Returns the sightings of its present stretch, with all of the recent ones.
pub fn Trail.unreleased(self) -> List<Sighting> {
  claim @gives(result)

  thinned = @line.sightings[@earlier_count..]
  oldest = @recent.first() else return copy thinned
  thinned.filter(seen => seen.detection.frame < oldest.detection.frame) + @recent
}

// If one of these detections is its own, returns it with a new stretch that begins after that one.
pub fn Trail.rest_after(self, ends: Set<DetectionId>) -> Trail? {
  claim if ends.is_empty() { result is none }
  claim if result is some(rest) { rest.is_part_of(self) }

  sightings = @unreleased()
  at = try sightings.find_where(seen => ends.has(seen.detection.id()))
  if sightings.size < 2 { return none }

  var rest = Trail {
    ..self,
    line: @line.resampled(sightings),
    earlier_count: at + 1,
    recent: sightings[at + 1..],
  }

  rest.began = rest.stretch_start()
  rest
}

// If its mover has outlasted its window, returns it with a new stretch that begins there.
pub fn Trail.next_stretch(self, ticks: [Tick], settings: Settings) -> Trail? {
  claim if result is some(rest) { rest.is_part_of(self) }

  if @is_outlasted(ticks, settings) {
    @rest_after(Set.of([@line.last().detection.id()]))
  } else {
    none
  }
}
