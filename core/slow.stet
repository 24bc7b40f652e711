// Finds the movers that are too slow for ordinary tracks, which take them for stars.
//
// It sees every point of each clear frame as soon as that is ended, and nothing of cloudy ones. It
// only proposes tracks, and the ordinary tracker never hears of it.

import ./drift { end_of_drift }
import ./motion { Detection, DetectionId, Point, is_in_frame_order, trim_to_fit }
import ./settings { Settings }
import ./sightings {
  Sighting, Tick, are_in_frame_order, are_picked_from, are_ticks_in_order, has_detection, thin,
}
import ./spots { Spots }
import ./trail { Trail }

// Tuned: looking through every spot for old sightings is too slow to do in each frame.
const sweep_interval = 16

pub type SlowTracker {
  settings: Settings,
  spots: Spots,
  // The clear frames that a trail can have a sighting from, oldest first.
  ticks: List<Tick> = [],
  clear_count: Size = 0,
  // A trail stays here until it's due, even if its mover has ended.
  trails: List<Trail> = [],
  // The field was drifting in this clear frame, so no sighting up to then is used.
  last_drift: Int = -1,
}
  claim are_ticks_in_order(@ticks)
  claim every trail in @trails { trail.is_in_order() }

pub spec fn SlowTracker.has(self, detection: Detection) -> Bool {
  @spots.has(detection) or any_has(@trails, detection)
}

spec fn any_has(trails: [Trail], detection: Detection) -> Bool {
  any trail in trails { trail.has(detection) }
}

// All that it knows is from before this frame.
pub spec fn SlowTracker.is_before(self, frame: Int) -> Bool {
  (every tick in @ticks { tick.frame < frame }) and every detection: Detection {
    if @has(detection) { detection.frame < frame }
  }
}

pub spec fn SlowTracker.has_nothing_new(self, before: SlowTracker) -> Bool {
  identical(@ticks, before.ticks) and every detection: Detection {
    if @has(detection) { before.has(detection) }
  }
}

spec fn is_point_of(detection: Detection, frame: Int, time: F64, points: [Point]) -> Bool {
  detection.frame == frame
    and identical(detection.time, time)
    and points.get(detection.index) is some(point)
    and identical(detection.position, point)
}

pub fn SlowTracker.new(settings: Settings) -> SlowTracker {
  claim every detection: Detection { not result.has(detection) }
  claim every frame: Int { result.is_before(frame) }

  SlowTracker { settings, spots: Spots(settings) }
}

// Learns from all the points of a clear frame.
pub fn SlowTracker.observe(edit self, frame: Int, time: F64, points: [Point]) {
  proved require @is_before(frame)

  claim @is_before(frame + 1)
  claim every detection: Detection {
    if @has(detection) {
      (old self).has(detection) or is_point_of(detection, frame, time, points)
    }
  }

  if @settings.slow_window <= 0 { return }

  tick = Tick { frame, clear: @clear_count, time }
  @clear_count += 1
  @forget_old(tick.clear)
  @ticks.push(tick)

  var worth_trying = List<Sighting>()
  for index, position in points {
    sighting = Sighting { detection: Detection { frame, index, time, position }, clear: tick.clear }
    if @spots.add(sighting) { worth_trying.push(sighting) }
  }

  @follow_trails(is_last: false)

  window = @ticks.last_items(@settings.slow_window)
  for latest in worth_trying {
    if Trail.start(latest, edit @spots, window, @settings) is some(trail) { @trails.push(trail) }
  }
}

// If two trails are heading for one mover after a cloud, the one that predicted it better goes
// first.
fn SlowTracker.follow_trails(edit self, is_last: Bool) {
  claim @has_nothing_new(old self)

  order = List.filled_by(@trails.size, at => at).sorted_by(at => @trails[at].doubt)
  for at in order { @trails[at].follow(@ticks, edit @spots, @settings, is_last) }
}

fn SlowTracker.forget_old(edit self, now: Size) {
  claim @spots.has_nothing_new(old @spots) and identical(@trails, old @trails)
  claim every tick in @ticks {
    any before in old @ticks { tick.frame == before.frame }
  }

  @ticks.retain(tick => not is_due(tick.clear, now - 1, @settings))
  if now % sweep_interval == 0 and @ticks.first() is some(first) {
    @spots.forget_before(first.clear)
  }
}

// By then every frame of a window that began at `first` has been linked, and the stars along its
// trail are as well known as they can be.
fn is_due(first: Size, now: Int, settings: Settings) -> Bool {
  i128(now) >= i128(first) + i128(settings.slow_window) + i128(settings.star_wait)
}

// Returns the oldest frame that a slow track could still have a point from.
pub fn SlowTracker.first_frame(self) -> Int? { @ticks.first()?.frame }

// Forgets the detections of ordinary tracks, which would only take up room and look like stars.
pub fn SlowTracker.forget(edit self, detections: [Detection]) {
  claim @has_nothing_new(old self)
  claim if detections.is_empty() { identical(self, old self) }

  for detection in detections { @spots.remove(detection) }
}

// Ends the trails that are due, or all of them, and returns the sightings of each that is a mover.
pub fn SlowTracker.end_trails(edit self, is_last: Bool) -> List<List<Sighting>> {
  claim @has_nothing_new(old self)
  claim every sightings in result {
    are_in_frame_order(sightings) and every seen in sightings { (old self).has(seen.detection) }
  }

  if is_last { @follow_trails(is_last) }

  now = @clear_count - 1
  ended = @trails.filter(trail => is_last or is_due(trail.stretch_start(), now, @settings))
  @last_drift = @latest_drift(ended)
  movers = ended.filter_map(trail => @mover_in(trail, @last_drift, before: none))
  @trails.retain(trail => not (is_last or is_due(trail.stretch_start(), now, @settings)))
  movers
}

// Returns the sightings of each trail that is a mover, judged by those from before a frame. What
// has been seen of stars and drift since then counts too.
pub fn SlowTracker.movers_before(self, frame: Int) -> List<List<Sighting>> {
  claim every sightings in result {
    are_in_frame_order(sightings) and every seen in sightings { @has(seen.detection) }
  }

  // Looking for drift can be slow, and most requests have nothing for it to rule out.
  if @trails.all(trail => @mover_in(trail, @last_drift, before: frame) is none) { return [] }

  drift = @latest_drift(@trails)
  @trails.filter_map(trail => @mover_in(trail, drift, before: frame))
}

// Returns a trail's sightings since the clear frame of a drift, if they show a mover. For a
// request, `before` is the number of the first waiting frame.
fn SlowTracker.mover_in(self, trail: Trail, drift: Int, before: Int?) -> List<Sighting>? {
  claim if result is some(sightings) { trail.gives(sightings) }
  claim if before is none and result is some(sightings) {
    are_picked_from(sightings, trail.line.sightings)
  }

  ticks = @ticks[..@ticks.partition_point(tick => before is not some(end) or tick.frame < end)]
  stretch = try if before is none {
    trail.whole_stretch(drift, @spots, @settings)
  } else {
    trail.stretch_so_far(drift, ticks, @spots, @settings)
  }

  if stretch.is_convincing(ticks, @spots, @settings) { stretch.line.sightings } else { none }
}

// Begins a new stretch after each of these detections, which end tracks released on request.
pub fn SlowTracker.cut_after(edit self, ends: Set<DetectionId>) {
  claim @has_nothing_new(old self)
  claim if ends.is_empty() { identical(self, old self) }

  if ends.is_empty() { return }

  // Each trail waits here for its turn, with the oldest last, and then goes back into `trails`.
  var later = replace(edit @trails, [])
  later.reverse()
  while later.pop() is some(trail) {
    invariant identical(@ticks, old @ticks) and every each in later { each.is_in_order() }
    invariant every detection: Detection {
      if @has(detection) or any_has(later, detection) { (old self).has(detection) }
    }

    if trail.rest_after(ends) is some(rest) {
      if trail.is_outlasted(@ticks, @settings) { @take_over(rest, edit later) }
      @catch_up(rest, edit later)
    } else {
      @trails.push(trail)
    }
  }
}

// Lets the rest of a trail look in the frames that it hasn't yet, and keeps it. With a long
// `star_wait` those can fill its window too, and another stretch then has to follow.
fn SlowTracker.catch_up(edit self, take rest: Trail, edit later: List<Trail>) {
  proved require rest.is_in_order() and every trail in later { trail.is_in_order() }

  claim identical(@ticks, old @ticks) and every trail in later { trail.is_in_order() }
  claim every detection: Detection {
    if @has(detection) or any_has(later, detection) {
      (old self).has(detection) or any_has(old later, detection) or (old rest).has(detection)
    }
  }

  var trail = rest
  loop {
    trail.follow(@ticks, edit @spots, @settings)
    next = trail.next_stretch(@ticks, @settings)
    @trails.push(trail)
    trail = next else return
    @take_over(trail, edit later)
  }
}

// A later trail may have taken up the mover where a window was full. It's dropped, and its
// sightings go back into the spots for `rest` to find.
fn SlowTracker.take_over(edit self, rest: Trail, edit later: List<Trail>) {
  claim identical(@ticks, old @ticks) and identical(@trails, old @trails)
  claim every kept in later {
    any trail in old later { identical(kept, trail) }
  }

  claim every detection: Detection {
    if @spots.has(detection) { (old @spots).has(detection) or any_has(old later, detection) }
  }

  at = later.find_last_where(next => rest.leads_to(next, @settings)) else return
  for seen in later.remove(at).unreleased() { _ = @spots.add(seen) }
}

// Looks for drift in the middle of each trail, and again in whatever is left of it after a drift.
fn SlowTracker.latest_drift(self, trails: [Trail]) -> Int {
  var latest = @last_drift, tried = Set<Int>()
  for trail in trails {
    stretch = trail.whole_stretch(@last_drift, @spots, @settings) else continue
    while stretch.line.last().clear > latest {
      middle = (max(stretch.line.first().clear, latest) + stretch.line.last().clear + 1) / 2
      if not tried.add(middle) { break }
      end = end_of_drift(middle, latest, @trails, @spots, @settings) else break
      latest = max(latest, end)
    }
  }

  latest
}

// Returns the detections for a track: up to `max_length` that fit, spread over the whole stretch.
pub fn selection(sightings: [Sighting], settings: Settings) -> List<Detection> {
  proved require are_in_frame_order(sightings)

  claim is_in_frame_order(result) and result.size <= max(settings.max_length, 2)
  claim every detection in result { has_detection(sightings, detection) }

  var fitting = sightings.map(seen => seen.detection)
  _ = trim_to_fit(edit fitting, settings.fit_tolerance)

  var kept = sightings.filter(seen => fitting.has(seen.detection))
  thin(edit kept, settings.max_length)
  kept.map(seen => seen.detection)
}
