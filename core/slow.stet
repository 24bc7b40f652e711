// Finds the movers that are too slow for ordinary tracks, which take them for stars.
//
// It sees every point of each clear frame as soon as that is ended, and nothing of cloudy ones. It
// only proposes tracks, and the ordinary tracker never hears of it.

import ./drift { end_of_drift }
import ./motion { Detection, DetectionId, Point, is_in_frame_order, trim_to_fit }
import ./settings { Settings }
import ./sightings {
  Sighting, Tick, are_in_frame_order, are_picked_from, are_ticks_in_order, has_detection, thin,
}
import ./spots { Spots }
import ./trail { Trail }

// Looking through every spot for old sightings is too slow to do in each frame.
const sweep_interval = 16

pub type SlowTracker {
  settings: Settings,
  spots: Spots,
  // The clear frames that a trail can have a sighting from, oldest first.
  ticks: List<Tick> = [],
  clear_count: Size = 0,
  // A trail stays here until it's due, even if its mover has ended.
  trails: List<Trail> = [],
  // The field was drifting in this clear frame, so no sighting up to then is used.
  last_drift: Int = -1,
}
  claim are_ticks_in_order(@ticks)
  claim every trail in @trails { trail.is_in_order() }

pub spec fn SlowTracker.has(self, detection: Detection) -> Bool {
  @spots.has(detection) or any trail in @trails { trail.has(detection) }
}

// All that it knows is from before this frame.
pub spec fn SlowTracker.is_before(self, frame: Int) -> Bool {
  (every tick in @ticks { tick.frame < frame }) and every detection: Detection {
    if @has(detection) { detection.frame < frame }
  }
}

pub spec fn SlowTracker.has_nothing_new(self, before: SlowTracker) -> Bool {
  identical(@ticks, before.ticks) and every detection: Detection {
    if @has(detection) { before.has(detection) }
  }
}

spec fn is_point_of(detection: Detection, frame: Int, time: F64, points: [Point]) -> Bool {
  detection.frame == frame
    and identical(detection.time, time)
    and points.get(detection.index) is some(point)
    and identical(detection.position, point)
}

pub fn SlowTracker.new(settings: Settings) -> SlowTracker {
  claim every detection: Detection { not result.has(detection) }
  claim every frame: Int { result.is_before(frame) }

  SlowTracker { settings, spots: Spots(settings) }
}

// Learns from all the points of a clear frame.
pub fn SlowTracker.observe(edit self, frame: Int, time: F64, points: [Point]) {
  proved require @is_before(frame)

  claim @is_before(frame + 1)
  claim every detection: Detection {
    if @has(detection) {
      (old self).has(detection) or is_point_of(detection, frame, time, points)
    }
  }

  if @settings.slow_window <= 0 { return }

  tick = Tick { frame, clear: @clear_count, time }
  @clear_count += 1
  @forget_old(tick.clear)
  @ticks.push(tick)

  var worth_trying = List<Sighting>()
  for index, position in points {
    sighting = Sighting { detection: Detection { frame, index, time, position }, clear: tick.clear }
    if @spots.add(sighting) { worth_trying.push(sighting) }
  }

  @follow_trails(is_last: false)

  window = @ticks.last_items(@settings.slow_window)
  for latest in worth_trying {
    if Trail.start(latest, edit @spots, window, @settings) is some(trail) { @trails.push(trail) }
  }
}

// If two trails are heading for one mover after a cloud, the one that predicted it better goes
// first.
fn SlowTracker.follow_trails(edit self, is_last: Bool) {
  claim @has_nothing_new(old self)

  order = List.filled_by(@trails.size, at => at).sorted_by(at => @trails[at].doubt)
  for at in order { @trails[at].follow(@ticks, edit @spots, @settings, is_last) }
}

fn SlowTracker.forget_old(edit self, now: Size) {
  claim @spots.has_nothing_new(old @spots) and identical(@trails, old @trails)
  claim every tick in @ticks {
    any before in old @ticks { tick.frame == before.frame }
  }

  @ticks.retain(tick => not is_due(tick.clear, now - 1, @settings))
  if now % sweep_interval == 0 and @ticks.first() is some(first) {
    @spots.forget_before(first.clear)
  }
}

// By then every frame of a window that began at `first` has been linked, and the stars along its
// trail are as well known as they can be.
fn is_due(first: Size, now: Int, settings: Settings) -> Bool {
  i128(now) >= i128(first) + i128(settings.slow_window) + i128(settings.star_wait)
}

// Returns the oldest frame that a slow track could still have a point from.
pub fn SlowTracker.first_frame(self) -> Int? { @ticks.first()?.frame }

// Forgets the detections of ordinary tracks, which would only take up room and look like stars.
pub fn SlowTracker.forget(edit self, detections: [Detection]) {
  claim @has_nothing_new(old self)
  claim if detections.is_empty() { identical(self, old self) }

  for detection in detections { @spots.remove(detection) }
}

// Ends the trails that are due, or all of them, and returns the sightings of each that is a mover.
pub fn SlowTracker.end_trails(edit self, is_last: Bool) -> List<List<Sighting>> {
  claim @has_nothing_new(old self)
  claim every sightings in result {
    are_in_frame_order(sightings) and every seen in sightings { (old self).has(seen.detection) }
  }

  if is_last { @follow_trails(is_last) }

  now = @clear_count - 1
  ended = @trails.filter(trail => is_last or is_due(trail.stretch_start(), now, @settings))
  @last_drift =
    @latest_drift(ended.filter_map(trail => trail.cleaned(@last_drift, @spots, @settings)))
  movers = ended.filter_map(trail => @mover_in(trail))
  @trails.retain(trail => not (is_last or is_due(trail.stretch_start(), now, @settings)))
  movers
}

fn SlowTracker.mover_in(self, trail: Trail) -> List<Sighting>? {
  claim if result is some(sightings) { are_picked_from(sightings, trail.sightings) }

  cleaned = try trail.cleaned(@last_drift, @spots, @settings)
  if cleaned.is_convincing(@ticks, @spots, @settings) { cleaned.sightings } else { none }
}

// Returns the sightings of each trail that is a mover, judged by those from before a frame. What
// has been seen of stars and drift since then counts too.
pub fn SlowTracker.movers_before(self, frame: Int) -> List<List<Sighting>> {
  claim every sightings in result {
    are_in_frame_order(sightings) and every seen in sightings { @has(seen.detection) }
  }

  ticks = @ticks.filter(tick => tick.frame < frame)

  // Looking for drift can be slow, and most requests have nothing for it to rule out.
  if @trails.all(trail => @mover_so_far(trail, @last_drift, ticks) is none) { return [] }

  drift = @latest_drift(@trails.filter_map(trail => trail.cleaned(@last_drift, @spots, @settings)))
  @trails.filter_map(trail => @mover_so_far(trail, drift, ticks))
}

fn SlowTracker.mover_so_far(self, trail: Trail, after: Int, ticks: [Tick]) -> List<Sighting>? {
  claim if result is some(sightings) { trail.gives(sightings) }

  so_far = try trail.so_far(after, ticks, @spots, @settings)
  if so_far.is_convincing(ticks, @spots, @settings) { so_far.sightings } else { none }
}

// Begins a new stretch after each of these detections, which end tracks released on request.
pub fn SlowTracker.cut_after(edit self, ends: Set<DetectionId>) {
  claim @has_nothing_new(old self)
  claim if ends.is_empty() { identical(self, old self) }

  var at = 0
  while at < @trails.size {
    if @trails[at].rest_after(ends) is some(rest) {
      @resume(at, rest)
      while @add_stretch_after(at) { at += 1 }
    }

    at += 1
  }
}

// Replaces a trail with its rest. If the trail's window was full, the rest looks in the frames that
// have come since. A later trail that has taken up the mover there gives its sightings back.
fn SlowTracker.resume(edit self, at: Size, take rest: Trail) {
  proved require at < @trails.size and rest.is_in_order()
  proved require every detection: Detection {
    if rest.has(detection) { @has(detection) }
  }

  claim @has_nothing_new(old self) and at < @trails.size

  if @trails[at].is_outlasted(@ticks, @settings)
      and @trails[at + 1..].find_where(next => rest.leads_to(next, @settings)) is some(later) {
    @give_back(at + 1 + later)
  }

  rest.follow(@ticks, edit @spots, @settings)
  @trails[at] = rest
}

fn SlowTracker.give_back(edit self, at: Size) {
  proved require at < @trails.size

  claim @has_nothing_new(old self) and @trails.size == old @trails.size - 1

  for seen in @trails.remove(at).stretch() { _ = @spots.add(seen) }
}

// With a long `star_wait`, the frames since a request's track can fill the next window too. Another
// stretch then has to follow that one. Returns whether it did.
fn SlowTracker.add_stretch_after(edit self, at: Size) -> Bool {
  proved require at < @trails.size

  claim @has_nothing_new(old self) and if result { at + 1 < @trails.size }

  full = @trails[at]
  if not full.is_outlasted(@ticks, @settings) { return false }

  rest = full.rest_after(Set.of([full.last().detection.id()])) else return false
  @trails.insert(at + 1, full)
  @resume(at + 1, rest)
  true
}

// Looks for drift in the middle of each trail, and again in whatever is left of it after a drift.
fn SlowTracker.latest_drift(self, due: [Trail]) -> Int {
  var latest = @last_drift, tried = Set<Int>()
  for trail in due {
    while trail.last().clear > latest {
      middle = (max(trail.first().clear, latest) + trail.last().clear + 1) / 2
      if not tried.add(middle) { break }
      end = end_of_drift(middle, latest, @trails, @spots, @settings) else break
      latest = max(latest, end)
    }
  }

  latest
}

// Returns the detections for a track: up to `max_length` that fit, spread over the whole stretch.
pub fn selection(sightings: [Sighting], settings: Settings) -> List<Detection> {
  proved require are_in_frame_order(sightings)

  claim is_in_frame_order(result) and result.size <= max(settings.max_length, 2)
  claim every detection in result { has_detection(sightings, detection) }

  var fitting = sightings.map(seen => seen.detection)
  _ = trim_to_fit(edit fitting, settings.fit_tolerance)

  var kept = sightings.filter(seen => fitting.has(seen.detection))
  thin(edit kept, settings.max_length)
  kept.map(seen => seen.detection)
}
