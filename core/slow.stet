// Finds the movers that are too slow for ordinary tracks, which take them for stars.
//
// It sees every point of each clear frame as soon as that is ended, and nothing of cloudy ones. It
// only proposes tracks, and the ordinary tracker never hears of it.

import ./drift { end_of_drift }
import ./motion { Detection, Point, trim_to_fit }
import ./settings { Settings }
import ./sightings { Sighting, Tick, thin }
import ./spots { Spots }
import ./trail { Trail }

// Looking through every spot for old sightings is too slow to do in each frame.
const sweep_interval = 16

pub type SlowTracker {
  settings: Settings,
  spots: Spots,
  // The clear frames that a trail can have a sighting from, oldest first.
  ticks: List<Tick> = [],
  // A trail stays here until it's due, even if its mover has ended.
  trails: List<Trail> = [],
  // The field was drifting in this clear frame, so no sighting up to then is used.
  last_drift: Int = -1,
}

pub fn SlowTracker.new(settings: Settings) -> SlowTracker {
  SlowTracker { settings, spots: Spots(settings) }
}

// Learns from all the points of a clear frame.
pub fn SlowTracker.observe(edit self, frame: Int, time: F64, points: [Point]) {
  if @settings.slow_window == 0 { return }

  tick = Tick { frame, clear: @ticks.last().map(last => last.clear + 1) else 0, time }
  @forget_old(tick.clear)
  @ticks.push(tick)

  var worth_trying = List<Sighting>()
  for index, position in points {
    sighting = Sighting { detection: Detection { frame, index, time, position }, clear: tick.clear }
    if @spots.add(sighting) { worth_trying.push(sighting) }
  }

  for edit trail in @trails { trail.follow(tick, edit @spots, @settings) }

  window = @ticks.last_items(@settings.slow_window)
  for latest in worth_trying {
    if Trail.start(latest, edit @spots, window, @settings) is some(trail) { @trails.push(trail) }
  }
}

fn SlowTracker.forget_old(edit self, now: Size) {
  @ticks.retain(tick => not is_due(tick.clear, now - 1, @settings))
  if now % sweep_interval == 0 and @ticks.first() is some(first) {
    @spots.forget_before(first.clear)
  }
}

// By then every frame of a window that began at `first` has been linked, and the stars along its
// trail are as well known as they can be.
fn is_due(first: Size, now: Int, settings: Settings) -> Bool {
  now - first >= settings.slow_window and now - first - settings.slow_window >= settings.star_wait
}

// Returns the oldest frame that a slow track could still have a point from.
pub fn SlowTracker.first_frame(self) -> Int? { @ticks.first()?.frame }

// Forgets the detections of ordinary tracks, which would only take up room and look like stars.
pub fn SlowTracker.forget(edit self, detections: [Detection]) {
  for detection in detections { @spots.remove(detection) }
}

// Ends the trails that are due, or all of them, and returns the sightings of each that is a mover.
pub fn SlowTracker.end_trails(edit self, is_last: Bool) -> List<List<Sighting>> {
  now = @ticks.last()?.clear else return []
  due = @trails
    .filter(trail => is_last or is_due(trail.first().clear, now, @settings))
    .filter_map(trail => trail.cleaned(@last_drift, @spots, @settings))
  @last_drift = @latest_drift(due)
  @trails.retain(trail => not (is_last or is_due(trail.first().clear, now, @settings)))
  due
    .filter_map(trail => trail.cleaned(@last_drift, @spots, @settings))
    .filter(trail => trail.is_convincing(@ticks, @settings))
    .map(trail => trail.sightings)
}

// Looks for drift in the middle of each trail, leaving out what is already known to have drifted.
fn SlowTracker.latest_drift(self, due: [Trail]) -> Int {
  var latest = @last_drift, tried = Set<Int>()
  for trail in due {
    if trail.last().clear <= latest { continue }
    middle = (max(trail.first().clear, latest) + trail.last().clear) / 2
    if tried.add(middle) and end_of_drift(middle, @trails, @spots, @settings) is some(end) {
      latest = max(latest, end)
    }
  }

  latest
}

// Returns the detections for a track: up to `max_length` that fit, spread over the whole stretch.
pub fn selection(sightings: [Sighting], settings: Settings) -> List<Detection> {
  var fitting = sightings.map(seen => seen.detection)
  _ = trim_to_fit(edit fitting, settings.fit_tolerance)

  var kept = sightings.filter(seen => fitting.has(seen.detection))
  thin(edit kept, settings.max_length)
  kept.map(seen => seen.detection)
}
