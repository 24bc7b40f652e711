// A track that isn't released yet. It may share detections with its rivals until one of them is.

import ./frame { Frame }
import ./ledger { Ledger }
import ./motion { Detection, Motion, fit, is_drawn_from, is_in_frame_order, is_steady, trim_to_fit }
import ./settings { Settings }
import ./stars { Sky }

// A track with this many points from clear frames is unlikely to be chance.
const well_seen_length = 4

pub type Tentative {
  pub readonly detections: List<Detection>,
  motion: Motion,
  // How many clear frames have passed since it last grew.
  pub readonly misses: Size = 0,
  // How many cloudy frames it has searched since then.
  cloudy_looks: Int = 0,
  // The clear frames that have given it a point, even one that it has since lost to a rival.
  clear_frames: Set<Int>,
}
  claim @detections.size >= 3
    and is_in_frame_order(@detections)
    and identical(@motion, fit(@detections))

// Starts a track from three detections, if they fit a steady motion. The skies are their frames'.
pub fn Tentative.start(
  a: Detection,
  b: Detection,
  c: Detection,
  skies: [Sky; 3],
  settings: Settings,
) -> Tentative? {
  proved require a.frame < b.frame < c.frame

  claim (result is not none) == is_steady([a, b, c], settings.fit_tolerance)

  detections = [a, b, c]
  motion = fit(detections)
  if not motion.fits(detections, settings.fit_tolerance) { return none }

  var clear_frames = Set<Int>()
  for at, sky in skies {
    if sky is :clear { clear_frames.add(detections[at].frame) }
  }

  Tentative { detections, motion, clear_frames }
}

pub fn Tentative.last(self) -> Detection { @detections[@detections.size - 1] }

pub spec fn Tentative.has(self, detection: Detection) -> Bool {
  any own in @detections { identical(detection, own) }
}

// Takes the frame's point that is nearest to the track's prediction, if the track still fits with
// it.
pub fn Tentative.follow(edit self, frame: Frame, settings: Settings) {
  proved require @last().frame < frame.number and settings.max_length >= 3

  spec before = old self

  claim @follows(before, frame)
  claim if is_steady(before.detections, settings.fit_tolerance)
      and not before.is_finished(settings) {
    is_steady(@detections, settings.fit_tolerance)
  }

  claim if before.has_to_grow(frame, settings) { @detections.size > before.detections.size }

  // A cloudy frame can only finish a track by filling it.
  claim if frame.sky is :cloudy and settings.max_misses >= 0 and not before.is_finished(settings) {
    @is_finished(settings) == (@detections.size == settings.max_length)
  }

  if frame.sky is :cloudy and not @looks_through_cloud(settings) { return }

  predicted = @motion.position_at(frame.time)
  if frame.nearest(predicted, settings.search_radius) is some(next) {
    if @extended(next, settings) is some(longer) {
      self = longer
      if frame.sky is :clear { @clear_frames.add(frame.number) }
      return
    }
  }

  if frame.sky is :clear { @misses += 1 } else { @cloudy_looks += 1 }
}

fn Tentative.looks_through_cloud(self, settings: Settings) -> Bool {
  @cloudy_looks < settings.max_cloudy_looks or @clear_points() >= well_seen_length
}

fn Tentative.clear_points(self) -> Int {
  @detections.count(detection => @clear_frames.has(detection.frame))
}

// It's still looking, and the nearest point to its prediction is near enough and fits.
pub spec fn Tentative.has_to_grow(self, frame: Frame, settings: Settings) -> Bool {
  predicted = fit(@detections).position_at(frame.time)
  (frame.sky is :clear or @clear_points() >= 4 or @cloudy_looks < settings.max_cloudy_looks)
    and frame.nearest(predicted, settings.search_radius) is some(next)
    and @detections.size < Size.max_items()
    and is_steady(latest(@detections + [next], settings.max_length), settings.fit_tolerance)
}

spec fn latest(detections: [Detection], count: Int) -> [Detection] {
  if 0 <= count < detections.size { detections[detections.size - count..] } else { detections }
}

// It has gained one of the frame's points, or else a miss just if the frame is clear.
pub spec fn Tentative.follows(self, before: Tentative, frame: Frame) -> Bool {
  if @detections.size == before.detections.size {
    identical(@detections, before.detections)
      and @misses == before.misses + if frame.sky is :clear { 1 } else { 0 }
  } else {
    @misses == 0 and identical(@detections, before.detections + [@last()]) and frame.has(@last())
  }
}

// A held track goes on past `max_length`, but no more points than that ever have to fit one line.
fn Tentative.extended(self, next: Detection, settings: Settings) -> Tentative? {
  proved require @last().frame < next.frame and settings.max_length >= 3

  detections = @detections + [next]
  recent = detections.last_items(settings.max_length)
  if not fit(recent).fits(recent, settings.fit_tolerance) { return none }
  Tentative { motion: fit(detections), detections, clear_frames: @clear_frames }
}

pub fn Tentative.is_finished(self, settings: Settings) -> Bool {
  @misses > settings.max_misses or @detections.size >= settings.max_length
}

// Sorts the better claim first: more points, and then the closer fit. A residual's bits are in the
// same order as its value, and unlike a NaN in a sort key, they can't override the length.
pub fn Tentative.rank(self) -> (Int, u64) { (-@detections.size, @rms_residual().bits()) }

pub fn Tentative.rms_residual(self) -> F64 { @motion.rms_residual(@detections) }

// Returns it with just some of its points.
pub fn Tentative.with_only(self, take detections: List<Detection>) -> Tentative {
  proved require detections.size >= 3 and is_in_frame_order(detections)

  Tentative { ..self, motion: fit(detections), detections }
}

// Returns what is left of it without the detections that have been released, if that's still a
// track.
pub fn Tentative.without_released(take self, ledger: Ledger) -> Tentative? {
  proved require is_steady(@detections, ledger.settings.fit_tolerance)

  claim if result is some(left) {
    is_drawn_from(left.detections, old @detections)
      and ledger.are_free(left.detections)
      and is_steady(left.detections, ledger.settings.fit_tolerance)
      and left.misses == old @misses
      and left.detections.size <= old @detections.size
  }

  claim if ledger.are_free(old @detections) { identical(result, some(old self)) }

  if @detections.all(detection => ledger.is_free(detection)) { return self }

  var detections = @detections.filter(detection => ledger.is_free(detection))
  motion = try trim_to_fit(edit detections, ledger.settings.fit_tolerance)
  Tentative { ..self, detections, motion }
}
