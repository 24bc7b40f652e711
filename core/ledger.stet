// Every track is released from here, so this is where the rules about released tracks are kept.

import ./frame { Frame }
import ./pass { Pass, come_after }
import ./motion {
  Detection, DetectionId, Motion, fit, is_drawn_from, is_in_frame_order, is_steady, trim_to_fit,
}
import ./settings { Settings }
import ./tentative { Tentative }

// An ordinary track has a point from each frame that showed its mover. A slow one has a selection
// of them, from up to `slow_window` clear frames.
pub type Kind = ordinary | slow

// A moving object, as seen in a few frames.
pub data Track {
  // The least-squares fit to the detections.
  motion: Motion,
  // The root mean square of the detections' distances from that motion.
  rms_residual: F64,
  // In order of their frames, with at most one from each.
  detections: List<Detection>,
  kind: Kind = :ordinary,
}

pub spec fn share_nothing(a: Track, b: Track) -> Bool {
  every p in a.detections {
    every q in b.detections { p.frame != q.frame or p.index != q.index }
  }
}

pub spec fn has_id_of(detections: [Detection], wanted: Detection) -> Bool {
  any detection in detections {
    detection.frame == wanted.frame and detection.index == wanted.index
  }
}

pub spec fn is_in_any(tracks: [Track], detection: Detection) -> Bool {
  any track in tracks { has_id_of(track.detections, detection) }
}

// This spells out the arithmetic, so that it doesn't depend on the code's.
spec fn is_within(tolerance: F64, motion: Motion, detection: Detection) -> Bool {
  dx = detection.position.x - (motion.position.x + motion.vx * (detection.time - motion.time))
  dy = detection.position.y - (motion.position.y + motion.vy * (detection.time - motion.time))
  (dx * dx + dy * dy).sqrt() <= tolerance
}

spec fn is_fitted_to_its_points(track: Track) -> Bool {
  track.detections.size >= 3
    and identical(track.motion, fit(track.detections))
    and identical(track.rms_residual, track.motion.rms_residual(track.detections))
}

// They stay at one place, or at one and then another. Any two stars fit a slow, steady motion, if
// one is seen long enough after the other.
spec fn could_be_stars(detections: [Detection], star_radius: F64) -> Bool {
  opaque
  stay_put(detections, 2.0 * star_radius) or any cut in 1..detections.size {
    stay_put(detections[..cut], star_radius) and stay_put(detections[cut..], star_radius)
  }
}

spec fn stay_put(detections: [Detection], radius: F64) -> Bool {
  every a in detections {
    every b in detections { a.position.distance_to(b.position) <= radius }
  }
}

pub spec fn is_sound(track: Track, settings: Settings) -> Bool {
  track.detections.size >= settings.min_length
    and is_in_frame_order(track.detections)
    and is_fitted_to_its_points(track)
    and not could_be_stars(track.detections, settings.star_radius)
    and every detection in track.detections {
      is_within(settings.fit_tolerance, track.motion, detection)
    }
}

// Detections that have to be released as a track, unless a rival wants one of them.
pub spec fn is_good_enough(detections: [Detection], settings: Settings) -> Bool {
  is_steady(detections, settings.fit_tolerance)
    and detections.size >= settings.min_length
    and has_moved(detections, settings.star_radius)
}

// Its ends are well apart, and wherever it's cut in two, one of the parts has moved too.
spec fn has_moved(detections: [Detection], star_radius: F64) -> Bool {
  opaque
  detections.first() is some(first)
    and detections.last() is some(last)
    and first.position.distance_to(last.position) > 2.0 * star_radius
    and every cut in 1..detections.size {
      first.position.distance_to(detections[cut - 1].position) > star_radius
        or detections[cut].position.distance_to(last.position) > star_radius
    }
}

pub type Ledger {
  pub readonly settings: Settings,
  // The detections in released and held tracks, apart from those in closed frames.
  taken: Set<DetectionId> = Set(),
  // No detection from an earlier frame can be released any more.
  pub readonly first_open_frame: Int = 0,
  // The full tracks that have won their points, but whose cuts could still move.
  pub readonly held: List<Pass> = [],
  // Every track that has been released.
  pub readonly history: ProofOnly<List<Track>> = proof_only([]),
}
  claim @settings.max_length >= 3
  claim every track in @history { is_sound(track, @settings) }
  claim every track in @history {
    every detection in track.detections { not @is_free(detection) }
  }
  // In an open frame, only the released and held detections are taken.
  claim every detection: Detection {
    @is_free(detection)
      or detection.frame < @first_open_frame
      or is_in_any(@history, detection)
      or @holds(detection)
  }
  claim every i in 0..@history.size {
    every j in 0..i { share_nothing(@history[j], @history[i]) }
  }
  // So a held track can be released at any time.
  claim every held in @held {
    is_sound(held.track, @settings)
      and (every detection in held.track.detections { not @is_free(detection) })
      and every track in @history { share_nothing(track, held.track) }
  }
  claim every i in 0..@held.size {
    every j in 0..i { share_nothing(@held[j].track, @held[i].track) }
  }

pub fn Ledger.new(settings: Settings) -> Ledger {
  proved require settings.max_length >= 3

  claim identical(result.settings, settings) and result.history.size == 0

  Ledger { settings }
}

// Returns whether a track can still win a detection.
pub fn Ledger.is_free(self, detection: Detection) -> Bool {
  detection.frame >= @first_open_frame and not @taken.has(detection.id())
}

pub spec fn Ledger.are_free(self, detections: [Detection]) -> Bool {
  every detection in detections { @is_free(detection) }
}

pub spec fn Ledger.holds(self, detection: Detection) -> Bool {
  any held in @held { has_id_of(held.track.detections, detection) }
}

// It has released just these tracks since `before`. Each detection that it has taken since then, or
// that it held then, is either in one of them or is held now.
pub spec fn Ledger.has_released(self, tracks: [Track], before: Ledger) -> Bool {
  identical(@settings, before.settings)
    and @first_open_frame == before.first_open_frame
    and identical(@history, before.history + tracks)
    and every detection: Detection {
      is_won = is_in_any(tracks, detection) or @holds(detection)
      @is_free(detection) == (before.is_free(detection) and not is_won)
        and if before.holds(detection) { is_won }
    }
}

// Returns whether `release` would make a track from these detections.
pub fn Ledger.could_release(self, claimed: [Detection]) -> Bool {
  proved require is_in_frame_order(claimed)

  claim if is_good_enough(claimed, @settings) and @are_free(claimed) { result }

  claimed.size >= @settings.min_length
    and make_track(claimed.filter(detection => @is_free(detection)), @settings) is not none
}

// Makes a track from those of the detections that are still free, and takes them. Returns none, and
// takes nothing, if they don't make a good enough track.
pub fn Ledger.release(edit self, claimed: [Detection], kind: Kind = :ordinary) -> Track? {
  proved require is_in_frame_order(claimed)

  claim identical(@settings, old @settings) and @first_open_frame == old @first_open_frame
  claim identical(@held, old @held)
  claim if result is some(track) {
    identical(@history, old @history + [track]) and is_drawn_from(track.detections, claimed)
  } else {
    identical(self, old self)
  }

  claim if result is some(track) { track.kind == kind and track.detections.size <= claimed.size }
  claim if is_good_enough(claimed, @settings) and (old self).are_free(claimed) {
    result is some(track) and identical(track.detections, claimed)
  }

  // It takes no other detection.
  claim every detection: Detection {
    @is_free(detection)
      == ((old self).is_free(detection)
        and not (result is some(track) and has_id_of(track.detections, detection)))
  }

  track = try make_track(claimed.filter(detection => @is_free(detection)), @settings, kind)
  for detection in track.detections { @taken.add(detection.id()) }
  @history = proof_only(@history + [track])
  track
}

// Takes the detections of tracks that another ledger has released.
pub fn Ledger.record(edit self, tracks: [Track]) {
  proved require @held.is_empty() and every track in tracks { is_sound(track, @settings) }
  proved require every i in 0..tracks.size {
    (every j in 0..i { share_nothing(tracks[j], tracks[i]) })
      and every earlier in @history { share_nothing(earlier, tracks[i]) }
  }

  claim identical(@settings, old @settings) and @held.is_empty()
  claim identical(@history, old @history + tracks)
  claim if tracks.is_empty() { identical(self, old self) }

  for track in tracks {
    for detection in track.detections { @taken.add(detection.id()) }
  }

  @history = proof_only(@history + tracks)
}

// Takes the detections that `release` would, but holds their track. `claimed` are some of a full
// track's. One with no point to spare can't be cut, so it's released at once, and returned.
pub fn Ledger.hold(edit self, track: Tentative, claimed: [Detection]) -> Track? {
  proved require is_in_frame_order(claimed)

  claim if result is some(full) {
    @has_released([full], old self)
      and identical(@held, old @held)
      and is_drawn_from(full.detections, claimed)
  } else {
    @has_released([], old self)
  }

  claim identical(@held, old @held)
    or (@held.last() is some(held)
      and identical(@held, old @held + [held])
      and is_drawn_from(held.path.detections, claimed)
      and held.path.misses == track.misses)

  claim if is_good_enough(claimed, @settings) and (old self).are_free(claimed) {
    (result is some(full) and identical(full.detections, claimed))
      or any held in @held { identical(held.track.detections, claimed) }
  }

  full = try make_track(claimed.filter(detection => @is_free(detection)), @settings)
  if full.detections.size == @settings.min_length { return @release(claimed) }

  for detection in full.detections { @taken.add(detection.id()) }
  @held.push(Pass(full, track))
  none
}

pub fn Ledger.follow_held(edit self, frame: Frame) {
  proved require every held in @held { held.path.last().frame < frame.number }

  claim identical(self, Ledger { ..old self, held: @held }) and @has_released([], old self)
  claim @held.size == old @held.size
    and every at, held in @held { held.follows((old @held)[at], frame) }

  @held = @held.map(held => held.followed(frame, self))
}

// Returns the last piece that a held track would have if its mover ended now, with no rival.
pub fn Ledger.last_piece(self, held: Pass) -> Track? {
  proved require held.track.detections.size >= @settings.min_length

  (try move_cut(held.track, held.further(self), @settings)).1
}

// Releases a held track. Its cut moves to make a last piece with the further points that are free,
// if both pieces can be released whole.
pub fn Ledger.release_held(edit self, at: Int, further: [Detection]) -> List<Track> {
  proved require 0 <= at < @held.size and @held[at].could_end_with(further)

  spec held = (old @held)[at]

  claim @has_released(result, old self) and not result.is_empty()
  claim identical(@held, (old @held)[..at] + (old @held)[at + 1..])
  claim every track in result { is_drawn_from(track.detections, held.path.detections) }
  claim if further.is_empty() { identical(@taken, old @taken) }
  claim if (old self).are_free(further) {
    if move_cut(held.track, further, @settings) is some((first, last)) {
      identical(result, [first, last])
    } else {
      identical(result, [held.track])
    }
  }

  full = @held[at].track
  free = further.filter(detection => @is_free(detection))
  var pieces: List<Track> = [full]
  if move_cut(full, free, @settings) is some((first, last)) {
    pieces = [first, last]
    @taken.extend(free.map(detection => detection.id()))
  }

  prove every detection: Detection {
    is_in_any(pieces, detection)
      == (has_id_of(full.detections, detection)
        or (pieces.size == 2 and has_id_of(free, detection)))
  }

  _ = @held.remove(at)
  @history = proof_only(@history + pieces)
  pieces
}

// Gives up the free detections before a frame, so that the taken ones needn't be remembered.
pub fn Ledger.close_frames_before(edit self, frame: Int) {
  claim identical(@settings, old @settings) and identical(@history, old @history)
  claim identical(@held, old @held)
  claim @first_open_frame == max(old @first_open_frame, frame)
  claim every detection: Detection {
    @is_free(detection) == ((old self).is_free(detection) and detection.frame >= frame)
  }

  if frame <= @first_open_frame { return }
  @first_open_frame = frame
  @taken.retain(id => id.frame >= frame)
}

// Cuts a full track and a few further points in two, so that the last piece has `min_length`.
fn move_cut(full: Track, further: [Detection], settings: Settings) -> (Track, Track)? {
  proved require is_in_frame_order(full.detections) and come_after(further, full.detections)
  proved require full.detections.size >= settings.min_length

  spec pass = full.detections + further
  spec last_cut = pass.size - settings.min_length

  claim if result is some((first, last)) {
    is_sound(first, settings)
      and is_sound(last, settings)
      and identical(first.detections + last.detections, pass)
      and last.detections.size == settings.min_length
  }

  claim if result is some((first, last)) {
    share_nothing(first, last)
      and is_drawn_from(first.detections, pass)
      and is_drawn_from(last.detections, pass)
  }

  claim if result is some((first, last)) {
    every detection: Detection {
      is_in_any([first, last], detection)
        == (has_id_of(full.detections, detection) or has_id_of(further, detection))
    }
  }

  claim if 0 < further.size < settings.min_length
      and is_good_enough(pass[..last_cut], settings)
      and is_good_enough(pass[last_cut..], settings) {
    result is not none
  }

  if not 0 < further.size < settings.min_length { return none }

  all = full.detections + further
  cut = all.size - settings.min_length
  (try make_whole_track(all[..cut], settings), try make_whole_track(all[cut..], settings))
}

fn make_whole_track(detections: [Detection], settings: Settings) -> Track? {
  proved require is_in_frame_order(detections)

  claim if result is some(track) {
    is_sound(track, settings) and identical(track.detections, detections)
  }

  track = try make_track(detections, settings)
  if track.detections.size == detections.size { track } else { none }
}

fn make_track(claimed: [Detection], settings: Settings, kind: Kind = :ordinary) -> Track? {
  proved require is_in_frame_order(claimed)

  claim if result is some(track) { is_sound(track, settings) and track.kind == kind }
  claim if result is some(track) { is_drawn_from(track.detections, claimed) }
  claim if result is some(track) {
    track.detections.size < claimed.size or identical(track.detections, claimed)
  }

  claim if is_good_enough(claimed, settings) {
    result is some(track) and identical(track.detections, claimed)
  }

  var detections = copy claimed
  motion = try trim_to_fit(edit detections, settings.fit_tolerance)
  if detections.size < settings.min_length { return none }
  if not is_moving(detections, settings.star_radius) { return none }

  Track { motion, rms_residual: motion.rms_residual(detections), detections, kind }
}

// Returns false for detections that could be one star, or one star and then another.
fn is_moving(detections: [Detection], star_radius: F64) -> Bool {
  proved require detections.size >= 1

  claim if has_moved(detections, star_radius) { result }
  claim if could_be_stars(detections, star_radius) { not result }

  // Two sightings of one star can be this far apart.
  (start, end) = (detections[0].position, detections[detections.size - 1].position)
  if start.distance_to(end) <= 2.0 * star_radius { return false }

  // Each part is allowed half of that, so that little is lost but a track with a jump in it.
  for cut in 1..detections.size {
    if start.distance_to(detections[cut - 1].position) <= star_radius
        and detections[cut].position.distance_to(end) <= star_radius {
      return false
    }
  }

  true
}
