// Follows the tentative tracks from frame to frame, and settles their rival claims.

part proofs/tracker

import ./cuts {
  could_be_beaten, passes_of, release_continued, release_ended, still_followed, unbeaten,
}
import ./frame { Frame, are_in_number_order }
import ./pass { Pass }
import ./ledger { Ledger, Track, has_id_of, is_good_enough, is_in_any }
import ./motion { Detection, DetectionId, is_drawn_from, is_steady }
import ./rivals { is_clear_winner, is_won_whole, settle }
import ./settings { Settings }
import ./stars { Sky }
import ./starts { Link, Window, has_link }
import ./tentative { Tentative }

pub type Tracker {
  pub readonly ledger: Ledger,
  window: Window = Window(),
  // The tracks that are growing, and the finished ones that wait for a rival.
  pub readonly live: List<Tentative> = [],
  // The passes whose tracks were released on request, and whose movers have no next track yet.
  pub readonly requested: List<Pass> = [],
  // Every frame that it has been given.
  pub readonly linked: ProofOnly<List<Frame>> = proof_only([]),
}
  claim are_in_number_order(@linked)
  claim every recent in @window.recent {
    any frame in @linked { identical(recent.frame, frame) }
  }
  claim every track in @live { are_from(track.detections, @linked) }
  claim every track in @ledger.history { are_from(track.detections, @linked) }
  claim every track in @live { is_steady(track.detections, @ledger.settings.fit_tolerance) }
  claim every track in @live { has_only_clear_misses(track, @linked) }
  claim every held in @ledger.held { are_from(held.path.detections, @linked) }
  claim every held in @ledger.held { has_only_clear_misses(held.path, @linked) }
  claim every pass in @requested { are_from(pass.path.detections, @linked) }
  claim every pass in @requested { has_only_clear_misses(pass.path, @linked) }
  // No frame is closed that a live track or a pass has a point in, that a track could still
  // start from, or that is yet to come.
  claim every track in @live { @ledger.are_free(track.detections) }
  claim every held in @ledger.held {
    every detection in held.path.detections { detection.frame >= @ledger.first_open_frame }
  }
  claim every pass in @requested {
    every detection in pass.path.detections { detection.frame >= @ledger.first_open_frame }
  }
  claim every recent in @window.recent { recent.frame.number >= @ledger.first_open_frame }
  claim @ledger.first_open_frame == 0
    or any frame in @linked { frame.number >= @ledger.first_open_frame }

pub spec fn are_from(detections: [Detection], frames: [Frame]) -> Bool {
  every detection in detections {
    any frame in frames { frame.has(detection) }
  }
}

// A track has no more misses than there have been clear frames since any of its points.
pub spec fn has_only_clear_misses(track: Tentative, frames: [Frame]) -> Bool {
  every detection in track.detections {
    track.misses <= frames.count(frame => frame.sky is :clear and frame.number > detection.frame)
  }
}

spec fn is_untouched_by(released: [Track], ledger: Ledger, track: Tentative) -> Bool {
  every detection in track.detections {
    not is_in_any(released, detection) and not ledger.holds(detection)
  }
}

// It's longer than a last piece, or has no point that a held track has found or could find in this
// frame.
spec fn is_clear_of_held(track: Tentative, ledger: Ledger, frame: Frame) -> Bool {
  track.detections.size > ledger.settings.min_length or every held in ledger.held {
    every detection in track.detections {
      detection.frame != frame.number and not has_id_of(held.path.detections, detection)
    }
  }
}

// A live track or a pass has it, or a track could start from it. No other detection from a
// linked frame can be released any more.
pub spec fn Tracker.wants(self, detection: Detection) -> Bool {
  (any track in @live { has_id_of(track.detections, detection) })
    or (any held in @ledger.held { has_id_of(held.path.detections, detection) })
    or (any pass in @requested { has_id_of(pass.path.detections, detection) })
    or any recent in @window.recent { has_id_of(recent.frame.detections, detection) }
}

spec fn Tracker.wants_all(self, detections: [Detection]) -> Bool {
  every detection in detections { @wants(detection) }
}

// Since `before`, it has released or come to want only what it wanted then, or is in this frame.
pub spec fn Tracker.is_no_greedier(self, before: Tracker, released: [Track], frame: Int?) -> Bool {
  every detection: Detection {
    if @wants(detection) or is_in_any(released, detection) {
      before.wants(detection) or frame == detection.frame
    }
  }
}

pub fn Tracker.new(settings: Settings) -> Tracker {
  proved require settings.max_length >= 3

  Tracker { ledger: Ledger(settings) }
}

// Links the next frame, and returns the tracks that are ready.
pub fn Tracker.link(edit self, take frame: Frame) -> List<Track> {
  proved require frame.number >= 0
  proved require every earlier in @linked { earlier.number < frame.number }

  spec is_blank = (old frame).sky is :cloudy and (old frame).detections.is_empty()
  spec candidates = grown(old @live, old @window, old frame, old @ledger)
  spec in_play = contenders(candidates, (old frame).sky, old @ledger.settings)

  claim identical(@linked, old @linked + [frame])
  claim identical(@ledger.settings, old @ledger.settings)
  claim identical(@ledger.history, old @ledger.history + result)

  claim @is_no_greedier(old self, result, (old frame).number)
  claim is_blank or @window.has_added(old frame, old @window, @ledger.settings.max_misses)

  // A good track wins all its points when it's finished, unless a rival is as long.
  claim is_blank or every track in in_play {
    if is_clear_winner(track, in_play, @ledger.settings, is_last: false)
        and is_clear_of_held(track, old @ledger, old frame) {
      is_won_whole(track, result, @ledger)
    }
  }

  // Each point of a held track stays held until it's released.
  claim every detection: Detection {
    if (old @ledger).holds(detection) { @ledger.holds(detection) or is_in_any(result, detection) }
  }

  // No good track is given up, unless a track is released or held with one of its points.
  claim is_blank or every track in candidates {
    if is_good_enough(track.detections, @ledger.settings)
        and is_untouched_by(result, @ledger, track) {
      any kept in @live { identical(kept, track) }
    }
  }

  // A track outlasts any cloudy frame, and a clear one if it has a miss to spare, unless that frame
  // fills it or a rival is released or held with one of its points.
  claim every at, before in old @live {
    after = candidates[at]
    if (frame.sky is :cloudy or before.misses < @ledger.settings.max_misses)
        and not is_blank
        and not before.is_finished(@ledger.settings)
        and after.detections.size < @ledger.settings.max_length
        and is_untouched_by(result, @ledger, after) {
      after.follows(before, frame) and any track in @live { identical(track, after) }
    }
  }

  // Skipping an empty cloudy frame leaves no way for it to count.
  claim if is_blank {
    result.is_empty() and identical(self, Tracker { ..old self, linked: @linked })
  }

  if frame.sky is :cloudy and frame.detections.is_empty() {
    @linked = proof_only(@linked + [frame])
    return []
  }

  (number, sky) = (frame.number, frame.sky)
  @follow(frame)
  spec followed = @ledger
  continued = release_continued(edit @ledger, edit @live, number)

  // For the claim that a good track wins all its points.
  spec rivals = contenders(@live, sky, @ledger.settings)
  proof winners_stay_clear(in_play, rivals, old frame, old @ledger, followed, @ledger)

  settled = @settle_claims(sky)

  // For the claims that no good track is given up, and that a track outlasts a frame.
  prove every track in candidates {
    if is_untouched_by(continued + settled, @ledger, track) { @ledger.are_free(track.detections) }
  }

  @requested = still_followed(@requested, @ledger, edit @live, number)
  @close_unused_frames()
  continued + settled
}

// Lets the live tracks and the passes search a frame, and starts new tracks in it.
fn Tracker.follow(edit self, take frame: Frame) {
  proved require frame.number >= 0
  proved require every earlier in @linked { earlier.number < frame.number }

  claim identical(@linked, old @linked + [frame])
  claim identical(@live, grown(old @live, old @window, old frame, old @ledger))
  claim @window.has_added(old frame, old @window, @ledger.settings.max_misses)
  claim @ledger.has_released([], old @ledger)
  claim @is_no_greedier(old self, [], (old frame).number)
  claim every held in @ledger.held {
    any before in old @ledger.held { held.follows(before, old frame) }
  }

  @linked = proof_only(@linked + [frame])
  @live = grown(replace(edit @live, []), @window, frame, @ledger)
  @ledger.follow_held(frame)
  @requested = @requested.map(pass => pass.followed(frame, @ledger))
  @window.add(frame, @ledger.settings.max_misses)
}

// Gives the finished tracks their points, and returns those that aren't held.
fn Tracker.settle_claims(edit self, sky: Sky) -> List<Track> {
  spec in_play = contenders(old @live, sky, old @ledger.settings)

  claim identical(@linked, old @linked) and identical(@window, old @window)
  claim @ledger.has_released(result, old @ledger)
  claim @is_no_greedier(old self, result, none)
  claim every track in in_play {
    if is_clear_winner(track, in_play, @ledger.settings, is_last: false)
        and not could_be_beaten(track, old @ledger) {
      is_won_whole(track, result, @ledger)
    }
  }

  claim every track in old @live {
    if @ledger.are_free(track.detections)
        and (is_good_enough(track.detections, @ledger.settings)
          or not track.is_finished(@ledger.settings)) {
      any kept in @live { identical(kept, track) }
    }
  }

  held_count = @ledger.held.size
  rivals = unbeaten(contenders(@live, sky, @ledger.settings), @ledger)
  (winners, reserved) = settle(edit @ledger, rivals, is_last: false)
  has_winner = winners.size > 0 or @ledger.held.size > held_count
  spec settled = @ledger

  // Only a clear frame can end a pass, or a far speck would change when its rivals are judged.
  var ended = List<Track>()
  if sky is :clear {
    ended = release_ended(edit @ledger, @live, reserved, is_last: false)
  }

  has_taken = has_winner or ended.size > 0

  // For `survivors`, which looks for lost points only if some were taken.
  prove has_taken or every track in @live { @ledger.are_free(track.detections) }

  @live = survivors(replace(edit @live, []), @ledger, has_taken)

  // For Tracker's own claims that its points are from linked frames.
  prove every track in winners { are_from(track.detections, @linked) }
  prove every held in settled.held { are_from(held.path.detections, @linked) }
  prove every track in ended { are_from(track.detections, @linked) }

  // For the claims that a clear winner is won whole, and that the tracker is no greedier.
  proof winners_stay_won(in_play, winners, ended, old @ledger, settled, @ledger)
  proof takes_only_what_it_wanted(old self, winners, settled.held, ended, self)

  winners + ended
}

// Finishes every track, and returns those that are good enough. Later frames start afresh.
pub fn Tracker.finish(edit self) -> List<Track> {
  claim identical(@linked, old @linked)
  claim identical(@ledger.settings, old @ledger.settings)
  claim identical(@ledger.history, old @ledger.history + result)
  claim @is_no_greedier(old self, result, none)
  claim every track in old @live {
    if is_clear_winner(track, old @live, @ledger.settings, is_last: true)
        and not could_be_beaten(track, old @ledger) {
      is_won_whole(track, result, @ledger)
    }
  }

  // Each point of a held track is released.
  claim @ledger.held.is_empty()
  claim every detection: Detection {
    if (old @ledger).holds(detection) { is_in_any(result, detection) }
  }

  // No good track is given up, unless a track is released with one of its points.
  claim every track in old @live {
    not (is_good_enough(track.detections, @ledger.settings)
      and is_untouched_by(result, @ledger, track))
  }

  released = release_all(edit @ledger, @live)
  @live.clear()
  @requested.clear()
  @window = Window()
  released
}

// Returns the tracks that `finish` would, but follows their movers, and leaves the others growing.
pub fn Tracker.release_now(edit self) -> List<Track> {
  claim identical(@linked, old @linked)
  claim identical(@ledger.settings, old @ledger.settings)
  claim identical(@ledger.history, old @ledger.history + result)
  claim @is_no_greedier(old self, result, none)
  claim if result.is_empty() { identical(self, old self) }

  // Each point of a held track is released.
  claim @ledger.held.is_empty()
  claim every detection: Detection {
    if (old @ledger).holds(detection) { is_in_any(result, detection) }
  }

  // A good track is released, unless another is released with one of its points.
  claim every track in old @live {
    not (is_good_enough(track.detections, @ledger.settings)
      and is_untouched_by(result, @ledger, track))
  }

  // A growing track that has no point released is left as it is.
  claim every track in old @live {
    if not track.is_finished(@ledger.settings) and is_untouched_by(result, @ledger, track) {
      any kept in @live { identical(kept, track) }
    }
  }

  held = @ledger.held
  released = release_all(edit @ledger, @live)
  if released.is_empty() { return [] }

  @requested += held + passes_of(released, @live)
  @live = survivors(replace(edit @live, []), @ledger, has_taken: true)
  released
}

// Settles every claim as it stands, and releases the winners and the held tracks.
fn release_all(edit ledger: Ledger, live: [Tentative]) -> List<Track> {
  proved require every track in live { ledger.are_free(track.detections) }

  claim ledger.has_released(result, old ledger) and ledger.held.is_empty()
  claim if result.is_empty() { identical(ledger, old ledger) }
  claim every track in result { are_live_or_held(track.detections, live, old ledger) }
  claim every track in live {
    if is_clear_winner(track, live, ledger.settings, is_last: true)
        and not could_be_beaten(track, old ledger) {
      is_won_whole(track, result, ledger)
    }
  }

  claim every track in live {
    not (is_good_enough(track.detections, ledger.settings)
      and is_untouched_by(result, ledger, track))
  }

  (winners, reserved) = settle(edit ledger, unbeaten(live, ledger), is_last: true)
  ended = release_ended(edit ledger, live, reserved, is_last: true)

  // A track may have lost to a last piece that wasn't released after all.
  untouched = live.filter(track => track.detections.all(detection => ledger.is_free(detection)))
  (late, _) = settle(edit ledger, untouched, is_last: true)
  prove every track in winners { are_live_or_held(track.detections, live, old ledger) }
  prove every track in ended { are_live_or_held(track.detections, live, old ledger) }
  prove every track in late { are_live_or_held(track.detections, live, old ledger) }
  prove ledger.has_released(winners + ended + late, old ledger)
  prove every track in live {
    if is_untouched_by(winners + ended + late, ledger, track) {
      ledger.are_free(track.detections) and any kept in untouched { identical(kept, track) }
    }
  }

  winners + ended + late
}

spec fn are_live_or_held(detections: [Detection], live: [Tentative], ledger: Ledger) -> Bool {
  every detection in detections {
    (any track in live { track.has(detection) })
      or any held in ledger.held { held.path.has(detection) }
  }
}

// Returns the detections of linked frames that could still be released in a track.
pub fn Tracker.wanted(self) -> Set<DetectionId> {
  claim every detection: Detection {
    if @wants(detection) { result.has(detection.id()) }
  }

  var ids = Set<DetectionId>()
  for at, track in @live {
    invariant every done in @live[..at] { has_ids(ids, done.detections) }

    add_ids(edit ids, track.detections)
  }

  add_passes(edit ids, @ledger.held)
  add_passes(edit ids, @requested)

  spec of_tracks = ids
  for at, recent in @window.recent {
    invariant every id in of_tracks { ids.has(id) }
    invariant every done in @window.recent[..at] { has_ids(ids, done.frame.detections) }

    add_ids(edit ids, recent.frame.detections)
  }

  ids
}

spec fn has_ids(ids: Set<DetectionId>, detections: [Detection]) -> Bool {
  every detection in detections { ids.has(detection.id()) }
}

fn add_ids(edit ids: Set<DetectionId>, detections: [Detection]) {
  claim has_ids(ids, detections) and every id in old ids { ids.has(id) }

  ids.extend(detections.map(detection => detection.id()))
}

fn add_passes(edit ids: Set<DetectionId>, passes: [Pass]) {
  claim every id in old ids { ids.has(id) }
  claim every pass in passes { has_ids(ids, pass.path.detections) }

  for pass in passes { add_ids(edit ids, pass.path.detections) }
}

// Returns the tracks after they have followed a frame, and then those that start in it.
fn grown(
  take tracks: List<Tentative>,
  window: Window,
  frame: Frame,
  ledger: Ledger,
) -> List<Tentative> {
  proved require window.is_before(frame) and ledger.are_free(frame.detections)
  proved require every track in tracks {
    track.last().frame < frame.number
      and ledger.are_free(track.detections)
      and is_steady(track.detections, ledger.settings.fit_tolerance)
  }

  claim every link: Link {
    if window.is_due(link, frame, ledger) {
      any track in result { has_link(track, link) }
    }
  }

  claim result.size >= old tracks.size
  claim every at, track in result {
    if at < old tracks.size {
      before = (old tracks)[at]
      if before.is_finished(ledger.settings) {
        identical(track, before)
      } else {
        track.follows(before, frame)
          and if before.has_to_grow(frame, ledger.settings) { frame.has(track.last()) }
      }
    } else {
      window.is_start(track, frame, ledger)
    }
  }

  claim every track in result {
    ledger.are_free(track.detections) and is_steady(track.detections, ledger.settings.fit_tolerance)
  }

  for edit track in tracks {
    if not track.is_finished(ledger.settings) { track.follow(frame, ledger.settings) }
  }

  tracks.append(window.starts(frame, tracks, ledger))
  tracks
}

// Returns the tracks that can claim points in a frame. One that waits for a rival is left out of
// cloudy frames, or a speck anywhere in the field would give it an extra turn.
fn contenders(tracks: [Tentative], sky: Sky, settings: Settings) -> List<Tentative> {
  claim every kept in result {
    kept.detections.size >= settings.min_length
      and (sky is :clear or kept.misses <= settings.max_misses)
      and any track in tracks { identical(kept, track) }
  }

  claim every track in tracks {
    track.detections.size < settings.min_length
      or (sky is :cloudy and track.misses > settings.max_misses)
      or any kept in result { identical(kept, track) }
  }

  tracks.filter(track => {
    track.detections.size >= settings.min_length
      and (sky is :clear or track.misses <= settings.max_misses)
  })
}

// Returns the tracks that go on, without the detections that have just been taken. A finished
// one that lost to a growing rival is kept, since that rival may never be released.
fn survivors(take tracks: List<Tentative>, ledger: Ledger, has_taken: Bool) -> List<Tentative> {
  proved require every track in tracks {
    is_steady(track.detections, ledger.settings.fit_tolerance)
      and (has_taken or ledger.are_free(track.detections))
  }

  claim every track in old tracks {
    if ledger.are_free(track.detections) and not track.is_finished(ledger.settings) {
      any left in result { identical(left, track) }
    }
  }

  claim every track in old tracks {
    if ledger.are_free(track.detections) and is_good_enough(track.detections, ledger.settings) {
      any left in result { identical(left, track) }
    }
  }

  claim every left in result {
    ledger.are_free(left.detections)
      and is_steady(left.detections, ledger.settings.fit_tolerance)
      and any track in old tracks {
        left.misses == track.misses
          and is_drawn_from(left.detections, track.detections)
          and (not track.is_finished(ledger.settings) or ledger.could_release(track.detections))
      }
  }

  tracks.retain(track => {
    not track.is_finished(ledger.settings) or ledger.could_release(track.detections)
  })

  if has_taken { tracks.filter_map(track => track.without_released(ledger)) } else { tracks }
}

fn Tracker.close_unused_frames(edit self) {
  claim identical(self, Tracker { ..old self, ledger: @ledger })
  claim identical(@ledger.settings, old @ledger.settings)
  claim identical(@ledger.history, old @ledger.history)
    and identical(@ledger.held, old @ledger.held)

  var first = @window.first_frame() else return
  for at, track in @live {
    invariant every done in @live[..at] {
      every detection in done.detections { first <= detection.frame }
    }

    first = min(first, track.detections[0].frame)
  }

  @ledger.close_frames_before(earliest(@requested, earliest(@ledger.held, first)))
}

// Returns the first frame in which one of the passes has a point, if that's before `limit`.
fn earliest(passes: [Pass], limit: Int) -> Int {
  claim result <= limit and every pass in passes {
    every detection in pass.path.detections { result <= detection.frame }
  }

  var first = limit
  for pass in passes { first = min(first, pass.path.detections[0].frame) }
  first
}
