// Follows the tentative tracks from frame to frame, and settles their rival claims.

import ./cuts { release_continued, release_ended, unbeaten }
import ./frame { Frame, are_in_number_order }
import ./ledger { Ledger, Track, is_good_enough, is_in_any }
import ./motion { Detection, is_drawn_from, is_steady }
import ./rivals { has_winners, settle }
import ./settings { Settings }
import ./stars { Sky }
import ./starts { Link, Window, has_link }
import ./tentative { Tentative }

pub type Tracker {
  pub readonly ledger: Ledger,
  window: Window = Window(),
  // The tracks that are growing, and the finished ones that wait for a rival.
  pub readonly live: List<Tentative> = [],
  // Every frame that it has been given.
  pub readonly linked: ProofOnly<List<Frame>> = proof_only([]),
}
  claim are_in_number_order(@linked)
  claim every recent in @window.recent {
    any frame in @linked { identical(recent.frame, frame) }
  }
  claim every track in @live { are_from(track.detections, @linked) }
  claim every track in @ledger.history { are_from(track.detections, @linked) }
  claim every track in @live { is_steady(track.detections, @ledger.settings.fit_tolerance) }
  claim every track in @live { has_only_clear_misses(track, @linked) }
  // No frame is closed that a live track has a point in, that a track could still start from, or
  // that is yet to come.
  claim every track in @live { @ledger.are_free(track.detections) }
  claim every recent in @window.recent { recent.frame.number >= @ledger.first_open_frame }
  claim @ledger.first_open_frame == 0
    or any frame in @linked { frame.number >= @ledger.first_open_frame }

pub spec fn are_from(detections: [Detection], frames: [Frame]) -> Bool {
  every detection in detections {
    any frame in frames { frame.has(detection) }
  }
}

// A track has no more misses than there have been clear frames since any of its points.
pub spec fn has_only_clear_misses(track: Tentative, frames: [Frame]) -> Bool {
  every detection in track.detections {
    track.misses <= frames.count(frame => frame.sky is :clear and frame.number > detection.frame)
  }
}

spec fn is_untouched_by(released: [Track], track: Tentative) -> Bool {
  every detection in track.detections { not is_in_any(released, detection) }
}

pub fn Tracker.new(settings: Settings) -> Tracker { Tracker { ledger: Ledger(settings) } }

// Links the next frame, and returns the tracks that it finishes.
pub fn Tracker.link(edit self, take frame: Frame) -> List<Track> {
  proved require frame.number >= 0
  proved require every earlier in @linked { earlier.number < frame.number }

  spec is_blank = (old frame).sky is :cloudy and (old frame).detections.is_empty()
  spec candidates = grown(old @live, old @window, old frame, old @ledger)
  spec in_play = contenders(candidates, (old frame).sky, old @ledger.settings)

  claim identical(@linked, old @linked + [frame])
  claim identical(@ledger.settings, old @ledger.settings)
  claim identical(@ledger.history, old @ledger.history + result)

  claim is_blank or @window.has_added(old frame, old @window, @ledger.settings.max_misses)

  // No good track is held back when it's finished.
  claim is_blank or has_winners(result, in_play, @ledger.settings, is_last: false)

  // No good track is given up, unless a track is released with one of its points.
  claim is_blank or every track in candidates {
    if is_good_enough(track.detections, @ledger.settings) and is_untouched_by(result, track) {
      any kept in @live { identical(kept, track) }
    }
  }

  // A track outlasts any cloudy frame, and a clear one if it has a miss to spare, unless that frame
  // fills it or a rival is released with one of its points.
  claim every at, before in old @live {
    after = candidates[at]
    if (frame.sky is :cloudy or before.misses < @ledger.settings.max_misses)
        and not is_blank
        and not before.is_finished(@ledger.settings)
        and after.detections.size < @ledger.settings.max_length
        and is_untouched_by(result, after) {
      after.follows(before, frame) and any track in @live { identical(track, after) }
    }
  }

  // Skipping an empty cloudy frame leaves no way for it to count.
  claim if is_blank {
    result.is_empty() and identical(self, Tracker { ..old self, linked: @linked })
  }

  @linked = proof_only(@linked + [frame])
  if frame.sky is :cloudy and frame.detections.is_empty() { return [] }

  settings = @ledger.settings
  @live = grown(replace(edit @live, []), @window, frame, @ledger)
  prove every track in @live { are_from(track.detections, @linked) }
  prove every track in @live { has_only_clear_misses(track, @linked) }
  @ledger.follow_held(frame)
  var released = release_continued(edit @ledger, edit @live, frame)
  @window.add(frame, settings.max_misses)

  held_count = @ledger.held.size
  rivals = unbeaten(contenders(@live, frame.sky, settings), @ledger)
  (winners, reserved) = settle(edit @ledger, rivals, is_last: false)
  released.append(winners)

  // Only a clear frame can end a pass, or a far speck would change when its rivals are judged.
  if frame.sky is :clear {
    released.append(release_ended(edit @ledger, @live, reserved, is_last: false))
  }

  prove every track in candidates {
    if is_untouched_by(released, track) { @ledger.are_free(track.detections) }
  }

  has_taken = not released.is_empty() or @ledger.held.size > held_count
  @live = survivors(replace(edit @live, []), @ledger, has_taken)
  @close_unused_frames()
  released
}

// Finishes every track, and returns those that are good enough. Later frames start afresh.
pub fn Tracker.finish(edit self) -> List<Track> {
  claim identical(@linked, old @linked)
  claim identical(@ledger.settings, old @ledger.settings)
  claim identical(@ledger.history, old @ledger.history + result)
  claim has_winners(result, old @live, @ledger.settings, is_last: true)

  // No good track is given up, unless a track is released with one of its points.
  claim every track in old @live {
    not (is_good_enough(track.detections, @ledger.settings) and is_untouched_by(result, track))
  }

  (winners, reserved) = settle(edit @ledger, unbeaten(@live, @ledger), is_last: true)
  ended = release_ended(edit @ledger, @live, reserved, is_last: true)

  // A track may have lost to a last piece that wasn't released after all.
  untouched = @live.filter(track => track.detections.all(detection => @ledger.is_free(detection)))
  (late, _) = settle(edit @ledger, untouched, is_last: true)

  @live.clear()
  @window = Window()
  winners + ended + late
}

// Returns the tracks after they have followed a frame, and then those that start in it.
fn grown(
  take tracks: List<Tentative>,
  window: Window,
  frame: Frame,
  ledger: Ledger,
) -> List<Tentative> {
  proved require window.is_before(frame) and ledger.are_free(frame.detections)
  proved require every track in tracks {
    track.last().frame < frame.number
      and ledger.are_free(track.detections)
      and is_steady(track.detections, ledger.settings.fit_tolerance)
  }

  claim every link: Link {
    if window.is_due(link, frame, ledger) {
      any track in result { has_link(track, link) }
    }
  }

  claim result.size >= old tracks.size
  claim every at, track in result {
    if at < old tracks.size {
      before = (old tracks)[at]
      if before.is_finished(ledger.settings) {
        identical(track, before)
      } else {
        track.follows(before, frame)
          and if before.has_to_grow(frame, ledger.settings) { frame.has(track.last()) }
      }
    } else {
      window.is_start(track, frame, ledger)
    }
  }

  claim every track in result {
    ledger.are_free(track.detections) and is_steady(track.detections, ledger.settings.fit_tolerance)
  }

  for edit track in tracks {
    if not track.is_finished(ledger.settings) { track.follow(frame, ledger.settings) }
  }

  tracks.append(window.starts(frame, tracks, ledger))
  tracks
}

// Returns the tracks that can claim points in a frame. One that waits for a rival is left out of
// cloudy frames, or a speck anywhere in the field would give it an extra turn.
fn contenders(tracks: [Tentative], sky: Sky, settings: Settings) -> List<Tentative> {
  claim every kept in result {
    any track in tracks { identical(kept, track) }
  }

  claim every track in tracks {
    track.detections.size < settings.min_length
      or (sky is :cloudy and track.misses > settings.max_misses)
      or any kept in result { identical(kept, track) }
  }

  tracks.filter(track => {
    track.detections.size >= settings.min_length
      and (sky is :clear or track.misses <= settings.max_misses)
  })
}

// Returns the tracks that go on, without the detections that have just been taken. A finished
// one that lost to a growing rival is kept, since that rival may never be released.
fn survivors(take tracks: List<Tentative>, ledger: Ledger, has_taken: Bool) -> List<Tentative> {
  proved require every track in tracks {
    is_steady(track.detections, ledger.settings.fit_tolerance)
      and (has_taken or ledger.are_free(track.detections))
  }

  claim every track in old tracks {
    if ledger.are_free(track.detections) and not track.is_finished(ledger.settings) {
      any left in result { identical(left, track) }
    }
  }

  claim every track in old tracks {
    if ledger.are_free(track.detections) and is_good_enough(track.detections, ledger.settings) {
      any left in result { identical(left, track) }
    }
  }

  claim every left in result {
    ledger.are_free(left.detections)
      and is_steady(left.detections, ledger.settings.fit_tolerance)
      and any track in old tracks {
        left.misses == track.misses
          and is_drawn_from(left.detections, track.detections)
          and (not track.is_finished(ledger.settings) or ledger.could_release(track.detections))
      }
  }

  tracks.retain(track => {
    not track.is_finished(ledger.settings) or ledger.could_release(track.detections)
  })

  if has_taken { tracks.filter_map(track => track.without_released(ledger)) } else { tracks }
}

fn Tracker.close_unused_frames(edit self) {
  claim identical(self, Tracker { ..old self, ledger: @ledger })
  claim identical(@ledger.settings, old @ledger.settings)
  claim identical(@ledger.history, old @ledger.history)

  var first = @window.first_frame() else return
  for at, track in @live {
    invariant every done in @live[..at] {
      every detection in done.detections { first <= detection.frame }
    }

    first = min(first, track.detections[0].frame)
  }

  for held in @ledger.held { first = min(first, held.pass.detections[0].frame) }

  @ledger.close_frames_before(first)
}
