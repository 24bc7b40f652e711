// Settles the claims of tracks that want the same detections.

import ./ledger { Ledger, Track, has_id_of, is_good_enough }
import ./motion { Detection, DetectionId, is_drawn_from }
import ./settings { Settings }
import ./tentative { Tentative }

// Releases the finished tracks, best first, each without the detections that a better one claims. A
// full one goes to the ledger to be held. Also returns the detections that growing tracks reserved.
//
// A rival that is still growing is judged as it stands. Waiting for it would hold a track up for as
// long as that rival's own rivals lasted.
pub fn settle(
  edit ledger: Ledger,
  tracks: [Tentative],
  is_last: Bool,
) -> (List<Track>, Set<DetectionId>) {
  proved require every track in tracks { ledger.are_free(track.detections) }

  claim every track in tracks {
    if is_clear_winner(track, tracks, ledger.settings, is_last) {
      is_won_whole(track, result.0, ledger)
    }
  }

  claim ledger.has_released(result.0, old ledger)
  claim every winner in result.0 { are_claimed(winner.detections, tracks) }
  claim has_held_some_of(ledger, tracks, old ledger)
  claim if is_last { identical(ledger.held, old ledger.held) }
  claim if is_last and result.0.is_empty() { identical(ledger, old ledger) }

  claim every track in tracks {
    if is_last { not is_left_over(track, ledger) }
  }

  contenders = ranked(tracks, ledger.settings)
  var released = List<Track>(), reserved = Set<DetectionId>()
  for at, track in contenders {
    // For the claim that a clear winner is won whole. Only the tracks before it have used any
    // points. Those are at least as long as it is, so they have none of its points.
    invariant every done in contenders[..at] {
      if is_clear_winner(done, tracks, ledger.settings, is_last) {
        is_won_whole(done, released, ledger)
      }
    }

    invariant every detection: Detection {
      if (old ledger).is_free(detection) and not is_open(detection, ledger, reserved) {
        any done in 0..at { has_id_of(contenders[done].detections, detection) }
      }
    }

    // For the claims on what is released and held.
    invariant ledger.has_released(released, old ledger)

    // For the claims on `is_last`.
    invariant if is_last {
      reserved.is_empty() and identical(ledger.held, old ledger.held)
    }

    invariant every done in contenders[..at] {
      if is_last { not is_left_over(done, ledger) }
    }

    // For the first of these invariants: a clear winner's points are all open when its turn comes.
    prove if is_clear_winner(track, tracks, ledger.settings, is_last)
        and not is_won_whole(track, released, ledger) {
      every detection in track.detections { is_open(detection, ledger, reserved) }
    }

    if take_turn(track, edit ledger, edit reserved, is_last) is some(winner) {
      released.push(winner)
    }
  }

  (released, reserved)
}

// Returns the tracks that are long enough to claim points, best first.
fn ranked(tracks: [Tentative], settings: Settings) -> List<Tentative> {
  claim every kept in result {
    any track in tracks { identical(kept, track) }
  }

  claim every track in tracks {
    track.detections.size < settings.min_length or any kept in result { identical(kept, track) }
  }

  claim every i in 0..result.size {
    every j in 0..i { result[j].detections.size >= result[i].detections.size }
  }

  var contenders = tracks.filter(track => track.detections.size >= settings.min_length)
  contenders.sort_by(track => track.rank())
  contenders
}

// Gives a track the points that no better one has used. It's released if it has ended, and held if
// it's full. One that is still growing reserves them, if they're enough for a track.
fn take_turn(
  track: Tentative,
  edit ledger: Ledger,
  edit reserved: Set<DetectionId>,
  is_last: Bool,
) -> Track? {
  spec won = if result is some(winner) { [winner] } else { [] }

  claim ledger.has_released(won, old ledger) and has_held_some_of(ledger, [track], old ledger)
  claim if result is some(winner) { is_drawn_from(winner.detections, track.detections) }
  claim if (is_last or track.is_finished(ledger.settings))
      and is_good_enough(track.detections, ledger.settings)
      and every detection in track.detections { is_open(detection, old ledger, old reserved) } {
    is_won_whole(track, won, ledger)
  }

  claim every detection: Detection {
    if is_open(detection, old ledger, old reserved) and not is_open(detection, ledger, reserved) {
      has_id_of(track.detections, detection)
    }
  }

  claim if is_last {
    identical(reserved, old reserved) and identical(ledger.held, old ledger.held)
  }

  claim if is_last and result is none { identical(ledger, old ledger) }
  claim if is_last and reserved.is_empty() { not is_left_over(track, ledger) }

  settings = ledger.settings
  claimed = track.detections.filter(detection => not reserved.has(detection.id()))
  if is_last or track.misses > settings.max_misses { return ledger.release(claimed) }
  if track.detections.size >= settings.max_length { return ledger.hold(track, claimed) }

  if claimed.count(detection => ledger.is_free(detection)) >= settings.min_length {
    for detection in claimed { reserved.add(detection.id()) }
  }

  none
}

// No track has won it or reserved it.
spec fn is_open(detection: Detection, ledger: Ledger, reserved: Set<DetectionId>) -> Bool {
  ledger.is_free(detection) and not reserved.has(detection.id())
}

spec fn is_left_over(track: Tentative, ledger: Ledger) -> Bool {
  is_good_enough(track.detections, ledger.settings) and ledger.are_free(track.detections)
}

spec fn are_claimed(detections: [Detection], tracks: [Tentative]) -> Bool {
  every detection in detections {
    any track in tracks { track.has(detection) }
  }
}

// It still holds what it held before, and anything else that it holds was one of these tracks.
spec fn has_held_some_of(ledger: Ledger, tracks: [Tentative], before: Ledger) -> Bool {
  ledger.held.size >= before.held.size
    and identical(ledger.held[..before.held.size], before.held)
    and every held in ledger.held[before.held.size..] {
      any track in tracks {
        is_drawn_from(held.path.detections, track.detections)
          and held.path.misses == track.misses
          and track.misses <= ledger.settings.max_misses
      }
    }
}

// It's finished, good enough, and longer than any rival that wants one of its points.
pub spec fn is_clear_winner(
  track: Tentative,
  tracks: [Tentative],
  settings: Settings,
  is_last: Bool,
) -> Bool {
  (is_last or track.is_finished(settings))
    and is_good_enough(track.detections, settings)
    and every rival in tracks {
      identical(rival, track)
        or rival.detections.size < track.detections.size
        or every detection in track.detections { not has_id_of(rival.detections, detection) }
    }
}

// It's released or held, with all of its points.
pub spec fn is_won_whole(track: Tentative, released: [Track], ledger: Ledger) -> Bool {
  (any winner in released { identical(winner.detections, track.detections) })
    or any held in ledger.held { identical(held.track.detections, track.detections) }
}
