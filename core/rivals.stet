// Settles the claims of tracks that want the same detections.

import ./ledger { Ledger, Track, has_id_of, is_good_enough }
import ./motion { Detection, DetectionId, is_drawn_from }
import ./settings { Settings }
import ./tentative { Tentative }

// Releases the finished tracks, best first, each without the detections that a better one claims. A
// full one goes to the ledger to be held. Also returns the detections that growing tracks reserved.
//
// A rival that is still growing is judged as it stands. Waiting for it would hold a track up for as
// long as that rival's own rivals lasted.
pub fn settle(
  edit ledger: Ledger,
  tracks: [Tentative],
  is_last: Bool,
) -> (List<Track>, Set<DetectionId>) {
  proved require every track in tracks { ledger.are_free(track.detections) }

  claim every track in tracks {
    if is_clear_winner(track, tracks, ledger.settings, is_last) {
      is_won_whole(track, result.0, ledger)
    }
  }

  claim ledger.has_released(result.0, old ledger)
  claim every winner in result.0 { are_claimed(winner.detections, tracks) }
  claim has_held_some_of(ledger, tracks, old ledger)
  claim if is_last { identical(ledger.held, old ledger.held) }
  claim if is_last and result.0.is_empty() { identical(ledger, old ledger) }

  claim every track in tracks {
    if is_last { not is_left_over(track, ledger) }
  }

  settings = ledger.settings
  var contenders = tracks.filter(track => track.detections.size >= settings.min_length)
  contenders.sort_by(track => track.rank())

  var released = List<Track>(), reserved = Set<DetectionId>()
  prove every track in contenders { are_claimed(track.detections, tracks) }
  prove every track in contenders {
    any own in tracks { identical(track, own) }
  }

  prove every track in tracks {
    if track.detections.size >= settings.min_length {
      any own in contenders { identical(track, own) }
    }
  }

  prove every i in 0..contenders.size {
    every j in 0..i {
      contenders[j].detections.size >= contenders[i].detections.size
    }
  }

  for at, track in contenders {
    invariant every done in contenders[..at] {
      if is_clear_winner(done, tracks, settings, is_last) { is_won_whole(done, released, ledger) }
    }

    invariant ledger.has_released(released, old ledger)
    invariant has_held_some_of(ledger, tracks, old ledger)
    invariant if is_last and released.is_empty() { identical(ledger, old ledger) }
    invariant if is_last {
      reserved.is_empty() and identical(ledger.held, old ledger.held)
    }

    invariant every done in contenders[..at] {
      if is_last { not is_left_over(done, ledger) }
    }

    invariant every detection: Detection {
      if (old ledger).is_free(detection)
          and (reserved.has(detection.id()) or not ledger.is_free(detection)) {
        any done in 0..at { has_id_of(contenders[done].detections, detection) }
      }
    }

    invariant every winner in released { are_claimed(winner.detections, tracks) }

    claimed = track.detections.filter(detection => not reserved.has(detection.id()))
    spec must_win = is_clear_winner(track, tracks, settings, is_last)
      and not is_won_whole(track, released, ledger)
    prove if must_win {
      identical(claimed, track.detections) and ledger.are_free(claimed)
    } by {
      prove every detection in track.detections {
        ledger.is_free(detection) and not reserved.has(detection.id())
      }
    }

    prove if is_last { identical(claimed, track.detections) }

    if is_last or track.misses > settings.max_misses {
      if ledger.release(claimed) is some(winner) { released.push(winner) }
    } else if track.detections.size >= settings.max_length {
      if ledger.hold(track, claimed) is some(winner) { released.push(winner) }
    } else if claimed.count(detection => ledger.is_free(detection)) >= settings.min_length {
      for detection in claimed { reserved.add(detection.id()) }
    }

    prove if is_last { not is_left_over(track, ledger) }
  }

  (released, reserved)
}

spec fn is_left_over(track: Tentative, ledger: Ledger) -> Bool {
  is_good_enough(track.detections, ledger.settings) and ledger.are_free(track.detections)
}

spec fn are_claimed(detections: [Detection], tracks: [Tentative]) -> Bool {
  every detection in detections {
    any track in tracks { track.has(detection) }
  }
}

// It still holds what it held before, and anything else that it holds was one of these tracks.
spec fn has_held_some_of(ledger: Ledger, tracks: [Tentative], before: Ledger) -> Bool {
  ledger.held.size >= before.held.size
    and identical(ledger.held[..before.held.size], before.held)
    and every held in ledger.held[before.held.size..] {
      any track in tracks {
        is_drawn_from(held.path.detections, track.detections)
          and held.path.misses == track.misses
          and track.misses <= ledger.settings.max_misses
      }
    }
}

// It's finished, good enough, and longer than any rival that wants one of its points.
pub spec fn is_clear_winner(
  track: Tentative,
  tracks: [Tentative],
  settings: Settings,
  is_last: Bool,
) -> Bool {
  (is_last or track.is_finished(settings))
    and is_good_enough(track.detections, settings)
    and every rival in tracks {
      identical(rival, track)
        or rival.detections.size < track.detections.size
        or every detection in track.detections { not has_id_of(rival.detections, detection) }
    }
}

// It's released or held, with all of its points.
pub spec fn is_won_whole(track: Tentative, released: [Track], ledger: Ledger) -> Bool {
  (any winner in released { identical(winner.detections, track.detections) })
    or any held in ledger.held { identical(held.track.detections, track.detections) }
}
