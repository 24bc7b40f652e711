// Settles the claims of tracks that want the same detections.

import ./ledger { Ledger, Track, has_id_of, is_good_enough, is_in_any }
import ./motion { Detection, DetectionId }
import ./settings { Settings }
import ./tentative { Tentative }

// Releases the finished tracks, best first, each without the detections that a better one claims. A
// full one goes to the ledger to be held. Also returns the detections that growing tracks reserved.
//
// A rival that is still growing is judged as it stands. Waiting for it would hold a track up for as
// long as that rival's own rivals lasted.
pub fn settle(
  edit ledger: Ledger,
  tracks: [Tentative],
  is_last: Bool,
) -> (List<Track>, Set<DetectionId>) {
  proved require every track in tracks { ledger.are_free(track.detections) }

  claim has_winners(result.0, tracks, ledger.settings, is_last)
  claim identical(ledger.settings, old ledger.settings)
  claim identical(ledger.history, old ledger.history + result.0)
  claim every winner in result.0 { are_claimed(winner.detections, tracks) }
  claim ledger.first_open_frame == old ledger.first_open_frame
  claim every detection: Detection {
    ledger.is_free(detection)
      == ((old ledger).is_free(detection) and not is_in_any(result.0, detection))
  }

  claim every track in tracks {
    if is_last { not is_left_over(track, ledger) }
  }

  settings = ledger.settings
  var contenders = tracks.filter(track => track.detections.size >= settings.min_length)
  contenders.sort_by(track => track.rank())

  var released = List<Track>(), reserved = Set<DetectionId>()
  prove every track in contenders { are_claimed(track.detections, tracks) }
  prove every track in contenders {
    any own in tracks { identical(track, own) }
  }

  prove every track in tracks {
    if track.detections.size >= settings.min_length {
      any own in contenders { identical(track, own) }
    }
  }

  prove every i in 0..contenders.size {
    every j in 0..i {
      contenders[j].detections.size >= contenders[i].detections.size
    }
  }

  for at, track in contenders {
    invariant every done in contenders[..at] {
      if is_clear_winner(done, tracks, settings, is_last) { has_whole(released, done) }
    }

    invariant if is_last { reserved.is_empty() }
    invariant every done in contenders[..at] {
      if is_last { not is_left_over(done, ledger) }
    }

    invariant every detection: Detection {
      if (old ledger).is_free(detection)
          and (reserved.has(detection.id()) or not ledger.is_free(detection)) {
        any done in 0..at { has_id_of(contenders[done].detections, detection) }
      }
    }

    invariant every winner in released { are_claimed(winner.detections, tracks) }

    claimed = track.detections.filter(detection => not reserved.has(detection.id()))
    spec must_win =
      is_clear_winner(track, tracks, settings, is_last) and not has_whole(released, track)
    prove if must_win {
      identical(claimed, track.detections) and ledger.are_free(claimed)
    } by {
      prove every detection in track.detections {
        ledger.is_free(detection) and not reserved.has(detection.id())
      }
    }

    prove if is_last { identical(claimed, track.detections) }

    if is_last or track.misses > settings.max_misses {
      if ledger.release(claimed) is some(winner) { released.push(winner) }
    } else if track.detections.size >= settings.max_length {
      if ledger.hold(track, claimed) is some(winner) { released.push(winner) }
    } else if claimed.count(detection => ledger.is_free(detection)) >= settings.min_length {
      for detection in claimed { reserved.add(detection.id()) }
    }

    prove if is_last { not is_left_over(track, ledger) }
  }

  (released, reserved)
}

spec fn is_left_over(track: Tentative, ledger: Ledger) -> Bool {
  is_good_enough(track.detections, ledger.settings) and ledger.are_free(track.detections)
}

spec fn are_claimed(detections: [Detection], tracks: [Tentative]) -> Bool {
  every detection in detections {
    any track in tracks { track.has(detection) }
  }
}

// Each clear winner among the tracks is released, with all of its points.
pub spec fn has_winners(
  released: [Track],
  tracks: [Tentative],
  settings: Settings,
  is_last: Bool,
) -> Bool {
  every track in tracks {
    if is_clear_winner(track, tracks, settings, is_last) { has_whole(released, track) }
  }
}

// It's finished, good enough, and longer than any rival that wants one of its points.
spec fn is_clear_winner(
  track: Tentative,
  tracks: [Tentative],
  settings: Settings,
  is_last: Bool,
) -> Bool {
  (is_last or track.is_finished(settings))
    and is_good_enough(track.detections, settings)
    and every rival in tracks {
      identical(rival, track)
        or rival.detections.size < track.detections.size
        or every detection in track.detections { not has_id_of(rival.detections, detection) }
    }
}

spec fn has_whole(released: [Track], track: Tentative) -> Bool {
  any winner in released { identical(winner.detections, track.detections) }
}
