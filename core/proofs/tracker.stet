// The longer steps in the proofs of the tracker's claims. None of this runs.
//
// A lemma's `require` lines are its steps. They're proved in order at the place where it's used.

part of tracker

// For `Tracker.link`. Between `before` and `followed`, the held tracks searched a frame. Then some
// were released, and their next tracks joined the `rivals`. Neither can cost a clear winner a
// point, if it was clear of the held tracks.
proof fn winners_stay_clear(
  in_play: [Tentative],
  rivals: [Tentative],
  frame: Frame,
  before: Ledger,
  followed: Ledger,
  after: Ledger,
) {
  require identical(followed.settings, after.settings) and every kept in after.held {
    any held in followed.held { identical(kept, held) }
  }

  require every track in in_play {
    if is_clear_of_held(track, before, frame) { not could_be_beaten(track, followed) }
  }

  require every track in in_play {
    any own in rivals { identical(own, track) }
  }

  require every rival in rivals {
    (any track in in_play { identical(rival, track) })
      or any held in followed.held { held.leads_to(rival, followed) }
  }

  claim every track in in_play {
    if is_clear_winner(track, in_play, after.settings, is_last: false)
        and is_clear_of_held(track, before, frame) {
      is_clear_winner(track, rivals, after.settings, is_last: false)
        and not could_be_beaten(track, after)
    }
  }
}

// For `Tracker.settle_claims`. A track that is won whole stays so when the ended passes are
// released, since one that has only just been held hasn't lost its mover.
proof fn winners_stay_won(
  in_play: [Tentative],
  winners: [Track],
  ended: [Track],
  before: Ledger,
  settled: Ledger,
  after: Ledger,
) {
  require every track in in_play {
    if is_clear_winner(track, in_play, before.settings, is_last: false)
        and not could_be_beaten(track, before) {
      is_won_whole(track, winners, settled)
    }
  }

  require every track in in_play { before.is_free(track.detections[0]) }
  require every held in settled.held {
    (any earlier in before.held { identical(earlier, held) })
      or any kept in after.held { identical(kept, held) }
  }

  claim every track in in_play {
    if is_clear_winner(track, in_play, before.settings, is_last: false)
        and not could_be_beaten(track, before) {
      is_won_whole(track, winners + ended, after)
    }
  }
}

// For `Tracker.settle_claims`. The winners and the held tracks come from what it wanted before. The
// ended tracks come from those held ones, and so does all that it keeps.
proof fn takes_only_what_it_wanted(
  before: Tracker,
  winners: [Track],
  settled: [Pass],
  ended: [Track],
  after: Tracker,
) {
  require identical(after.window, before.window) and identical(after.requested, before.requested)
  require every track in winners { before.wants_all(track.detections) }
  require every held in settled { before.wants_all(held.path.detections) }
  require every track in ended { before.wants_all(track.detections) }
  require every track in after.live { before.wants_all(track.detections) }
  require every held in after.ledger.held { before.wants_all(held.path.detections) }

  claim after.is_no_greedier(before, winners + ended, none)

  prove every detection: Detection {
    if after.wants(detection) { before.wants(detection) }
  }

  prove every detection: Detection {
    if is_in_any(winners + ended, detection) { before.wants(detection) }
  }
}
