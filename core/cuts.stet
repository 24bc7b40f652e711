// Decides when each held track is released, and which further points go with it. Also finds the
// next track of a requested pass.

import ./pass { Pass }
import ./ledger { Ledger, Track, has_id_of }
import ./motion { Detection, DetectionId, is_drawn_from, is_in_frame_order }
import ./tentative { Tentative }

// A track that is released with no further points keeps its cut where it is.
type Decision = hold | release_with(List<Detection>)

// For each further point, the `rms_residual` of the best last piece that wants it.
type Bids { best: Map<DetectionId, F64> }

fn Bids.new(ledger: Ledger) -> Bids {
  claim every id, _ in result.best { is_followed(id, ledger) }

  var bids = Bids { best: Map() }
  for held in ledger.held {
    piece = ledger.last_piece(held) else continue
    for detection in held.further(ledger) {
      if not bids.beat(detection, piece.rms_residual) {
        bids.best[detection.id()] = piece.rms_residual
      }
    }
  }

  bids
}

// A held track's pass goes through this detection.
pub spec fn is_followed(id: DetectionId, ledger: Ledger) -> Bool {
  any held in ledger.held {
    any detection in held.path.detections { detection.id() == id }
  }
}

// It's no longer than a last piece, and one of those may want a point of its.
pub spec fn could_be_beaten(track: Tentative, ledger: Ledger) -> Bool {
  track.detections.size <= ledger.settings.min_length
    and any detection in track.detections { is_followed(detection.id(), ledger) }
}

fn Bids.beat(self, detection: Detection, rms_residual: F64) -> Bool {
  @best.get(detection.id()) is some(best) and best < rms_residual
}

// Leaves out each track that loses a point to a last piece. A piece has just `min_length` points,
// so it only beats a track of that length, which is then too short.
pub fn unbeaten(take tracks: List<Tentative>, ledger: Ledger) -> List<Tentative> {
  claim every kept in result {
    any track in old tracks { identical(kept, track) }
  }

  claim every track in old tracks {
    could_be_beaten(track, ledger) or any kept in result { identical(kept, track) }
  }

  bids = Bids(ledger)
  tracks.retain(track => {
    if track.detections.size > ledger.settings.min_length { return true }
    rms_residual = track.rms_residual()
    not track.detections.any(detection => bids.beat(detection, rms_residual))
  })

  tracks
}

// Releases the held tracks whose movers have gone on to a next track.
pub fn release_continued(
  edit ledger: Ledger,
  edit live: List<Tentative>,
  frame_number: Int,
) -> List<Track> {
  claim has_let_go(ledger, result, old ledger)
  claim every detection: Detection { ledger.is_free(detection) == (old ledger).is_free(detection) }
  claim live.size >= old live.size and identical(live[..old live.size], old live)
  claim every track in live[old live.size..] {
    any held in old ledger.held { held.leads_to(track, old ledger) }
  }

  continued = start_next_tracks(ledger.held, ledger, edit live, frame_number)
  decisions = continued.map(has_next => if has_next { Decision.release_with([]) } else { :hold })
  carry_out(edit ledger, decisions)
}

// Returns the requested passes whose movers have neither ended nor gone on to a next track.
pub fn still_followed(
  passes: [Pass],
  ledger: Ledger,
  edit live: List<Tentative>,
  frame_number: Int,
) -> List<Pass> {
  claim every kept in result {
    any pass in passes { identical(kept, pass) }
  }

  claim live.size >= old live.size and identical(live[..old live.size], old live)
  claim every track in live[old live.size..] {
    any pass in passes { pass.leads_to(track, ledger) }
  }

  var kept = List<Pass>()
  for at, has_next in start_next_tracks(passes, ledger, edit live, frame_number) {
    if not has_next and not passes[at].has_lost_mover(ledger.settings) { kept.push(passes[at]) }
  }

  kept
}

// Returns, for each pass, whether its mover has given enough points for a next track. That track is
// added to the live ones if it couldn't start by itself, as in a cloud.
fn start_next_tracks(
  passes: [Pass],
  ledger: Ledger,
  edit live: List<Tentative>,
  frame_number: Int,
) -> List<Bool> {
  claim result.size == passes.size
  claim live.size >= old live.size and identical(live[..old live.size], old live)
  claim every track in live[old live.size..] {
    any pass in passes { pass.leads_to(track, ledger) }
  }

  var continued = List<Bool>()
  for at, next in successors(passes, ledger, live) {
    has_next = has_continued(passes[at], next, ledger, frame_number)
    if has_next and next.is_empty() and passes[at].next_track(ledger) is some(track) {
      live.push(track)
    }

    continued.push(has_next)
  }

  continued
}

// Returns whether its mover has given enough points for another track. `next` are its successors.
fn has_continued(pass: Pass, next: [Tentative], ledger: Ledger, frame_number: Int) -> Bool {
  min_length = ledger.settings.min_length

  // A successor counts only as it grows, so that a far speck in cloud can't bring this forward.
  pass.further(ledger).size >= min_length
    or next.any(track => track.detections.size >= min_length and track.last().frame == frame_number)
}

// Returns a pass for each track that was released on request, from the live track that it was.
pub fn passes_of(released: [Track], live: [Tentative]) -> List<Pass> {
  proved require every track in released {
    track.detections.size >= 3 and is_in_frame_order(track.detections)
  }

  claim every pass in result { is_pass_of(pass, released, live) }

  var starting_at = Map<DetectionId, Int>()
  for at, track in released { starting_at[track.detections[0].id()] = at }

  var passes = List<Pass>()
  for own in live {
    invariant every pass in passes { is_pass_of(pass, released, live) }

    for detection in own.detections {
      invariant every pass in passes { is_pass_of(pass, released, live) }

      track = released[starting_at.get(detection.id()) else continue]
      if track.detections.all(won => own.detections.has(won)) {
        prove every won in track.detections { has_id_of(own.detections, won) }
        passes.push(Pass(track, own))
        _ = starting_at.swap_remove(detection.id())
      }
    }
  }

  passes
}

// It has a released track's points, and the misses of a live track that had them.
pub spec fn is_pass_of(pass: Pass, released: [Track], live: [Tentative]) -> Bool {
  (any track in released { identical(pass.path.detections, track.detections) })
    and any own in live {
      pass.path.misses == own.misses
        and every detection in pass.path.detections { has_id_of(own.detections, detection) }
    }
}

// Releases the held tracks whose movers have ended, with the further points that no better rival
// wants. A mover hasn't ended while a successor grows. It may just have turned, and a last piece
// would then leave its next track too short.
pub fn release_ended(
  edit ledger: Ledger,
  live: [Tentative],
  reserved: Set<DetectionId>,
  is_last: Bool,
) -> List<Track> {
  claim has_let_go(ledger, result, old ledger)
  claim if is_last { ledger.held.is_empty() }
  claim if result.is_empty() { identical(ledger, old ledger) }
  claim every held in old ledger.held {
    is_last
      or held.has_lost_mover(ledger.settings)
      or any kept in ledger.held { identical(kept, held) }
  }

  bids = Bids(ledger)
  var decisions = List<Decision>()
  for at, next in successors(ledger.held, ledger, live) {
    invariant if is_last { decisions.count(decision => decision is :hold) == 0 }
    invariant decisions.size == at and every done in 0..at {
      is_last or ledger.held[done].has_lost_mover(ledger.settings) or decisions[done] is :hold
    }

    held = ledger.held[at]
    has_ended =
      held.has_lost_mover(ledger.settings) and next.all(track => track.is_finished(ledger.settings))
    if not (is_last or has_ended) {
      decisions.push(:hold)
      continue
    }

    rms_residual = ledger.last_piece(held)?.rms_residual else F64.infinity()
    won = held.further(ledger).filter(detection => {
      not reserved.has(detection.id()) and not bids.beat(detection, rms_residual)
    })

    decisions.push(:release_with(won))
  }

  carry_out(edit ledger, decisions)
}

// It has released these tracks from passes that it held before, and has left the others alone.
pub spec fn has_let_go(ledger: Ledger, released: [Track], before: Ledger) -> Bool {
  ledger.has_released(released, before)
    and (every kept in ledger.held {
      any held in before.held { identical(kept, held) }
    })
    and every track in released {
      any held in before.held { is_drawn_from(track.detections, held.path.detections) }
    }
}

spec fn Decision.has_points(self) -> Bool { self is :release_with(further) and further.size > 0 }

// There is a decision for each held track, in order.
spec fn are_for(decisions: [Decision], held: [Pass]) -> Bool {
  decisions.size == held.size and every at, decision in decisions {
    if decision is :release_with(further) { held[at].could_end_with(further) }
  }
}

fn carry_out(edit ledger: Ledger, decisions: [Decision]) -> List<Track> {
  proved require are_for(decisions, ledger.held)

  claim has_let_go(ledger, result, old ledger)
  claim if result.is_empty() { identical(ledger, old ledger) }
  claim ledger.held.size == decisions.count(decision => decision is :hold)
  claim every at, decision in decisions {
    if decision is :hold {
      any kept in ledger.held { identical(kept, (old ledger.held)[at]) }
    }
  }

  claim if every decision in decisions { not decision.has_points() } {
    every detection: Detection { ledger.is_free(detection) == (old ledger).is_free(detection) }
  }

  var released = List<Track>(), still_held = 0
  for at, decision in decisions {
    invariant still_held == decisions[..at].count(done => done is :hold)
    invariant 0 <= still_held <= ledger.held.size
      and identical(ledger.held[still_held..], (old ledger.held)[at..])
    invariant every done in 0..at {
      if decisions[done] is :hold {
        any kept in ledger.held[..still_held] { identical(kept, (old ledger.held)[done]) }
      }
    }

    invariant has_let_go(ledger, released, old ledger)

    match decision {
      :hold => still_held += 1
      :release_with(further) => released.append(ledger.release_held(still_held, further))
    }
  }

  released
}

// For each pass, returns the live tracks that begin after its own and have all its further points.
fn successors(passes: [Pass], ledger: Ledger, live: [Tentative]) -> List<List<Tentative>> {
  claim result.size == passes.size

  var through = Map<DetectionId, List<Tentative>>()
  for pass in passes {
    if pass.further(ledger).first() is some(first) { through[first.id()] = [] }
  }

  for track in live {
    for detection in track.detections {
      if edit through.get(detection.id()) is some(tracks) { tracks.push(track) }
    }
  }

  passes.map(pass => {
    further = pass.further(ledger)
    first = further.first() else return List<Tentative>()
    tracks = through.get(first.id()) else return []
    tracks.filter(track => {
      pass.track.detections.all(own => own.frame < track.detections[0].frame)
        and further.all(detection => track.detections.has(detection))
    })
  })
}
