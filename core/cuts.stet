// Decides when each held track is released, and which further points go with it.

import ./frame { Frame }
import ./held { Held }
import ./ledger { Ledger, Track }
import ./motion { Detection, DetectionId }
import ./tentative { Tentative }

// A track that is released with no further points keeps its cut where it is.
type Decision = hold | release_with(List<Detection>)

// For each further point, the `rms_residual` of the best last piece that wants it.
type Bids { best: Map<DetectionId, F64> }

fn Bids.new(ledger: Ledger) -> Bids {
  var bids = Bids { best: Map() }
  for held in ledger.held {
    piece = ledger.last_piece(held) else continue
    for detection in held.further(ledger) {
      if not bids.beat(detection, piece.rms_residual) {
        bids.best[detection.id()] = piece.rms_residual
      }
    }
  }

  bids
}

fn Bids.beat(self, detection: Detection, rms_residual: F64) -> Bool {
  @best.get(detection.id()) is some(best) and best < rms_residual
}

// Leaves out each track that loses a point to a last piece. A piece has just `min_length` points,
// so it only beats a track of that length, which is then too short.
pub fn unbeaten(tracks: [Tentative], ledger: Ledger) -> List<Tentative> {
  bids = Bids(ledger)
  tracks.filter(track => {
    track.detections.size > ledger.settings.min_length
      or not track.detections.any(detection => bids.beat(detection, track.rms_residual()))
  })
}

// Releases the held tracks whose movers have given enough points for another track. That track is
// added to the live ones if it couldn't start by itself, as in a cloud.
pub fn release_continued(
  edit ledger: Ledger,
  edit live: List<Tentative>,
  frame: Frame,
) -> List<Track> {
  min_length = ledger.settings.min_length
  var decisions = List<Decision>()
  for at, next in successors(ledger, live) {
    held = ledger.held[at]
    has_continued = held.further(ledger).size >= min_length
      or next.any(
        track => track.detections.size >= min_length and track.last().frame == frame.number
      )
    if not has_continued {
      decisions.push(:hold)
      continue
    }

    if next.is_empty() and held.pass.without_released(ledger) is some(track) { live.push(track) }
    decisions.push(:release_with([]))
  }

  carry_out(edit ledger, decisions)
}

// Releases the held tracks whose movers have ended, with the further points that no better rival
// wants. A mover hasn't ended while a successor grows. It may just have turned, and a last piece
// would then leave its next track too short.
pub fn release_ended(
  edit ledger: Ledger,
  live: [Tentative],
  reserved: Set<DetectionId>,
  is_last: Bool,
) -> List<Track> {
  bids = Bids(ledger)
  var decisions = List<Decision>()
  for at, next in successors(ledger, live) {
    held = ledger.held[at]
    has_ended =
      held.has_lost_mover(ledger.settings) and next.all(track => track.is_finished(ledger.settings))
    if not (is_last or has_ended) {
      decisions.push(:hold)
      continue
    }

    rms_residual = ledger.last_piece(held)?.rms_residual else F64.infinity()
    won = held.further(ledger).filter(detection => {
      not reserved.has(detection.id()) and not bids.beat(detection, rms_residual)
    })

    decisions.push(:release_with(won))
  }

  carry_out(edit ledger, decisions)
}

// There is a decision for each held track, in order.
fn carry_out(edit ledger: Ledger, decisions: [Decision]) -> List<Track> {
  var released = List<Track>(), still_held = 0
  for decision in decisions {
    match decision {
      :hold => still_held += 1
      :release_with(further) => released.append(ledger.release_held(still_held, further))
    }
  }

  released
}

// For each held track, returns the live ones that begin after it and have all its further points.
fn successors(ledger: Ledger, live: [Tentative]) -> List<List<Tentative>> {
  var through = Map<DetectionId, List<Tentative>>()
  for held in ledger.held {
    if held.further(ledger).first() is some(first) { through[first.id()] = [] }
  }

  for track in live {
    for detection in track.detections {
      if edit through.get(detection.id()) is some(tracks) { tracks.push(track) }
    }
  }

  ledger.held.map(held => {
    further = held.further(ledger)
    first = further.first() else return List<Tentative>()
    tracks = through.get(first.id()) else return []
    tracks.filter(track => {
      held.full.detections.all(own => own.frame < track.detections[0].frame)
        and further.all(detection => track.detections.has(detection))
    })
  })
}
