// Decides when each held track is released, and which further points go with it.

import ./held { Held }
import ./ledger { Ledger, Track }
import ./motion { Detection, DetectionId }
import ./tentative { Tentative }

// A track that is released with no further points keeps its cut where it is.
type Decision = hold | release_with(List<Detection>)

// Releases the held tracks whose movers have given enough points for another track. That track is
// added to the live ones if it couldn't start by itself, as in a cloud.
pub fn release_continued(edit ledger: Ledger, edit live: List<Tentative>) -> List<Track> {
  var decisions = List<Decision>()
  for at, next in successors(ledger, live) {
    held = ledger.held[at]
    if held.further(ledger).size < ledger.settings.min_length {
      decisions.push(:hold)
      continue
    }

    if next.is_empty() and held.pass.without_released(ledger) is some(track) { live.push(track) }
    decisions.push(:release_with([]))
  }

  carry_out(edit ledger, decisions)
}

// Releases the held tracks whose movers have ended, with the further points that growing rivals
// haven't reserved.
pub fn release_ended(
  edit ledger: Ledger,
  reserved: Set<DetectionId>,
  is_last: Bool,
) -> List<Track> {
  decisions = ledger.held.map(held => {
    if not is_last and held.pass.misses <= ledger.settings.max_misses { return Decision.hold }
    :release_with(held.further(ledger).filter(detection => not reserved.has(detection.id())))
  })

  carry_out(edit ledger, decisions)
}

// There is a decision for each held track, in order.
fn carry_out(edit ledger: Ledger, decisions: [Decision]) -> List<Track> {
  var released = List<Track>(), still_held = 0
  for decision in decisions {
    match decision {
      :hold => still_held += 1
      :release_with(further) => released.append(ledger.release_held(still_held, further))
    }
  }

  released
}

// For each held track, returns the live ones that begin after it and have all its further points.
fn successors(ledger: Ledger, live: [Tentative]) -> List<List<Tentative>> {
  var through = Map<DetectionId, List<Tentative>>()
  for held in ledger.held {
    if held.further(ledger).first() is some(first) { through[first.id()] = [] }
  }

  for track in live {
    for detection in track.detections {
      if edit through.get(detection.id()) is some(tracks) { tracks.push(track) }
    }
  }

  ledger.held.map(held => {
    further = held.further(ledger)
    first = further.first() else return List<Tentative>()
    tracks = through.get(first.id()) else return []
    tracks.filter(track => {
      held.full.detections.all(own => own.frame < track.detections[0].frame)
        and further.all(detection => track.detections.has(detection))
    })
  })
}
