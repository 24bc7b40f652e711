// A full track that has won its points, and follows its mover to see where it should be cut.

import ./frame { Frame }
import ./ledger { Ledger, Track }
import ./motion { Detection }
import ./settings { Settings }
import ./tentative { Tentative }

pub type Held {
  pub readonly full: Track,
  // The full track's points, and then the further ones that its mover has given.
  pub readonly pass: Tentative,
}

// `full` is what the tentative track has won.
pub fn Held.new(take full: Track, track: Tentative) -> Held {
  pass = track.with_only(full.detections)
  Held { full, pass }
}

// Returns the further points that no rival has won.
pub fn Held.further(self, ledger: Ledger) -> List<Detection> {
  @pass.detections[@full.detections.size..].filter(detection => ledger.is_free(detection))
}

pub fn Held.has_lost_mover(self, settings: Settings) -> Bool { @pass.misses > settings.max_misses }

// Returns it without the further points that rivals have won, and after it has searched a frame.
pub fn Held.followed(self, frame: Frame, ledger: Ledger) -> Held {
  var pass = @pass.with_only(@full.detections + @further(ledger))
  if not @has_lost_mover(ledger.settings) { pass.follow(frame, ledger.settings) }
  Held { full: @full, pass }
}
