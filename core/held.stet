// A full track that has won its points, and follows its mover to see where it should be cut.
// A track that was released on request follows its mover in the same way, to find the next one.

import ./frame { Frame }
import ./ledger { Ledger, Track }
import ./motion { Detection, is_drawn_from, is_in_frame_order, is_steady, trim_to_fit }
import ./settings { Settings }
import ./tentative { Tentative }

pub type Held {
  pub readonly full: Track,
  // The full track's points, and then the further ones that its mover has given.
  pub readonly pass: Tentative,
}
  claim 3 <= @full.detections.size <= @pass.detections.size
    and identical(@pass.detections[..@full.detections.size], @full.detections)

// `full` is what the tentative track has won.
pub fn Held.new(take full: Track, track: Tentative) -> Held {
  proved require full.detections.size >= 3 and is_in_frame_order(full.detections)

  pass = track.with_only(full.detections)
  Held { full, pass }
}

// Returns the further points that no rival has won.
pub fn Held.further(self, ledger: Ledger) -> List<Detection> {
  claim @could_end_with(result) and ledger.are_free(result)

  @pass.detections[@full.detections.size..].filter(detection => ledger.is_free(detection))
}

pub spec fn Held.could_end_with(self, further: [Detection]) -> Bool {
  is_drawn_from(further, @pass.detections) and come_after(further, @full.detections)
}

pub spec fn come_after(later: [Detection], earlier: [Detection]) -> Bool {
  is_in_frame_order(later) and every a in earlier {
    every b in later { a.frame < b.frame }
  }
}

pub fn Held.has_lost_mover(self, settings: Settings) -> Bool { @pass.misses > settings.max_misses }

// Returns it without the further points that rivals have won, and after it has searched a frame.
pub fn Held.followed(self, frame: Frame, ledger: Ledger) -> Held {
  proved require @pass.last().frame < frame.number

  claim result.follows(self, frame)

  var pass = @pass.with_only(@full.detections + @further(ledger))
  if not @has_lost_mover(ledger.settings) { pass.follow(frame, ledger.settings) }
  Held { full: @full, pass }
}

// It has the same full track, no new point but the frame's, and no new miss unless that is clear.
pub spec fn Held.follows(self, before: Held, frame: Frame) -> Bool {
  identical(@full, before.full)
    and @pass.misses <= before.pass.misses + (if frame.sky is :clear { 1 } else { 0 })
    and every detection in @pass.detections {
      before.pass.has(detection) or (frame.has(detection) and @pass.misses == 0)
    }
}

// Returns the track that its further points make, once there are `min_length` of them.
pub fn Held.next_track(self, ledger: Ledger) -> Tentative? {
  claim if result is some(track) { @leads_to(track, ledger) }

  var further = @further(ledger)
  if further.size != ledger.settings.min_length { return none }
  _ = try trim_to_fit(edit further, ledger.settings.fit_tolerance)
  @pass.with_only(further)
}

pub spec fn Held.leads_to(self, track: Tentative, ledger: Ledger) -> Bool {
  is_drawn_from(track.detections, @pass.detections)
    and ledger.are_free(track.detections)
    and is_steady(track.detections, ledger.settings.fit_tolerance)
    and track.detections.size <= ledger.settings.min_length
    and track.misses == @pass.misses
}
