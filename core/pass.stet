// A track that has won its points, and follows its mover beyond them. There are two kinds of pass:
// - A held one is a full track that isn't released yet, since its cut may move. The ledger has it.
// - A requested one was released by `release_now`, at any length. The tracker has it, until its
//   mover has ended or has a next track.

import ./frame { Frame }
import ./ledger { Ledger, Track }
import ./motion { Detection, is_drawn_from, is_in_frame_order, is_steady, trim_to_fit }
import ./settings { Settings }
import ./tentative { Tentative }

pub type Pass {
  pub readonly track: Track,
  // The track's points, and then the further ones that its mover has given.
  pub readonly path: Tentative,
}
  claim 3 <= @track.detections.size <= @path.detections.size
    and identical(@path.detections[..@track.detections.size], @track.detections)

// `track` is what the tentative one has won.
pub fn Pass.new(take track: Track, tentative: Tentative) -> Pass {
  proved require track.detections.size >= 3 and is_in_frame_order(track.detections)

  path = tentative.with_only(track.detections)
  Pass { track, path }
}

// Returns the further points that no rival has won.
pub fn Pass.further(self, ledger: Ledger) -> List<Detection> {
  claim @could_end_with(result) and ledger.are_free(result)

  @path.detections[@track.detections.size..].filter(detection => ledger.is_free(detection))
}

pub spec fn Pass.could_end_with(self, further: [Detection]) -> Bool {
  is_drawn_from(further, @path.detections) and come_after(further, @track.detections)
}

pub spec fn come_after(later: [Detection], earlier: [Detection]) -> Bool {
  is_in_frame_order(later) and every a in earlier {
    every b in later { a.frame < b.frame }
  }
}

pub fn Pass.has_lost_mover(self, settings: Settings) -> Bool { @path.misses > settings.max_misses }

// Returns it without the further points that rivals have won, and after it has searched a frame.
pub fn Pass.followed(self, frame: Frame, ledger: Ledger) -> Pass {
  proved require @path.last().frame < frame.number

  claim result.follows(self, frame)

  var path = @path.with_only(@track.detections + @further(ledger))
  if not @has_lost_mover(ledger.settings) { path.follow(frame, ledger.settings) }
  Pass { track: @track, path }
}

// It has the same track, no new point but the frame's, and no new miss unless that is clear.
pub spec fn Pass.follows(self, before: Pass, frame: Frame) -> Bool {
  identical(@track, before.track)
    and @path.misses <= before.path.misses + (if frame.sky is :clear { 1 } else { 0 })
    and every detection in @path.detections {
      before.path.has(detection) or (frame.has(detection) and @path.misses == 0)
    }
}

// Returns the track that its further points make, once there are `min_length` of them.
pub fn Pass.next_track(self, ledger: Ledger) -> Tentative? {
  claim if result is some(track) { @leads_to(track, ledger) }

  var further = @further(ledger)
  if further.size != ledger.settings.min_length { return none }
  _ = try trim_to_fit(edit further, ledger.settings.fit_tolerance)
  @path.with_only(further)
}

pub spec fn Pass.leads_to(self, track: Tentative, ledger: Ledger) -> Bool {
  is_drawn_from(track.detections, @path.detections)
    and ledger.are_free(track.detections)
    and is_steady(track.detections, ledger.settings.fit_tolerance)
    and track.detections.size <= ledger.settings.min_length
    and track.misses == @path.misses
}
