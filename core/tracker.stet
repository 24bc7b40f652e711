// Follows the tentative tracks from frame to frame, and settles their rival claims.

import ./frame { Frame }
import ./ledger { Ledger, Track }
import ./motion { Detection, DetectionId }
import ./settings { Settings }
import ./starts { Window }
import ./tentative { Tentative }

pub type Tracker {
  pub readonly ledger: Ledger,
  window: Window = Window(),
  live: List<Tentative> = [],
  // Every frame that it has been given.
  pub readonly linked: ProofOnly<List<Frame>> = proof_only([]),
}
  claim every recent in @window.recent {
    any frame in @linked { identical(recent.frame, frame) }
  }
  claim every track in @live { are_from(track.detections, @linked) }
  claim every track in @ledger.history { are_from(track.detections, @linked) }

pub spec fn are_from(detections: [Detection], frames: [Frame]) -> Bool {
  every detection in detections {
    any frame in frames { frame.has(detection) }
  }
}

pub fn Tracker.new(settings: Settings) -> Tracker { Tracker { ledger: Ledger(settings) } }

// Links the next frame, and returns the tracks that it finishes.
pub fn Tracker.link(edit self, take frame: Frame) -> List<Track> {
  proved require every earlier in @linked { earlier.number < frame.number }

  claim identical(@linked, old @linked + [frame])
  claim identical(@ledger.settings, old @ledger.settings)
  claim identical(@ledger.history, old @ledger.history + result)

  // Skipping an empty cloudy frame leaves no way for it to count.
  claim if frame.sky is :cloudy and frame.detections.is_empty() {
    result.is_empty() and identical(self, Tracker { ..old self, linked: @linked })
  }

  @linked = proof_only(@linked + [frame])
  if frame.sky is :cloudy and frame.detections.is_empty() { return [] }

  settings = @ledger.settings
  for edit track in @live { track.follow(frame, settings) }
  @live.append(@window.starts(frame, @live, @ledger))
  @window.add(frame, settings.max_misses)

  released = settle(edit @ledger, @live, is_last: false)
  @live.retain(track => not track.is_finished(settings))
  if not released.is_empty() {
    @live = @live.filter_map(track => track.without_released(@ledger))
  }

  if @first_frame_in_use() is some(first) { @ledger.close_frames_before(first) }
  released
}

// Finishes every track, and returns those that are good enough. Later frames start afresh.
pub fn Tracker.finish(edit self) -> List<Track> {
  claim identical(@linked, old @linked)
  claim identical(@ledger.settings, old @ledger.settings)
  claim identical(@ledger.history, old @ledger.history + result)

  released = settle(edit @ledger, @live, is_last: true)
  @live.clear()
  @window = Window()
  released
}

fn Tracker.first_frame_in_use(self) -> Int? {
  var first = try @window.first_frame()
  for track in @live { first = min(first, track.detections[0].frame) }
  first
}

// Releases the finished tracks, best first, each without the detections that a better one claims.
//
// A rival that is still growing is judged as it stands. Waiting for it would hold a track up for as
// long as that rival's own rivals lasted.
fn settle(edit ledger: Ledger, tracks: [Tentative], is_last: Bool) -> List<Track> {
  claim identical(ledger.settings, old ledger.settings)
  claim identical(ledger.history, old ledger.history + result)
  claim every winner in result { are_claimed(winner.detections, tracks) }

  settings = ledger.settings
  var contenders = tracks.filter(track => track.detections.size >= settings.min_length)
  contenders.sort_by(track => track.rank())

  var released = List<Track>(), reserved = Set<DetectionId>()
  prove every track in contenders { are_claimed(track.detections, tracks) }
  for track in contenders {
    invariant every winner in released { are_claimed(winner.detections, tracks) }

    claimed = track.detections.filter(detection => not reserved.has(detection.id()))
    if is_last or track.is_finished(settings) {
      if ledger.release(claimed) is some(winner) { released.push(winner) }
    } else if claimed.count(detection => ledger.is_free(detection)) >= settings.min_length {
      for detection in claimed { reserved.add(detection.id()) }
    }
  }

  released
}

spec fn are_claimed(detections: [Detection], tracks: [Tentative]) -> Bool {
  every detection in detections {
    any track in tracks { track.has(detection) }
  }
}
