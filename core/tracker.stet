// Follows the tentative tracks from frame to frame, and settles their rival claims.

import ./frame { Frame }
import ./ledger { Ledger, Track }
import ./motion { Detection }
import ./rivals { has_winners, settle }
import ./settings { Settings }
import ./starts { Window }
import ./tentative { Tentative }

pub type Tracker {
  pub readonly ledger: Ledger,
  window: Window = Window(),
  live: List<Tentative> = [],
  // Every frame that it has been given.
  pub readonly linked: ProofOnly<List<Frame>> = proof_only([]),
}
  claim every recent in @window.recent {
    any frame in @linked { identical(recent.frame, frame) }
  }
  claim every track in @live { are_from(track.detections, @linked) }
  claim every track in @ledger.history { are_from(track.detections, @linked) }
  // No frame is closed that a live track has a point in, that a track could still start from, or
  // that is yet to come.
  claim every track in @live { @ledger.are_free(track.detections) }
  claim every recent in @window.recent { recent.frame.number >= @ledger.first_open_frame }
  claim @ledger.first_open_frame == 0
    or any frame in @linked { frame.number >= @ledger.first_open_frame }

pub spec fn are_from(detections: [Detection], frames: [Frame]) -> Bool {
  every detection in detections {
    any frame in frames { frame.has(detection) }
  }
}

pub fn Tracker.new(settings: Settings) -> Tracker { Tracker { ledger: Ledger(settings) } }

// Links the next frame, and returns the tracks that it finishes.
pub fn Tracker.link(edit self, take frame: Frame) -> List<Track> {
  proved require frame.number >= 0
  proved require every earlier in @linked { earlier.number < frame.number }

  claim identical(@linked, old @linked + [frame])
  claim identical(@ledger.settings, old @ledger.settings)
  claim identical(@ledger.history, old @ledger.history + result)

  // No good track is held back when it's finished.
  claim if frame.sky is :clear or not frame.detections.is_empty() {
    has_winners(
      result,
      grown(old @live, old @window, frame, old @ledger),
      @ledger.settings,
      is_last: false,
    )
  }

  // Skipping an empty cloudy frame leaves no way for it to count.
  claim if frame.sky is :cloudy and frame.detections.is_empty() {
    result.is_empty() and identical(self, Tracker { ..old self, linked: @linked })
  }

  @linked = proof_only(@linked + [frame])
  if frame.sky is :cloudy and frame.detections.is_empty() { return [] }

  settings = @ledger.settings
  @live = grown(replace(edit @live, []), @window, frame, @ledger)
  prove every track in @live { are_from(track.detections, @linked) }
  @window.add(frame, settings.max_misses)

  released = settle(edit @ledger, @live, is_last: false)
  @live.retain(track => not track.is_finished(settings))
  if not released.is_empty() {
    @live = @live.filter_map(track => track.without_released(@ledger))
  }

  prove every track in @live { @ledger.are_free(track.detections) }
  if @first_frame_in_use() is some(first) { @ledger.close_frames_before(first) }
  released
}

// Finishes every track, and returns those that are good enough. Later frames start afresh.
pub fn Tracker.finish(edit self) -> List<Track> {
  claim identical(@linked, old @linked)
  claim identical(@ledger.settings, old @ledger.settings)
  claim identical(@ledger.history, old @ledger.history + result)
  claim has_winners(result, old @live, @ledger.settings, is_last: true)

  released = settle(edit @ledger, @live, is_last: true)
  @live.clear()
  @window = Window()
  released
}

// Returns the tracks after they have followed a frame, and then those that start in it.
fn grown(
  take tracks: List<Tentative>,
  window: Window,
  frame: Frame,
  ledger: Ledger,
) -> List<Tentative> {
  proved require window.is_before(frame) and ledger.are_free(frame.detections)
  proved require every track in tracks {
    track.last().frame < frame.number and ledger.are_free(track.detections)
  }

  claim result.size >= old tracks.size
  claim every at, track in result {
    if at < old tracks.size {
      track.follows((old tracks)[at], frame)
    } else {
      window.is_start(track, frame, ledger)
    }
  }

  claim every track in result { ledger.are_free(track.detections) }

  for edit track in tracks { track.follow(frame, ledger.settings) }
  tracks.append(window.starts(frame, tracks, ledger))
  tracks
}

fn Tracker.first_frame_in_use(self) -> Int? {
  claim if result is some(frame) {
    every track in @live {
      every detection in track.detections { frame <= detection.frame }
    }
  }

  claim if result is some(frame) {
    not @window.recent.is_empty()
      and every recent in @window.recent { frame <= recent.frame.number }
  }

  var first = try @window.first_frame()
  for at, track in @live {
    invariant every done in @live[..at] { first <= done.detections[0].frame }

    first = min(first, track.detections[0].frame)
  }

  first
}
