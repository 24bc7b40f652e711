// Short ways for a test to say which tracks a night gave.

import ../core/ledger { Track }
import ../core/settings { Settings }
import ./judge { Exposure, link_both_kinds, link_by_call }

pub fn span(first: Int, last: Int) -> List<Int> {
  List.filled_by(last - first + 1, at => first + at)
}

pub fn frames_of(track: Track) -> List<Int> { track.detections.map(seen => seen.frame) }

pub fn ends_of(track: Track) -> (Int, Int) {
  (track.detections[0].frame, track.detections[track.detections.size - 1].frame)
}

// Returns the call and the ends of each track.
pub fn calls_and_ends(night: [Exposure], requests: [Int] = []) -> List<(Int, (Int, Int))> {
  _ = link_both_kinds(night, Settings {}, requests)
  link_by_call(night, Settings {}, requests).map(((call, track)) => (call, ends_of(track)))
}

pub fn slow_count(night: [Exposure], limits: Settings = Settings {}, requests: [Int] = []) -> Int {
  link_both_kinds(night, limits, requests).count(track => track.kind is :slow)
}

// Returns the night's only track, which has to be slow.
pub fn only_track(night: [Exposure], limits: Settings = Settings {}) -> Track {
  tracks = link_both_kinds(night, limits)
  expect tracks.map(track => track.kind) == [:slow]
  tracks[0]
}

// The track is that of an `asteroid` in frames 0 to 119.
pub fn expect_asteroid(track: Track) {
  expect track.kind is :slow and track.detections.size == 20 and ends_of(track) == (0, 119)
  expect (track.motion.vx - 0.01).abs() < 1e-12 and track.motion.vy == 0.0
  expect frames_of(track).any(frame => 40 <= frame <= 79)
}
