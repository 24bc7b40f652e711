// Runs a night through the linker, and checks the rules that hold whatever the night is.

import ../core/ledger { Track }
import ../core/motion { Detection, Motion, Point }
import ../core/settings { Settings }
import ../core/stars { Sky }
import ../skylink { Linker }

pub data Exposure { time: F64, sky: Sky, points: List<Point> }

// `release_now` is called after each of the frames in `requests`.
pub fn link(night: [Exposure], limits: Settings, requests: [Int] = []) -> List<Track> {
  link_by_call(night, limits, requests).map(((_, track)) => track)
}

// Returns each track after the number of the frame whose end returned it, or the request just after
// that. `finish` counts as one more frame.
pub fn link_by_call(
  night: [Exposure],
  limits: Settings,
  requests: [Int] = [],
) -> List<(Int, Track)> {
  var linker = Linker(limits), found = List<(Int, Track)>()
  for call, exposure in night {
    linker.push(exposure.points)
    found += linker.end_frame(exposure.time, exposure.sky).map(track => (call, track))
    if requests.has(call) {
      found += request(edit linker, night[..=call], limits).map(track => (call, track))
    }
  }

  found + linker.finish().map(track => (night.size, track))
}

// Calls `release_now`, and checks what holds of any such call.
fn request(edit linker: Linker, so_far: [Exposure], limits: Settings) -> List<Track> {
  stars = linker.stars()
  tracks = linker.release_now()
  expect linker.stars() == stars
  expect tracks.map(track => track.kind is :slow).is_sorted()
  for track in tracks {
    last = track.detections[track.detections.size - 1].frame
    expect clear_count(so_far[last + 1..]) >= limits.star_wait
  }

  tracks
}

// Links a night, and checks its tracks. The ordinary ones have to be those of a linker that has no
// slow ones, and each slow one has to come within its window and in time.
pub fn link_both_kinds(
  night: [Exposure],
  limits: Settings = Settings {},
  requests: [Int] = [],
) -> List<Track> {
  found = link_by_call(night, limits, requests)
  expect found.filter(((_, track)) => track.kind is :ordinary)
    == link_by_call(night, Settings { ..limits, slow_window: 0 }, requests)

  for (call, track) in found {
    if track.kind is :ordinary { continue }
    (first, last) = (track.detections[0].frame, track.detections[track.detections.size - 1].frame)
    expect clear_count(night[first..=last]) <= limits.slow_window
    expect clear_count(night[first + 1..min(call + 1, night.size)]) - limits.star_wait
      <= limits.slow_window
  }

  tracks = found.map(((_, track)) => track)
  expect_rules(night, limits, tracks)
  tracks
}

fn clear_count(frames: [Exposure]) -> Int { frames.count(exposure => exposure.sky is :clear) }

// SPEC.md's rules, that each detection is one that was pushed, and that each fit is the best one.
pub fn expect_rules(night: [Exposure], limits: Settings, tracks: [Track]) {
  var used = Set<(Int, Int)>()
  for track in tracks {
    expect limits.min_length <= track.detections.size <= limits.max_length
    expect Set.of(track.detections.map(seen => seen.frame)).size == track.detections.size

    for seen in track.detections {
      expect used.add((seen.frame, seen.index))
      expect seen.time == night[seen.frame].time
      expect seen.position == night[seen.frame].points[seen.index]

      (dx, dy) = offset(seen, track.motion)
      expect (dx * dx + dy * dy).sqrt() <= limits.fit_tolerance
    }

    expect_least_squares(track)
  }
}

// A line is the least-squares fit just if the offsets from it add up to zero, both as they are and
// weighted by time. So this needs no fit of its own.
fn expect_least_squares(track: Track) {
  count = F64(track.detections.size)
  (first, last) = (track.detections[0], track.detections[track.detections.size - 1])
  span = last.time - first.time

  var sums = [0.0; 4], squares = 0.0, after_date = 0.0, extent = 0.0
  for seen in track.detections {
    (dx, dy) = offset(seen, track.motion)
    weight = (seen.time - track.motion.time) / span
    for at, term in [dx, dy, weight * dx, weight * dy] { sums[at] += term }
    squares += dx * dx + dy * dy
    after_date += seen.time - track.motion.time
    extent = max(extent, max(seen.position.x.abs(), seen.position.y.abs()))
  }

  // No speed can be closer than the smallest step between floats.
  for sum in sums { expect (sum / count).abs() <= 1e-12 * extent + 5e-324 * span }

  rms = (squares / count).sqrt()
  expect (track.rms_residual - rms).abs() <= 1e-12 * rms

  // It's dated at the mean of the times.
  expect (after_date / count).abs() <= 1e-14 * max(first.time.abs(), last.time.abs())
}

fn offset(seen: Detection, motion: Motion) -> (F64, F64) {
  dx = seen.position.x - (motion.position.x + motion.vx * (seen.time - motion.time))
  dy = seen.position.y - (motion.position.y + motion.vy * (seen.time - motion.time))
  (dx, dy)
}
