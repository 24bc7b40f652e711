// Runs a night through the linker, and checks the rules that hold whatever the night is.

import ../core/ledger { Track }
import ../core/motion { Detection, Motion, Point }
import ../core/settings { Settings }
import ../core/stars { Sky }
import ../skylink { Linker }

pub data Exposure { time: F64, sky: Sky, points: List<Point> }

pub fn link(night: [Exposure], limits: Settings) -> List<Track> {
  var linker = Linker(limits), tracks = List<Track>()
  for exposure in night {
    linker.push(exposure.points)
    tracks += linker.end_frame(exposure.time, exposure.sky)
  }

  tracks + linker.finish()
}

// SPEC.md's rules, that each detection is one that was pushed, and that each fit is the best one.
pub fn expect_rules(night: [Exposure], limits: Settings, tracks: [Track]) {
  var used = Set<(Int, Int)>()
  for track in tracks {
    expect limits.min_length <= track.detections.size <= limits.max_length
    expect Set.of(track.detections.map(seen => seen.frame)).size == track.detections.size

    for seen in track.detections {
      expect used.add((seen.frame, seen.index))
      expect seen.time == night[seen.frame].time
      expect seen.position == night[seen.frame].points[seen.index]

      (dx, dy) = offset(seen, track.motion)
      expect (dx * dx + dy * dy).sqrt() <= limits.fit_tolerance
    }

    expect_least_squares(track)
  }
}

// A line is the least-squares fit just if the offsets from it add up to zero, both as they are and
// weighted by time. So this needs no fit of its own.
fn expect_least_squares(track: Track) {
  count = F64(track.detections.size)
  (first, last) = (track.detections[0], track.detections[track.detections.size - 1])
  span = last.time - first.time

  var sums = [0.0; 4], squares = 0.0, after_date = 0.0, extent = 0.0
  for seen in track.detections {
    (dx, dy) = offset(seen, track.motion)
    weight = (seen.time - track.motion.time) / span
    for at, term in [dx, dy, weight * dx, weight * dy] { sums[at] += term }
    squares += dx * dx + dy * dy
    after_date += seen.time - track.motion.time
    extent = max(extent, max(seen.position.x.abs(), seen.position.y.abs()))
  }

  // No speed can be closer than the smallest step between floats.
  for sum in sums { expect (sum / count).abs() <= 1e-12 * extent + 5e-324 * span }

  rms = (squares / count).sqrt()
  expect (track.rms_residual - rms).abs() <= 1e-12 * rms

  // It's dated at the mean of the times.
  expect (after_date / count).abs() <= 1e-14 * max(first.time.abs(), last.time.abs())
}

fn offset(seen: Detection, motion: Motion) -> (F64, F64) {
  dx = seen.position.x - (motion.position.x + motion.vx * (seen.time - motion.time))
  dy = seen.position.y - (motion.position.y + motion.vy * (seen.time - motion.time))
  (dx, dy)
}
