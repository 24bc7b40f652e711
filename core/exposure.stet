// What the caller gave for each frame. Only proofs keep this, to say where a detection came from.

import ./motion { Detection, Point }
import ./stars { Sky }

// The points that were pushed for a frame, and the time and mark with which it was ended. A night
// is a list of these, so a frame's number is its place there.
pub spec data Exposure { time: F64, sky: Sky, points: List<Point> }

pub spec fn was_pushed(detection: Detection, night: [Exposure]) -> Bool {
  night.get(detection.frame) is some(exposure)
    and exposure.points.get(detection.index) is some(point)
    and identical(detection.time, exposure.time)
    and identical(detection.position, point)
}

pub spec fn was_ended(number: Int, time: F64, sky: Sky, night: [Exposure]) -> Bool {
  night.get(number) is some(exposure) and identical(time, exposure.time) and sky == exposure.sky
}
