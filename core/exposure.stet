// What the caller gave for each frame. Only proofs keep this, to say where a detection came from.

import ./frame { Frame, are_in_number_order }
import ./motion { Detection, Point }
import ./stars { Sky }

// The points that were pushed for a frame, and the time and mark with which it was ended. A night
// is a list of these, so a frame's number is its place there.
pub spec data Exposure { time: F64, sky: Sky, points: List<Point> }

pub spec fn was_pushed(detection: Detection, night: [Exposure]) -> Bool {
  night.get(detection.frame) is some(exposure)
    and exposure.points.get(detection.index) is some(point)
    and identical(detection.time, exposure.time)
    and identical(detection.position, point)
}

pub spec fn was_ended(number: Int, time: F64, sky: Sky, night: [Exposure]) -> Bool {
  night.get(number) is some(exposure) and identical(time, exposure.time) and sky == exposure.sky
}

// Counts the later frames that were marked clear.
pub spec fn clear_after(number: Int, night: [Exposure]) -> Int {
  if 0 <= number < night.size { night[number + 1..].count(later => later.sky is :clear) } else { 0 }
}

// Some of a night's frames can't have more clear ones among them than the night does.
pub proof fn no_clear_frame_is_made_up(frames: [Frame], night: [Exposure], number: Int) {
  require number >= 0 and are_in_number_order(frames)
  require every frame in frames { was_ended(frame.number, frame.time, frame.sky, night) }

  claim frames.count(frame => frame.sky is :clear and frame.number > number)
    <= clear_after(number, night)

  if frames.last() is some(last) {
    no_clear_frame_is_made_up(frames[..frames.size - 1], night[..last.number], number)
  }
}
