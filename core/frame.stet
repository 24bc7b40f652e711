// A frame that is ready to be linked.

import ./motion { Detection }
import ./nearby { PointIndex }
import ./stars { Sky }

pub type Frame {
  pub readonly number: Int,
  pub readonly time: F64,
  pub readonly sky: Sky,
  // Its points that aren't stars.
  pub readonly detections: List<Detection>,
  // The detections' positions.
  pub readonly index: PointIndex,
}

pub fn Frame.new(number: Int, time: F64, sky: Sky, take detections: List<Detection>) -> Frame {
  index = PointIndex(detections.map(detection => detection.position))
  Frame { number, time, sky, detections, index }
}
