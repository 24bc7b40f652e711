// Detections for the other tests to use.

import ./motion { Detection, Point }

// Returns one detection from each frame, of an object that moves 10 along x per frame. Frames are
// 10 seconds apart.
pub fn along_line(frames: [Int], index: Int = 0, y: F64 = 0.0) -> List<Detection> {
  frames.map(frame => {
    time = 10.0 * F64(frame)
    Detection { frame, index, time, position: Point { x: time, y } }
  })
}

pub fn frames_of(detections: [Detection]) -> List<Int> {
  detections.map(detection => detection.frame)
}
