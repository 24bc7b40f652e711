// Detections for the other tests to use.

import ./frame { Frame }
import ./motion { Detection, Point }
import ./sightings { Sighting }
import ./stars { Sky }

// Returns one detection from each frame, of an object that moves 10 along x per frame. Frames are
// 10 seconds apart.
pub fn along_line(frames: [Int], index: Int = 0, y: F64 = 0.0) -> List<Detection> {
  frames.map(frame => {
    time = 10.0 * F64(frame)
    Detection { frame, index, time, position: Point { x: time, y } }
  })
}

pub fn frame_numbers(detections: [Detection]) -> List<Int> {
  detections.map(detection => detection.frame)
}

// Returns a frame with a point at each place.
pub fn frame_with(number: Int, sky: Sky, places: [(F64, F64)]) -> Frame {
  time = 10.0 * F64(number)
  Frame(number, time, sky, List.filled_by(places.size, index => {
    Detection {
      frame: number,
      index,
      time,
      position: Point { x: places[index].0, y: places[index].1 },
    }
  }))
}

// Returns a sighting from a night with no cloud.
pub fn sighting_at(frame: Size, x: F64, y: F64 = 0.0, index: Int = 0) -> Sighting {
  detection = Detection { frame, index, time: 10.0 * F64(frame), position: Point { x, y } }
  Sighting { detection, clear: frame }
}
