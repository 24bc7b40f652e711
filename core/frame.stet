// A frame that is ready to be linked.

import ./motion { Detection, Point }
import ./nearby { PointIndex, is_near }
import ./stars { Sky }

pub type Frame {
  pub readonly number: Int,
  pub readonly time: F64,
  pub readonly sky: Sky,
  // Its points that aren't stars.
  pub readonly detections: List<Detection>,
  // The detections' positions.
  pub readonly index: PointIndex,
}
  claim every detection in @detections { detection.frame == @number }
  claim identical(@index.points, @detections.map(detection => detection.position))

pub fn Frame.new(number: Int, time: F64, sky: Sky, take detections: List<Detection>) -> Frame {
  proved require every detection in detections { detection.frame == number }

  index = PointIndex(detections.map(detection => detection.position))
  Frame { number, time, sky, detections, index }
}

pub fn Frame.nearest(self, place: Point, radius: F64) -> Detection? {
  claim if result is some(found) { @has(found) and found.position.distance_to(place) <= radius }
  claim every other in @detections {
    if is_near(other.position, place, radius) {
      result is some(found)
        and found.position.distance_to(place) <= other.position.distance_to(place)
    }
  }

  @detections[try @index.nearest(place, radius, _ => true)]
}

pub spec fn Frame.has(self, detection: Detection) -> Bool {
  any own in @detections { identical(detection, own) }
}

pub spec fn are_in_number_order(frames: [Frame]) -> Bool {
  every i in 0..frames.size {
    every j in 0..i { frames[j].number < frames[i].number }
  }
}
