// Tells a field that drifts from slow movers that go the same way.

import ./motion { Motion, Point }
import ./settings { Settings }
import ./spots { Spots }
import ./trail { Trail }

const fewest_drifting_stars = 20

// If the field was drifting in a clear frame, returns the last one in which it's known to have
// been.
pub fn end_of_drift(clear: Int, trails: [Trail], spots: Spots, settings: Settings) -> Int? {
  courses = trails.filter_map(trail => {
    if trail.first().clear <= clear <= trail.last().clear { Course(trail) } else { none }
  })

  // If most of them move together, this is how.
  common = Motion {
    time: 0.0,
    position: Point { x: 0.0, y: 0.0 },
    vx: try median(courses.map(course => course.motion.vx)),
    vy: try median(courses.map(course => course.motion.vy)),
  }

  together = courses.filter(course => course.keeps_pace_with(common, settings.star_radius))
  if together.size < fewest_drifting_stars { return none }
  if spots.has_fixed_stars(together.size, clear, common) { return none }
  together.map(course => course.last_clear).sorted().get(together.size / 2)
}

// What matters here of a trail.
type Course { motion: Motion, seconds: F64, last_clear: Int }

fn Course.new(trail: Trail) -> Course {
  seconds = trail.last().detection.time - trail.first().detection.time
  Course { motion: trail.motion, seconds, last_clear: trail.last().clear }
}

// It has strayed from the common motion by at most `radius`, or a tenth of the way.
fn Course.keeps_pace_with(self, common: Motion, radius: F64) -> Bool {
  difference = (@motion.vx - common.vx).hypot(@motion.vy - common.vy)
  difference * @seconds <= radius or difference <= 0.1 * common.speed()
}

fn median(numbers: [F64]) -> F64? { numbers.sorted_by(number => number).get(numbers.size / 2) }
