// Points on the sky, and the steady motion that best fits a few of them.

// A place on the sky, in a flat coordinate system in which the stars stay still.
pub data Point { x: F64, y: F64 }

pub fn Point.is_finite(self) -> Bool { @x.is_finite() and @y.is_finite() }

pub fn Point.distance_to(self, other: Point) -> F64 {
  (dx, dy) = (@x - other.x, @y - other.y)
  (dx * dx + dy * dy).sqrt()
}

// A point that was pushed. Its frame and index identify it.
pub data Detection {
  // How many frames were ended before its own.
  frame: Int,
  // How many points were pushed before it in its frame.
  index: Int,
  // Its frame's time, in seconds.
  time: F64,
  position: Point,
}

pub data DetectionId { frame: Int, index: Int }

pub fn Detection.id(self) -> DetectionId { DetectionId { frame: @frame, index: @index } }

// Motion in a straight line at a constant speed.
pub data Motion {
  // The time, in seconds, at which the object is at `position`.
  time: F64,
  position: Point,
  // The change in x and y per second.
  vx: F64,
  vy: F64,
}

// Returns where the object is at a time, which may be outside its track.
export fn Motion.position_at(self, time: F64) -> Point {
  Point { x: @position.x + @vx * (time - @time), y: @position.y + @vy * (time - @time) }
}

pub fn Motion.speed(self) -> F64 { @vx.hypot(@vy) }

// Returns how far a detection is from where this motion puts it.
pub fn Motion.residual(self, detection: Detection) -> F64 {
  detection.position.distance_to(@position_at(detection.time))
}

pub fn Motion.rms_residual(self, detections: [Detection]) -> F64 {
  var squares = 0.0
  for detection in detections { squares += @residual(detection).powi(2) }
  (squares / F64(detections.size)).sqrt()
}

// A motion that has overflowed has residuals that are infinite or NaN, so it fits nothing.
pub fn Motion.fits(self, detections: [Detection], tolerance: F64) -> Bool {
  detections.all(detection => @residual(detection) <= tolerance)
}

// Returns the least-squares motion, dated at the mean of the detections' times.
pub fn fit(detections: [Detection]) -> Motion {
  require detections.size >= 2

  // Times are counted from the first, since a Unix time has few digits to spare. Their unit is near
  // the whole span, or a time squared could overflow and give a speed of zero. Being a power of
  // two, it adds no rounding.
  start = detections[0].time
  unit = power_of_two_near(detections[detections.size - 1].time - start)
  per_second = 1.0 / unit
  var sum_t = 0.0, sum_x = 0.0, sum_y = 0.0
  for detection in detections {
    sum_t += (detection.time - start) * per_second
    sum_x += detection.position.x
    sum_y += detection.position.y
  }

  count = F64(detections.size)
  mean_t = sum_t / count
  mean = Point { x: sum_x / count, y: sum_y / count }

  var sum_tt = 0.0, sum_tx = 0.0, sum_ty = 0.0
  for detection in detections {
    dt = (detection.time - start) * per_second - mean_t
    sum_tt += dt * dt
    sum_tx += dt * (detection.position.x - mean.x)
    sum_ty += dt * (detection.position.y - mean.y)
  }

  // The date is rounded when it's turned back to seconds, so the position is given for that date.
  in_units = Motion { time: mean_t, position: mean, vx: sum_tx / sum_tt, vy: sum_ty / sum_tt }
  time = start + mean_t * unit
  position = in_units.position_at((time - start) * per_second)
  Motion { time, position, vx: in_units.vx * per_second, vy: in_units.vy * per_second }
}

fn power_of_two_near(number: F64) -> F64 {
  F64.from_bits(max(number.bits() & 0x7ff0_0000_0000_0000, F64.smallest_normal().bits()))
}

pub spec fn is_in_frame_order(detections: [Detection]) -> Bool {
  every i in 0..detections.size {
    every j in 0..i { detections[j].frame < detections[i].frame }
  }
}

pub spec fn is_drawn_from(some_of: [Detection], all_of: [Detection]) -> Bool {
  every a in some_of {
    any b in all_of { identical(a, b) }
  }
}

pub spec fn is_steady(detections: [Detection], tolerance: F64) -> Bool {
  detections.size >= 3 and fit(detections).fits(detections, tolerance)
}

// Removes the worst detection until the rest fit, and returns their motion. Returns none if fewer
// than three are left. A track that loses a point needs this, since its fit then shifts a little.
pub fn trim_to_fit(edit detections: List<Detection>, tolerance: F64) -> Motion? {
  proved require is_in_frame_order(detections)

  claim is_in_frame_order(detections) and is_drawn_from(detections, old detections)
  claim detections.size < old detections.size or identical(detections, old detections)
  claim if result is some(motion) { detections.size >= 3 and motion.fits(detections, tolerance) }
  claim if result is some(motion) { identical(motion, fit(detections)) }
  claim if is_steady(old detections, tolerance) {
    result is not none and identical(detections, old detections)
  }

  while detections.size >= 3 {
    motion = fit(detections)
    if motion.fits(detections, tolerance) { return motion }
    worst = detections.find_max_by(detection => motion.residual(detection)) else never
    _ = detections.remove(worst)
  }

  none
}
