// The detections that slow tracks are made from. They all come from clear frames.
//
// Each number that slow tracks rest on has a comment that says where it comes from. "Geometry"
// means that it follows from the settings or from another number. "Tuned" means that it was chosen,
// and that only the drawn nights in tests/ show it to be good enough.

import ./motion { Detection, Motion, Point, fit }

// Geometry: two sightings of one star are at most this many times `star_radius` apart.
pub const star_width = 2.0

// Tuned: a sighting this many times `star_radius` from where a mover was at the time isn't that
// mover's. It's a little over 1, since where the mover was is only known from a fit.
pub const elsewhere = 1.25

// Tuned: sightings stand still if a motion leaves this many times their own scatter. Noise often
// makes two or three look still, so the second number widens that margin for so few.
const still_margin = 1.25
const few_sightings_margin = 4.0

// A clear frame. `clear` counts those before it, since the last `finish`.
pub data Tick { frame: Int, clear: Size, time: F64 }

pub data Sighting {
  detection: Detection,
  // That of its frame's tick.
  clear: Size,
}

pub fn Sighting.position(self) -> Point { @detection.position }

pub spec fn has_detection(sightings: [Sighting], detection: Detection) -> Bool {
  any seen in sightings { identical(seen.detection, detection) }
}

pub spec fn are_among(some_of: [Sighting], all_of: [Sighting]) -> Bool {
  every seen in some_of { has_detection(all_of, seen.detection) }
}

pub spec fn are_in_frame_order(sightings: [Sighting]) -> Bool {
  every i in 0..sightings.size {
    every j in 0..i { sightings[j].detection.frame < sightings[i].detection.frame }
  }
}

// They're some of the others, and are still in order if those were.
pub spec fn are_picked_from(some_of: [Sighting], all_of: [Sighting]) -> Bool {
  are_among(some_of, all_of) and if are_in_frame_order(all_of) { are_in_frame_order(some_of) }
}

pub spec fn are_ticks_in_order(ticks: [Tick]) -> Bool {
  every i in 0..ticks.size {
    every j in 0..i { ticks[j].frame < ticks[i].frame }
  }
}

pub fn motion_of(sightings: [Sighting]) -> Motion {
  proved require sightings.size >= 2

  fit(sightings.map(seen => seen.detection))
}

// Returns the seconds from the first to the last.
pub fn duration(sightings: [Sighting]) -> F64 {
  [first, .., last] = sightings else return 0.0
  last.detection.time - first.detection.time
}

// Drops sightings until at most `count` are left, spread evenly over the clear frames. The first
// and the last always stay.
pub fn thin(edit sightings: List<Sighting>, count: Int) {
  claim are_picked_from(sightings, old sightings)
  claim sightings.size == min(old sightings.size, max(count, 2))

  while sightings.size > max(count, 2) {
    var crowded = 1
    for at in 2..sightings.size - 1 {
      if sightings[at + 1].clear - sightings[at - 1].clear
          < sightings[crowded + 1].clear - sightings[crowded - 1].clear {
        crowded = at
      }
    }

    _ = sightings.remove(crowded)
  }
}

// Returns whether staying in one place explains some sightings much better than a motion's
// velocity.
pub fn stand_still(sightings: [Sighting], motion: Motion) -> Bool {
  offsets = sightings.map(seen => {
    expected = motion.position_at(seen.detection.time)
    Point { x: seen.position().x - expected.x, y: seen.position().y - expected.y }
  })

  margin = still_margin + few_sightings_margin / F64(sightings.size - 1).powi(2)
  sightings.size >= 2
    and scatter(offsets) > margin * scatter(sightings.map(seen => seen.position()))
}

fn scatter(points: [Point]) -> F64 {
  var x = 0.0, y = 0.0, squares = 0.0
  for point in points {
    x += point.x
    y += point.y
  }

  mean = Point { x: x / F64(points.size), y: y / F64(points.size) }
  for point in points { squares += point.distance_to(mean).powi(2) }
  squares
}
