// The detections that slow tracks are made from. They all come from clear frames.

import ./motion { Detection, Motion, Point, fit }

// A clear frame. `clear` counts those before it, since the last `finish`.
pub data Tick { frame: Int, clear: Size, time: F64 }

pub data Sighting {
  detection: Detection,
  // That of its frame's tick.
  clear: Size,
}

pub fn Sighting.position(self) -> Point { @detection.position }

pub fn motion_of(sightings: [Sighting]) -> Motion {
  proved require sightings.size >= 2

  fit(sightings.map(seen => seen.detection))
}

// Drops sightings until at most `count` are left, spread evenly over the clear frames. The first
// and the last always stay.
pub fn thin(edit sightings: List<Sighting>, count: Int) {
  while sightings.size > max(count, 2) {
    var crowded = 1
    for at in 2..sightings.size - 1 {
      if sightings[at + 1].clear - sightings[at - 1].clear
          < sightings[crowded + 1].clear - sightings[crowded - 1].clear {
        crowded = at
      }
    }

    _ = sightings.remove(crowded)
  }
}
