// The detections that slow tracks are made from. They all come from clear frames.

import ./motion { Detection, Point }

pub data Sighting {
  detection: Detection,
  // How many clear frames came before its own, since the last `finish`.
  clear: Size,
}

pub fn Sighting.position(self) -> Point { @detection.position }

// Drops sightings until at most `count` are left, spread evenly over the clear frames. The first
// and the last always stay.
pub fn thin(edit sightings: List<Sighting>, count: Int) {
  while sightings.size > max(count, 2) {
    var crowded = 1
    for at in 2..sightings.size - 1 {
      if sightings[at + 1].clear - sightings[at - 1].clear
          < sightings[crowded + 1].clear - sightings[crowded - 1].clear {
        crowded = at
      }
    }

    _ = sightings.remove(crowded)
  }
}
