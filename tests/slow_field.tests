// Slow and fast movers in a noisy field of bright stars, faint stars and specks.

import math { tau }
import random
import ../core/motion { Point }
import ../core/settings { Settings }
import ./judge { Exposure, link_both_kinds }
import ./scenes { noisy }

const mover_count = 60

// Its step is per frame.
data Source { start: Point, dx: F64 = 0.0, dy: F64 = 0.0, chance_seen: F64 }

test "nearly every mover is found, and no slow track is mostly stars or specks" {
  set_time_limit(120s)
  var rng = random.new(7)
  sources = List.filled_by(mover_count, id => any_mover(id, edit rng))
    + List.filled_by(2000, _ => Source { start: anywhere(edit rng), chance_seen: 0.98 })
    + List.filled_by(5000, _ => Source {
      start: anywhere(edit rng),
      chance_seen: 0.02 + 0.48 * rng.float(),
    })

  // The movers are first among the sources, and so in each frame.
  var night = List<Exposure>(), movers_seen = List<List<Int>>()
  for frame in 0..300 {
    var points = List<Point>(), movers = List<Int>()
    for id, source in sources {
      if not rng.chance(source.chance_seen) { continue }
      if id < mover_count { movers.push(id) }
      Source { start, dx, dy, .. } = source
      place = Point { x: start.x + dx * F64(frame), y: start.y + dy * F64(frame) }
      points.push(noisy(place, edit rng))
    }

    points += List.filled_by(30, _ => anywhere(edit rng))
    night.push(Exposure { time: 10.0 * F64(frame), sky: :clear, points })
    movers_seen.push(movers)
  }

  // There's no request, or one after every fifth frame.
  var found = Set<Int>()
  for track in link_both_kinds(night, Settings {}, List.filled_by(each(0, 60), at => 5 * at)) {
    ids = track.detections.filter_map(seen => movers_seen[seen.frame].get(seen.index))
    owner = ids.first_where(id => 2 * ids.count(other => other == id) > track.detections.size)
    expect owner is not none or track.kind is :ordinary
    if owner is some(id) { found.add(id) }
  }

  expect found.size >= 57
}

fn anywhere(edit rng: random.Rng) -> Point {
  Point { x: 2048.0 * rng.float(), y: 2048.0 * rng.float() }
}

// It starts far enough from the edges to stay in the field.
fn any_mover(id: Int, edit rng: random.Rng) -> Source {
  step = 0.05 * 40.0.pow(F64(id) / F64(mover_count - 1))
  heading = tau * rng.float()
  start = Point { x: 600.0 + 848.0 * rng.float(), y: 600.0 + 848.0 * rng.float() }
  Source { start, dx: step * heading.cos(), dy: step * heading.sin(), chance_seen: 0.9 }
}
