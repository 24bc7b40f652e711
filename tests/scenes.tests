// What the tests make their nights from. A place is an (x, y) pair, and `f` is a frame's number.

import random
import ../core/motion { Point }
import ./judge { Exposure }

// Returns a clear night, whose frames are 10 seconds apart. `places` is given each frame's number.
pub fn night_of(frame_count: Int, places: fn(F64) -> List<(F64, F64)>) -> List<Exposure> {
  List.filled_by(frame_count, frame => {
    points = places(F64(frame)).map(((x, y)) => Point { x, y })
    Exposure { time: 10.0 * F64(frame), sky: :clear, points }
  })
}

// Marks some frames cloudy, and empties them.
pub fn cloud_over(edit night: List<Exposure>, first: Int, last: Int) {
  for frame in first..=last {
    night[frame] = Exposure { ..night[frame], sky: :cloudy, points: [] }
  }
}

pub fn asteroid(f: F64) -> List<(F64, F64)> { [(0.1 * f, 0.0)] }

pub fn debris(f: F64) -> List<(F64, F64)> { [(50.0 * f, 100.0)] }

// Returns asteroids that go side by side, 20 apart.
pub fn convoy(count: Int, f: F64) -> List<(F64, F64)> {
  List.filled_by(count, k => (0.1 * f, 20.0 * F64(k)))
}

// Returns up to a hundred stars, 100 apart and moved along x.
pub fn lattice(count: Int, shift: F64) -> List<(F64, F64)> {
  List.filled_by(count, at => (100.0 * F64(1 + at % 10) + shift, 100.0 * F64(1 + at / 10)))
}

// Returns one column of stars, 100 apart and moved along x.
pub fn column(count: Int, shift: F64) -> List<(F64, F64)> {
  List.filled_by(count, at => (shift, 100.0 * F64(at)))
}

pub fn only_if(is_seen: Bool, take places: List<(F64, F64)>) -> List<(F64, F64)> {
  if is_seen { places } else { [] }
}

pub fn with_noise(places: [(F64, F64)], edit rng: random.Rng) -> List<(F64, F64)> {
  places.map(((x, y)) => as_pair(noisy(Point { x, y }, edit rng)))
}

// Adds 0.3 pixel of normal noise to each coordinate.
pub fn noisy(point: Point, edit rng: random.Rng) -> Point {
  Point { x: point.x + 0.3 * rng.normal(), y: point.y + 0.3 * rng.normal() }
}

pub fn moved(from: Point, heading: F64, distance: F64) -> Point {
  Point { x: from.x + distance * heading.cos(), y: from.y + distance * heading.sin() }
}

pub fn as_pair(point: Point) -> (F64, F64) { (point.x, point.y) }
