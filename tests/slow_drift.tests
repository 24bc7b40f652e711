// Fields that stand still before they drift, or after. slow_cases.tests has the simpler drifts.

import random
import ./judge { Exposure, link_both_kinds }
import ../core/settings { Settings }
import ./slow_cases { convoy, lattice, night_of, only_if, with_noise }

fn slow_count(night: [Exposure], requests: [Int] = []) -> Int {
  link_both_kinds(night, Settings {}, requests).count(track => track.kind is :slow)
}

fn column(count: Int, shift: F64) -> List<(F64, F64)> {
  List.filled_by(count, at => (shift, 100.0 * F64(at)))
}

test "blinking stars that start to drift aren't reported" {
  night = night_of(580, f => {
    column(30, 0.04 * max(f - 80.0, 0.0))
      .filter(((_, y)) => (f + y / 100.0).to_int_clamped(0, 999) % 4 != 0)
  })

  expect slow_count(night) == 0
}

test "nor is a grid that drifts along its rows, through its own old places" {
  expect slow_count(night_of(600, f => lattice(100, 0.9 * max(f - 100.0, 0.0)))) == 0
}

test "nor are wobbling stars that have drifted only 7 pixels" {
  night = night_of(171, f => {
    column(25, 0.1 * max(f - 100.0, 0.0)).map(((x, y)) => {
      angle = (y / 100.0 + 1.0) * f
      (x + 0.4 * angle.sin(), y + 0.4 * angle.cos())
    })
  })

  expect slow_count(night) == 0
}

test "nor are noisy ones, whether or not they then stand still" {
  var rng = random.new(each(0..100))
  night = night_of(each(171, 300), f => {
    with_noise(column(25, 0.1 * (f.clamp(100.0, 170.0) - 100.0)), edit rng)
  })

  expect slow_count(night) == 0
}

test "movers that set off together among fixed stars are each a track" {
  tracks = link_both_kinds(night_of(220, f => {
    lattice(100, 0.0) + only_if(f >= 100.0, convoy(30, f - 100.0))
  }))

  expect tracks.map(track => track.detections[0].index).sorted() == List.filled_by(30, k => 100 + k)
  for track in tracks {
    expect track.kind is :slow
    expect track.detections.all(seen => seen.index == track.detections[0].index)
  }
}
