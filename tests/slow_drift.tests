// Fields that stand still before they drift, or after. slow_cases.tests has the simpler drifts.

import math { tau }
import random
import ../core/motion { Point }
import ./answers { slow_count }
import ./judge { link_both_kinds }
import ./scenes { as_pair, column, convoy, lattice, moved, night_of, only_if, with_noise }

test "blinking stars that start to drift aren't reported" {
  night = night_of(580, f => {
    column(30, 0.04 * max(f - 80.0, 0.0))
      .filter(((_, y)) => (f + y / 100.0).to_int_clamped(0, 999) % 4 != 0)
  })

  expect slow_count(night) == 0
}

test "nor is a grid that drifts along its rows, through its own old places" {
  expect slow_count(night_of(600, f => lattice(100, 0.9 * max(f - 100.0, 0.0)))) == 0
}

test "nor are wobbling stars that have drifted only 7 pixels" {
  night = night_of(171, f => {
    column(25, 0.1 * max(f - 100.0, 0.0)).map(((x, y)) => {
      angle = (y / 100.0 + 1.0) * f
      (x + 0.4 * angle.sin(), y + 0.4 * angle.cos())
    })
  })

  expect slow_count(night) == 0
}

test "nor are noisy ones, whether or not they then stand still" {
  var rng = random.new(each(0..100))
  night = night_of(each(171, 300), f => {
    with_noise(column(25, 0.1 * (f.clamp(100.0, 170.0) - 100.0)), edit rng)
  })

  expect slow_count(night) == 0
}

test "movers that set off together among fixed stars are each a track" {
  tracks = link_both_kinds(night_of(220, f => {
    lattice(100, 0.0) + only_if(f >= 100.0, convoy(30, f - 100.0))
  }))

  expect tracks.map(track => track.detections[0].index).sorted() == List.filled_by(30, k => 100 + k)
  for track in tracks {
    expect track.kind is :slow
    expect track.detections.all(seen => seen.index == track.detections[0].index)
  }
}

// Stars that stand, drift for some frames and stand again, among others that never move.
type Field {
  drifting: List<(F64, F64)>,
  fixed: List<(F64, F64)>,
  step: F64,
  heading: F64,
  start: Int,
  length: Int,
}

// Half of these have only just enough stars, and half of the drifts are only just long enough for
// one of them to make a track.
fn any_field(edit rng: random.Rng) -> Field {
  count = if rng.chance(0.5) { 20 } else { rng.between(21, 30) }
  (columns, spacing) = (rng.between(1, 7), 15.0 + 85.0 * rng.float())
  step = 0.025 * 30.0.pow(rng.float())
  way = if rng.chance(0.5) { 3.0 + 9.0 * rng.float() } else { 12.0 * 15.0.pow(rng.float()) }
  Field {
    drifting: List.filled_by(
      count,
      at => (spacing * F64(at % columns), spacing * F64(at / columns)),
    ),
    fixed: column(if rng.chance(0.6) { 0 } else { count - rng.between(1, 3) }, -1000.0),
    step,
    heading: if rng.chance(0.5) { 0.0 } else { tau * rng.float() },
    start: any_pause(edit rng),
    length: (way / step).to_int_clamped(0, 450),
  }
}

fn any_pause(edit rng: random.Rng) -> Int { 400.0.pow(rng.float()).to_int_clamped(1, 400) - 1 }

fn Field.drifted(self, f: F64) -> List<(F64, F64)> {
  way = @step * (f - F64(@start)).clamp(0.0, F64(@length))
  @drifting.map(((x, y)) => as_pair(moved(Point { x, y }, @heading, way)))
}

test "no star is in a slow track, whenever its field's drift starts and stops" {
  var rng = random.new(each(0..300))
  field = any_field(edit rng)
  (is_noisy, chance_seen) = (rng.chance(0.6), 0.8 + 0.4 * rng.float())
  night = night_of(field.start + field.length + 1 + any_pause(edit rng), f => {
    seen = (field.drifted(f) + field.fixed).filter(_ => rng.chance(chance_seen))
    if is_noisy { with_noise(seen, edit rng) } else { seen }
  })

  chance_asked = if rng.chance(0.7) { 0.0 } else { 0.1 }
  requests = List.filled_by(night.size, frame => frame).filter(_ => rng.chance(chance_asked))
  expect slow_count(night, requests: requests) == 0
}

test "the same movers are all reported if they're too few, or no more than the fixed stars" {
  var rng = random.new(each(0..40))
  var field = any_field(edit rng)
  field.length = max(field.length, (10.0 / field.step).to_int_clamped(0, 400))
  if rng.chance(0.5) {
    field.fixed = column(field.drifting.size, -1000.0)
  } else {
    field.drifting.truncate(19)
  }

  night = night_of(field.start + field.length + 1, f => {
    with_noise(only_if(f >= F64(field.start), field.drifted(f)) + field.fixed, edit rng)
  })

  found = link_both_kinds(night).map(track => track.detections[0].index)
  expect Set.of(found).size == field.drifting.size
}
