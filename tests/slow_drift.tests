// Fields that drift, and movers that could be taken for one. The examples come first, and then the
// drawn fields.

import math { tau }
import random
import ../core/motion { Point }
import ../core/settings { Settings }
import ./answers { ends_of, expect_asteroid, only_track, slow_count }
import ./judge { link_both_kinds }
import ./scenes { as_pair, asteroid, column, convoy, lattice, moved, night_of, only_if, with_noise }

test "a drifting field has no slow track" {
  expect link_both_kinds(night_of(400, f => lattice(100, 0.05 * f))) == []
}

test "it takes 20 stars to drift, and they have to be most of those in view" {
  expect slow_count(night_of(120, f => convoy(19, f))) == 19
  expect slow_count(night_of(120, f => convoy(20, f))) == 0
  expect slow_count(night_of(120, f => convoy(20, f) + lattice(19, 0.0))) == 0
  expect slow_count(night_of(120, f => convoy(20, f) + lattice(20, 0.0))) == 20
}

test "faint stars that drift aren't reported, whenever their trails begin" (seed: u32) {
  set_time_limit(120s)
  var rng = random.new(seed)
  speed = 0.1 + 1.5 * rng.float()
  night = night_of(250, f => {
    stars = List.filled_by(25, k => (speed * f, 20.0 * F64(k)))
    with_noise(stars, edit rng).filter(_ => rng.chance(0.55))
  })

  expect slow_count(night, Settings { slow_window: 100 }) == 0
}

test "a drift may start and stop, and a mover is found afterward" {
  night = night_of(500, f => {
    lattice(25, 0.2 * (f.clamp(100.0, 250.0) - 100.0)) + only_if(f >= 300.0, asteroid(f))
  })

  expect ends_of(only_track(night, Settings { slow_window: each(200, 360) })) == (300, 499)
}

test "no noisy star is reported from a drift that begins late" {
  var rng = random.new(each(0..6))
  night = night_of(170, f => {
    seen = lattice(100, 0.1 * max(f - 100.0, 0.0)).filter(_ => rng.chance(0.6))
    with_noise(seen, edit rng)
  })

  expect slow_count(night) == 0
}

test "blinking stars that start to drift aren't reported" {
  night = night_of(580, f => {
    column(30, 0.04 * max(f - 80.0, 0.0))
      .filter(((_, y)) => (f + y / 100.0).to_int_clamped(0, 999) % 4 != 0)
  })

  expect slow_count(night) == 0
}

test "a grid that drifts along its rows, through its own old places, isn't reported" {
  expect slow_count(night_of(600, f => lattice(100, 0.9 * max(f - 100.0, 0.0)))) == 0
}

test "wobbling stars that have drifted only 7 pixels aren't reported" {
  night = night_of(171, f => {
    column(25, 0.1 * max(f - 100.0, 0.0)).map(((x, y)) => {
      angle = (y / 100.0 + 1.0) * f
      (x + 0.4 * angle.sin(), y + 0.4 * angle.cos())
    })
  })

  expect slow_count(night) == 0
}

test "noisy stars that drift only 7 pixels aren't reported, whether or not they then stand still" {
  var rng = random.new(each(0..100))
  night = night_of(each(171, 300), f => {
    with_noise(column(25, 0.1 * (f.clamp(100.0, 170.0) - 100.0)), edit rng)
  })

  expect slow_count(night) == 0
}

test "movers that go the same way among fixed stars are each a track" {
  tracks = link_both_kinds(night_of(120, f => lattice(100, 0.0) + convoy(30, f)))
  expect tracks.map(track => track.detections[0].index).sorted() == List.filled_by(30, k => 100 + k)
  for track in tracks {
    expect_asteroid(track)
    expect track.detections.all(seen => seen.index == track.detections[0].index)
  }
}

test "movers that set off together among fixed stars are each a track" {
  tracks = link_both_kinds(night_of(220, f => {
    lattice(100, 0.0) + only_if(f >= 100.0, convoy(30, f - 100.0))
  }))

  expect tracks.map(track => track.detections[0].index).sorted() == List.filled_by(30, k => 100 + k)
  for track in tracks {
    expect track.kind is :slow
    expect track.detections.all(seen => seen.index == track.detections[0].index)
  }
}

test "movers at different speeds aren't a drift, nor are the successive tracks of a few" {
  spread = night_of(120, f => List.filled_by(30, k => ((0.1 + 0.01 * F64(k)) * f, 20.0 * F64(k))))
  expect slow_count(spread) == 30
  expect slow_count(night_of(300, f => convoy(15, f)), Settings { slow_window: 100 }) == 45
}

test "fixed stars still count against a drift after several windows" {
  night = night_of(800, f => convoy(20, f) + lattice(20, 0.0))
  expect slow_count(night) == 60
  expect slow_count(night, Settings { slow_window: 100 }) == 160
}

// Stars that stand, drift for some frames and stand again, among others that never move.
type Field {
  drifting: List<(F64, F64)>,
  fixed: List<(F64, F64)>,
  step: F64,
  heading: F64,
  start: Int,
  length: Int,
}

// Half of these have only just enough stars, and half of the drifts are only just long enough for
// one of them to make a track.
fn any_field(edit rng: random.Rng) -> Field {
  count = if rng.chance(0.5) { 20 } else { rng.between(21, 30) }
  (columns, spacing) = (rng.between(1, 7), 15.0 + 85.0 * rng.float())
  step = 0.025 * 30.0.pow(rng.float())
  way = if rng.chance(0.5) { 3.0 + 9.0 * rng.float() } else { 12.0 * 15.0.pow(rng.float()) }
  Field {
    drifting: List.filled_by(
      count,
      at => (spacing * F64(at % columns), spacing * F64(at / columns)),
    ),
    fixed: column(if rng.chance(0.6) { 0 } else { count - rng.between(1, 3) }, -1000.0),
    step,
    heading: if rng.chance(0.5) { 0.0 } else { tau * rng.float() },
    start: any_pause(edit rng),
    length: (way / step).to_int_clamped(0, 450),
  }
}

fn any_pause(edit rng: random.Rng) -> Int { 400.0.pow(rng.float()).to_int_clamped(1, 400) - 1 }

fn Field.drifted(self, f: F64) -> List<(F64, F64)> {
  way = @step * (f - F64(@start)).clamp(0.0, F64(@length))
  @drifting.map(((x, y)) => as_pair(moved(Point { x, y }, @heading, way)))
}

test "no star is in a slow track, whenever its field's drift starts and stops" {
  var rng = random.new(each(0..300))
  field = any_field(edit rng)
  (is_noisy, chance_seen) = (rng.chance(0.6), 0.8 + 0.4 * rng.float())
  night = night_of(field.start + field.length + 1 + any_pause(edit rng), f => {
    seen = (field.drifted(f) + field.fixed).filter(_ => rng.chance(chance_seen))
    if is_noisy { with_noise(seen, edit rng) } else { seen }
  })

  chance_asked = if rng.chance(0.7) { 0.0 } else { 0.1 }
  requests = List.filled_by(night.size, frame => frame).filter(_ => rng.chance(chance_asked))
  expect slow_count(night, requests: requests) == 0
}

test "movers that go together are all reported if they're too few, or no more than the fixed stars" {
  var rng = random.new(each(0..40))
  var field = any_field(edit rng)
  field.length = max(field.length, (10.0 / field.step).to_int_clamped(0, 400))
  if rng.chance(0.5) {
    field.fixed = column(field.drifting.size, -1000.0)
  } else {
    field.drifting.truncate(19)
  }

  night = night_of(field.start + field.length + 1, f => {
    with_noise(only_if(f >= F64(field.start), field.drifted(f)) + field.fixed, edit rng)
  })

  found = link_both_kinds(night).map(track => track.detections[0].index)
  expect Set.of(found).size == field.drifting.size
}
