// Slow movers that go behind a cloud, where a trail is least sure of the way.

import random
import ../core/ledger { Track }
import ./judge { link_both_kinds }
import ./slow_cases { cloud_over, ends_of, night_of }

fn spans(track: Track, first: Int, last: Int) -> Bool {
  ends_of(track).0 <= first and ends_of(track).1 >= last
}

fn with_noise(places: [(F64, F64)], edit rng: random.Rng) -> List<(F64, F64)> {
  places.map(((x, y)) => (x + 0.3 * rng.normal(), y + 0.3 * rng.normal()))
}

test "a mover that comes out of a long cloud 2.4 pixels from its prediction is one track" {
  var night = night_of(350, f => [(0.2 * f + 0.4 * (7.0 * f).sin(), 0.0)])
  cloud_over(edit night, 20, 319)
  [track] = link_both_kinds(night) else panic("expected one track")
  expect track.kind is :slow and spans(track, 19, 320)
}

test "a short, noisy pass is seldom lost across a long cloud" {
  set_time_limit(120s)
  var lost = 0
  for seed in 0..1000 {
    var rng = random.new(seed)
    var night = night_of(368, f => with_noise([(0.15 * f, 0.0)], edit rng))
    cloud_over(edit night, 26, 325)
    if link_both_kinds(night).is_empty() { lost += 1 }
  }

  expect lost <= 10
}
