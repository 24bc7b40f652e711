// The linker gives the plain model's tracks, from the same calls, in fields where rivals abound.
// The model knows nothing of slow tracks, so they can't have changed an ordinary one.

import random
import ../core/ledger { Track }
import ../core/motion { Detection, Point }
import ../core/settings { Settings }
import ../core/stars { Sky }
import ../skylink { Linker }
import ./judge { Exposure, expect_rules }
import ./model { plain_tracks }

test "the linker agrees with the plain model" (seed: u32) { _ = expect_agreement(seed) }

test "the linker agrees with the plain model when tracks are released on request, seldom or often" (
  seed: u32,
) {
  _ = expect_agreement(seed, request_chance: 1.0 / F64(1 + seed % 20))
}

test "the drawn fields have plenty of tracks to agree on" {
  expect List.filled_by(20, seed => expect_agreement(seed)).sum() > 200
}

// Links two fields with one linker, and returns how many tracks they had.
fn expect_agreement(seed: Int, request_chance: F64 = 0.0) -> Int {
  var asking = random.new(seed + 1)
  var rng = random.new(seed)
  limits = any_settings(edit rng)
  var linker = Linker(limits), night = List<Exposure>(), total = 0
  for _ in 0..2 {
    field = busy_field(edit rng, frames: if rng.chance(0.3) { rng.below(8) } else { rng.below(60) })
    requests = List.filled_by(field.size, call => call).filter(_ => asking.chance(request_chance))
    found = link_untidily(edit linker, field, requests, edit rng)
    expected = plain_tracks(field, limits, requests).map(((call, points)) => {
      (call, points.map(seen => Detection { ..seen, frame: night.size + seen.frame }))
    })

    ordinary = found.filter(((_, track)) => track.kind is :ordinary)
    expect ordinary.map(((call, track)) => (call, track.detections)) == expected

    night += field
    expect_rules(night, limits, found.map(((_, track)) => track))
    total += ordinary.size
  }

  total
}

// Pushes each frame in two batches, and sometimes after a frame that is discarded.
fn link_untidily(
  edit linker: Linker,
  field: [Exposure],
  requests: [Int],
  edit rng: random.Rng,
) -> List<(Int, Track)> {
  var found = List<(Int, Track)>()
  for call, Exposure { time, sky, points } in field {
    if rng.chance(0.1) {
      linker.push(points)
      linker.discard_frame()
    }

    cut = rng.between(0, points.size)
    linker.push(points[..cut])
    linker.push(points[cut..])
    found += linker.end_frame(time, sky).map(track => (call, track))
    if requests.has(call) { found += linker.release_now().map(track => (call, track)) }
  }

  found + linker.finish().map(track => (field.size, track))
}

fn any_settings(edit rng: random.Rng) -> Settings {
  min_length = rng.between(3, 6)
  star_sightings = rng.between(2, min_length)
  star_wait = star_sightings + rng.below(4)
  Settings {
    star_radius: 0.2 + rng.float(),
    star_sightings,
    star_wait,
    star_memory: star_wait + rng.below(6),
    max_speed: 2.0 + 8.0 * rng.float(),
    search_radius: 1.0 + 7.0 * rng.float(),
    fit_tolerance: 0.3 + 1.5 * rng.float(),
    max_misses: rng.below(4),
    max_cloudy_looks: rng.between(1, 4),
    min_length,
    max_length: min_length + rng.below(10),
    slow_window: rng.below(80),
  }
}

data Source { position: Point, vx: F64, vy: F64 }

// Stars and movers come and go among specks, at uneven times, under spells of cloud.
fn busy_field(edit rng: random.Rng, frames: Int) -> List<Exposure> {
  var field = List<Exposure>(), sources = List<Source>(), time = 0.0, sky = Sky.clear
  for _ in 0..frames {
    step = 0.5 + rng.float()
    time += step
    if rng.chance(0.3) {
      sky = if rng.chance(0.4) { :cloudy } else { :clear }
    }

    sources.retain(_ => rng.chance(0.92))
    for _ in 0..if field.is_empty() { 3 } else { rng.below(2) } {
      speed = if rng.chance(0.3) { 0.0 } else { 8.0 }
      position = Point { x: 20.0 * rng.float(), y: 20.0 * rng.float() }
      sources.push(Source { position, vx: spread(edit rng, speed), vy: spread(edit rng, speed) })
    }

    var points =
      List.filled_by(rng.below(3), _ => Point { x: 20.0 * rng.float(), y: 20.0 * rng.float() })
    for edit source in sources {
      source.position.x += source.vx * step
      source.position.y += source.vy * step
      if rng.chance(if sky is :clear { 0.85 } else { 0.25 }) {
        Point { x, y } = source.position
        points.push(Point { x: x + spread(edit rng, 0.8), y: y + spread(edit rng, 0.8) })
      }
    }

    rng.shuffle(edit points)
    field.push(Exposure { time, sky, points })
  }

  field
}

fn spread(edit rng: random.Rng, width: F64) -> F64 { width * (rng.float() - 0.5) }
