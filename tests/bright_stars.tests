// Stars that show in every clear frame, among specks and under any weather.
//
// All of them are on one lattice, so that a point which isn't set aside soon lines up with others.

import random
import ../core/motion { Point }
import ../core/settings { Settings }
import ../core/stars { Sky }
import ./judge { Exposure, link }

test "a bright star is in no track, if there are two clear frames" (seed: u32) {
  var rng = random.new(seed)
  limits = any_settings(edit rng)
  lattice = List.filled_by(100, at => Point { x: 10.0 * F64(at % 10), y: 10.0 * F64(at / 10) })
  stars = lattice.filter(_ => rng.chance(0.4))

  var night = List<Exposure>()
  for frame, sky in any_weather(edit rng) {
    points = lattice.filter(place => (sky is :clear and stars.has(place)) or rng.chance(0.05))
    night.push(Exposure { time: 10.0 * F64(frame), sky, points })
  }

  for track in link(night, limits) {
    expect track.detections.filter(seen => stars.has(seen.position)) == []
  }
}

fn any_settings(edit rng: random.Rng) -> Settings {
  min_length = rng.between(3, 7)
  star_sightings = rng.between(2, min_length)
  var limits = Settings { star_sightings, min_length, star_wait: rng.below(10) }

  // Often the least that is accepted.
  while limits.first_bad() is not none { limits.star_wait += 1 }
  Settings {
    ..limits,
    star_memory: limits.star_wait + rng.below(if rng.chance(0.7) { 2 } else { 100 }),
  }
}

fn any_weather(edit rng: random.Rng) -> List<Sky> {
  var skies = List.filled(rng.between(2, 12), Sky.clear) + List.filled(rng.below(40), Sky.cloudy)
  rng.shuffle(edit skies)
  skies
}
