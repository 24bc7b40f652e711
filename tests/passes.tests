// Long nights whose right tracks are known from how they were made, and not from any linker.
//
// Movers come in pairs that pass inside each other's search radius. They cross stars, miss frames,
// and go behind speckled clouds. The field is so wide that nothing else lines up by chance.

import math { tau }
import random
import ../core/motion { Point }
import ../core/settings { Settings }
import ../core/stars { Sky }
import ./judge { Exposure, expect_rules, link }
import ./scenes { moved }

// A track's frames, each with the point that was pushed for it.
type Sightings = List<(Int, Point)>

type Night {
  rng: random.Rng,
  limits: Settings,
  frames: List<Exposure> = [],
  stars: List<Point> = [],
  truth: List<Sightings> = [],
}

test "every pass is reported with just its own points, under any settings" {
  var total = 0
  for seed in 0..150 {
    night = Night(seed)
    tracks = link(night.frames, night.limits)
    expect_rules(night.frames, night.limits, tracks)

    found = tracks.map(track => track.detections.map(seen => (seen.frame, seen.position)))
    expect found.filter(track => not night.truth.has(track)) == []
    expect night.truth.filter(track => not found.has(track)) == []
    total += found.size
  }

  expect total > 3000
}

fn Night.new(seed: Int) -> Night {
  var rng = random.new(seed)
  limits = any_settings(edit rng)
  var night = Night { rng, limits }
  while night.frames.size < 250 {
    night.add_spell(:clear)
    night.add_spell(:cloudy)
  }

  for _ in 0..5 { night.stars.push(night.anywhere()) }

  // Across a cloud, either mover's point would fit both tracks. So they meet in a clear spell.
  for frame in 4..night.frames.size - 4 {
    is_clear = night.frames[frame - 4..=frame + 4].all(near => near.sky is :clear)
    if is_clear and night.rng.chance(0.08) { night.add_pair(frame) }
  }

  night.add_stars_and_specks()
  night
}

fn any_settings(edit rng: random.Rng) -> Settings {
  min_length = rng.between(3, 8)
  star_sightings = rng.between(2, min_length)
  star_wait = star_sightings + rng.below(12)
  fit_tolerance = 0.1 + rng.float()
  Settings {
    star_radius: 0.1 + rng.float(),
    star_sightings,
    star_wait,
    star_memory: star_wait + rng.below(20),
    max_speed: 50.0 + 50.0 * rng.float(),
    search_radius: fit_tolerance * (16.0 + 8.0 * rng.float()),
    fit_tolerance,
    max_misses: rng.below(4),
    max_cloudy_looks: rng.between(1, 12),
    min_length,
    max_length: min_length + rng.below(if rng.chance(0.5) { 4 } else { 60 }),
  }
}

fn Night.add_spell(edit self, sky: Sky) {
  for _ in 0..@rng.between(1, if @rng.chance(0.5) { 3 } else { 50 }) {
    @frames.push(Exposure {
      time: 1.8e9 + 10.0 * F64(@frames.size) + @rng.float(),
      sky,
      points: [],
    })
  }
}

fn Night.add_pair(edit self, meeting: Int) {
  (place, heading) = (@anywhere(), tau * @rng.float())
  @add_mover(meeting, place, heading)

  beside = moved(place, tau * @rng.float(), 15.0 * @limits.fit_tolerance)
  @add_mover(meeting, beside, heading + tau * (0.1 + 0.3 * @rng.float()))
}

fn Night.add_mover(edit self, meeting: Int, place: Point, heading: F64) {
  speed = @limits.max_speed * (0.2 + 0.799 * @rng.float())
  Settings { min_length, max_length, .. } = @limits

  // A full track stays at the front of this, for as long as its cut could still move.
  var track = Sightings(), misses = 0, cloudy_looks = 0
  for frame in max(meeting - @rng.below(70), 0)..min(meeting + 1 + @rng.below(70), @frames.size) {
    point = moved(place, heading, speed * (@frames[frame].time - @frames[meeting].time))
    if @frames[frame].sky is :cloudy {
      // It shows through cloud only where NOTES.md promises that the point is taken.
      is_looking = cloudy_looks < @limits.max_cloudy_looks
        or track.count(((seen, _)) => @frames[seen].sky is :clear) >= 4
      if track.size < 3 or not is_looking or @rng.chance(0.7) {
        cloudy_looks += 1
        continue
      }
    } else if misses < @limits.max_misses and frame != meeting and @rng.chance(0.25) {
      misses += 1
      if @rng.chance(0.1) { @hide_on_star(frame, point) }
      continue
    }

    @frames[frame].points.push(point)
    track.push((frame, point))
    misses = 0
    cloudy_looks = 0
    if track.size == max_length + if max_length > min_length { min_length } else { 0 } {
      @truth.push(track[..max_length])
      track.remove_range(0, max_length)
    }
  }

  if track.size > max_length and track.size >= 2 * min_length {
    @truth.push(track.split_off(track.size - min_length))
  }

  if track.size >= min_length { @truth.push(track.first_items(max_length)) }
}

fn Night.hide_on_star(edit self, frame: Int, point: Point) {
  @frames[frame].points.push(point)
  @stars.push(point)
}

fn Night.add_stars_and_specks(edit self) {
  for frame in 0..@frames.size {
    var points = List.filled_by(@rng.between(1, 3), _ => @anywhere()) + @frames[frame].points
    for star in @stars {
      if @frames[frame].sky is :clear or @rng.chance(0.2) {
        points.push(moved(star, tau * @rng.float(), 0.45 * @limits.star_radius * @rng.float()))
      }
    }

    @rng.shuffle(edit points)
    @frames[frame].points = points
  }
}

fn Night.anywhere(edit self) -> Point { Point { x: 1e6 * @rng.float(), y: 1e6 * @rng.float() } }
