// Learns which points stay still.

import ./motion { Point }
import ./nearby { PointIndex, is_near }
import ./settings { Settings }

// In a cloudy frame, the points that are there count, but those that are missing don't.
pub type Sky = clear | cloudy

// A place where a point has been seen. It's a star once it has enough sightings.
type Site {
  // The mean of its sightings.
  position: Point,
  sightings: Int = 1,
  clear_sightings: Int,
  is_star: Bool = false,
  // How many frames have counted against it since its last sighting.
  misses: Int = 0,
}

pub type Catalog {
  pub readonly settings: Settings,
  sites: List<Site> = [],
  // The sites' positions.
  index: PointIndex = PointIndex([]),
}
  claim identical(@index.points, @sites.map(site => site.position))

pub fn Catalog.new(settings: Settings) -> Catalog { Catalog { settings } }

// Learns from all the points of one frame.
pub fn Catalog.observe(edit self, points: [Point], sky: Sky) {
  if sky is :cloudy and points.is_empty() { return }

  var is_seen = List.filled(@sites.size, false), new_sites = List<Site>()
  for point in points {
    if @index.nearest(point, @settings.star_radius, _ => true) is some(at) {
      // Two points in one frame don't show that anything has stayed still.
      if not is_seen[at] { @sites[at].add_sighting(point, sky, @settings) }
      is_seen[at] = true
    } else {
      new_sites.push(Site { position: point, clear_sightings: if sky is :clear { 1 } else { 0 } })
    }
  }

  for at in 0..@sites.size {
    if not is_seen[at] and @sites[at].ages_under(sky) { @sites[at].misses += 1 }
  }

  memory = @settings.star_memory
  @sites.retain(site => site.misses <= memory)
  @sites.append(new_sites)
  @index = PointIndex(@sites.map(site => site.position))
}

// Learns what it can when no more frames will come. There may have been too few clear ones for
// `star_sightings`, but a place that was in all of them has stayed still.
pub fn Catalog.finish(edit self, clear_count: Int) {
  if clear_count < 2 { return }

  for edit site in @sites {
    if site.clear_sightings == clear_count { site.is_star = true }
  }
}

pub fn Catalog.has_star_at(self, point: Point) -> Bool {
  claim if result {
    any site in @sites {
      site.is_star and site.position.distance_to(point) <= @settings.star_radius
    }
  } else {
    every site in @sites {
      not (site.is_star and is_near(site.position, point, @settings.star_radius))
    }
  }

  @index.nearest(point, @settings.star_radius, at => @sites[at].is_star) is not none
}

pub fn Catalog.stars(self) -> List<Point> {
  @sites.filter(site => site.is_star).map(site => site.position)
}

fn Site.add_sighting(edit self, point: Point, sky: Sky, settings: Settings) {
  @sightings += 1
  @position.x += (point.x - @position.x) / F64(@sightings)
  @position.y += (point.y - @position.y) / F64(@sightings)
  @misses = 0
  if sky is :clear { @clear_sightings += 1 }
  if @sightings >= settings.star_sightings { @is_star = true }
}

// Cloud doesn't count against a site, unless it's only a speck in that cloud. Those would otherwise
// pile up through a cloudy night, and meet each other by chance.
fn Site.ages_under(self, sky: Sky) -> Bool {
  sky is :clear or not (@clear_sightings > 0 or @is_star)
}
