// What the lab can tune. Distances are in the units of the points, and times are in seconds.

pub data Settings {
  // A point this close to a star's mean position is a sighting of that star.
  star_radius: F64 = 1.5,
  // A place is a star once it has been seen in this many frames. From 2 to `min_length`.
  star_sightings: Int = 3,
  // A frame is linked after this many more clear frames, so that a star which is new in it has been
  // learned by then. At least `star_sightings`.
  star_wait: Int = 10,
  // A star is forgotten when it's missing from more clear frames in a row than this. At least
  // `star_wait`.
  star_memory: Int = 100,
  // The fastest motion that starts a track, in units per second.
  max_speed: F64 = 10.0,
  // How far from its predicted position a track looks for its next point.
  search_radius: F64 = 8.0,
  // How far each point of a track may be from the track's fitted motion.
  fit_tolerance: F64 = 1.5,
  // How many clear frames in a row a track can miss and still go on. At least 0.
  max_misses: Int = 2,
  // A track that has looked in vain among this many cloudy frames' points waits for a clear frame,
  // unless it has four points from clear frames. It isn't finished. With no limit, a chance track
  // would meet a speck sooner or later. At least 1.
  max_cloudy_looks: Int = 10,
  // The fewest points that a released track has. At least 3, since any two points fit a line.
  min_length: Int = 5,
  // A pass is cut into tracks of this many points. The last cut moves earlier if that gives the
  // last piece `min_length`. At least `min_length`.
  max_length: Int = 20,
  // The most clear frames that a slow track spans. A slow mover is found if it covers six times
  // `star_radius` in that many. At least 0, which turns slow tracks off.
  slow_window: Int = 360,
}

// Returns settings for points in pixels that are good to about a third of a pixel.
export fn default_settings() -> Settings { Settings {} }

// Names a setting that is out of range. Distances and speeds have to be finite and above zero.
pub type BadSetting =
  | star_radius
  | star_sightings
  | star_wait
  | star_memory
  | max_speed
  | search_radius
  | fit_tolerance
  | max_misses
  | max_cloudy_looks
  | min_length
  | max_length
  | slow_window

pub fn Settings.first_bad(self) -> BadSetting? {
  if not is_positive(@star_radius) { return :star_radius }
  if not is_positive(@max_speed) { return :max_speed }
  if not is_positive(@search_radius) { return :search_radius }
  if not is_positive(@fit_tolerance) { return :fit_tolerance }
  if @max_misses < 0 { return :max_misses }
  if @max_cloudy_looks < 1 { return :max_cloudy_looks }
  if @min_length < 3 { return :min_length }
  if @max_length < @min_length { return :max_length }
  if @slow_window < 0 { return :slow_window }

  // Otherwise a run could be long enough to link stars into tracks, but too short to learn them.
  if not 2 <= @star_sightings <= @min_length { return :star_sightings }

  // Otherwise a star could be learned too late for its first frame, or forgotten before it's
  // linked. That frame's own sighting may not count, since a long cloud can forget it.
  if @star_wait < @star_sightings { return :star_wait }
  if @star_memory < @star_wait { return :star_memory }
  none
}

fn is_positive(number: F64) -> Bool { number.is_finite() and number > 0.0 }
