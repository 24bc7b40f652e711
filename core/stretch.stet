// The part of a slow mover's pass that one slow track is chosen from, and whether it deserves one.

import ./line { Line, starting_length }
import ./settings { Settings }
import ./sightings { Sighting, Tick, are_picked_from, star_width }
import ./spots { Spots }

// The distances here are in units of `star_radius`.
//
// Tuned: a line has to go a little farther than one star's sightings could.
pub const starting_distance = star_width + 0.25

// Tuned: this includes what stars hide. It leaves room for noise below the 6 that has to be
// reported. And by the time that one drifting star has gone so far, the others have trails too.
const reported_distance = 4.0

// Geometry: ordinary tracks find anything that goes farther than this from one clear frame to the
// next, since they can't take it for a star.
const longest_step = star_width

// Tuned: a few specks line up now and then, but seldom in frames that are close together. A mover
// that is seen half of the time always has a dozen sightings, or five within 15 clear frames.
const sure_length = 12
const burst_length = 5
const burst_frames = 15

pub data Stretch {
  line: Line,
  // The first and last clear frames in which its mover was seen or hidden.
  began: Size,
  ended: Size,
}

// Returns the part of it up to the last of the ticks, if that has enough sightings.
pub fn Stretch.up_to(self, ticks: [Tick], spots: Spots, settings: Settings) -> Stretch? {
  claim if result is some(part) { are_picked_from(part.line.sightings, @line.sightings) }

  end = (try ticks.last()).clear
  sightings = @line.sightings.filter(seen => seen.clear <= end)
  if sightings.size < starting_length { return none }

  line = Line(sightings)
  if @ended <= end { return Stretch { line, began: @began, ended: @ended } }

  last_seen = line.last().clear
  hidden = ticks.last_where(tick => {
    tick.clear > last_seen and @line.look(tick, spots, settings) is not :missed
  })

  Stretch { line, began: @began, ended: hidden?.clear else last_seen }
}

// Returns whether it shows a slow mover well enough to be reported.
pub fn Stretch.is_convincing(self, ticks: [Tick], spots: Spots, settings: Settings) -> Bool {
  // The way that was hidden at either end counts only if a fixed star hid it.
  var first = @line.first().clear, last = @line.last().clear
  if @had_fixed_star((@began + first) / 2, ticks, spots, settings) { first = @began }
  if @had_fixed_star((last + @ended) / 2, ticks, spots, settings) { last = @ended }

  outruns_a_star(@line, ticks, settings)
    and covered(@line, first, last, ticks, settings) >= reported_distance * settings.star_radius
    and not could_be_chance(@line.sightings)
    and @is_slow(settings)
}

// Returns whether a line goes too far, from its first sighting to its last, to be one star's.
pub fn outruns_a_star(line: Line, ticks: [Tick], settings: Settings) -> Bool {
  covered(line, line.first().clear, line.last().clear, ticks, settings)
    > starting_distance * settings.star_radius
}

// Returns how far a line goes from one clear frame to another. The way from each to the next counts
// for at most `star_radius`, since a jump across cloud doesn't show that anything has moved.
fn covered(line: Line, first: Int, last: Int, ticks: [Tick], settings: Settings) -> F64 {
  speed = line.motion.speed()
  var distance = 0.0
  for at in 1..ticks.size {
    if first < ticks[at].clear <= last {
      distance += min(speed * (ticks[at].time - ticks[at - 1].time), settings.star_radius)
    }
  }

  distance
}

// Returns whether its place in a clear frame, in which it was hidden, was also seen during the
// other half of its way. A star that drifts seems to come out from behind itself, or to go behind
// itself when it stops, and would have gone far enough before the others have trails. But it leaves
// that place empty.
fn Stretch.had_fixed_star(
  self,
  clear: Int,
  ticks: [Tick],
  spots: Spots,
  settings: Settings,
) -> Bool {
  tick = ticks.first_where(each => each.clear >= clear) else return false
  middle = (@line.first().clear + @line.last().clear) / 2
  near = spots.within(@line.motion.position_at(tick.time), star_width * settings.star_radius)
  near.any(seen => (seen.clear < middle) != (clear < middle))
}

fn could_be_chance(sightings: [Sighting]) -> Bool {
  for last in burst_length - 1..sightings.size {
    first = last + 1 - burst_length
    if sightings[last].clear - sightings[first].clear < burst_frames { return false }
  }

  sightings.size < sure_length
}

// `max_speed` rules out only what is too fast to be taken for a star.
fn Stretch.is_slow(self, settings: Settings) -> Bool {
  speed = @line.motion.speed()
  limit = settings.star_radius * if speed <= settings.max_speed { longest_step } else { 1.0 }
  for at in 1..@line.sightings.size {
    (earlier, later) = (@line.sightings[at - 1], @line.sightings[at])
    step = speed * (later.detection.time - earlier.detection.time)
    if step <= limit * F64(later.clear - earlier.clear) { return true }
  }

  false
}
