// How a trail finds its mover again where it's unsure of the way, as it is across a cloud.
//
// One point there would swing the whole line, so the nearest won't do. It may be a speck or another
// mover, in a frame that missed its own. The frames beyond it show which way to go.

part of line

// Tuned: a line is unsure of the way when its `uncertainty` is over this. With fewer sightings,
// it's too rough to choose a way by.
const unsure_above = 1.5
const unsure_length = 4

// Geometry: this many sightings settle a way. With one more, they could start their own trail.
pub const settling_length = starting_length - 1

// Tuned: offsets under this, in units of `star_radius`, are as good as each other.
const least_offset = 0.01

// A line that a trail could go on along.
pub data Way {
  line: Line,
  // How many sightings it has that the trail hasn't.
  support: Size = 0,
  // How far it is from the trail's prediction, for the uncertainty of that.
  offset: F64 = 0.0,
}

// Returns how many frames beyond an unsure one have a say. If its mover is still there, one of them
// shows it.
pub fn foresight(settings: Settings) -> Size {
  Size.of(settings.star_wait) else panic("a negative star_wait is refused")
}

pub fn Line.is_unsure(self, uncertainty: F64) -> Bool {
  @sightings.size >= unsure_length and uncertainty > unsure_above
}

// Returns the way to look along in a frame, given the frames that lie beyond it. That's the nearest
// one with more than a lone sighting, if there is one. It has no support if the frame has nothing.
pub fn Line.best_way(self, tick: Tick, beyond: [Tick], spots: Spots, settings: Settings) -> Way {
  own = Line(without_stray(@sightings, settings.star_radius))
  var ways = own.ways_through(tick, beyond, spots, settings)
  if not ways.is_empty() {
    for other in beyond { ways += own.ways_through(other, beyond, spots, settings) }
  }

  ways.min_by(way => (way.support == 1, way.offset, -way.support)) else Way { line: own }
}

// Returns a way through each sighting that it could take in a frame, with its support in others.
fn Line.ways_through(
  self,
  tick: Tick,
  others: [Tick],
  spots: Spots,
  settings: Settings,
) -> List<Way> {
  (radius, uncertainty) = (settings.star_radius, @uncertainty(tick.time))
  @near(tick, uncertainty, spots, settings).filter_map(seen => {
    if not @could_take(seen, uncertainty, spots, settings) { return none }

    var line = @plus(seen), support = 1
    for other in others {
      if support == settling_length { break }
      if other.clear != tick.clear
          and line.look(other, spots, settings) is :seen(next)
          and @motion.residual(next.detection) <= reach(@sightings, @motion, other.time, radius) {
        line = line.plus(next)
        support += 1
      }
    }

    offset = @motion.residual(seen.detection) / uncertainty
    Way { line, support, offset: max(offset, least_offset * radius) }
  })
}
