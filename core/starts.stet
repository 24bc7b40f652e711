// Starts tentative tracks from the points of the last few frames.
//
// Any two points could be an object, so a busy frame has tens of thousands of pairs. They are tried
// and not kept: a track starts only when a third point lines up.

import ./frame { Frame }
import ./ledger { Ledger }
import ./motion { Detection, DetectionId, fit, is_steady }
import ./stars { Sky }
import ./tentative { Tentative }

// Where a frame stands among those that the window has been given.
type Slot { sky: Sky, frames_before: Size, clear_before: Size }

pub type Recent { pub readonly frame: Frame, slot: Slot }

// The frames whose points can still start a track, oldest first.
pub type Window {
  pub readonly recent: List<Recent> = [],
  frame_count: Size = 0,
  clear_count: Size = 0,
}
  claim every recent in @recent {
    recent.slot.frames_before < @frame_count and recent.slot.clear_before <= @clear_count
  }
  claim every i in 0..@recent.size {
    every j in 0..i { @recent[j].frame.number < @recent[i].frame.number }
  }
  // So a frame that is in reach of a later slot has a lower number.
  claim every a in @recent {
    every b in @recent {
      if a.frame.number <= b.frame.number {
        a.slot.frames_before <= b.slot.frames_before and a.slot.clear_before <= b.slot.clear_before
      }
    }
  }

pub spec fn Window.is_before(self, frame: Frame) -> Bool {
  every recent in @recent { recent.frame.number < frame.number }
}

pub spec fn Window.has(self, detection: Detection) -> Bool {
  any recent in @recent { recent.frame.has(detection) }
}

pub fn Window.new() -> Window { Window {} }

pub fn Window.first_frame(self) -> Int? { @recent.first()?.frame.number }

// Returns the tracks that have their third point in `frame`, apart from those that would only
// repeat one of the `live` tracks, which have already followed it.
pub fn Window.starts(self, frame: Frame, live: [Tentative], ledger: Ledger) -> List<Tentative> {
  proved require @is_before(frame)

  claim every track in result { @is_start(track, frame, ledger) }

  var linked = Set<Link>(), started = List<Tentative>()
  for track in live {
    if track.last().frame == frame.number { add_links(edit linked, track) }
  }

  for middle in reverse @recent {
    invariant every track in started { @is_start(track, frame, ledger) }

    if not is_in_reach(middle.slot, @next_slot(frame.sky), ledger.settings.max_misses) { continue }

    reach = ledger.settings.max_speed * (frame.time - middle.frame.time)
    for third in frame.detections {
      invariant every track in started { @is_start(track, frame, ledger) }

      for at in middle.frame.index.within(third.position, reach) {
        invariant every track in started { @is_start(track, frame, ledger) }

        second = middle.frame.detections[at]
        track = @start_from(middle, second, third, ledger) else continue
        if not ledger.is_free(second) or linked.has((second.id(), third.id())) { continue }
        add_links(edit linked, track)
        started.push(track)
      }
    }
  }

  started
}

pub spec fn Window.is_start(self, track: Tentative, frame: Frame, ledger: Ledger) -> Bool {
  track.detections is [first, second, third]
    and @has(first)
    and ledger.is_free(first)
    and @has(second)
    and ledger.is_free(second)
    and frame.has(third)
    and is_steady(track.detections, ledger.settings.fit_tolerance)
    and track.misses == 0
}

// Traces a pair back to the latest frame that has a free point in line with it.
fn Window.start_from(
  self,
  middle: Recent,
  second: Detection,
  third: Detection,
  ledger: Ledger,
) -> Tentative? {
  proved require any recent in @recent { identical(recent, middle) }
  proved require middle.frame.number == second.frame and second.frame < third.frame

  claim if result is some(track) {
    identical(track.detections, [track.detections[0], second, third])
      and @has(track.detections[0])
      and ledger.is_free(track.detections[0])
      and is_steady(track.detections, ledger.settings.fit_tolerance)
      and track.misses == 0
  }

  settings = ledger.settings
  motion = fit([second, third])
  for Recent { frame, slot } in reverse @recent {
    if not is_in_reach(slot, middle.slot, settings.max_misses) { continue }

    expected = motion.position_at(frame.time)
    at = frame.index.nearest(
      expected,
      settings.search_radius,
      i => ledger.is_free(frame.detections[i]),
    ) else continue
    if Tentative.start(frame.detections[at], second, third, settings) is some(track) {
      return track
    }
  }

  none
}

// Adds a frame, and drops those that no later track can start from.
pub fn Window.add(edit self, take frame: Frame, max_misses: Int) {
  proved require @is_before(frame)

  claim every kept in @recent {
    identical(kept.frame, old frame) or any recent in old @recent { identical(kept, recent) }
  }

  slot = @next_slot(frame.sky)
  @frame_count += 1
  if frame.sky is :clear { @clear_count += 1 }
  @recent.push(Recent { frame, slot })

  // A clear frame reaches at least as far back as a cloudy one.
  next = @next_slot(:clear)
  middles = @recent.map(recent => recent.slot).filter(each => is_in_reach(each, next, max_misses))
  @recent.retain(recent => {
    middles.any(middle => recent.slot == middle or is_in_reach(recent.slot, middle, max_misses))
  })
}

fn Window.next_slot(self, sky: Sky) -> Slot {
  Slot { sky, frames_before: @frame_count, clear_before: @clear_count }
}

// Returns whether points from two frames can be neighbors among a track's first three. Clear frames
// reach each other across any amount of cloud. A cloudy one reaches only the frames around it, or a
// long cloud's specks would all have to be tried against each other.
fn is_in_reach(earlier: Slot, later: Slot, max_misses: Int) -> Bool {
  steps = if earlier.sky is :clear and later.sky is :clear {
    later.clear_before - earlier.clear_before
  } else {
    later.frames_before - earlier.frames_before
  }

  0 <= steps - 1 <= max_misses
}

// An earlier detection of a track, and the track's last.
type Link = (DetectionId, DetectionId)

fn add_links(edit linked: Set<Link>, track: Tentative) {
  for detection in track.detections { linked.add((detection.id(), track.last().id())) }
}
