// Starts tentative tracks from the points of the last few frames.
//
// Any two points could be an object, so a busy frame has tens of thousands of pairs. They are tried
// and not kept: a track starts only when a third point lines up.

part starts_spec

import ./frame { Frame }
import ./ledger { Ledger }
import ./motion { Detection, DetectionId, Motion, fit, is_steady }
import ./nearby { is_near }
import ./stars { Sky }
import ./tentative { Tentative }

// Where a frame stands among those that the window has been given.
type Slot { sky: Sky, frames_before: Size, clear_before: Size }

pub type Recent { pub readonly frame: Frame, slot: Slot }

// The frames whose points can still start a track, oldest first.
pub type Window {
  pub readonly recent: List<Recent> = [],
  frame_count: Size = 0,
  clear_count: Size = 0,
}
  claim every recent in @recent {
    Slot { sky, frames_before, clear_before } = recent.slot
    clear_since = @clear_count - clear_before - if sky is :clear { 1 } else { 0 }
    0 <= clear_since < @frame_count - frames_before
  }
  claim every i in 0..@recent.size {
    every j in 0..i { @recent[j].frame.number < @recent[i].frame.number }
  }
  // So a frame that is in reach of a later slot has a lower number.
  claim every a in @recent {
    every b in @recent {
      if a.frame.number <= b.frame.number {
        a.slot.frames_before <= b.slot.frames_before and a.slot.clear_before <= b.slot.clear_before
      }
    }
  }

pub spec fn Window.is_before(self, frame: Frame) -> Bool {
  every recent in @recent { recent.frame.number < frame.number }
}

pub spec fn Window.has(self, detection: Detection) -> Bool {
  any recent in @recent { recent.frame.has(detection) }
}

pub fn Window.new() -> Window { Window {} }

pub fn Window.first_frame(self) -> Int? { @recent.first()?.frame.number }

// Returns the tracks that have their third point in `frame`, apart from those that would only
// repeat one of the `live` tracks, which have already followed it.
pub fn Window.starts(self, frame: Frame, live: [Tentative], ledger: Ledger) -> List<Tentative> {
  proved require @is_before(frame)

  claim every track in result { @is_start(track, frame, ledger) }
  claim every link: Link {
    if @is_due(link, frame, ledger) {
      any track in live + result { has_link(track, link) }
    }
  }

  var found = List<Tentative>()
  for at, middle in reverse @recent {
    invariant every track in found { @is_start(track, frame, ledger) }
    invariant every done in @recent[at..] {
      every link: Link {
        if @is_due_from(done, link, frame, ledger) { ends_any(found, link) }
      }
    }

    found.append(@starts_through(middle, frame, ledger))
  }

  without_repeats(found, live, frame)
}

// Returns the tracks that have their second point in `middle`, and their third in `frame`.
fn Window.starts_through(self, middle: Recent, frame: Frame, ledger: Ledger) -> List<Tentative> {
  proved require @is_before(frame) and any recent in @recent { identical(recent, middle) }

  claim every track in result { @is_start(track, frame, ledger) }
  claim every link: Link {
    if @is_due_from(middle, link, frame, ledger) { ends_any(result, link) }
  }

  if not is_in_reach(middle.slot, @next_slot(frame.sky), ledger.settings.max_misses) { return [] }

  var found = List<Tentative>()
  reach = ledger.settings.max_speed * (frame.time - middle.frame.time)
  for index, third in frame.detections {
    invariant every track in found { @is_start(track, frame, ledger) }
    invariant every done in frame.detections[..index] {
      every second in middle.frame.detections {
        if is_near(second.position, done.position, reach)
            and @can_start(middle, second, done, ledger) {
          ends_any(found, (second.id(), done.id()))
        }
      }
    }

    spec before = found
    seconds = middle.frame.detections
    near = middle.frame.index.within(third.position, reach)
    prove every at, second in seconds {
      if is_near(second.position, third.position, reach) { near.has(at) }
    }

    for count, at in near {
      invariant before.size <= found.size and identical(found[..before.size], before)
      invariant every done in near[..count] {
        if @can_start(middle, seconds[done], third, ledger) {
          ends_any(found, (seconds[done].id(), third.id()))
        }
      }

      if @start_from(middle, seconds[at], third, frame.sky, ledger) is some(track) {
        found.push(track)
      }
    }
  }

  found
}

// Traces a pair back to the latest frame that has a free point in line with it.
fn Window.start_from(
  self,
  middle: Recent,
  second: Detection,
  third: Detection,
  third_sky: Sky,
  ledger: Ledger,
) -> Tentative? {
  proved require any recent in @recent { identical(recent, middle) }
  proved require middle.frame.number == second.frame and second.frame < third.frame

  claim if result is some(track) {
    identical(track.detections, [track.detections[0], second, third])
      and @has(track.detections[0])
      and ledger.is_free(track.detections[0])
      and ledger.is_free(second)
      and is_steady(track.detections, ledger.settings.fit_tolerance)
      and track.misses == 0
  }

  claim if @can_start(middle, second, third, ledger) { result is not none }

  settings = ledger.settings
  motion = fit([second, third])
  for Recent { frame, slot } in reverse @recent {
    if not is_in_reach(slot, middle.slot, settings.max_misses) { continue }

    first = nearest_free(frame, motion, ledger) else continue
    skies = [frame.sky, middle.frame.sky, third_sky]
    if Tentative.start(first, second, third, skies, settings) is some(track)
        and ledger.is_free(second) {
      return track
    }
  }

  none
}

// Returns the frame's free point that is nearest to a motion, if it's within the search radius.
fn nearest_free(frame: Frame, motion: Motion, ledger: Ledger) -> Detection? {
  spec place = motion.position_at(frame.time)

  claim if result is some(found) { frame.has(found) and ledger.is_free(found) }
  claim every other in frame.detections {
    if ledger.is_free(other) and is_near(other.position, place, ledger.settings.search_radius) {
      result is some(found)
        and found.position.distance_to(place) <= other.position.distance_to(place)
    }
  }

  expected = motion.position_at(frame.time)
  radius = ledger.settings.search_radius
  frame.detections[
    try frame.index.nearest(expected, radius, at => ledger.is_free(frame.detections[at]))
  ]
}

// Adds a frame, and drops those that no later track can start from.
pub fn Window.add(edit self, take frame: Frame, max_misses: Int) {
  proved require @is_before(frame)

  claim every kept in @recent {
    identical(kept.frame, old frame) or any recent in old @recent { identical(kept, recent) }
  }

  claim @has_added(old frame, old self, max_misses)

  slot = @next_slot(frame.sky)
  @frame_count += 1
  if frame.sky is :clear { @clear_count += 1 }
  @recent.push(Recent { frame, slot })

  // A clear frame reaches at least as far back as a cloudy one.
  next = @next_slot(:clear)
  middles = @recent.map(recent => recent.slot).filter(each => is_in_reach(each, next, max_misses))
  @recent.retain(recent => {
    middles.any(middle => recent.slot == middle or is_in_reach(recent.slot, middle, max_misses))
  })
}

fn Window.next_slot(self, sky: Sky) -> Slot {
  Slot { sky, frames_before: @frame_count, clear_before: @clear_count }
}

// Returns whether points from two frames can be neighbors among a track's first three. Clear frames
// reach each other across any amount of cloud. A cloudy one reaches only the frames around it, or a
// long cloud's specks would all have to be tried against each other.
fn is_in_reach(earlier: Slot, later: Slot, max_misses: Int) -> Bool {
  steps = if earlier.sky is :clear and later.sky is :clear {
    later.clear_before - earlier.clear_before
  } else {
    later.frames_before - earlier.frames_before
  }

  0 <= steps - 1 <= max_misses
}

// An earlier detection of a track, and the track's last.
pub type Link = (DetectionId, DetectionId)

// Leaves out each new track whose last two points are in a live track, or in an earlier new one.
fn without_repeats(found: [Tentative], live: [Tentative], frame: Frame) -> List<Tentative> {
  claim every kept in result {
    any track in found { identical(kept, track) }
  }

  claim every track in found {
    any kept in live + result { has_link(kept, last_link(track)) }
  }

  var linked = Set<Link>(), started = List<Tentative>()
  for track in live {
    invariant every link in linked {
      any kept in live { has_link(kept, link) }
    }

    if track.last().frame == frame.number { add_links(edit linked, track) }
  }

  for at, track in found {
    invariant every link in linked {
      any kept in live + started { has_link(kept, link) }
    }

    invariant every done in found[..at] { linked.has(last_link(done)) }

    if linked.has(last_link(track)) { continue }
    add_links(edit linked, track)
    started.push(track)
  }

  started
}

fn last_link(track: Tentative) -> Link {
  (track.detections[track.detections.size - 2].id(), track.last().id())
}

fn add_links(edit linked: Set<Link>, track: Tentative) {
  claim every link: Link {
    linked.has(link) == ((old linked).has(link) or has_link(track, link))
  }

  for detection in track.detections { linked.add((detection.id(), track.last().id())) }
}
