// Links points of light from successive telescope frames into short tracks.
//
// For each frame, call `push` with its points and then `end_frame`, which returns the tracks that
// are ready. Call `finish` at the end of the night, or before the telescope turns to another field.
// Between two frames, `release_now` returns the tracks that are still in progress.

// A panic would lose the night's linker.
must only panic explicitly

import ./core/exposure { Exposure, clear_after, no_clear_frame_is_made_up, was_ended, was_pushed }
import ./core/frame { Frame }
import ./core/ledger { Ledger, Track, is_in_any, is_sound, share_nothing }
import ./core/motion { Detection, DetectionId, Point }
import ./core/settings { BadSetting, Settings }
import ./core/sightings { Sighting, are_in_frame_order }
import ./core/slow { SlowTracker, selection }
import ./core/stars { Catalog, Sky }
import ./core/tracker { Tracker, are_from }

// Why a call was refused. It has changed nothing.
pub type Refusal =
  // The point at this index of the batch has a coordinate that is infinite or NaN.
  | point_not_finite(Int)
  | time_not_finite
  | time_not_later
  | frame_not_ended

export fn Refusal.message(self) -> Text {
  match self {
    :point_not_finite(index) => "point {index} of the batch isn't finite"
    :time_not_finite => "the frame's time isn't finite"
    :time_not_later => "the frame's time isn't later than the one before"
    :frame_not_ended => "points were pushed, but their frame wasn't ended"
  }
}

export fn describe_bad_setting(setting: BadSetting) -> Text { "{setting.name} is out of range" }

// A frame that waits for its stars to be learned.
type WaitingFrame {
  number: Int,
  time: F64,
  sky: Sky,
  detections: List<Detection>,
  // The clear frames in its run, up to and including itself.
  clear_count: Size,
}
  claim every detection in @detections { detection.frame == @number }

// What is known of the frames since the last `finish`.
type Run {
  catalog: Catalog,
  waiting: Deque<WaitingFrame> = Deque(),
  clear_count: Size = 0,
  frames_with_points: Int = 0,
  last_time: F64? = none,
}

pub type Linker {
  // The points of the frame that hasn't been ended yet, and that frame's number.
  open_points: List<Point> = [],
  frame_number: Int = 0,
  run: Run,
  tracker: Tracker,
  slow: SlowTracker,
  // Every track that has been returned, of either kind. The tracker has a ledger of its own, so
  // that no slow track can change an ordinary one.
  returned: Ledger,
  // Every frame that has been ended.
  night: ProofOnly<List<Exposure>> = proof_only([]),
}
  claim @night.size == @frame_number and identical(@run.catalog.settings, @tracker.ledger.settings)
  // Each frame keeps its own time, mark and points while it waits, and when it's linked.
  claim every frame in @run.waiting.items() {
    was_ended(frame.number, frame.time, frame.sky, @night)
      and every detection in frame.detections { was_pushed(detection, @night) }
  }
  claim every frame in @tracker.linked {
    was_ended(frame.number, frame.time, frame.sky, @night)
      and every detection in frame.detections { was_pushed(detection, @night) }
  }
  claim every frame in @run.waiting.items() {
    @run.clear_count - frame.clear_count == clear_after(frame.number, @night)
  }
  claim are_in_order(@tracker.linked, @run.waiting.items(), @frame_number)
  claim identical(@returned.settings, @tracker.ledger.settings) and @returned.held.is_empty()
  claim @slow.is_before(@frame_number) and every detection: Detection {
    if @slow.has(detection) { was_pushed(detection, @night) }
  }
  claim every track in @returned.history {
    every detection in track.detections { was_pushed(detection, @night) }
  }
  // Every ordinary track is returned by the call that releases it.
  claim every track in @tracker.ledger.history {
    any own in @returned.history { identical(own, track) }
  }
  // No ordinary track can come to have a slow track's detection.
  claim every detection: Detection {
    if is_in_any(@returned.history, detection) {
      is_in_any(@tracker.ledger.history, detection)
        or (detection.frame < @frame_number - @run.waiting.items().size
          and not @tracker.wants(detection))
    }
  }
  claim every method { identical(@settings(), (old self).settings()) }
  // Wherever a held track is cut, none of its points is lost.
  claim every method {
    every detection: Detection {
      if (old self).is_won(detection) { @is_won(detection) }
    }
  }
  claim every method except [end_frame] { identical(@night, old @night) }
  claim every method except [end_frame, release_now, finish, link_waiting, link_next] {
    identical(@tracker, old @tracker) and identical(@run, old @run)
  }

// The waiting frames are the last ones that were ended, and all of the linked ones came before
// them.
spec fn are_in_order(linked: [Frame], waiting: [WaitingFrame], frame_count: Int) -> Bool {
  first_waiting = frame_count - waiting.size
  (every frame in linked { frame.number < first_waiting })
    and every at, frame in waiting { frame.number == first_waiting + at }
}

fn Linker.settings(self) -> Settings { @tracker.ledger.settings }

// The number of the first frame that hasn't been linked.
fn Linker.first_waiting(self) -> Int { @run.waiting.first()?.number else @frame_number }

// Every track that this linker has returned.
spec fn Linker.released(self) -> [Track] { @returned.history }

spec fn Linker.is_won(self, detection: Detection) -> Bool {
  @tracker.ledger.holds(detection) or is_in_any(@released(), detection)
}

// None of the tracks has a point from a frame that is still waiting for its stars.
spec fn Linker.are_linked(self, tracks: [Track]) -> Bool {
  every track in tracks {
    every detection in track.detections {
      detection.frame < @frame_number - @run.waiting.items().size
    }
  }
}

spec fn Linker.frames_kept(self) -> Int { @tracker.linked.size + @run.waiting.items().size }

// Whatever calls were made, the tracks that they returned keep the rules.
pub proof fn released_tracks_keep_the_rules(linker: Linker) {
  spec tracks = linker.released()

  claim every track in tracks { is_sound(track, linker.settings()) }
  claim every i in 0..tracks.size {
    every j in 0..i { share_nothing(tracks[j], tracks[i]) }
  }

  claim every track in tracks {
    every detection in track.detections { was_pushed(detection, linker.night) }
  }
}

// A track has no more misses than `end_frame` has had clear marks since the track's last point.
pub proof fn cloud_is_never_a_miss(linker: Linker) {
  claim every track in linker.tracker.live {
    track.misses <= clear_after(track.last().frame, linker.night)
  } by {
    no_clear_frame_is_made_up(linker.tracker.linked, linker.night, track.last().frame)
  }

  claim every held in linker.tracker.ledger.held {
    held.path.misses <= clear_after(held.path.last().frame, linker.night)
  } by {
    no_clear_frame_is_made_up(linker.tracker.linked, linker.night, held.path.last().frame)
  }

  claim every pass in linker.tracker.requested {
    pass.path.misses <= clear_after(pass.path.last().frame, linker.night)
  } by {
    no_clear_frame_is_made_up(linker.tracker.linked, linker.night, pass.path.last().frame)
  }
}

export fn Linker.new(settings: Settings) -> Linker fails BadSetting {
  claim if succeeds {
    identical(result.settings(), settings)
      and result.released().size == 0
      and result.night.size == 0
      and result.open_points.is_empty()
  }

  claim succeeds == (settings.first_bad() is none)

  if settings.first_bad() is some(setting) { fail setting }
  Linker {
    run: Run { catalog: Catalog(settings) },
    tracker: Tracker(settings),
    slow: SlowTracker(settings),
    returned: Ledger(settings),
  }
}

// Adds points to the current frame. A frame's points may come in any number of batches.
export fn Linker.push(edit self, points: [Point]) fails Refusal {
  claim fails == points.any(point => not (point.x.is_finite() and point.y.is_finite()))
  claim if fails {
    identical(self, old self)
  } else {
    identical(@open_points, old @open_points + points)
  }

  if points.find_where(point => not point.is_finite()) is some(index) {
    fail :point_not_finite(index)
  }

  @open_points.extend(points)
}

// Ends the current frame, and returns the tracks that are ready. Its time is in seconds from any
// epoch, and has to be later than the last frame's. If that is refused, the frame stays open, to be
// ended again or discarded.
export fn Linker.end_frame(edit self, time: F64, sky: Sky) -> List<Track> fails Refusal {
  claim succeeds == (time.is_finite() and not (old @run.last_time is some(last) and time <= last))
  claim if succeeds { @run.last_time == time and @open_points.is_empty() }
  claim if succeeds {
    identical(@night, old @night + [Exposure { time, sky, points: old @open_points }])
  }

  claim if fails {
    identical(self, old self)
  } else {
    identical(@released(), (old self).released() + result)
  }

  // No frame is lost, none waits for longer than `star_wait`, and no track is cut short.
  claim if succeeds { @frames_kept() == (old self).frames_kept() + 1 }
  claim if succeeds {
    every frame in @run.waiting.items() {
      clear_after(frame.number, @night) < @settings().star_wait
    }
  }

  claim Tracker.finish never called
  claim if succeeds {
    @run.frames_with_points == old @run.frames_with_points + min(old @open_points.size, 1)
  }

  if not time.is_finite() { fail :time_not_finite }
  if @run.last_time is some(last) and time <= last { fail :time_not_later }

  @night = proof_only(@night + [Exposure { time, sky, points: @open_points }])
  @run.add_frame(@frame_number, time, sky, @open_points)
  if sky is :clear { @slow.observe(@frame_number, time, @open_points) }
  @open_points.clear()
  @frame_number += 1
  ordinary = @link_waiting(@settings().star_wait)
  ordinary + @release_slow(is_last: false)
}

// Drops the points that were pushed since the last frame ended. No frame number is used up.
export fn Linker.discard_frame(edit self) {
  claim identical(self, Linker { ..old self, open_points: [] })

  @open_points.clear()
}

// Returns a track for each mover that is good enough to report so far, and each full track that is
// being held. The ordinary ones come first. Frames that are waiting for their stars give them no
// points. The night goes on, and what a mover does afterward is another track, if it's enough for
// one.
export fn Linker.release_now(edit self) -> List<Track> fails Refusal {
  claim succeeds == (old @open_points).is_empty()
  claim if fails or result.is_empty() {
    identical(self, old self)
  } else {
    identical(@released(), (old self).released() + result)
  }

  // The stars, the time, the frame numbers and the waiting frames are as they were.
  claim identical(self, Linker { ..old self, tracker: @tracker, slow: @slow, returned: @returned })
  claim if succeeds { @tracker.ledger.held.is_empty() }
  claim if succeeds { @are_linked(result) }

  if not @open_points.is_empty() { fail :frame_not_ended }

  ordinary = @tracker.release_now()
  prove every track in ordinary { are_from(track.detections, @tracker.linked) }
  prove (old self).are_linked(ordinary)
  @returned.record(ordinary)
  @slow.forget(ordinary.flat_map(track => track.detections))

  slow = @release_movers(@slow.movers_before(@first_waiting()))
  @slow.cut_after(Set.of(slow.filter_map(track => track.detections.last()?.id())))
  ordinary + slow
}

// Finishes every track, and returns those that are good enough. The linker then forgets the stars,
// the slow movers and the time, and can be used for another field. Frame numbers carry on.
export fn Linker.finish(edit self) -> List<Track> fails Refusal {
  claim succeeds == (old @open_points).is_empty()
  claim if fails {
    identical(self, old self)
  } else {
    identical(@released(), (old self).released() + result)
  }

  claim if succeeds {
    @open_points.is_empty()
      and @run.waiting.is_empty()
      and @tracker.live.is_empty()
      and @tracker.ledger.held.is_empty()
  }

  claim if old @run.frames_with_points >= @settings().min_length {
    @frames_kept() == (old self).frames_kept()
  }

  if not @open_points.is_empty() { fail :frame_not_ended }

  // So short a run has no track in it, and trying all its unlearned stars could take minutes.
  settings = @settings()
  if @run.frames_with_points < settings.min_length { @run.waiting.clear() }

  @run.catalog.finish(@run.clear_count)
  from_waiting = @link_waiting(wait: 0)
  @run = Run { catalog: Catalog(settings) }
  last = @tracker.finish()
  @returned.record(last)
  prove if old @run.frames_with_points >= settings.min_length {
    @frames_kept() == (old self).frames_kept()
  }

  from_waiting + last + @release_slow(is_last: true)
}

// Returns the mean positions of the stars that are known now.
export fn Linker.stars(self) -> List<Point> { @run.catalog.stars() }

fn Run.add_frame(edit self, number: Int, time: F64, sky: Sky, points: [Point]) {
  // Just the points that are at a known star are set aside.
  claim @waiting.items().last() is some(frame) and every index, point in points {
    @catalog.has_star_at(point) != any detection in frame.detections { detection.index == index }
  }

  @catalog.observe(points, sky)
  @last_time = time
  if sky is :clear { @clear_count += 1 }
  if not points.is_empty() { @frames_with_points += 1 }

  // Known stars are left out now, so that frames that wait through a long cloud take little memory.
  var detections = List<Detection>()
  for index, position in points {
    if not @catalog.has_star_at(position) {
      detections.push(Detection { frame: number, index, time, position })
    }
  }

  @waiting.push_back(WaitingFrame { number, time, sky, detections, clear_count: @clear_count })
}

// Takes the oldest waiting frame, without its stars, if `wait` clear frames have followed it.
fn Run.next_frame(edit self, wait: Int) -> Frame? {
  claim if result is some(frame) {
    (old @waiting).items().first() is some(oldest)
      and @clear_count - oldest.clear_count >= wait
      and every detection in oldest.detections {
        frame.has(detection) == not @catalog.has_star_at(detection.position)
      }
  }

  if @clear_count - (try @waiting.first()).clear_count < wait { return none }

  oldest = try @waiting.pop_front()
  moving = oldest.detections.filter(detection => not @catalog.has_star_at(detection.position))
  Frame(oldest.number, oldest.time, oldest.sky, moving)
}

fn Linker.link_waiting(edit self, wait: Int) -> List<Track> {
  claim identical(@released(), (old self).released() + result)
  claim @frames_kept() == (old self).frames_kept()
  claim every frame in @run.waiting.items() { clear_after(frame.number, @night) < wait }

  var released = List<Track>()
  while @link_next(wait) is some(tracks) { released.append(tracks) }

  released
}

// Links the oldest waiting frame, if `wait` clear frames have followed it.
fn Linker.link_next(edit self, wait: Int) -> List<Track>? {
  claim @frames_kept() == (old self).frames_kept()
  claim if result is some(tracks) {
    identical(@released(), (old self).released() + tracks)
  } else {
    identical(@released(), (old self).released())
      and every frame in @run.waiting.items() { clear_after(frame.number, @night) < wait }
  }

  tracks = @tracker.link(try @run.next_frame(wait))
  prove every frame in @tracker.linked {
    every detection in frame.detections { was_pushed(detection, @night) }
  }

  prove every track in tracks { are_from(track.detections, @tracker.linked) }

  @returned.record(tracks)
  @slow.forget(tracks.flat_map(track => track.detections))
  tracks
}

// Returns the slow tracks that are due. It leaves the ordinary tracker and its stars alone.
fn Linker.release_slow(edit self, is_last: Bool) -> List<Track> {
  claim identical(@released(), (old self).released() + result)
  claim identical(self, Linker { ..old self, slow: @slow, returned: @returned })
  claim every track in result {
    track.kind is :slow and track.detections.size <= @settings().max_length
  }

  released = @release_movers(@slow.end_trails(is_last))
  if is_last { @slow = SlowTracker(@settings()) }
  @returned.close_frames_before(@slow.first_frame() else @frame_number)
  released
}

// Makes a slow track for each mover, from the sightings that no ordinary track has or could take.
fn Linker.release_movers(edit self, movers: [List<Sighting>]) -> List<Track> {
  proved require every sightings in movers {
    are_in_frame_order(sightings) and every seen in sightings { was_pushed(seen.detection, @night) }
  }

  claim identical(@released(), (old self).released() + result)
  claim identical(self, Linker { ..old self, returned: @returned })
  claim if result.is_empty() { identical(self, old self) }
  claim @are_linked(result)
  claim every track in result {
    track.kind is :slow and track.detections.size <= @settings().max_length
  }

  wanted = if movers.is_empty() { Set<DetectionId>() } else { @tracker.wanted() }
  first_waiting = @first_waiting()
  settings = @settings()

  var released = List<Track>()
  for sightings in movers {
    free = sightings.filter(seen => {
      seen.detection.frame < first_waiting
        and not wanted.has(seen.detection.id())
        and @returned.is_free(seen.detection)
    })

    if @returned.release(selection(free, settings), :slow) is some(track) { released.push(track) }
  }

  released
}
