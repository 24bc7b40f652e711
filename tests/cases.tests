// One mover, in nights that are spelled out frame by frame.

import ../core/ledger { Track }
import ../core/motion { Point }
import ../core/settings { Settings }
import ../core/stars { Sky }
import ../skylink { Linker }
import ./answers { frames_of, span }
import ./judge { Exposure, expect_rules, link, link_both_kinds }
import ./scenes { night_of }

// What a frame shows. The mover is at (50 × frame, 0), and a speck is far from it.
table View | sky: Sky {
  seen     | :clear
  aside    | :clear
  missed   | :clear
  glimpsed | :cloudy
  hidden   | :cloudy
  speckled | :cloudy
}

fn View.points(self, frame: Int) -> List<Point> {
  match self {
    :seen | :glimpsed => [Point { x: 50.0 * F64(frame), y: 0.0 }]
    :aside => [Point { x: 50.0 * F64(frame), y: 30.0 }]
    :missed | :hidden => []
    :speckled => [Point { x: 5000.0 * F64(frame), y: 9000.0 }]
  }
}

// Each spell is a view, and how many frames in a row show it.
fn night_from_spells(spells: [(View, Int)]) -> List<Exposure> {
  views = spells.flat_map(((view, count)) => List.filled(count, view))
  List.filled_by(views.size, frame => {
    Exposure { time: 10.0 * F64(frame), sky: views[frame].sky, points: views[frame].points(frame) }
  })
}

// Returns the frames of each track.
fn tracks_of(
  spells: [(View, Int)],
  limits: Settings = Settings {},
  requests: [Int] = [],
) -> List<List<Int>> {
  tracks_in(night_from_spells(spells), limits, requests)
}

fn tracks_in(night: [Exposure], limits: Settings, requests: [Int] = []) -> List<List<Int>> {
  tracks = link(night, limits, requests)
  expect_rules(night, limits, tracks)
  tracks.map(frames_of)
}

test "a track with four clear points sees through any length of speckled cloud" {
  cloud = each(10, 500)
  expect tracks_of([(:seen, 4), (:speckled, cloud), (:glimpsed, 4)])
    == [span(0, 3) + span(cloud + 4, cloud + 7)]
}

test "a track with three clear points stops looking after max_cloudy_looks" {
  expect tracks_of([(:seen, 3), (:glimpsed, 1), (:speckled, 10), (:glimpsed, 4)]) == []
  expect tracks_of([(:seen, 3), (:speckled, 9), (:glimpsed, 4)]) == [span(0, 2) + span(12, 15)]
}

test "the last cut moves, so that the end of a pass is long enough" {
  expect tracks_of([(:seen, 20)]) == [span(0, 19)]
  expect tracks_of([(:seen, 21)]) == [span(0, 15), span(16, 20)]
  expect tracks_of([(:seen, 24)]) == [span(0, 18), span(19, 23)]
  expect tracks_of([(:seen, 25)]) == [span(0, 19), span(20, 24)]
  expect tracks_of([(:seen, 41)]) == [span(0, 19), span(20, 35), span(36, 40)]
}

test "the end of a pass can come after two misses or any cloud, but not three misses" {
  expect tracks_of([(:seen, 20), (:missed, 2), (:seen, 2)]) == [span(0, 16), [17, 18, 19, 22, 23]]
  expect tracks_of([(:seen, 20), (:missed, 3), (:seen, 2)]) == [span(0, 19)]
  expect tracks_of([(:seen, 20), (each(:hidden, :speckled), 30), (each(:seen, :glimpsed), 2)])
    == [span(0, 16), [17, 18, 19, 50, 51]]
}

test "the cut stays if the first piece would be too short, or the points are off the path" {
  expect tracks_of([(:seen, 10)], Settings { max_length: 6 }) == [span(0, 4), span(5, 9)]
  expect tracks_of([(:seen, 9)], Settings { max_length: 6 }) == [span(0, 5)]
  expect tracks_of([(:seen, 20), (:aside, 2)]) == [span(0, 19)]
}

test "a full track is held only until its mover has ended, or has five more points" {
  expect release_frames([(:seen, 60)]) == [34, 54]
  expect release_frames([(:seen, 24), (:missed, 30)]) == [36, 36]
}

test "a full track of just min_length points isn't held, and its cut doesn't move" {
  (spells, limits) = ([(View.seen, 12), (View.missed, 18)], Settings { max_length: 5 })
  expect tracks_of(spells, limits) == [span(0, 4), span(5, 9)]
  expect release_frames(spells, limits) == [14, 19]
}

// Returns the frame at whose end each track is returned, without calling `finish`.
fn release_frames(spells: [(View, Int)], limits: Settings = Settings {}) -> List<Int> {
  var linker = Linker(limits), frames = List<Int>()
  for frame, Exposure { time, sky, points } in night_from_spells(spells) {
    linker.push(points)
    frames += linker.end_frame(time, sky).map(_ => frame)
  }

  frames
}

test "five further points are the next track, though they're too far apart in cloud to start one" {
  glimpses = List.filled(6, 0).flat_map(_ => [(View.speckled, 4), (View.glimpsed, 1)])
  expect tracks_of([(View.seen, 20)] + glimpses) == [span(0, 19), [24, 29, 34, 39, 44, 49]]
}

test "a mover is still followed after a request, though its points couldn't start a track" {
  // Its track is growing, or held, or held with a cut to move. The request comes just after the
  // cloud, whose frames are still waiting.
  seen = each(8, 20, 22)
  glimpses = List.filled(6, 0).flat_map(_ => [(View.speckled, 4), (View.glimpsed, 1)])
  spells = [(View.seen, seen), (View.missed, 2)] + glimpses + [(View.missed, 9)]
  limits = Settings { star_wait: 3 }
  tracks = tracks_of(spells, limits, requests: [seen + 32])
  expect tracks.flat_map(frames => frames)
    == span(0, seen - 1) + List.filled_by(6, at => seen + 6 + 5 * at)
  expect tracks.last()?.size == 6
}

test "what a mover does after a request is reported if it has five points" {
  expect tracks_of([(:seen, 12), (:missed, 6)], requests: [17]) == [span(0, 7)]
  expect tracks_of([(:seen, 13), (:missed, 5)], requests: [17]) == [span(0, 7), span(8, 12)]
  expect tracks_of([(:seen, 30)], requests: [17]) == [span(0, 7), span(8, 24), span(25, 29)]
}

test "asking after every frame gives tracks of five points" {
  expect tracks_of([(:seen, 30)], requests: span(0, 29))
    == [span(0, 4), span(5, 9), span(10, 14), span(15, 19), span(20, 29)]
}

// Returns the frames of each track, for a mover that is seen in every frame, at these places.
fn tracks_along(frame_count: Int, place: fn(F64) -> (F64, F64)) -> List<List<Int>> {
  tracks_in(night_of(frame_count, f => [place(f)]), Settings {})
}

test "a further point has to fit, and not just be within the search radius" {
  expect tracks_along(21, t => (50.0 * t, if t < 20.0 { 0.0 } else { 3.0 })) == [span(0, 19)]
}

test "a pass that curves so that only 20 points in a row fit a line keeps its end" {
  expect tracks_along(24, t => (50.0 * t, 0.025 * t * t)) == [span(0, 18), span(19, 23)]
}

test "the cut stays if the last piece would lose a point to its own fit" {
  zigzag = [0.8, 0.8, -1.2, 0.8, 0.8]
  expect tracks_along(21, t => (50.0 * t, zigzag.get(t.to_int_clamped(0, 20) - 16) else 0.0))
    == [span(0, 19)]
}

test "the cut stays if the last piece moves too little to be told from a star" {
  limits = Settings { star_radius: 110.0, star_sightings: 5 }
  expect tracks_of([(:seen, 22)], limits) == [span(0, 19)]
}

test "a mover that turns just after the cut doesn't lose its next track to the last piece" {
  expect tracks_along(25, t => (50.0 * t, 5.0 * max(t - 20.0, 0.0))) == [span(0, 19), span(20, 24)]
  expect tracks_along(24, t => (50.0 * t, 5.0 * max(t - 20.0, 0.0))) == [span(0, 15), span(16, 20)]
}

test "max_speed applies to the step from a track's second point to its third, and not before" {
  [track] = link_along_x([0.0, 101.0, 200.0, 300.0, 400.0]) else panic("expected one track")
  expect track.kind is :ordinary and track.detections.size == 5
  expect (track.motion.vx - 9.99).abs() < 1e-12
  expect link_along_x([0.0, 99.0, 200.0, 301.0, 402.0]) == []
}

fn link_along_x(xs: [F64]) -> List<Track> {
  link_both_kinds(night_of(xs.size, f => [(xs[f.to_int() else never], 0.0)]))
}
