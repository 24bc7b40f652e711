import ./samples { frame_with, frame_numbers }

// An object that is in the frames from `first` to `last`, and is at (0, y) in frame `zero`. Its
// step is per frame, and it zigzags in y by `wobble`.
data Mover { first: Int, last: Int, zero: Int, step: (F64, F64), y: F64 = 0.0, wobble: F64 = 0.0 }

fn Mover.place(self, frame: Int) -> (F64, F64) {
  t = F64(frame - @zero)
  (@step.0 * t, @y + @step.1 * t + @wobble * F64((frame - @zero).floor_mod(2)))
}

// Returns each track's frames, after the frame that released it, or -1 if `finish` did. Objects
// that are in the same place are seen as one point.
fn run(
  movers: [Mover],
  frame_count: Int,
  limits: Settings = Settings {},
) -> List<(Int, List<Int>)> {
  var tracker = Tracker(limits), found = List<(Int, List<Int>)>()
  for number in 0..frame_count {
    var places = List<(F64, F64)>()
    for mover in movers {
      if mover.first <= number <= mover.last { _ = places.push_unique(mover.place(number)) }
    }

    for track in tracker.link(frame_with(number, :clear, places)) {
      found.push((number, frame_numbers(track.detections)))
    }
  }

  for track in tracker.finish() { found.push((-1, frame_numbers(track.detections))) }
  found
}

fn east(first: Int, last: Int, zero: Int = 0) -> Mover {
  Mover { first, last, zero, step: (20.0, 0.0) }
}

fn north(first: Int, last: Int, zero: Int) -> Mover {
  Mover { first, last, zero, step: (0.0, 30.0) }
}

test "a track is released at its third miss, or at the end" {
  expect run([east(0, 4)], 10) == [(7, [0, 1, 2, 3, 4])]
  expect run([east(0, 4)], 7) == [(-1, [0, 1, 2, 3, 4])]
  expect run([east(0, 3)], 10) == []
}

test "two misses are bridged, and three split a track" {
  expect run([east(0, 4), east(7, 8)], 9) == [(-1, [0, 1, 2, 3, 4, 7, 8])]
  expect run([east(0, 4), east(8, 12)], 13) == [(7, [0, 1, 2, 3, 4]), (-1, [8, 9, 10, 11, 12])]
}

test "a long pass is cut into tracks that follow on from each other" {
  expect run([east(0, 16)], 17, Settings { max_length: 6 })
    == [(10, [0, 1, 2, 3, 4, 5]), (16, [6, 7, 8, 9, 10, 11]), (-1, [12, 13, 14, 15, 16])]
  expect run([east(0, 6)], 7, Settings { min_length: 3, max_length: 3 })
    == [(2, [0, 1, 2]), (5, [3, 4, 5])]
}

test "a longer rival that is still growing keeps the point where two tracks cross" {
  expect run([north(0, 5, zero: 3), east(0, 9, zero: 3)], 10)
    == [(8, [0, 1, 2, 4, 5]), (-1, [0, 1, 2, 3, 4, 5, 6, 7, 8, 9])]
}

test "a shorter rival gives up that point, and goes on" {
  expect run([north(0, 7, zero: 6), east(5, 12, zero: 6)], 13)
    == [(10, [0, 1, 2, 3, 4, 5, 6, 7]), (-1, [5, 7, 8, 9, 10, 11, 12])]
}

test "between rivals of one length, the closer fit wins" {
  rough = Mover { ..east(0, 5, zero: 3), wobble: 0.5 }
  smooth = north(1, 6, zero: 3)
  expect run(each([rough, smooth], [smooth, rough]), 7)
    == [(-1, [1, 2, 3, 4, 5, 6]), (-1, [0, 1, 2, 4, 5])]
}

test "a loser that is left too short isn't released" {
  expect run([north(1, 5, zero: 3), east(0, 5, zero: 3)], 6) == [(-1, [0, 1, 2, 3, 4, 5])]
}

test "a loser is released after all, if the rival that beat it isn't" {
  loser = Mover { ..east(0, 4, zero: 3), wobble: 0.5 }
  rival = north(3, 7, zero: 3)
  rivals_rival = Mover { ..east(4, 12, zero: 6), y: 90.0 }
  expect run([loser, rival], 13) == [(10, [3, 4, 5, 6, 7])]
  expect run([loser, rival, rivals_rival], 13)
    == [(9, [0, 1, 2, 3, 4]), (-1, [4, 5, 6, 7, 8, 9, 10, 11, 12])]
}

const short = Settings { max_length: 10 }

test "a held track keeps the points that it won, though its rival fills up and fits better" {
  rough = Mover { ..east(0, 11, zero: 8), wobble: 0.5 }
  expect run([rough, north(1, 10, zero: 8)], 20, short)
    == [(13, [1, 2, 3, 4, 5, 6, 7, 9, 10]), (14, [0, 1, 2, 3, 4, 5, 6]), (14, [7, 8, 9, 10, 11])]
}

test "a full track that loses a point to another full one still keeps its end" {
  rough = Mover { ..east(0, 11, zero: 8), wobble: 0.5 }
  expect run([rough, north(0, 9, zero: 8)], 20, short)[1..]
    == [(14, [0, 1, 2, 3, 4, 5]), (14, [6, 7, 9, 10, 11])]
}

test "a longer rival gets a further point, and the cut moves for the others" {
  // The rival ends first, or with the mover, or is still growing then.
  last = each(11, 12, 14)
  tracks = run([east(0, 12, zero: 11), north(6, last, zero: 11)], 20, short).map(found => found.1)
  expect tracks.sorted()
    == [[0, 1, 2, 3, 4, 5, 6], List.filled_by(last - 5, at => 6 + at), [7, 8, 9, 10, 12]]
}

test "the cut stays if a rival gets the only further point" {
  expect run([east(0, 10, zero: 10), north(7, 14, zero: 10)], 20, short)
    == [(13, [0, 1, 2, 3, 4, 5, 6, 7, 8, 9]), (17, [7, 8, 9, 10, 11, 12, 13, 14])]
}

test "between a last piece and a rival of its length, the closer fit gets a further point" {
  // The rival ends first, or with the mover, or later. Their misses settle it, or `finish` does.
  (first, frame_count) = (each(7, 8, 9), each(14, 20))
  (mover, rival) = (east(0, 12, zero: 11), north(first, first + 4, zero: 11))
  rough_rival = run([mover, Mover { ..rival, wobble: 0.5 }], frame_count, short)
  expect rough_rival.map(found => found.1) == [[0, 1, 2, 3, 4, 5, 6, 7], [8, 9, 10, 11, 12]]

  rough_mover = run([Mover { ..mover, wobble: 0.5 }, rival], frame_count, short)
  expect Set.of(rough_mover.map(found => found.1))
    == Set.of([List.filled_by(5, at => first + at), [0, 1, 2, 3, 4, 5, 6], [7, 8, 9, 10, 12]])
}

test "a rival is released after all, if the last piece that beat it isn't" {
  // The cut needs all three further points, and a longer rival takes the last.
  mover = east(0, 9, zero: 9)
  longer = north(5, 10, zero: 9)
  beaten = Mover { first: 5, last: 9, zero: 9, step: (20.0, 30.0), y: 29.5, wobble: 0.5 }
  tracks = run([mover, longer, beaten], each(11, 20), Settings { max_length: 7 })
  expect tracks.map(found => found.1).sorted()
    == [[0, 1, 2, 3, 4, 5, 6], [5, 6, 7, 8, 9], [5, 6, 7, 8, 9, 10]]
}

test "between two last pieces, the closer fit gets a further point" {
  rough = Mover { ..east(0, 12, zero: 11), wobble: 0.5 }
  expect run([rough, north(0, 13, zero: 11)], each(14, 20), short).map(found => found.1).sorted()
    == [[0, 1, 2, 3, 4, 5, 6], [0, 1, 2, 3, 4, 5, 6, 7, 8], [7, 8, 9, 10, 12], [9, 10, 11, 12, 13]]
}

test "a mover that turns holds its full track until the next is long enough, or has ended" {
  expect run([east(0, 10, zero: 10), north(10, 15, zero: 10)], 20, short)
    == [(14, [0, 1, 2, 3, 4, 5, 6, 7, 8, 9]), (18, [10, 11, 12, 13, 14, 15])]
  expect run([east(0, 10, zero: 10), north(10, 13, zero: 10)], 20, short)
    == [(16, [0, 1, 2, 3, 4, 5]), (16, [6, 7, 8, 9, 10])]
}

test "objects that fly side by side each get a track" {
  all = [0, 1, 2, 3, 4, 5, 6, 7]
  expect run([east(0, 7), Mover { ..east(0, 7), y: 4.0 }], 8) == [(-1, all), (-1, all)]
}

test "a long pass leaves one live track, and only its last frames open" {
  var tracker = Tracker(Settings {})
  for number in 0..210 {
    _ = tracker.link(frame_with(number, :clear, [east(0, 209).place(number)]))
  }

  expect tracker.live.size == 1 and tracker.ledger.first_open_frame == 200
}
