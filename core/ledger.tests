import ./motion { Point }
import ./samples { along_line, frame_numbers }

fn Ledger.released_frames(edit self, claimed: [Detection]) -> List<Int>? {
  @release(claimed).map(track => frame_numbers(track.detections))
}

test "a track is released with its motion, and only once" {
  var ledger = Ledger(Settings {})
  detections = along_line([0, 1, 2, 3, 4])
  motion = Motion { time: 20.0, position: Point { x: 20.0, y: 0.0 }, vx: 1.0, vy: 0.0 }
  expect ledger.release(detections) == Track { motion, rms_residual: 0.0, detections }
  expect ledger.release(detections) is none
  expect ledger.release(along_line([0, 1, 2, 3, 4], index: 1)) is not none
}

test "a track that is too short takes nothing" {
  var ledger = Ledger(Settings {})
  expect ledger.release(along_line([0, 1, 2, 3])) is none
  expect ledger.released_frames(along_line([0, 1, 2, 3, 4])) == [0, 1, 2, 3, 4]
}

test "a later track keeps what an earlier one left, if that is enough" {
  var ledger = Ledger(Settings {})
  _ = ledger.release(along_line([0, 1, 2, 3, 4]))
  expect ledger.release(along_line([4, 5, 6, 7, 8])) is none
  expect ledger.released_frames(along_line([4, 5, 6, 7, 8, 9])) == [5, 6, 7, 8, 9]
}

test "a point that doesn't fit is left out, and stays free" {
  var ledger = Ledger(Settings {}), detections = along_line([0, 1, 2, 3, 4, 5])
  detections[2].position.y = 3.0
  expect ledger.released_frames(detections) == [0, 1, 3, 4, 5]
  expect ledger.is_free(detections[2])
}

test "points that could all be one star aren't a track" {
  detections = along_line([0, 1, 2, 3, 4])
  var wide = Ledger(Settings { star_radius: 20.0 }), narrow = Ledger(Settings { star_radius: 19.9 })
  expect wide.release(detections) is none
  expect narrow.release(detections) is not none
}

test "points that could be two stars aren't a track, but it's enough for either part to move" {
  frames: [[Int]] = [[0, 1, 2, 50, 51], [0, 1, 50, 51, 52]]
  detections = along_line(frames[each(0, 1)])
  var wide = Ledger(Settings { star_radius: 20.0 }), narrow = Ledger(Settings { star_radius: 19.9 })
  expect wide.release(detections) is none
  expect narrow.release(detections) is not none
}

test "closing frames forgets their detections without freeing them" {
  var ledger = Ledger(Settings {})
  detections = along_line([0, 1, 2, 3, 4])
  _ = ledger.release(detections)
  ledger.close_frames_before(4)
  ledger.close_frames_before(0)
  expect ledger.taken.size == 1
  expect detections.all(detection => not ledger.is_free(detection))
}
