import ./samples { along_line, frame_with, frame_numbers }

const limits = Settings { max_length: 7 }
const all_clear = [Sky.clear; 3]

// Returns a track through frames 0 to 2, and then through `more` others.
fn track(more: Int = 0) -> Tentative {
  line = along_line([0, 1, 2])
  var started =
    Tentative.start(line[0], line[1], line[2], all_clear, limits) else panic("they're in line")
  for number in 3..3 + more {
    started.follow(frame_with(number, :clear, [(10.0 * F64(number), 0.0)]), limits)
  }

  started
}

test "three points that turn a corner start nothing" {
  line = along_line([0, 1])
  expect Tentative.start(line[0], line[1], along_line([2], y: 5.0)[0], all_clear, limits) is none
}

test "a track takes the nearest point, under any sky" {
  var growing = track()
  growing.follow(frame_with(3, each(:clear, :cloudy), [(30.0, 1.0), (30.0, -0.5)]), limits)
  expect (growing.last().frame, growing.last().index) == (3, 1)
}

test "a nearby point that would spoil the fit is a miss" {
  var growing = track()
  growing.follow(frame_with(3, :clear, [(30.0, 6.0)]), limits)
  expect growing.detections.size == 3 and growing.misses == 1
}

test "after a long cloud, a point outside the search radius is left, though it would fit" {
  var growing = track()
  growing.follow(frame_with(100, :cloudy, [(1000.0, 8.5)]), limits)
  expect growing.detections.size == 3

  growing.follow(frame_with(101, :clear, [(1010.0, 7.5)]), limits)
  expect growing.detections.size == 4
}

test "deep in a cloud a track stops looking, and goes on when it clears" {
  vain_looks = each(9, 10)
  var growing = track()
  for number in 3..3 + vain_looks {
    growing.follow(frame_with(number, :cloudy, [(0.0, 99.0)]), limits)
  }

  growing.follow(frame_with(20, :cloudy, [(200.0, 0.0)]), limits)
  growing.follow(frame_with(21, :clear, [(210.0, 0.0)]), limits)
  growing.follow(frame_with(22, :cloudy, [(220.0, 0.0)]), limits)
  expect frame_numbers(growing.detections[3..])
    == if vain_looks == 9 { [20, 21, 22] } else { [21, 22] }
}

test "only misses in clear frames finish a track" {
  var growing = track()
  for number in 3..5 { growing.follow(frame_with(number, :clear, []), limits) }
  for number in 5..50 {
    growing.follow(frame_with(number, :cloudy, [(0.0, 99.0)]), limits)
  }

  expect not growing.is_finished(limits)

  growing.follow(frame_with(50, :clear, []), limits)
  expect growing.is_finished(limits)
}

expect not track(more: 3).is_finished(limits) and track(more: 4).is_finished(limits)

test "a track goes on without its released points, while it has three" {
  var ledger = Ledger(limits)
  _ = ledger.release(along_line([0, 1, 2, 3, 4]))
  expect track(more: 4).without_released(ledger) is none
  expect track(more: 5).without_released(ledger).map(left => frame_numbers(left.detections))
    == [5, 6, 7]
}

test "losing points to a rival gives a track no more misses or looks to spend" {
  var ledger = Ledger(limits), growing = track(more: 5)
  _ = ledger.release(along_line([0, 1, 2, 3, 4]))
  growing.follow(frame_with(8, :clear, []), limits)
  growing.follow(frame_with(9, :cloudy, [(0.0, 99.0)]), limits)
  expect growing.without_released(ledger).map(left => (left.misses, left.cloudy_looks)) == (1, 1)
}

test "clear points that a rival took don't count toward looking through cloud" {
  kept = each(3, 4)
  var ledger = Ledger(limits)
  _ = ledger.release(along_line([0, 1, 2, 3, 4]))
  var left = track(more: 2 + kept).without_released(ledger) else panic("it keeps three")
  for number in 10..20 {
    left.follow(frame_with(number, :cloudy, [(0.0, 99.0)]), limits)
  }

  expect left.looks_through_cloud(limits) == (kept == 4)
}
