import ./samples { along_line, frame_with, frame_numbers }
import ./settings { Settings }

// Returns the frames of each track that starts in the last frame. There's a letter for each frame:
// `o` has the object and `-` doesn't, and `c` and `~` are the same under cloud. All have a far
// speck.
fn starts_after(
  pattern: Str,
  ledger: Ledger = Ledger(Settings {}),
  live: [Tentative] = [],
) -> List<List<Int>> {
  var window = Window(), started = List<Tentative>()
  for number, letter in pattern.bytes {
    var places: List<(F64, F64)> = [(0.0, 1e6 * F64(number + 1))]
    if letter is 'o' | 'c' { places.insert(0, (10.0 * F64(number), 0.0)) }
    frame = frame_with(number, if letter is 'c' | '~' { :cloudy } else { :clear }, places)
    started = window.starts(frame, if number == pattern.size - 1 { live } else { [] }, ledger)
    window.add(frame, ledger.settings.max_misses)
  }

  started.map(track => frame_numbers(track.detections))
}

expect starts_after("oo") == []
expect starts_after("ooo") == [[0, 1, 2]]

test "a start allows as many misses as a track does" {
  expect starts_after("o--o--o") == [[0, 3, 6]]
  expect starts_after("o---oo") == []
  expect starts_after("oo---o") == []
}

test "cloud between clear frames isn't a miss" {
  expect starts_after("o-~~~~~~~-o~~~~~~~--o") == [[0, 10, 20]]
}

test "a cloudy frame's point starts a track with the frames around it" {
  expect starts_after("ccc") == [[0, 1, 2]]
  expect starts_after("c~~o~~~~~~~o") == [[0, 3, 11]]
  expect starts_after("c~~~oo") == []
}

test "nothing starts above the speed limit" {
  expect starts_after("ooo", Ledger(Settings { max_speed: 1.0 })) == [[0, 1, 2]]
  expect starts_after("ooo", Ledger(Settings { max_speed: 0.99 })) == []
}

test "a live track isn't started again" {
  line = along_line([1, 2, 3])
  live = Tentative.start(line[0], line[1], line[2], [Sky.clear; 3], Settings {})
    else panic("they're in line")
  expect starts_after("oooo") == [[1, 2, 3]]
  expect starts_after("-ooo", live: [live]) == []
}

test "released points start nothing" {
  var ledger = Ledger(Settings {})
  _ = ledger.release(along_line([0, 1, 2, 3, 4]))
  expect starts_after("ooooooo", ledger) == []
  expect starts_after("oooooooo", ledger) == [[5, 6, 7]]
}

test "the window stays small through a long cloud" {
  var window = Window()
  for number in 0..200 {
    window.add(frame_with(number, if number < 20 { :clear } else { :cloudy }, []), 2)
  }

  expect window.recent.map(recent => recent.frame.number)
    == [14, 15, 16, 17, 18, 19, 194, 195, 196, 197, 198, 199]
}
