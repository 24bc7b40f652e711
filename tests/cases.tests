// One mover, in nights that are spelled out frame by frame.

import ../core/motion { Point }
import ../core/settings { Settings }
import ../core/stars { Sky }
import ./judge { Exposure, expect_rules, link }

// What a frame shows. The mover is at (50 × frame, 0), and a speck is far from it.
table View | sky: Sky {
  seen     | :clear
  glimpsed | :cloudy
  speckled | :cloudy
}

fn View.points(self, frame: Int) -> List<Point> {
  match self {
    :seen | :glimpsed => [Point { x: 50.0 * F64(frame), y: 0.0 }]
    :speckled => [Point { x: 5000.0 * F64(frame), y: 9000.0 }]
  }
}

// Each spell is a view, and how many frames in a row show it.
fn night_of(spells: [(View, Int)]) -> List<Exposure> {
  views = spells.flat_map(((view, count)) => List.filled(count, view))
  List.filled_by(views.size, frame => {
    Exposure { time: 10.0 * F64(frame), sky: views[frame].sky, points: views[frame].points(frame) }
  })
}

// Returns the frames of each track.
fn tracks_of(spells: [(View, Int)], limits: Settings = Settings {}) -> List<List<Int>> {
  night = night_of(spells)
  tracks = link(night, limits)
  expect_rules(night, limits, tracks)
  tracks.map(track => track.detections.map(seen => seen.frame))
}

fn span(first: Int, last: Int) -> List<Int> { List.filled_by(last - first + 1, at => first + at) }

test "a track with four clear points sees through any length of speckled cloud" {
  cloud = each(10, 500)
  expect tracks_of([(:seen, 4), (:speckled, cloud), (:glimpsed, 4)])
    == [span(0, 3) + span(cloud + 4, cloud + 7)]
}

test "a track with three clear points stops looking after max_cloudy_looks" {
  expect tracks_of([(:seen, 3), (:glimpsed, 1), (:speckled, 10), (:glimpsed, 4)]) == []
  expect tracks_of([(:seen, 3), (:speckled, 9), (:glimpsed, 4)]) == [span(0, 2) + span(12, 15)]
}
