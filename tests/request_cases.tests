// Tracks that are released on request, in nights that are spelled out. Frames are 10 seconds apart.

import ../core/ledger { Track }
import ../core/motion { Point }
import ../core/settings { Settings }
import ../skylink { Linker }
import ./judge { Exposure, link }
import ./slow_cases { cloud_over, ends_of, frames_of, night_of, only_if }

fn debris(f: F64) -> List<(F64, F64)> { [(50.0 * f, 100.0)] }

fn span(first: Int, last: Int) -> List<Int> { List.filled_by(last - first + 1, at => first + at) }

// Returns a linker that has been shown some frames, and has returned no track yet.
fn linker_after(frames: [Exposure]) -> Linker {
  var linker = Linker(Settings {})
  expect show(edit linker, frames) == []
  linker
}

fn show(edit linker: Linker, frames: [Exposure]) -> List<Track> {
  var tracks = List<Track>()
  for Exposure { time, sky, points } in frames {
    linker.push(points)
    tracks += linker.end_frame(time, sky)
  }

  tracks
}

test "a growing track is released, up to the frames that are waiting" {
  last = each(17, 14)
  var linker = linker_after(night_of(last + 1, debris))
  [track] = linker.release_now() else panic("expected one track")
  expect track.kind is :ordinary and frames_of(track) == span(0, last - 10)
  expect (track.motion.vx, track.motion.vy) == (5.0, 0.0)

  expect linker.release_now() == []
  expect linker.finish().map(frames_of) == [span(last - 9, last)]
}

test "a track that is too short so far is left as it is" {
  night = night_of(18, debris)
  var linker = linker_after(night[..=13])
  expect linker.release_now() == [] and show(edit linker, night[14..]) == []

  tracks = linker.finish()
  expect tracks.map(frames_of) == [span(0, 17)] and tracks == link(night, Settings {})
}

test "a full track that is being held is released" {
  var linker = linker_after(night_of(30, f => only_if(f <= 19.0, debris(f))))
  expect linker.release_now().map(frames_of) == [span(0, 19)]
  expect linker.finish() == []
}

test "a held track's cut moves, so that a mover that then ends has lost no point" {
  var linker = linker_after(night_of(32, f => only_if(f <= 21.0, debris(f))))
  expect linker.release_now().map(frames_of) == [span(0, 16), span(17, 21)]
}

test "frames go on waiting through cloud" {
  var night = night_of(18, debris)
  cloud_over(edit night, 8, 17)
  var linker = linker_after(night)
  expect linker.release_now() == []
  expect linker.finish().map(frames_of) == [span(0, 7)]
}

test "a request is refused in the middle of a frame, and keeps the time" {
  var linker = Linker(Settings {})
  expect linker.release_now() == [] and show(edit linker, night_of(17, debris)) == []

  linker.push([Point { x: 850.0, y: 100.0 }])
  expect linker.release_now() fails :frame_not_ended
  expect linker.end_frame(170.0, :clear) == []
  expect linker.release_now().map(frames_of) == [span(0, 7)]
  expect linker.end_frame(170.0, :clear) fails :time_not_later
  expect linker.end_frame(180.0, :clear) == []
}

test "a rival that is left too short goes on without the point that it lost" {
  // They share one point, in frame 5.
  night = night_of(18, f => debris(f) + only_if(f >= 3.0 and f != 5.0, [(250.0, 20.0 * f)]))
  var linker = linker_after(night)
  expect linker.release_now().map(frames_of) == [span(0, 7)]
  expect linker.finish().map(ends_of) == [(3, 17), (8, 17)]
}
