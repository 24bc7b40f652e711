// Tracks that are released on request, in nights that are spelled out. Frames are 10 seconds apart.

import random
import ../core/ledger { Track }
import ../core/motion { Point }
import ../core/settings { Settings }
import ../skylink { Linker }
import ./answers { calls_and_ends, ends_of, frames_of, span }
import ./judge { Exposure, link, link_both_kinds, link_by_call }
import ./scenes { asteroid, cloud_over, convoy, debris, lattice, night_of, only_if, with_noise }

// Returns a linker that has been shown some frames, and has returned no track yet.
fn linker_after(frames: [Exposure]) -> Linker {
  var linker = Linker(Settings {})
  expect show(edit linker, frames) == []
  linker
}

fn show(edit linker: Linker, frames: [Exposure]) -> List<Track> {
  var tracks = List<Track>()
  for Exposure { time, sky, points } in frames {
    linker.push(points)
    tracks += linker.end_frame(time, sky)
  }

  tracks
}

test "a growing track is released, up to the frames that are waiting" {
  last = each(17, 14)
  var linker = linker_after(night_of(last + 1, debris))
  [track] = linker.release_now() else panic("expected one track")
  expect track.kind is :ordinary and frames_of(track) == span(0, last - 10)
  expect (track.motion.vx, track.motion.vy) == (5.0, 0.0)

  expect linker.release_now() == []
  expect linker.finish().map(frames_of) == [span(last - 9, last)]
}

test "a track that is too short so far is left as it is" {
  night = night_of(18, debris)
  var linker = linker_after(night[..=13])
  expect linker.release_now() == [] and show(edit linker, night[14..]) == []

  tracks = linker.finish()
  expect tracks.map(frames_of) == [span(0, 17)] and tracks == link(night, Settings {})
}

test "a full track that is being held is released" {
  var linker = linker_after(night_of(30, f => only_if(f <= 19.0, debris(f))))
  expect linker.release_now().map(frames_of) == [span(0, 19)]
  expect linker.finish() == []
}

test "a held track's cut moves, so that a mover that then ends has lost no point" {
  var linker = linker_after(night_of(32, f => only_if(f <= 21.0, debris(f))))
  expect linker.release_now().map(frames_of) == [span(0, 16), span(17, 21)]
}

test "frames go on waiting through cloud" {
  var night = night_of(18, debris)
  cloud_over(edit night, 8, 17)
  var linker = linker_after(night)
  expect linker.release_now() == []
  expect linker.finish().map(frames_of) == [span(0, 7)]
}

test "a request is refused in the middle of a frame, and keeps the time" {
  var linker = Linker(Settings {})
  expect linker.release_now() == [] and show(edit linker, night_of(17, debris)) == []

  linker.push([Point { x: 850.0, y: 100.0 }])
  expect linker.release_now() fails :frame_not_ended
  expect linker.end_frame(170.0, :clear) == []
  expect linker.release_now().map(frames_of) == [span(0, 7)]
  expect linker.end_frame(170.0, :clear) fails :time_not_later
  expect linker.end_frame(180.0, :clear) == []
}

test "a rival that is left too short goes on without the point that it lost" {
  // They share one point, in frame 5.
  night = night_of(18, f => debris(f) + only_if(f >= 3.0 and f != 5.0, [(250.0, 20.0 * f)]))
  var linker = linker_after(night)
  expect linker.release_now().map(frames_of) == [span(0, 7)]
  expect linker.finish().map(ends_of) == [(3, 17), (8, 17)]
}

fn expect_asteroid_so_far(track: Track) {
  expect track.kind is :slow and ends_of(track) == (0, 139)
  expect (track.motion.vx - 0.01).abs() < 1e-12 and track.motion.vy == 0.0
}

test "a slow track is released, up to the frames that are waiting" {
  var linker = linker_after(night_of(150, asteroid))
  [track] = linker.release_now() else panic("expected one track")
  expect_asteroid_so_far(track)
  expect linker.release_now() == [] and linker.finish() == []
}

test "a slow mover that hasn't gone far enough is left as it is" {
  // By frame 69 it has gone four times `star_radius`, but only by counting the waiting frames.
  (night, last) = (night_of(150, asteroid), each(29, 69))
  var linker = linker_after(night[..=last])
  expect linker.release_now() == [] and show(edit linker, night[last + 1..]) == []

  tracks = linker.finish()
  expect tracks.size == 1 and tracks == link(night, Settings {})
}

test "frames that missed a slow mover add nothing to how far it has gone so far" {
  night = night_of(26, f => only_if(f <= 7.0 or f >= 16.0, [(0.5 * f, 0.0)]))
  var linker = linker_after(night)
  expect linker.release_now() == []
}

test "ordinary tracks come first, and the stars are kept" {
  night = night_of(150, f => asteroid(f) + [(0.0, 500.0)] + only_if(f >= 130.0, debris(f)))
  var linker = linker_after(night)
  stars = linker.stars()
  [ordinary, slow] = linker.release_now() else panic("expected two tracks")
  expect ordinary.kind is :ordinary and frames_of(ordinary) == span(130, 139)
  expect_asteroid_so_far(slow)
  expect stars.has(Point { x: 0.0, y: 500.0 }) and linker.stars() == stars
}

test "a slow mover's next stretch begins where its track ended, and has a whole window" {
  step = each(0.05, 0.1, 0.75)
  expect calls_and_ends(night_of(700, f => [(step * f, 0.0)]), [149])
    == [(149, (0, 139)), (510, (140, 499)), (700, (500, 699))]
}

test "a request between a window's end and its deadline loses nothing" {
  // The faster mover has begun another trail by the later of these frames.
  (step, call) = (each(0.1, 0.75), each(358..=369))
  expect calls_and_ends(night_of(500, f => [(step * f, 0.0)]), [call])
    == [(call, (0, call - 10)), (500, (call - 9, 499))]
}

test "the waiting frames on both sides of a window's end make one stretch" {
  night = night_of(400, f => only_if(f <= 365.0, [(0.75 * f, 0.0)]))
  expect calls_and_ends(night, [365]) == [(365, (0, 355)), (400, (356, 365))]
}

test "a slow pass that ended long ago is released on request, and not again when it's due" {
  night = night_of(600, f => only_if(f < 120.0, asteroid(f)))
  expect calls_and_ends(night, [200]) == [(200, (0, 119))]
}

test "a slow mover is followed through a cloud that comes just after a request" {
  var night = night_of(760, asteroid)
  cloud_over(edit night, 150, 649)
  expect calls_and_ends(night, [149, 400]) == [(149, (0, 139)), (760, (140, 759))]
}

test "a slow mover is followed past a star that hides it during a request" {
  night = night_of(300, f => [(15.0, 0.5)] + only_if(not 136.0 <= f <= 164.0, asteroid(f)))
  expect calls_and_ends(night, [155]) == [(155, (0, 135)), (300, (165, 299))]
}

test "asking after every frame gives slow tracks of four times star_radius" {
  expect calls_and_ends(night_of(200, f => [(0.11 * f, 0.0)]), span(0, 199))
    == [(65, (0, 55)), (121, (56, 111)), (177, (112, 167))]
}

// Returns the slow tracks of a night that has a request after every frame.
fn always_asked(night: [Exposure]) -> List<Track> {
  link_both_kinds(night, Settings {}, span(0, night.size - 1)).filter(track => track.kind is :slow)
}

test "a request reports no star of a drifting field, but does report movers among fixed stars" {
  expect always_asked(night_of(120, f => lattice(25, 0.1 * f))) == []

  var linker = linker_after(night_of(150, f => lattice(100, 0.0) + convoy(30, f)))
  tracks = linker.release_now()
  expect tracks.size == 30
  for track in tracks { expect_asteroid_so_far(track) }
}

test "a noisy star that starts to drift isn't reported before the others have trails" {
  var rng = random.new(each(0..8))
  night = night_of(240, f => {
    seen = lattice(25, 0.05 * max(f - 100.0, 0.0)).filter(_ => rng.chance(0.8))
    with_noise(seen, edit rng)
  })

  expect always_asked(night) == []
}

test "stars that come and go one after another aren't a slow mover at any request" {
  (gap, stay) = (each(1.6, 2.0, 2.9, 4.0), each(3.0, 10.0, 40.0))
  expect always_asked(night_of(200, f => [(gap * (f / stay).floor(), 0.0)])) == []
}

test "a request reports a short pass though a star hides a third of it, wherever that is" {
  star = 0.5 * F64(each(0..=18))
  var linker = linker_after(night_of(101, f => [(star, 0.0)] + asteroid(f)))
  [track] = linker.release_now() else panic("expected one track")
  expect track.detections.all(seen => seen.index == 1)
}

test "a request leaves no hole in a slow pass, though more than a window's frames are waiting" {
  (limits, call) = (Settings { slow_window: 30, star_wait: 60 }, each(0..200))
  night = night_of(200, f => [(0.75 * f, 0.0)])
  ends = link_both_kinds(night, limits, [call]).map(ends_of)
  if call == 68 {
    expect link_by_call(night, limits, [call])[0].0 == 68 and ends[0] == (0, 8)
  }

  expect ends[0].0 == 0 and ends[ends.size - 1].1 >= 199 - 12
  for at in 1..ends.size { expect ends[at].0 - ends[at - 1].1 - 1 < 12 }
}
