# skylink

Links points of light from successive telescope frames into short tracks. It's a library for a C++
pipeline, written in Stet. You push each frame's points and end the frame. It sets the stars aside,
follows what moves steadily, settles rival claims, and returns each finished track with its fitted
motion and its detections.

## Build and run

    stet release skylink.stet --lib c -o out
    hosts/cpp/build.sh out
    out/link_points < hosts/cpp/sample.txt

That runs the small caller, [link_points.cpp](hosts/cpp/link_points.cpp). Each point is `frame:index`.

    track t=40.000 x=340.08 y=300.03 vx=5.9986 vy=2.5034 rms=0.13 points 0:2 1:2 2:2 6:2 7:2 8:2
    track t=40.000 x=892.00 y=644.02 vx=-0.1976 vy=0.1019 rms=0.20 points 0:3 1:3 2:3 6:3 7:3 8:3

## Use it

```cpp
#include <cstdio>

#include "skylink.hpp"

void report(const std::vector<skylink::Track> &tracks) {
  for (const auto &track : tracks) {
    std::printf("%zu points, vx = %g\n", track.detections.size(), track.motion.vx);
  }
}

int main() {
  skylink::Settings settings = skylink::default_settings();
  settings.max_speed = 20;  // pixels per second
  skylink::Linker linker(settings);

  for (int frame = 0; frame < 8; frame++) {
    linker.push(512, 300);                 // a star
    linker.push(100 + 150.0 * frame, 40);  // debris
    report(linker.end_frame(10.0 * frame, skylink::Sky::clear));
  }
  report(linker.finish());  // 8 points, vx = 15
}
```

    c++ -std=c++17 -I hosts/cpp -I out main.cpp out/skylink_rt.o out/skylink_try.o out/libskylink.a -pthread

- Points are in any flat coordinates in which the stars stay still, and times are in seconds.
- A detection is known by its frame's number and its place in the order of pushing, both from 0.
- A long pass is cut into tracks of `max_length`. If that would leave an end too short to report, the last
  cut moves earlier where it can, so 24 points come out as 19 and 5. For that, a full track is held until
  its mover has ended or has given `min_length` more points. A `max_length` of at least
  2 × `min_length` − 1 leaves room for any end.
- Call `finish` at the end of the night, and before turning to another field.
- A bad setting, point or time throws `skylink::Refused`, and changes nothing. After a refused
  `end_frame`, end the frame again or call `discard_frame`, or its points will join the next one's.
- Running out of memory throws `skylink::Stopped`, and that linker is lost.

| Setting | Default | Meaning |
|-|-|-|
| `star_radius` | 1.5 | How close a point is to a star to be that star |
| `star_sightings` | 3 | Frames in which a place is seen before it's a star |
| `star_wait` | 10 | Clear frames for which a frame is held, so that its new stars are learned first |
| `star_memory` | 100 | Clear frames in a row that a star can miss and be remembered |
| `max_speed` | 10 | The fastest motion that starts a track, per second |
| `search_radius` | 8 | How far from its prediction a track looks |
| `fit_tolerance` | 1.5 | How far each point may be from the fitted motion |
| `max_misses` | 2 | Clear frames in a row that a track can miss |
| `max_cloudy_looks` | 10 | Cloudy frames that a track searches in vain before it waits for a clear one, unless it has four points from clear frames |
| `min_length`, `max_length` | 5, 20 | Points in a track |

out/skylink.h gives their ranges. An object that moves less than about
2 × `star_radius` / `star_sightings` per frame is taken for a star, which by default is a pixel. With
noise, one loses points up to about 1.5 times that. For slower asteroids, raise `star_sightings`, with
`min_length` and `max_length`. Keep `star_wait` about three times `star_sightings`, and stay on each field
for that many clear frames, or faint stars aren't learned in time. They then make chance tracks, and
across a cloud can take half a minute and a gigabyte.
[NOTES.md](NOTES.md) has the finer rules.

## Limits

- Among a track's first three points, one from a cloudy frame has at most `max_misses` frames between it
  and its neighbor, not counting empty cloudy ones. Raising that helps, but costs time and false tracks.
- A track with fewer than four points from clear frames stops looking in a long, speckled cloud. Raising
  `max_cloudy_looks` helps, but links more specks by chance.
- After a long cloud, a track looks no farther than `search_radius`. Raising it finds more movers again,
  but lets a track take a speck from that far off.
- Movers that follow each other through the same places can be taken for stars. A lower `star_memory`
  helps, but forgets faint stars sooner.
- A track doesn't give back a speck that it took, which can bend it away from its mover. A lower
  `fit_tolerance` admits fewer, if your points are good enough for it.
- Close movers may swap a point, more often across a long cloud. Each is still reported if what it keeps
  is good enough.
- Stars that drift, or are too faint to be learned in time, can be in chance tracks. Register the frames to
  the stars first. A larger `star_radius` helps with drift, and a longer `star_wait` with faint stars.

## What's proved

For every sequence of calls on a linker:
- No detection is in two released tracks. Each is a point that you pushed and didn't discard, with that
  point's frame, index and position, and its frame's time.
- A released track has at most one point per frame.
- A released track has the minimum length, and each point is within the tolerance of the track's
  motion. Its points aren't all within 2 × `star_radius` of each other, nor in two runs that each stay
  within `star_radius`, as two stars' would. Each track is checked for these before it's released.
- A finished track that is good enough to release is given up only if a track is released or held with
  one of its points.
- Moving a cut loses no point of the full track. Each stays held until it's released, and nothing is held
  after `finish`.
- A track's motion and `rms_residual` are worked out from just the points that are released with it,
  whatever a rival took. That those two formulas are right is only tested.
- A track never has more misses than you have marked frames clear since its last point. Cloud can
  still cost a mover in other ways, which are under Limits.
- Frames are linked in order, each with your time and mark, and none is held past `star_wait` clear
  frames. None is dropped, except by `finish` if fewer than `min_length` frames had points.
- No frame is closed while a track has a point in it, or could still start from it.
- `push`, `end_frame` and `finish` refuse just a point or time that isn't finite, a time that isn't
  later than the last, or an unended frame. A refused call changes nothing.
- No index is out of range. Counts, such as that of frames, are checked for overflow at run time, but
  hold 2^56 or more. Memory can still run out.

Of each step from a point to a track:
- A point is set aside just if it's within `star_radius` of a known star.
- Two unreleased points start a track if the nearest one in line with them in an earlier frame fits,
  within the limits on speed, search radius and gaps. They needn't if a track already joins them.
- An unfinished track grows if the nearest point to its prediction is within `search_radius` and fits,
  unless it's waiting out a long cloud. One that counts four points from clear frames never waits. That
  it counts them right is only tested.
- It outlasts a cloudy frame, with or without specks, and a clear one if it has a miss to spare.
  The exceptions are that the frame fills it to `max_length`, or that a rival is released or held with
  one of its points.
- A finished track is released or held whole if it has the minimum length, has moved too much to be one
  star or two, and is longer than any rival for its points. A held track that has found one of them, or
  could in that frame, counts as a rival of `min_length`. If the track has had to wait for a rival, this
  happens in a clear frame or at `finish`.
- Given a full track and fewer than `min_length` further points, the cut moves if both pieces are good
  enough. They then have just those points, and the last has `min_length` of them.

Those steps aren't joined into one proof that a mover is reported. Their claims share the code's
formulas for a fit, a distance, being a star, being finished, and the gap allowed among a track's first
three points, which are only tested. They leave out distances too small to square (about 1e-154).

## What's only tested

- That a steady mover comes out with its own points, and that stars are learned and don't.
  [passes.tests](tests/passes.tests) knows the right tracks for 150 nights of 250 frames or more, each with
  its own settings. Their movers pass close to each other, cross stars and go behind speckled cloud.
  [bright_stars.tests](tests/bright_stars.tests) draws the weather and the stars' settings.
- That a lone mover loses no point to the cut, and that far specks in cloud cost a track with four clear
  points nothing. [nights.tests](tests/nights.tests) draws nights for both. [cases.tests](tests/cases.tests)
  has examples, and checks how long a full track is held.
- That no track exceeds `max_length`.
- That the fit is least squares, and `rms_residual` the root mean square. The whole-night tests check
  both by the normal equations, in Stet and in C++.
- Which of two equally long rivals wins, what a loser keeps, how a track starts across cloud, when it
  stops looking in one, which further points a held track finds and keeps, and that no frame is linked early.
  [agreement.tests](tests/agreement.tests) compares each call's tracks with a
  [plain model](tests/model.tests)'s, in crowded fields. The model has the same rules, so it can't show
  that they're the best ones.
- Which settings are refused, that every call ends, its time and memory, and all of the C++.

`out/test_night 3600 20` simulates ten hours of a field 4,096 pixels square, with 20,000 stars, 300
specks in each frame and passing clouds. It found all 3,256 movers that were in 8 or more clear frames,
with no false track, in about 8 ms a frame and 7 MB. Chance tracks grow quickly with the specks: at
2,000 a frame there was about one in 13 frames, and under cloud 1,000 a frame gave one in 7. So raise
`min_length` for such data. Frames are held through cloud, so after a nine-hour cloud one call took
3 seconds, and the linker held 76 MB.
