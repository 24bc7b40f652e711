# skylink

skylink finds debris and asteroids in a night of telescope frames. Your C++ pipeline keeps the camera and the
image processing, and gives this library the points of light that it detects in each frame. The library
learns which points are stars, follows the ones that move steadily, and returns a *track* for each mover. A
track has the mover's fitted motion and the detections that support it, and no detection is in two tracks.

Most movers come out as *ordinary* tracks, soon after they have passed. Asteroids that are too slow to tell
from stars in a few frames come out later as [slow tracks](#slow-tracks), from the same calls. You can also
ask for the [tracks in progress](#tracks-in-progress) between any two frames.

The library is written in Stet, whose compiler proves many of its rules. This page ends with its
[limits](#limits), [what's proved](#whats-proved) and [what's only tested](#whats-only-tested).

## Build it and try it

You need `stet` and a C++17 compiler. Run these commands in this folder. The first checks the proofs and runs
the tests, so it takes several minutes the first time.

    stet release skylink.stet --lib c -o out
    hosts/cpp/build.sh out
    out/link_points < hosts/cpp/sample.txt

The last command runs a small caller, [link_points.cpp](hosts/cpp/link_points.cpp), on
[nine frames](hosts/cpp/sample.txt) that have two stars, two movers and a cloud. It prints a line for each
mover:

    track t=40.000 x=340.08 y=300.03 vx=5.9986 vy=2.5034 rms=0.13 points 0:2 1:2 2:2 6:2 7:2 8:2
    track t=40.000 x=892.00 y=644.02 vx=-0.1976 vy=0.1019 rms=0.20 points 0:3 1:3 2:3 6:3 7:3 8:3

A line says where the mover was at time `t`, how far it goes in a second, and how well its points fit. Each
point is given as `frame:index`. A slow track's line begins with `slow`, and the input line `now` asks for
the tracks in progress.

## Call it from C++

For each frame, push its points and then end the frame, with its time and whether it was clear or cloudy.
Ending a frame returns the tracks that are ready. Save this program as main.cpp, in this folder:

```cpp
#include <cstdio>

#include "skylink.hpp"

void report(const std::vector<skylink::Track> &tracks) {
  for (const auto &track : tracks) {
    std::printf("%zu points, vx = %g\n", track.detections.size(), track.motion.vx);
  }
}

int main() {
  skylink::Settings settings = skylink::default_settings();
  settings.max_speed = 20;  // pixels per second
  skylink::Linker linker(settings);

  for (int frame = 0; frame < 8; frame++) {
    linker.push(512, 300);                 // a star
    linker.push(100 + 150.0 * frame, 40);  // debris
    report(linker.end_frame(10.0 * frame, skylink::Sky::clear));
  }
  report(linker.finish());
}
```

These commands build it and run it, and it prints `8 points, vx = 15`.

    c++ -std=c++17 -I hosts/cpp -I out main.cpp out/skylink_rt.o out/skylink_try.o out/libskylink.a \
      -pthread -o out/main
    out/main

- Points are in any flat coordinates in which the stars stay still, and times are in seconds.
- A detection is known by its frame's number and its place in the order of pushing, both from 0.
- A track's `kind` is `skylink::Kind::ordinary` or `slow`.
- A frame *waits* for `star_wait` more clear frames before it's linked, so that its stars are learned first.
  So an ordinary track comes that long after the frame that finishes it, or that ends the hold below.
- A long pass is cut into ordinary tracks of `max_length`. If that would leave too short an end, the last
  cut moves earlier where it can, so 24 points come out as 19 and 5. For that, a full track is *held* until
  its mover has ended or has given `min_length` more points. A `max_length` of at least
  2 × `min_length` − 1 leaves room for any end.
- Call `finish` at the end of the night, and before turning to another field. It returns the tracks that are
  left, and forgets the stars, the slow movers and the last time. Frame numbers carry on.
- A bad setting, point or time throws `skylink::Refused`, and changes nothing. After a refused
  `end_frame`, end the frame again or call `discard_frame`, or its points will join the next one's.
- Running out of memory throws `skylink::Stopped`, and that linker is lost.

## Settings

The defaults suit points that are in pixels, and are good to about a third of a pixel. A *speck* is a point
that is neither a star nor a mover, such as a cosmic ray.

| Setting | Default | Meaning |
|-|-|-|
| `star_radius` | 1.5 | How close a point is to a star to be that star |
| `star_sightings` | 3 | Frames in which a place is seen before it's a star |
| `star_wait` | 10 | Clear frames for which a frame waits, so that its new stars are learned first |
| `star_memory` | 100 | Clear frames in a row that a star can miss and be remembered |
| `max_speed` | 10 | The fastest motion that starts a track, per second |
| `search_radius` | 8 | How far from its prediction a track looks |
| `fit_tolerance` | 1.5 | How far each point may be from the fitted motion |
| `max_misses` | 2 | Clear frames in a row that a track can miss |
| `max_cloudy_looks` | 10 | Cloudy frames that a track searches in vain before it waits for a clear one, unless it has four points from clear frames |
| `min_length`, `max_length` | 5, 20 | Points in a track |
| `slow_window` | 360 | The most clear frames that a slow track spans. 0 turns slow tracks off, and less is refused |

out/skylink.h gives their ranges, and [NOTES.md](NOTES.md) has the finer rules. If you raise
`star_sightings`, keep `star_wait` about three times as large, and stay on each field for that many clear
frames, or faint stars aren't learned in time. They then make chance tracks, and across a cloud can take
half a minute and a gigabyte.

## Slow tracks

Ordinary tracks take an object for a star if it moves less than about 2 × `star_radius` / `star_sightings`
per frame, which by default is a pixel. Slow tracks find those, and overlap with ordinary ones so that no
speed is left out. They never change an ordinary track, and get only the points that those leave.

A slow mover is reported if, within `slow_window` clear frames, it covers 6 × `star_radius` and is seen in
half of them, with no more than `star_wait` misses in a row. Its track has up to `max_length` of its
points, spread over the whole stretch. It comes `slow_window` + `star_wait` clear frames after the stretch
began, or from `release_now` or `finish`. A longer pass is cut into a track for each window.

**The slowest speed** is 6 × `star_radius` / `slow_window` per frame. By default that's 0.025 pixel, or
9 pixels an hour at a frame every 10 seconds. Movers down to two thirds of it are usually reported too.

**To go slower,** raise `slow_window`, and stay on the field for that many clear frames. Tracks then come
that much later, and a mover has to keep to a straight line for that long. The time per frame hardly
changes, but every speck is remembered for a window. With 20,000 stars and 300 specks a frame:

| `slow_window` | Slowest speed, in pixels a frame | Memory |
|-|-|-|
| 0 | about 1 | 7 MB |
| 360 | 0.025 | 50 MB |
| 720 | 0.0125 | 65 MB |
| 1,800 | 0.005 | 120 MB |

A smaller `star_radius` goes slower at no such cost, but keep it about five times your noise. A
`min_length` above 8 takes more memory, since each star keeps that many sightings or up to twice as many.

## Tracks in progress

To turn another telescope on a mover while it's still near, call this between any two frames:

```cpp
report(linker.release_now());
```

It returns a track for each mover that is good enough to report so far, and each full track that is being
held. The ordinary ones come first, and then the slow ones. Like `finish`, it's refused if points were
pushed and their frame wasn't ended.

- "So far" stops at the frames that are waiting for their stars, which go back `star_wait` clear frames.
  Use the track's `position_at` to see where the mover is now. Frames go on waiting while thin cloud lasts,
  so a request gives nothing from them. If you can trust their points, mark them clear.
- A mover that isn't good enough yet is left as it is. A call that returns no track changes nothing.
- The night goes on, with the same stars, time and frame numbers. Each mover is still followed, and what it
  does afterward is another track, if it's enough for one. Nothing marks the two as the same mover.

**Asking often** cuts every mover's pass, and not just the one that you're after:
- Tracks are shorter, down to `min_length` points or 4 × `star_radius`, so their motions are less exact.
  With 0.3 pixel of noise, the worst slow speed in 2,000 passes was off by 9% with no call, and by 37% with
  one after every frame. A short track is also likelier to lose its mover in a long cloud.
- The end of a pass is lost if it's too short for a track of its own: under `min_length` points, or for a
  slow mover under 4 to 6 × `star_radius`. No cut is moved to save it.
- Rivals are judged as they stand, so a point can go to a track that would later have lost it.
- Each call takes time, most of it for slow movers. In a drifting field of 20,000 stars, that was up to 0.7 s.

In the ten-hour night at the end of this page, every mover was still found, with no false track:

| A call after | Ordinary tracks | Movers' points in them | Time |
|-|-|-|-|
| no frame | 5,967 | 87,106 | |
| every 30th frame | 7,138 | 85,857 | about the same |
| every frame | 16,047 | 80,464 | about a tenth more |

## Limits

### The ones that you'll meet first

Most of these come down to two things. Register your frames to the stars, and expect a long cloud to cut
some passes.

- Stars that drift, or are too faint to be learned in time, can be in chance ordinary tracks. Register the
  frames to the stars first. A larger `star_radius` helps with drift, and a longer `star_wait` with faint
  stars.
- A field that rotates, or sways back and forth, may not be seen to drift, and its stars then come out as
  slow tracks. So can those of a drifting field with fewer than 20 stars that are bright enough to follow.
  In a drift of a few frames or pixels, a star that is often missed may not be counted. Of drawn fields with
  no star to spare, about one in 250 had a false track. A field that creeps 3 to 7 pixels, with 0.3 pixel of
  noise, can give a false slow track even with stars to spare and none missed. With 25 stars, that was 1
  night in 1,000, or 9 in 500 with a request after every frame. With 2,000 stars it was 1 night in 24.
  Register the frames to the stars first.
- Real slow movers are lost while the field drifts, and up to a window before. A drifting field of 20,000
  stars took 100 ms a frame and up to 180 MB.
- After a long cloud, an ordinary track looks no farther than `search_radius`. Raising it finds more movers
  again, but lets a track take a speck from that far off.
- Slow tracks don't use the points in cloudy frames. After a cloud, one looks up to 6 × `star_radius` from
  its prediction, or 3.5 if its points are exact. So a noisy mover can be lost if clear spells of a few
  frames are hundreds of frames apart.
- An ordinary track doesn't give back a speck that it took, which can bend it away from its mover. A lower
  `fit_tolerance` admits fewer, if your points are good enough for it.

### In cloud

- An ordinary track with fewer than four points from clear frames stops looking in a long, speckled cloud.
  Raising `max_cloudy_looks` helps, but links more specks by chance.
- Among an ordinary track's first three points, one from a cloudy frame has at most `max_misses` frames
  between it and its neighbor, not counting empty cloudy ones. Raising that helps, but costs time and false
  tracks.
- A mover of a pixel a frame or less can be lost when it's seen through thin cloud and the clear frames come
  singly. A higher `star_sightings` helps.

### When movers are close together

- The ordinary tracks of close movers may swap a point, more often across a long cloud. Each is still
  reported if what it keeps is good enough. A mover near the top of the slow range can be in an ordinary
  track, which rarely joins it to a neighbor across a cloud.
- A slow mover that nearly keeps pace with another, within about 3 × `star_radius`, can lose the start of
  its pass or be lost altogether, since each looks like a star to the other. Within about `star_radius`,
  they may swap points.
- A short, slow pass can be lost when another mover crosses its start. A smaller `star_radius` helps.
- Noise can swap two slow movers across a cloud. Too close is under about 5 times a prediction's error,
  which is noise × cloud × √(12 / n³) for a mover seen in n frames before a cloud of that many frames. With
  0.3 pixel of noise, 20 frames before a cloud of 100 and one point in five missed, movers 4 pixels apart
  were mixed in one night in 8, at 6 pixels in one in 200, and at 9 in none of 4,000. If only one of them is
  there on each side, noisy ones can be joined from up to 6 × `star_radius` apart.
- A slow mover with only one or two sightings before a cloud has no motion yet. If it's then missed, and
  there's a speck beside it, it can very rarely be mixed with a neighbor, even with exact points. Of about
  300,000 drawn nights with two exact movers, one mixed them and two lost a pass.
- Movers that follow each other through the same places can be taken for stars, and so get no ordinary
  track. A lower `star_memory` helps, but forgets faint stars sooner.
- Twenty or more slow movers that outnumber the fixed stars, and go roughly the same way, can be taken for a
  drift. Over a short way, such as the last few pixels before `finish`, their speeds can differ a good deal.
- An evenly spaced train of satellites can give false ordinary tracks, even backward ones.
- A tight cloud of fragments is costly: 200 from one place took about 50 seconds and 2 GB for 60 frames. A
  lower `max_misses` or `fit_tolerance` cuts the time by half or more.

### Along a slow pass

- A pass that curves comes out in pieces, with some of it left out between them.
- A noisy mover between the two kinds, at about 1.4 pixels a frame, can have holes in a long pass. A higher
  `star_sightings` or a smaller `star_radius` helps.
- A star hides a little more than `star_radius` of a noisy mover's way on each side. With 0.3 pixel of
  noise, about one in 100 passes near the least distance was lost when a star was on it.
- A star that is seen fewer than twice while the mover is elsewhere can't be told from a speck, and one of
  its points may be in the track. So can a point of a star that strays beyond `star_radius`. What a faint
  star hides at the end of a pass may not count toward its distance.
- A pass that fills its window can end early. Its deadline doesn't move, so the track leaves out any of its
  last points that an ordinary track could still take, such as isolated sightings. Under a window of about
  20 frames, that can leave it too short to report. A track from `release_now` can end early, or have to
  wait, in the same way, but those points go to the mover's next track.

## What's proved

`stet prove` checks these statements against the code, for all inputs. The first list holds for every sequence
of calls on a linker, and for tracks of both kinds unless one is named.

- No detection is in two released tracks. Each is a point that you pushed and didn't discard, with that
  point's frame, index and position, and its frame's time.
- A released track has at most one point per frame.
- A released track has the minimum length, and each point is within the tolerance of the track's
  motion. Its points aren't all within 2 × `star_radius` of each other, nor in two runs that each stay
  within `star_radius`, as two stars' would. Each track is checked for these before it's released, and
  "good enough" below means that it passes that check.
- A slow track has at most `max_length` points.
- Releasing a slow track changes no ordinary track, known star or waiting frame, and never keeps an
  ordinary track from being returned.
- A finished ordinary track that is good enough is given up only if a track is released or held with one
  of its points.
- Moving a cut loses no point of the full track. Each point stays held until it's released, and no track
  is held after `release_now` or `finish`.
- A track's motion and `rms_residual` are worked out from just the points that are released with it,
  whatever a rival took. That those two formulas are right is only tested.
- An ordinary track never has more misses than you have marked frames clear since its last point. Cloud
  can still cost a mover in other ways, which are under Limits.
- Frames are linked in order, each with your time and mark, and none waits past `star_wait` clear
  frames. None is dropped, except by `finish` if fewer than `min_length` frames had points.
- Old frames are forgotten, but never while an ordinary track has a point in one or could start from it.
- `push`, `end_frame`, `release_now` and `finish` refuse just a point or time that isn't finite, a time that
  isn't later than the last, or an unended frame. A refused call changes nothing.
- `release_now` changes nothing if it returns no track. It never changes the stars, the time, the frame
  numbers or the waiting frames, and its tracks have no point from those frames.
- No index is out of range. Counts, such as that of frames, are checked for overflow at run time, but
  hold 2^56 or more. Memory can still run out.

The second list is about the steps that lead from a point to an ordinary track.

- A point is set aside just if it's within `star_radius` of a known star.
- Two unreleased points start a track if the nearest one in line with them in an earlier frame fits,
  within the limits on speed, search radius and gaps. They needn't if a track already joins them.
- An unfinished track grows if the nearest point to its prediction is within `search_radius` and fits,
  unless it's waiting out a long cloud. One that counts four points from clear frames never waits. That
  it counts them right is only tested.
- It outlasts a cloudy frame, with or without specks, and a clear one if it has a miss to spare.
  The exceptions are that the frame fills it to `max_length`, or that a rival is released or held with
  one of its points.
- A finished track is released or held whole if it has the minimum length, has moved too much to be one
  star or two, and is longer than any rival for its points. A held track that has found one of them, or
  could in that frame, counts as a rival of `min_length`. If the track has had to wait for a rival, this
  happens in a clear frame or at `finish`.
- Given a full track and fewer than `min_length` further points, the cut moves if both pieces are good
  enough. They then have just those points, and the last has `min_length` of them.
- A request releases each track that is good enough, unless a rival wins one of its points. What's proved
  is that at least one of its points is released. That it comes with all that it won is only tested.
- A request leaves a growing track as it is, if none of its points is released.

Those steps aren't joined into one proof that a mover is reported, by `release_now` or any other call. The
claims in both lists share the code's formulas for a fit, a distance, being a star, being finished, and the
gap allowed among a track's first three points, which are only tested. The steps leave out distances too
small to square (about 1e-154).

## What's only tested

`stet test --scripts` tries the rest on examples and on drawn nights, so it could be wrong for other inputs.

- A steady mover comes out with its own points, and stars are learned and don't come out.
  [passes.tests](tests/passes.tests) knows the right tracks for 150 nights of 250 frames or more, each with
  its own settings. Their movers pass close to each other, cross stars and go behind speckled cloud.
  [bright_stars.tests](tests/bright_stars.tests) draws the weather and the stars' settings.
- A lone mover loses no point to the cut, and far specks in cloud cost a track with four clear points
  nothing. [nights.tests](tests/nights.tests) draws nights for both. [cases.tests](tests/cases.tests) has
  examples, and checks how long a full track is held.
- No ordinary track exceeds `max_length`.
- `release_now` returns the right slow movers, leaves the others alone and gives its tracks in order, and a
  mover is still followed afterward. [request_cases.tests](tests/request_cases.tests) has examples. The plain
  model below takes requests too, and so do the drawn slow passes and the field of 60 movers.
- Turning slow tracks on changes no ordinary track, nor its call. The tests of slow tracks link their
  nights both ways, and the plain model below has no slow tracks.
- All of finding slow movers is only tested: which are reported, their windows and deadlines, that no fixed
  star is in one, how they cross a cloud, and drift. [slow_cases.tests](tests/slow_cases.tests) has examples,
  and [slow_field.tests](tests/slow_field.tests) has 60 movers among 7,000 stars.
  [slow_passes.tests](tests/slow_passes.tests) draws settings, weather, misses and requests for a lone mover.
  [slow_clouds.tests](tests/slow_clouds.tests) draws noise, specks and a second mover beside a cloud, and
  [slow_drift.tests](tests/slow_drift.tests) has the fields that drift.
- The fit is least squares, and `rms_residual` is the root mean square. The whole-night tests check both by
  the normal equations, in Stet and in C++.
- The finer rules of ordinary tracks are compared with a [plain model](tests/model.tests), call by call and
  in crowded fields, by [agreement.tests](tests/agreement.tests). They include which of two equally long
  rivals wins, what a loser keeps, how a track starts across cloud, when it stops looking in one, which
  further points a held track finds and keeps, and that no frame is linked early. The model has the same
  rules, so it can't show that they're the best ones.
- Tests are also all that show which settings are refused, that every call ends, what it costs in time and
  memory, and that the C++ is right.

### A ten-hour night

`out/test_night 3600 20` simulates ten hours of a field 4,096 pixels square, with 20,000 stars, 300
specks in each frame and passing clouds. It found all 3,256 movers that were in 8 or more clear frames,
with no false track of either kind, in about 13 ms a frame and 50 MB. With slow tracks off, it took 8 ms
and 7 MB. slow/ten_hours.sh checks those costs, and links it again with a request after every frame.
Chance ordinary tracks grow quickly with the specks: at 2,000 a frame there was about one in 13 frames, and
under cloud 1,000 a frame gave one in 7. So raise `min_length` for such data. Frames wait through cloud,
so after a nine-hour cloud one call took 4 seconds, and the linker used 111 MB.
