# Reviews

## 2027-01-08, at 43a4631

I linked about 100,000 nights with known answers, through the small caller and a C++ caller of my own. They
had movers of 0.026 to 100 pixels a frame, with misses, noise, cloud, uneven times and stars on their way.
Others had movers that turn, cross, follow each other or are pushed twice, crowded and drifting fields, or
extreme settings. `release_now` came at drawn frames, after every frame, and twice in a row. I saw no panic
and no slow call, and found two bugs.

Below, frame f has time 10f, and settings are the defaults unless given.

### Bug 1: when a still field starts to drift, all its stars can be reported as slow movers

Each of these nights should give no slow track. NOTES.md says that when 20 or more stars move together,
and are most of those in view, none of them is reported as slow. README.md's limits don't cover them,
since the stars are bright, nothing rotates or sways, and `release_now` is never called.

Thirty exact stars, each missed in every fourth frame, start to drift at frame 80. This prints **30 slow
tracks**, with vx = 0.004:

    awk 'BEGIN { for (f = 0; f < 580; f++) { d = f > 80 ? 0.04 * (f - 80) : 0
      for (i = 0; i < 30; i++) if ((f + i) % 4) print "point", d, 100 * i
      print "end", 10 * f, "clear" } }' | out/link_points

Twenty-five stars with 0.3 of noise, never missed, drift 7 pixels before `finish`. This prints **25 slow
tracks**, and 6 of the seeds 0 to 99 gave 24 or 25. When the stars then stood still until frame 299, 16 of
those seeds gave some.

    python3 -c 'import random
    r = random.Random(24)
    for f in range(171):
        for i in range(25): print("point", 0.1 * max(f - 100, 0) + r.gauss(0, 0.3), 100 * i + r.gauss(0, 0.3))
        print("end", 10 * f, "clear")' | out/link_points

A grid of 100 exact stars, never missed, drifts along its rows from frame 100. This prints **100 slow
tracks**, with vx = 0.09. It prints none if the drift starts at frame 0.

    awk 'BEGIN { for (f = 0; f < 600; f++) { d = f > 100 ? 0.9 * (f - 100) : 0
      for (i = 1; i <= 10; i++) for (j = 1; j <= 10; j++) print "point", 100 * i + d, 100 * j
      print "end", 10 * f, "clear" } }' | out/link_points

Fields of 100 or more stars at random places did much better. They gave one to three false slow tracks,
now and then, after a drift of 3 to 7 pixels.

### Bug 2: `release_now` can lose the middle of a slow pass

I saw this only with `star_wait` above `slow_window`, which is unusual but is accepted.

Set `slow_window` to 30 and `star_wait` to 60. Push one exact mover at (0.75f, 0) in the clear frames 0–199,
call `release_now` after frame 68, and `finish` at the end.

The tracks should cover the whole pass, as they do without the call. NOTES.md says that a long pass is cut
into tracks of a window each, and that only a remainder under 6 × `star_radius` (9 pixels) may go
unreported. They are 0–8, 9–38, 60–89, 90–119 and so on. **Frames 39–59, which cover 15 pixels, are in no
track.**

### For the owner to decide

These are allowed by README.md or NOTES.md, but could hurt.

- **A request can cost any mover its newest points.** Debris at (50f, 0) in frames 0–24, with a call after
  frame 30, loses 21–24. An asteroid at (0.1f, 0) in 0–198, with a call after 149, loses 140–198.
- **A request gets nothing while thin cloud lasts.** Debris at (50f, 0) is seen in all of 0–199, and the
  frames from 5 on are marked cloudy. A call after frame 199 returns no track, and `finish` then returns ten.
- **Some moving fields give false tracks with no warning.** Nineteen stars that drift 0.1 a frame gave 19
  slow tracks. A hundred that rotate by 0.0002 radian a frame gave 96.
- **A noisy mover between the two kinds can have holes in a long pass.** At 1.4 pixels a frame, with 0.3 of
  noise, and seen in all of 400 frames, 46 of 200 passes had 9 pixels or more that no track spans. The mover
  is still reported. README.md's limits don't mention this.

## 2027-01-08, second review, at 0900c73

I looked where the first review didn't, in about 150,000 nights, through the C++ class and the small caller.
I found two more bugs. Both need a slow mover that is missed in the first clear frame after a cloud.

These gave no panic and no bug:
- double stars, rows and clusters of stars, and frames taken in bursts
- fields of 100 stars whose drift speeds up, turns, stops or goes in steps, or has hot pixels or cloud
- 20 to 40 asteroids that go the same way among fixed stars, for up to 1,500 frames, with requests
- the same night turned, in Unix or negative time, or on a used linker, which gave the same tracks. Shifting
  it, or shuffling each frame's points, changed some track in 1 to 2% of 2,000 crowded nights, but only once
  changed what was found
- ten hours under each of 19 choices of settings, and one linker's memory over 1,000 calls of `finish`

Below, frame f has time 10f, settings are the defaults, and points are exact unless said.

### Bug 3: two slow movers change places in a cloud, and both get a wrong motion

Two asteroids are at (0.5f, 0) and (0.5f, 6) in frames 0–179. Frames 20–119 are cloudy and empty. The first
asteroid is missed in frame 120.

    awk 'BEGIN { for (f = 0; f < 180; f++) { cloud = f >= 20 && f < 120
      if (!cloud && f != 120) print "point", 0.5 * f, 0
      if (!cloud) print "point", 0.5 * f, 6
      print "end", 10 * f, cloud ? "cloudy" : "clear" } }' | out/link_points

Each should have a track of its own points, with vy = 0, as it does without that one miss. Both come out of
the cloud just where their motions predict. They stay 4 × `star_radius` apart, and README.md says that slow
movers may swap points within about one `star_radius`.

**Each track has one asteroid's points before the cloud, and the other's after it.** They have vy = 0.004 and
−0.004, so both headings are 4.6° off, and rms of 0.64 and 0.63.

With 0.3 of noise, and one point in five missed at random, 124 of 1,000 such nights had a track with three or
more points of each. At 8 pixels apart 37 did, and at 12 one did.

### Bug 4: one speck after a cloud loses a whole slow pass

An asteroid is at (0.1f, 0) in frames 0–199. Frames 40–139 are cloudy and empty. Frame 140 misses the
asteroid, and has the night's only speck, at (14, 3).

    awk 'BEGIN { for (f = 0; f < 200; f++) { cloud = f >= 40 && f < 140
      if (!cloud) print "point", 0.1 * f, f == 140 ? 3 : 0
      print "end", 10 * f, cloud ? "cloudy" : "clear" } }' | out/link_points

There should be one slow track of 0–199, as there is when frame 140 is empty. NOTES.md says that such a mover
is reported: it has no rival, covers more than 6 × `star_radius` during clear frames, and is seen in 99 of the
100. README.md's limit on clouds is about noisy movers, and clear spells of a few frames.

**The program prints no track.** A longer pass is cut in two at the cloud instead. Of 6,000 drawn passes with
one speck near the mover just after a cloud, 8 were lost and 263 were cut.

### For the owner to decide

README.md's limits don't make these plain.

- **A short slow pass can be lost when another mover crosses its start.** With (0.1f, 0) and
  (3 − 0.1f, 0.1f − 3) in frames 0–119, the first covers 12 pixels and has no track. They come within
  1.4 pixels, so they may count as rivals, but README.md warns only of movers that nearly keep pace.
- **Seeing a mover through thin cloud can lose it.** One at (0.8f, 0) is seen in all of 1,000 frames, and
  only every fourth is marked clear. It has no track. With the cloudy frames left empty, it has 13.
- **A train of satellites gives tracks that go backward.** Thirty at (50f + 61.7i, 0), in 60 frames, gave 90
  tracks with vx = 5, and over 30 false ones with vx = −1.17.
- **A tight cloud of debris is costly.** Two hundred fragments leave (0, 0) at (20, 0) pixels a frame, with a
  normal spread of 0.5 in each part of that velocity. Their 60 frames took 47 seconds and 2.1 GB, from
  `stet build`.
