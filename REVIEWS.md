# Reviews

## 2027-01-08, at 43a4631

I linked about 100,000 nights with known answers, through the small caller and a C++ caller of my own. They
had movers of 0.026 to 100 pixels a frame, with misses, noise, cloud, uneven times and stars on their way.
Others had movers that turn, cross, follow each other or are pushed twice, crowded and drifting fields, or
extreme settings. `release_now` came at drawn frames, after every frame, and twice in a row. I saw no panic
and no slow call, and found two bugs.

Below, frame f has time 10f, and settings are the defaults unless given.

### Bug 1: when a still field starts to drift, all its stars can be reported as slow movers

Each of these nights should give no slow track. NOTES.md says that when 20 or more stars move together,
and are most of those in view, none of them is reported as slow. README.md's limits don't cover them,
since the stars are bright, nothing rotates or sways, and `release_now` is never called.

Thirty exact stars, each missed in every fourth frame, start to drift at frame 80. This prints **30 slow
tracks**, with vx = 0.004:

    awk 'BEGIN { for (f = 0; f < 580; f++) { d = f > 80 ? 0.04 * (f - 80) : 0
      for (i = 0; i < 30; i++) if ((f + i) % 4) print "point", d, 100 * i
      print "end", 10 * f, "clear" } }' | out/link_points

Twenty-five stars with 0.3 of noise, never missed, drift 7 pixels before `finish`. This prints **25 slow
tracks**, and 6 of the seeds 0 to 99 gave 24 or 25. When the stars then stood still until frame 299, 16 of
those seeds gave some.

    python3 -c 'import random
    r = random.Random(24)
    for f in range(171):
        for i in range(25): print("point", 0.1 * max(f - 100, 0) + r.gauss(0, 0.3), 100 * i + r.gauss(0, 0.3))
        print("end", 10 * f, "clear")' | out/link_points

A grid of 100 exact stars, never missed, drifts along its rows from frame 100. This prints **100 slow
tracks**, with vx = 0.09. It prints none if the drift starts at frame 0.

    awk 'BEGIN { for (f = 0; f < 600; f++) { d = f > 100 ? 0.9 * (f - 100) : 0
      for (i = 1; i <= 10; i++) for (j = 1; j <= 10; j++) print "point", 100 * i + d, 100 * j
      print "end", 10 * f, "clear" } }' | out/link_points

Fields of 100 or more stars at random places did much better. They gave one to three false slow tracks,
now and then, after a drift of 3 to 7 pixels.

### Bug 2: `release_now` can lose the middle of a slow pass

I saw this only with `star_wait` above `slow_window`, which is unusual but is accepted.

Set `slow_window` to 30 and `star_wait` to 60. Push one exact mover at (0.75f, 0) in the clear frames 0–199,
call `release_now` after frame 68, and `finish` at the end.

The tracks should cover the whole pass, as they do without the call. NOTES.md says that a long pass is cut
into tracks of a window each, and that only a remainder under 6 × `star_radius` (9 pixels) may go
unreported. They are 0–8, 9–38, 60–89, 90–119 and so on. **Frames 39–59, which cover 15 pixels, are in no
track.**

### For the owner to decide

These are allowed by README.md or NOTES.md, but could hurt.

- **A request can cost any mover its newest points.** Debris at (50f, 0) in frames 0–24, with a call after
  frame 30, loses 21–24. An asteroid at (0.1f, 0) in 0–198, with a call after 149, loses 140–198.
- **A request gets nothing while thin cloud lasts.** Debris at (50f, 0) is seen in all of 0–199, and the
  frames from 5 on are marked cloudy. A call after frame 199 returns no track, and `finish` then returns ten.
- **Some moving fields give false tracks with no warning.** Nineteen stars that drift 0.1 a frame gave 19
  slow tracks. A hundred that rotate by 0.0002 radian a frame gave 96.
- **A noisy mover between the two kinds can have holes in a long pass.** At 1.4 pixels a frame, with 0.3 of
  noise, and seen in all of 400 frames, 46 of 200 passes had 9 pixels or more that no track spans. The mover
  is still reported. README.md's limits don't mention this.
