# Notes

## Rules that must always hold
1. No detection appears in two released tracks of any kind. Each is one point that was pushed, with that
   point's position and its frame's time.
2. A track has at most one point per frame.
3. Every released track has at least the minimum length, and each of its points is within the fit
   tolerance of the motion that is released with it. That motion is the least-squares fit to just
   those points, and `rms_residual` is theirs.
4. A frame marked cloudy doesn't count as a miss.
5. A fixed star that is learned before its frame is linked is never reported as a moving object.
6. An object that moves steadily, in plain view and within the settings, is reported with the points
   that were pushed for it, if no rival can use them. After `release_now` has reported it, the rest
   have to be enough for a track.
7. A finished track that is good enough to release is given up only if another wins one of its points.
8. A call that is refused changes nothing.
9. Once a track has four points from clear frames, far specks in cloudy frames don't change which
   points it takes.
10. A lone, steady mover in plain view loses no point to the `max_length` cut, where both pieces of a
    moved cut can be released.
11. Moving a cut never loses a point of the full track. No track exceeds `max_length`.
12. Turning slow tracks on never changes an ordinary track, or the call that returns it. So a slow track
    never has a detection that an ordinary track has, or later takes.
13. A fixed star in plain view is never in a slow track.
14. A `release_now` that returns no track changes nothing.
15. `release_now` never changes the list of known stars, and gives no track a point from a frame that is
    still waiting for its stars.
16. A miss or a lone speck just after a cloud never gives a slow track the points of two exact movers that
    stay 4 × `star_radius` apart, nor loses a slow pass that must be reported. The rare exceptions are in
    README.md's [limits](README.md#limits).
17. `release_now` never leaves 6 × `star_radius` of a lone, exact slow mover's pass between its tracks, if
    it's seen in every frame and all are clear.
18. When 20 or more stars move together, and are most of those in view, none is in a slow track, even if
    they stood still before. The rare exceptions are in README.md's [limits](README.md#limits).

Rules 1 to 4 and `max_length` hold for both kinds of track. Rules 6, 7 and 9 to 11 are otherwise about
ordinary ones.

## Other rules
The sections before "Slow tracks" are about ordinary tracks.

### Stars
- Every point within `star_radius` of a star is set aside, so a mover that crosses a star misses that frame.
- Stars are learned from cloudy frames too, but forgotten only in clear ones.
- At `finish`, a place that was in every clear frame is a star too, if there were two or more. A field
  with just one may have no star learned at all.
- `finish` forgets the stars and the last time. Frame numbers carry on.

### Tracks
- Motion is a straight line at a constant speed. A curving pass comes out as several tracks, if its
  pieces are long enough.
- A track starts from three points that fit. `max_speed` applies to the step from the second to the third.
- In each frame a track tries only the point nearest to its prediction.
- A track is released `star_wait` clear frames after the frame that finishes it or ends its hold, or by
  `release_now` or `finish`.
- A track whose ends are within 2 × `star_radius` of each other isn't reported. Nor is one that can be cut
  into two parts that each move `star_radius` or less, since those could be two stars.
- Two points pushed at the same place are two detections.

### The end of a pass
- A track that reaches `max_length` wins its points in that frame. It's then held until its mover has
  ended, by misses or by `finish`, or has given `min_length` further points, or until `release_now`. One
  that won just `min_length` points can't be cut, and isn't held.
- A held track looks for further points as any track does, with all its points counted. Each has to fit
  one line with the points just before it, `max_length` in all.
- `min_length` further points are the next track, even if they couldn't have started one.
- A track that begins after the held one, and has all its further points, is taken for the same mover. The
  hold lasts until that track ends or has `min_length` points. So a mover that turns keeps its next track.
- With fewer than `min_length`, the cut moves earlier, so that the last piece has exactly `min_length`
  points. If either piece couldn't be released whole, the full track is released as it is.
- Only a pass's last cut moves, or the last one before a `release_now`.
- Against rivals, further points count as that last piece, and not as the whole pass. The cut is moved for
  those that it keeps.

### Rivals
- A detection that two tracks claim goes to the longer, and then to the one that fits better.
- A rival that is still growing is judged by the points that it has when the other finishes.
- The loser gives up only the contested points, and is fitted again, without any point that then
  doesn't fit. So its gaps may be longer than `max_misses`. It's released if it's still long enough.
- A finished track that a growing rival leaves too short waits, and is tried again in each clear frame.
  So it's released late if that rival loses in its turn.

### Cloud
- No length of cloud ends a track. Afterward, the object has to be within `search_radius` of the
  prediction, or it starts a new track.
- A cloudy frame with nothing but stars in it is invisible to tracks. The two limits below count only
  the others, and keep a long cloud's specks from being linked by chance. Neither ends a track.
- A track with four or more points from clear frames looks in every cloudy frame. Points that a rival
  has taken don't count, and nor do those in earlier tracks of the same pass.
- After `max_cloudy_looks` cloudy frames without a point, any other track takes none until a clear frame
  gives it one.
- Among a track's first three points, one from a cloudy frame has at most `max_misses` frames between
  it and its neighbor.

### Slow tracks
- `slow_window` counts clear frames. 0 turns slow tracks off, and a negative one is refused.
- Points in cloudy frames aren't used, so a stretch's first and last sightings are those in clear frames.
- A slow mover moves steadily, by at most half of `star_radius` a frame. If no rival can use its points,
  it's reported when, within `slow_window` clear frames, it covers 6 × `star_radius` during clear frames,
  is seen in at least half of them and at least `min_length`, and is never missed in more than
  `star_wait` in a row. `max_misses` doesn't apply.
- A faster mover that covers as much, and is seen in every clear frame, comes out in tracks of either kind
  or both, up to `max_speed`.
- One that falls short may be reported if it covers 4 × `star_radius`, counting what stars hide. At either
  end that has to be a star that was also seen during the other half of the way. The mover needs five
  sightings within 15 clear frames, or twelve in all.
- A mover has no slow track if all its steps between clear frames are over 2 × `star_radius`, or are over
  `star_radius` and it's faster than `max_speed`.
- A mover that ordinary tracks report may also get a slow track, of the points that they left.
- A slow track has a selection of its mover's detections, spread over the whole stretch. For a lone, exact
  mover, its ends are within `star_radius` of the stretch's first and last sightings. But it leaves out
  any point that an ordinary track could still take, as rule 12 requires, and doesn't wait for them.
- It spans at most `slow_window` clear frames. It's released `slow_window` + `star_wait` clear frames after
  its stretch began, even if its mover ended long before, or by `release_now` or `finish`. It comes after
  that call's ordinary tracks.
- Unless `release_now` cuts it, a lone pass that fits one window is one track. A longer one is cut into
  tracks of a window each, and no cut moves. Only a remainder that covers less than 6 × `star_radius` may go
  unreported.
- Cloudy frames neither use up the window nor count as misses. No length of cloud ends a slow track, but a
  mover that isn't where its motion predicts afterward may start another.
- After a cloud, a slow track goes on with the object that is nearest to its prediction, judged by up to
  `star_wait` more clear frames. One that is seen twice comes before a lone point. If two tracks choose
  the same one, the better prediction wins.
- A slow track whose points are exact looks only 3.5 × `star_radius` from its prediction, and a noisy one
  up to 6. If the points on one side of a gap rule out those on the other, it keeps the larger part.
- A slow track leaves out a single point that is off its line, if all its others are far more exact.
- A slow mover that passes a fixed star stays one track, and takes none of that star's detections. Frames
  that it spends within `star_radius` of the star aren't misses.
- For a slow track, a star is a place that was seen twice while the mover was elsewhere, or whose
  sightings stand still. The list of known stars plays no part, and still has the places of slow movers.
- The stars of rule 18 are a drifting field. They move together if they stray from their median motion by at
  most `star_radius`, or a tenth of the way. No slow track that is still to come uses a point from before the
  drift's end.
- `finish` forgets slow movers as it does stars.

### Releasing on request
- `release_now` judges each mover on the frames that aren't waiting, by the usual rules for its kind. What
  the waiting frames show of stars and drift counts too.
- It settles rival claims as `finish` does, as they stand. A loser that is left too short goes on growing,
  and so does any other track that isn't good enough. They give up only the points that were released.
- A held track's cut moves as if its mover had ended, which rule 10 requires. So 22 points come as 17 and 5.
- The mover of an ordinary track that it returns is followed as a held track's is. `min_length` further
  points are its next track, even if they couldn't have started one. Until then they have no claim against
  a rival, and if the mover ends first they aren't reported.
- A slow mover's next stretch begins with its first sighting after the track that was returned, and has a
  whole window. That stretch alone has to be good enough to report. It ends early if the mover leaves the
  line of the two together. If the waiting frames go beyond that window, they are cut into windows afresh.
