# Notes

## Rules that must always hold
These are about both kinds of track, unless they name one.

1. No detection appears in two released tracks. Each is one point that was pushed, with that point's position
   and its frame's time.
2. A track has at most one point per frame.
3. Every released track has from `min_length` to `max_length` points, and each is within the fit tolerance of
   the motion that is released with it. That motion is the least-squares fit to just those points, and
   `rms_residual` is theirs.
4. A frame marked cloudy doesn't count as a miss.
5. A fixed star that is learned before its frame is linked is never reported as a moving object, and one in
   plain view is never in a slow track.
6. A call that is refused changes nothing, and nor does a `release_now` that returns no track.
7. `release_now` never changes the list of known stars, and gives no track a point from a waiting frame.

Of ordinary tracks:

8. An object that moves steadily, in plain view and within the settings, is reported with the points that
   were pushed for it, if no rival can use them. After `release_now` has reported it, the rest have to be
   enough for a track.
9. A finished track that is good enough to release is given up only if another wins one of its points.
10. Once a track has four points from clear frames, far specks in cloudy frames don't change which points it
    takes.
11. Moving a cut never loses a point of the full track. A lone, steady mover in plain view loses no point at
    all to the `max_length` cut, where both pieces of a moved cut can be released.

Of slow tracks:

12. Turning slow tracks on never changes an ordinary track, or the call that returns it. So a slow track
    never has a detection that an ordinary track has, or later takes.
13. A miss or a lone speck just after a cloud never gives a slow track the points of two exact movers that
    stay 4 × `star_radius` apart, nor loses a slow pass that must be reported. The rare exceptions are in
    README.md's [limits on close movers](README.md#when-movers-are-close-together).
14. `release_now` never leaves 6 × `star_radius` of a lone, exact slow mover's pass between its tracks, if
    it's seen in every frame and all are clear.
15. When 20 or more stars move together, and are most of those in view, none is in a slow track, even if they
    stood still before. The rare exceptions are in README.md's
    [limit on drift](README.md#the-ones-that-youll-meet-first).

## Other rules
These add to what SPEC.md and README.md say. The sections before "Slow tracks" are about ordinary tracks.

### Stars
- A mover that crosses a star misses that frame, since its point is set aside with the star's.
- Stars are learned from cloudy frames too, but forgotten only in clear ones.
- At `finish`, a place that was in every clear frame is a star too, if there were two or more. A field with
  just one may have no star learned at all.

### Tracks
- Motion is a straight line at a constant speed. A curving pass comes out as several tracks, if its pieces
  are long enough.
- A track starts from three points that fit. `max_speed` applies to the step from the second to the third.
- In each frame a track tries only the point nearest to its prediction.
- A track whose ends are within 2 × `star_radius` of each other isn't reported. Nor is one that can be cut
  into two parts whose own ends are each within `star_radius`, since those could be two stars.
- Two points pushed at the same place are two detections.

### Held tracks
- A track that reaches `max_length` wins its points in that frame, and is held from then. One that won just
  `min_length` points can't be cut, and isn't held.
- A held track looks for further points as any track does, with all its points counted. Each has to fit one
  line with the points just before it, `max_length` in all. Its mover ends by misses or by `finish`.
- `min_length` further points are the next track, even if they couldn't have started one.
- A track that begins after the held one, and has all its further points, is taken for the same mover. The
  hold lasts until that track ends or has `min_length` points. So a mover that turns keeps its next track.
- Only a pass's last cut moves, or the last one before a `release_now`, which moves it as if the mover had
  ended. If either piece couldn't be released whole, the full track is released as it is.
- Against rivals, further points count as the last piece, and not as the whole pass. The cut is moved for
  those that it keeps.

### Rivals
- A detection that two tracks claim goes to the longer, and then to the one that fits better.
- A rival that is still growing is judged by the points that it has when the other finishes.
- The loser gives up only the contested points, and is fitted again, without any point that then doesn't
  fit. So its gaps may be longer than `max_misses`. It's released if it's still long enough.
- A finished track that a growing rival leaves too short is tried again in each clear frame. So it's released
  late if that rival loses in its turn.

### Cloud
- No length of cloud ends a track, but a mover that comes out beyond `search_radius` starts a new one.
- A cloudy frame with nothing but stars in it is invisible to tracks. So it doesn't count toward
  `max_cloudy_looks`, or the gaps among a track's first three points.
- A track that has used up `max_cloudy_looks` isn't ended, but takes no point until a clear frame gives it
  one. The four clear points that exempt a track don't include any that a rival has taken, or those in
  earlier tracks of the same pass.

### Slow tracks
- A slow mover moves steadily, by at most half of `star_radius` a frame. README.md's promise to report one
  counts only the way that it covers during clear frames. It also needs `min_length` sightings, and that no
  rival can use them. `max_misses` doesn't apply.
- A faster mover that covers as much, and is seen in every clear frame, comes out in tracks of either kind or
  both, up to `max_speed`. Its slow track has the points that ordinary ones left.
- One that falls short may be reported if it covers 4 × `star_radius`, counting what stars hide. At either
  end that has to be a star that was also seen during the other half of the way. The mover needs five
  sightings within 15 clear frames, or twelve in all.
- A mover has no slow track if all its steps between clear frames are over 2 × `star_radius`, or are over
  `star_radius` and it's faster than `max_speed`.
- For a lone, exact mover, a track's ends are within `star_radius` of its stretch's first and last sightings
  in clear frames, apart from points that an ordinary track could still take.
- A slow track comes at its deadline even if its mover ended long before, and after that call's ordinary
  tracks.
- Unless `release_now` cuts it, a lone pass that fits one window is one track. No cut of a longer one moves,
  and only a remainder that covers less than 6 × `star_radius` may go unreported.
- No length of cloud ends a slow track, but a mover that isn't where its motion predicts afterward may start
  another.
- After a cloud, a slow track goes on with the object that is nearest to its prediction, judged by up to
  `star_wait` more clear frames. One that is seen twice comes before a lone point. If two tracks choose the
  same one, the better prediction wins.
- If the points on one side of a gap rule out those on the other, a slow track keeps the larger part. It also
  leaves out a single point that is off its line, if all its others are far more exact.
- For a slow track, a star is a place that was seen twice while the mover was elsewhere, or whose sightings
  stand still. It isn't one from the list of known stars, which has the places of slow movers too.
- A slow mover that passes a fixed star stays one track. Frames that it spends within `star_radius` of the
  star aren't misses.
- The stars of rule 15 move together if they stray from their median motion by at most `star_radius`, or a
  tenth of the way. No slow track that is still to come uses a point from before the drift's end.

### Releasing on request
- `release_now` judges each mover by the usual rules for its kind. The waiting frames give it no points, but
  what they show of stars and drift counts.
- It settles rival claims as `finish` does. A loser that is left too short goes on growing, and so does any
  other track that isn't good enough. They give up only the points that were released.
- An ordinary track that it returns becomes a *requested* pass. That isn't held, but finds further points and
  its next track as a held one does. Until they make that track, they have no claim against a rival.
- A slow mover's next stretch begins with its first sighting after the track that was returned, and has a
  whole window. It ends early if the mover leaves the line of the two together. If the waiting frames go
  beyond that window, they are cut into windows afresh.
