# Notes

## Open questions
SPEC.md is a short brief, so these are decided here until the lab says otherwise.

- **Are the frames registered to the stars?** We assume so: points come in one flat coordinate
  system in which stars stay put. A mount that lets the stars trail needs its points converted first.
- **Is "fit tolerance" a limit on each point, or on their RMS?** On each point, which is stricter.
- **Do points in a cloudy frame count?** Yes. Only their absence doesn't.
- **Who gets a detection that two tracks claim?** The longer track, and then the one that fits better.

## Rules that must always hold
1. No detection appears in two released tracks.
2. A track has at most one point per frame.
3. Every released track has at least the minimum length, and each of its points is within the fit
   tolerance of the motion that is released with it.
4. A frame marked cloudy doesn't count as a miss.
5. A fixed star is never reported as a moving object.
6. An object that moves steadily, in plain view, is reported with the points that were pushed for it.
7. A call that is refused changes nothing.
