# Notes

## Open questions about the spec
- Must a plan be smoother to be accepted? SPEC.md names only the sums and the limits, so a plan that
  leaves the track alone is accepted. The verdict then says that it's no smoother.
- Can a fixed point force the track to move away from it? Here it can't: a limit says how far a
  station may move each way, and staying put is always allowed.
- Should a plan be saved? SPEC.md only speaks of loading, so no file is written. The worksheet is
  printed when the program ends.

## Rules that must always hold
1. Moving a millimeter between stations never changes my versine total, or any other station.
2. Each shift is what I'd get by hand: sum the differences twice, and double the result.
3. My plan is accepted exactly when both running sums close at zero and every shift is within its
   limit.
4. An accepted plan never moves a bridge. Shifting the track as it says gives the versines that I
   proposed, and leaves the old track at both ends where it is.
5. If I keep following the suggested moves, I end up with an accepted plan.
6. Nothing that I do changes my measurements, and I can undo any change to my proposal.
