# Notes

## Open questions about the spec
- Must a plan be smoother to be accepted? SPEC.md names only the sums and the limits, so a plan that
  leaves the track alone is accepted. The verdict then says that it's no smoother.
- Can a fixed point force the track to move away from it? Here it can't: a limit says how far a
  station may move each way, and staying put is always allowed.
- Should a plan be saved? SPEC.md only speaks of loading, so no file is written. The worksheet is
  printed when the program ends. It can't be redirected to a file or loaded again, and `q` quits
  without asking, even while a number is being typed.
- Does a survey begin and end on straight track? That isn't assumed, so roughness leaves out the step
  onto the old track, and the same versine at every station counts as perfectly smooth. Each
  averaging also lifts the end versines: the practice curve's first goes from 0 to 9 in eleven
  presses. If it does, both should count a versine of 0 beyond each end.
- What are "in" and "out" where the versines are negative, as on a reverse curve? Here they keep to
  one side of the track, so "in" is then away from the center. They could be "left" and "right".
- How long can a real survey be? Suggestions are quick for hundreds of stations, but can take minutes
  for thousands, and need some 7 GB for the million that's allowed. A lower limit would rule that out.

## Rules that must always hold
1. Moving a millimeter between stations never changes my versine total, or any other station.
2. Each shift is what I'd get by hand: sum the differences twice, and double the result.
3. My plan is accepted exactly when both running sums close at zero and every shift is within its
   limit.
4. An accepted plan never moves a bridge. Shifting the track as it says gives the versines that I
   proposed, and leaves the old track at both ends where it is.
5. If I keep following the suggested moves, I end up with an accepted plan.
6. Nothing that I do changes my measurements, and I can undo any change to my proposal.

## Other rules
- A versine is from -9999 to 9999 mm, and a survey has 1 to 1,000,000 stations, so that the sums
  can't overflow.
- A survey with an unknown column is refused, since it may be a misspelled `limit`.
- In a survey whose only column is `versine`, a blank line above a station is refused, since it's a
  missing versine. Other blank lines are skipped.
- In a station's name, a line break or a run of spaces is read as one space.
- If the numbers wouldn't fit beside a name, its row leaves out the name's middle. Sentences and the
  printed worksheet have it in full.
- A typed versine is read as it would be in a survey, so 12.5 is refused.
- A station's second sum adds up the first sums before it. Both sums must be 0 at the last station.
- A limit that names one side, such as `in 10`, leaves the other side unlimited.
- Shifts are always even, so a limit of 5 mm allows 4.
- Roughness adds up how much the step between neighboring versines changes. A plan is smoother if
  its roughness is less than the survey's.
- Suggestions only repair a proposal. They don't smooth a plan that's already accepted.
- While a long search runs, Enter does nothing, since there's no suggestion to follow yet.
- If the proposed total is wrong, the first suggestions add or remove single millimeters.
- Suggestions keep each versine between the lowest and the highest that's measured or proposed.
- The exit code is 0 after `q`, whether or not the plan is accepted. It's 1 for a bad survey or no
  terminal, 2 for a bad command line, and 130 after Ctrl-C.
