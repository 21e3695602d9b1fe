# Notes

## Rules that must always hold
1. Moving a millimeter between stations never changes my versine total, or any other station.
2. Each shift is what I'd get by hand: sum the differences twice, and double the result.
3. My plan is accepted exactly when both running sums close at zero and every shift is within its
   limit, which may be a range. Roughness has no say in that.
4. An accepted plan never moves a bridge. Shifting the track as it says gives the versines that I
   proposed, and leaves the old track at both ends where it is.
5. My plan is called plain ACCEPTED exactly when it's accepted and less rough than my survey, with
   both joins counted.
6. For every survey that opens, if I keep following the suggestions, I end up with an accepted plan.
   If one millimeter would put my plan right when I press `s`, I get just one suggestion.
7. Nothing that I do changes my measurements, and I can undo any change to my proposal.
8. After I lay out a design, my proposed total is exactly my measured total, whatever it was before,
   and no versine has changed at the stretch's two ends or outside them.
9. What the preview tells me is exactly what I get on pressing Enter.
10. A number that I type only goes to the station that was highlighted while I typed it.

## Other rules
Surveys:
- A versine is from -9999 to 9999 mm, so that the sums can't overflow.
- A survey with an unknown column is refused, since it may be a misspelled `limit`.
- In a survey whose only column is `versine`, a blank line above a station is refused, since it's a
  missing versine. Other blank lines are skipped.
- In a station's name, a line break or a run of spaces is read as one space.
- A limit such as `in 10` leaves the other side unlimited, unlike `in 0 to 10`.
- Shifts are always even, so a limit of 5 mm allows 4, and `in 9 to 15` allows 10 to 14.
- A range that holds no even shift and is at an end station is refused for the first of those.

The screen:
- Shared words are left out of names from the start first, and then from the end, for as long as
  each name keeps a word.
- The two diagrams give way to the worksheet on a short screen, such as one of 80 by 18.
- The help page says which way inward is where versines are negative, and that roughness counts the
  joins. It scrolls, and none of it is cut off at 80 by 24.

Changes and quitting:
- Averaging puts each versine within 1 mm of the 1-2-1 average of it and its neighbors.
- A move is only refused if a versine would pass 9999 mm either way.
- A typed versine is read as it would be in a survey, so 12.5 is refused.
- The keys that choose a station finish a number even at an end of the survey. The wheel there, or a
  click on the highlighted station, chooses no other station, so she goes on typing.
- A half-typed number, a carried millimeter and a design's marks aren't changes to the proposal, so
  they don't make `q` ask.
- During that question a search waits, the mouse and a paste do nothing, and Ctrl-Z suspends. A
  capital `Y` takes her back, like any other key.
- The exit code is 0 when she quits, whether or not the plan is accepted. It's 1 for a bad survey or
  no terminal, 2 for a bad command line, and 130 after Ctrl-C.

Designs:
- While she's designing, only the Next column and the sentence are about the design. The title, the
  diagrams and the three checks are about her proposal.
- A design doesn't change which move `.` repeats.
- Marks that share a station show in the order `[1234]`.
- A design that changes nothing leaves the Moved column blank.

Suggestions:
- Suggestions only repair a proposal. They don't smooth a plan that's already accepted.
- They keep to the goal that was found when she pressed `s`, even where one other move would do
  partway through. Escape and `s` look again.
- If the proposed total is wrong, the first suggestions add or remove single millimeters.
- They keep each versine between the lowest and the highest that's measured or proposed. Where a
  range forces a shift, that span widens to take in the versines of the plan that the search starts
  from, which shifts each station as little as it can. A repair of one millimeter only leaves the
  span if every such repair does.
- Of two repairs of one millimeter that are equally smooth, the later one is taken.
- A suggested move that she follows is her last move, so `.` repeats it.
- While a long search runs, Enter does nothing, since there's no suggestion to follow yet.
