# Notes

## Open questions about the spec
- Should a survey be refused if no plan can meet its ranges? That's so for `out 10 to 30` at an end
  station, which can't move, and for `out 5 to 5`, since shifts are even. For now it opens, since
  each limit is well formed. To keep rule 5, `s` then suggests no move, and says why.

## Rules that must always hold
1. Moving a millimeter between stations never changes my versine total, or any other station.
2. Each shift is what I'd get by hand: sum the differences twice, and double the result.
3. My plan is accepted exactly when both running sums close at zero and every shift is within its
   limit.
4. An accepted plan never moves a bridge. Shifting the track as it says gives the versines that I
   proposed, and leaves the old track at both ends where it is.
5. If I keep following the suggested moves, I end up with an accepted plan.
6. Nothing that I do changes my measurements, and I can undo any change to my proposal.
7. My plan is called plain ACCEPTED exactly when it's accepted and less rough than my survey, with
   both joins counted.
8. Roughness never decides whether my plan is accepted.
9. After I lay out a design, my proposed total is exactly my measured total, whatever it was before.
10. A design changes no versine at the stretch's two ends or outside them.
11. What the preview tells me is exactly what I get on pressing Enter.
12. My plan is never accepted while a station's shift is outside its range.

## Other rules
- A versine is from -9999 to 9999 mm, so that the sums can't overflow.
- A survey with an unknown column is refused, since it may be a misspelled `limit`.
- In a survey whose only column is `versine`, a blank line above a station is refused, since it's a
  missing versine. Other blank lines are skipped.
- In a station's name, a line break or a run of spaces is read as one space.
- If the numbers wouldn't fit beside a name, its row leaves out the name's middle. Sentences and the
  printed worksheet have it in full.
- A typed versine is read as it would be in a survey, so 12.5 is refused.
- A station's second sum adds up the first sums before it. Both sums must be 0 at the last station.
- A limit such as `in 10` leaves the other side unlimited, unlike `in 0 to 10`.
- Shifts are always even, so a limit of 5 mm allows 4, and `in 9 to 15` allows 10 to 14.
- Only a range can force the track to move, so that the measured versines aren't accepted.
- A shift that doesn't reach its range, or is to the wrong side, is "short" in the printed worksheet
  and the walkthrough. The third check and a design's preview still count it as over its limit.
- The help page says which way inward is where versines are negative, and that roughness counts the
  joins. It scrolls, and none of it is cut off at 80 by 24.
- While she's designing, the title, the diagrams and the three checks are still those of her
  proposal. Only the Next column and the sentence are about the design.
- Marks that share a station show in the order `[1234]`.
- A design that changes nothing leaves the Moved column blank.
- Suggestions only repair a proposal. They don't smooth a plan that's already accepted.
- While a long search runs, Enter does nothing, since there's no suggestion to follow yet.
- If the proposed total is wrong, the first suggestions add or remove single millimeters.
- Suggestions keep each versine between the lowest and the highest that's measured or proposed.
  Where a range forces a shift, that span widens to take in the versines of the plan that the search
  starts from, which shifts each station as little as it can.
- `q` quits without asking, even while a number is being typed.
- The exit code is 0 after `q`, whether or not the plan is accepted. It's 1 for a bad survey or no
  terminal, 2 for a bad command line, and 130 after Ctrl-C.
