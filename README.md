# versine

A terminal program that teaches the hand method of realigning a railway curve. You load measured
versines and propose smoother ones. It sums the differences twice and doubles them to get each
station's sideways shift, and shows how each millimeter that you move carries the track beyond it.

    stet build
    tmp/main                      # the built-in practice curve
    tmp/main curves/practice.csv  # a survey from a file

It fits a terminal of 80 by 24. For a first lesson:

1. Press `a` twice to average the versines. The curve is smoother, but the bridge would move.
2. Press `w`, then Space repeatedly, to fill in the sums a cell at a time. Escape goes back.
3. Press Space to pick up a millimeter, ↓ to see what it would do, and Space to put it down.
4. Press `s` for a suggested move, and Enter to follow each one, until the plan is accepted.

You can also type a station's versine and press Enter. ↑, ↓ and any other way of choosing another
station first finish the number, just as Enter does. `d` lays out a whole design, `u` undoes, and `?`
lists every key.

`q` quits and prints the worksheet. No file is ever written, so if your proposal differs from the one
that was loaded, it asks first. Then `y` quits, and any other key takes you back. Ctrl-C never asks.

## A survey
A survey is a CSV file with a row for each station, in order. Lengths are whole millimeters. It
has 1 to 2,000 stations, and a longer one is refused at the line of its 2,001st.

    station,versine,limit,proposed
    A,0,,3
    B,12,in 10 out 40,6
    C,0,bridge,3

| Column | Holds | If it's blank or left out |
|-|-|-|
| `versine` | The measured versine | It's required |
| `station` | A name | Stations are numbered from 0 |
| `limit` | The largest shift: `50` either way, `in 10`, `out 40` or both of those. `bridge` allows no shift. A range, `out 10 to 30` or `in 10 to 30`, gives the least shift too | Unlimited |
| `proposed` | A versine to start from | The measured one |

A positive shift is inward. "In" and "out" each keep to one side of the track all along the survey.
So inward is toward the center where versines are positive, and away from it where they're negative,
as on a reverse curve.

With a range, the shift has to be to that side, by at least the first number and at most the second.
Both are from 0 to 999, and the first can't be the larger. So `in 0 to 30` lets the track stay or go
inward, but not outward. A range is the whole of its cell. A shift outside it counts as over its
limit, but if it doesn't reach the range, or is to the wrong side, the printed worksheet and the
walkthrough call it "short".

A survey is refused if no plan for it would be accepted. The message gives the line of the first
range that holds no even shift, or that would move an end station, and says which. If there's no such
range, it says that meeting the ranges would take a versine past 9999, and gives the line of the
first range that forces a shift.

When the names don't all fit on the screen, the words that all of them share at the start and at the
end are left out, so `Up Main km 112+010 left rail` may show as `112+010`. A name that's still too
long loses its middle, so long names that differ only there can still look alike. The limit is the
room that the numbers and limits leave, and never under 12 columns. On a screen of 80, that's 26 at
most, or 19 beside a limit of `out 10 to 30`. Sentences and the printed worksheet have names in full.

## Laying out a design
A design is a straight, a transition, a circle, a transition and a straight. You pick its four
corners, and the circle's versine is worked out from the total. For a lesson on the practice curve:

1. Press `d`. Choose station 1 and press `1`. Likewise put `2` at 7, `3` at 12 and `4` at 19.
2. The Next column shows what that design would do. The sentence gives a circle of 63 mm, with Sum 2
   ending at 94, 10 stations over their limits, and roughness 46.
3. Try corner 3 at station 13. The circle is now 61, and Sum 2 would end nearer 0, at -44.
4. Press Enter to lay it out. It's NOT ACCEPTED, since Sum 2 is open and 12 stations are over.
5. Press `s`, and follow the suggestions until it's ACCEPTED.

Escape leaves without changing your proposal, and one `u` takes a whole design back. To take a
reverse or compound curve in parts, put the ends of each stretch with `[` and `]`. They begin at the
survey's ends. All six marks are remembered until you quit.

The marks have to be in the order `[` ≤ 1 < 2 ≤ 3 < 4 ≤ `]`. Then:
- From `[` to corner 1, every station gets the versine now proposed at `[`. From corner 4 to `]`,
  every station gets the one now proposed at `]`.
- From corner 2 to corner 3, every station gets the circle's versine.
- Each transition runs in a straight line between its corners' versines. Each versine is rounded to
  the nearest millimeter, with halves toward 0.
- The circle's versine is the whole number that, after this rounding, brings the whole survey's
  proposed total nearest to its measured total. A tie goes to the one nearer 0.
- What's still missing or extra is added or removed, 1 mm a station, in one unbroken run centered
  between corners 1 and 4. If it can't be centered, it lies half a station nearer corner 1.

If you measured 0 4 13 9 12 7 0, with corners at 0, 2, 4 and 6, a circle of 11 gives 0 5 11 11 11 5 0.
That's 2 mm short of 45, where 12 would be 3 mm over, so the design is 0 5 12 12 11 5 0.

If a corner is unplaced, the marks are out of order, or the circle's versine or any other would pass
9999 either way, the sentence says so, and Enter does nothing. On 2,000 stations, the preview
follows a key in about a hundredth of a second.

## Roughness
Roughness adds up how much the step between neighboring versines changes, including at the joins
with the old track. That's taken to go on beyond each end with the versine that was *measured*
there. So two stations with the first measured versine go before the list, and two with the last go
after it, whatever you propose for the ends. They're never shown, and are in no total, sum or shift.

If you measured 0 10 20 30 40, the list is 0 0 0 10 20 30 40 40 40. Its step changes by 10 where the
transition begins, and by 10 where it ends, so its roughness is 20.

An accepted plan is called ACCEPTED if it's less rough than the survey, and otherwise "ACCEPTED, but
no smoother". Roughness never decides whether a plan is accepted.

Don't average too much. It lifts the ends of a curve that runs out onto straight track, and leaves a
jump at each join. The practice curve's roughness is 48 after two presses of `a`, but 54 after
eleven, when its ends have gone from 0 to 8 and 7 mm.

## What to expect of the suggestions
- If you keep following them, you end up with an accepted plan.
- If moving, adding or removing one millimeter would make your plan accepted, `s` gives just one
  suggestion. Where several would, it favors the smoothest, which may not be your own move reversed.
- After a few slips between nearby stations, they end about as near your shifts as taking the slips
  back would. That's judged by the station whose shift changes most.
- Otherwise they keep near your versines, and try not to change any shift by more than the most that
  a limit, or closing the curve, demands of one. So if Sum 2 ends at 500, shifts may change by a
  meter. They go farther where that avoids a kink, and may not end at the closest plan.
- A range can leave a slight reverse bend, such as a versine of -3 next to a straight, and nothing
  points that out. So can a single millimeter, if no other would put your plan right.

## How long a suggestion takes
Finding the first suggestion takes longer on a longer survey, and the farther your proposal is from
an accepted plan. These times were measured on curves whose versines rise to about 100 mm. They're
examples, and another proposal may take longer.

| Proposal | 200 stations | 2,000 stations |
|-|-|-|
| One millimeter from an accepted plan | at once | under 0.1 s |
| Averaged twice, with a limit or a bridge at every station | 0.1 s | 0.5 s |
| Averaged twice, with two bridges and no other limits | 0.1 s | 1 s |
| One versine ten times too large, with no limits | 2 s | 5 minutes |
| One versine of 9999, with no limits | 3 s | over half an hour |
| The same versine at every station, with no limits | 0.6 s | 9 minutes |

While it searches, a key waits a few tenths of a second, and Escape gives the search up.

## What's checked
These rules are proved for every survey. They're about what the program works out. Reading the file
and the keys, and showing the answers, are only tested, as is all else in the last list below.

The worksheet and the verdict:
- A limit's words are read as one of the forms above, or refused. Only a blank means no limit.
- Each shift is twice the second running sum of the differences.
- A plan is accepted exactly when both sums end at zero and every shift is within its limit. The
  three checks are given the right ends of both sums, and the right count of stations over their limits.
- A plan is never accepted while a shift is outside its range. A shift counts as short exactly when
  it doesn't reach its range, or is to the wrong side.
- An accepted plan moves no bridge and neither end, and measuring the shifted track with a string
  would give the proposed versines.
- Roughness follows the rule above. It's never less than the gap between the proposed and the
  measured versine at either end, so a jump at a join can't score 0.
- A plan is called plain ACCEPTED exactly when it's accepted and less rough than the survey, with
  both joins counted. It's called NOT ACCEPTED exactly when it isn't accepted, whatever its roughness.

Your changes:
- Moving a millimeter changes just its two stations' versines, and keeps the total. It's refused
  only if a versine would pass 9999 mm either way.
- A move leaves the track before its two stations alone, and shifts all the track beyond them alike,
  by the amount and to the side that its sentence gives. A typed versine swings the track beyond it
  as its sentence says.
- Averaging keeps the total too, and puts each versine within 1 mm of the 1-2-1 average of it and
  its neighbors. A reset brings back the measured versines.
- The numbers for the Next column are what the pending change would do to each shift, and those for
  Moved are what the last change did.
- A number that you're typing is always for the station that's chosen. Choosing another first
  finishes it.
- No action changes the survey. Each change to the proposal is kept, and undo brings back the plans
  in reverse order.

Designs:
- After a design is laid out, the proposed total is the measured total. No versine has changed at
  the stretch's ends or outside them.
- Enter lays out the very design that was previewed, and each shift changes by its number in the
  Next column. If there's no preview, Enter does nothing.
- No other circle within 9999 brings the total nearer, and a tie goes to the one nearer 0. This
  assumes that the design's shape is right, which is only tested.
- The marks only move when you place one. A design doesn't change which move `.` repeats.

Suggestions:
- Every survey that opens has an accepted plan, and the check of its ranges refuses none that has
  one. With no range, there always is one.
- If your plan isn't accepted, you get suggestions. If one millimeter would put it right when you
  ask, you get just one.
- Each suggestion that you follow leaves exactly one fewer to go, and the last leaves an accepted
  plan.
- Finding and following them can't crash, unless memory runs out.

These are only tested:
- Reading a file into stations, with their names, their versines and the words of their limits.
- The line and the reason that are given for a survey that no plan can meet.
- Which action each key calls, and which stations and versine it means. That includes when `q` asks.
- That the rest of the program doesn't crash.
- That the screen keeps a long search going, and reads keys meanwhile.
- All that's drawn or printed, including the walkthrough, which stations are labeled "short", and
  the numbers in the sentence that previews a design. That sentence, the worksheet, the three checks,
  both roughnesses and the verdict on the screen are compared with a separate working by hand, after
  generated moves, entries, designs and undos.
- A design's shape: that its straights, transitions and circle lie between the corners that you
  marked, how its transitions are rounded, and where its run of single millimeters lies. That's
  compared with a working by hand on generated curves.
- That a mark's key moves no other mark, and that you get a design whenever your marks allow one.
  Only part of that is proved: once the marks have been found in order, a design is only refused if
  its circle or a straight would reach 9999 either way.
- That averaging smooths a rough curve. It can make one that's already smooth a little rougher.
- That the suggestions end close to your versines and your shifts, and which single millimeter they
  pick. Also that they take no versine beyond the highest or the lowest that's measured or proposed,
  unless a range or a single millimeter forces it. They're followed to the end on generated curves of
  30 to 200 stations, with no limits, or with bridges, tight limits and ranges.
