# versine

This is a terminal program that teaches a trainee the hand method of realigning a railway curve.

A curve is surveyed at evenly spaced points, called *stations*. A string is stretched along the rail
from the station before each one to the station after it, and the gap between the rail and the
middle of the string is that station's *versine*. A sharper curve has larger versines, and a smooth
one has versines that change evenly.

You load the measured versines and propose smoother ones. The program works out how far the track
would have to move sideways at each station, which is its *shift*, and shows how each millimeter
that you change carries all the track beyond it. A station may have a *limit* on its shift, as it
does beside a platform. A *bridge* is a station where the track can't move at all.

The survey and your proposal together make a *plan*. It's *accepted* when the new track rejoins the
old and every shift is within its limit. On the worksheet, the track rejoins when both running sums,
Sum 1 and Sum 2, are 0 at the last station. Those two sums and the limits are the *three checks*.

## A first lesson
The survey in curves/example.csv has a kink at station C and a bridge at station E. All lengths are
whole millimeters.

    station,versine,limit
    A,0,
    B,4,10
    C,16,10
    D,4,10
    E,8,bridge
    F,0,

Build the program and open that survey, in a terminal of at least 80 by 24.

    stet build
    tmp/main curves/example.csv

1. Press `a` to average each versine with its neighbors. The curve is smoother, but the bridge would
   move by 4 mm, so the plan is NOT ACCEPTED.
2. Press ↓ to choose station B, and Space to pick up a millimeter. Press ↓ twice, and the Next
   column shows what it would do at station D. Press Space to put it down. The bridge now stays
   where it is, but Sum 2 ends at -2, so the track misses the old line.
3. Press `s` for suggested moves. There are two, and Enter follows each. The plan is ACCEPTED.
4. Press `q` and then `y` to quit. The program prints your worksheet.

```
Station  Meas  Prop  Diff  Sum 1  Sum 2  Shift  Limit
      A     0     1     1      1      0      0
      B     4     5     1      2      1      2  10
      C    16    10    -6     -4      3      6  10
      D     4     9     5      1     -1     -2  10
      E     8     7    -1      0      0      0  bridge
      F     0     0     0      0      0      0

✓ Sum 1 closes at 0
✓ Sum 2 closes at 0
✓ Every shift is within its limit
ACCEPTED
```

Diff is the proposed versine less the measured one. Sum 1 adds up the differences down to its own
row, and Sum 2 adds up Sum 1 in the rows above. The shift is twice Sum 2, and a positive one is
inward. So station C moves 6 mm inward, and station D moves 2 mm outward.

Run `tmp/main` with no file for a longer practice curve. These keys are useful too:
- `w` walks through the sums. Space fills in a cell at a time, and Escape goes back.
- You can type a station's versine and press Enter. Choosing another station first finishes the
  number, just as Enter does.
- `d` lays out a whole design, `u` undoes a change, and `?` lists every key.

No file is ever written, so `q` asks first if your proposal differs from the one that was loaded.
Then `y` quits, and any other key takes you back. Ctrl-C never asks.

## A survey
A survey is a CSV file with a row for each station, in order. It has 1 to 2,000 stations, and a
longer one is refused at the line of its 2,001st. These are its columns.

| Column | Holds | If it's blank or left out |
|-|-|-|
| `versine` | The measured versine | It's required |
| `station` | A name | Stations are numbered from 0 |
| `limit` | The largest shift: `50` either way, `in 10`, `out 40` or both of those. `bridge` allows no shift. A range, `out 10 to 30` or `in 10 to 30`, gives the least shift too | Unlimited |
| `proposed` | A versine to start from | The measured one |

"In" and "out" each keep to one side of the track all along the survey. So inward is toward the
center where versines are positive, and away from it where they're negative, as on a reverse curve.

With a range, the shift has to be to that side, by at least the first number and at most the second.
Both are from 0 to 999, and the first can't be the larger. So `in 0 to 30` lets the track stay or go
inward, but not outward. A range is the whole of its cell. A shift outside it counts as over its
limit, but if it doesn't reach the range, or is to the wrong side, the printed worksheet and the
walkthrough call it "short".

A survey is refused if no plan for it would be accepted. The message gives the line of the first
range that holds no even shift, or that would move an end station, and says which. If there's no
such range, it says that meeting the ranges would take a versine past 9999, and gives the line of
the first range that forces a shift.

When the names don't all fit on the screen, the words that all of them share at the start and at the
end are left out, so `Up Main km 112+010 left rail` may show as `112+010`. A name that's still too
long loses its middle, so long names that differ only there can still look alike. A name gets the
room that the numbers and limits leave, and never under 12 columns. On a screen of 80, that's 26 at
most, or 19 beside a limit of `out 10 to 30`. Sentences and the printed worksheet have whole names.

## Laying out a design
A design is a straight, a transition, a circle, a transition and a straight. The versines are equal
all along the circle, and a transition leads evenly from the straight's versine to the circle's. You
pick the four *corners* where those parts meet, and the circle's versine is worked out from the
total. Try it on the practice curve:

1. Press `d`. Choose station 1 and press `1`. Likewise put `2` at 7, `3` at 12 and `4` at 19.
2. The Next column shows what that design would do. The sentence below the worksheet gives a circle
   of 63 mm, with Sum 2 ending at 94, 10 stations over their limits, and roughness 46.
3. Try corner 3 at station 13. The circle is now 61, and Sum 2 would end nearer 0, at -44.
4. Press Enter to lay it out. It's NOT ACCEPTED, since Sum 2 is open and 12 stations are over.
5. Press `s`, and follow the suggestions until it's ACCEPTED.

Escape leaves without changing your proposal, and one `u` takes a whole design back. To take a
reverse or compound curve in parts, put the ends of each stretch with `[` and `]`. They begin at the
survey's ends. Those two and the corners are the six *marks*, which are remembered until you quit.

The marks have to be in the order `[` ≤ 1 < 2 ≤ 3 < 4 ≤ `]`. Then:
- From `[` to corner 1, every station gets the versine now proposed at `[`. From corner 4 to `]`,
  every station gets the one now proposed at `]`.
- From corner 2 to corner 3, every station gets the circle's versine.
- Each transition runs in a straight line between its corners' versines. Each versine is rounded to
  the nearest millimeter, with halves toward 0.
- The circle's versine is the whole number that, after this rounding, brings the whole survey's
  proposed total nearest to its measured total. A tie goes to the one nearer 0.
- What's still missing or extra is added or removed, 1 mm a station, in one unbroken run centered
  between corners 1 and 4. If it can't be centered, it lies half a station nearer corner 1.

If you measured 0 4 13 9 12 7 0, with corners at 0, 2, 4 and 6, a circle of 11 gives the versines
0 5 11 11 11 5 0. That's 2 mm short of 45, where 12 would be 3 mm over, so the design is
0 5 12 12 11 5 0.

If a corner is unplaced, the marks are out of order, or the circle's versine or any other would pass
9999 either way, the sentence says so, and Enter does nothing. On 2,000 stations, the preview
follows a key in about a hundredth of a second.

## Roughness
Roughness adds up how much the step between neighboring versines changes, including at the joins
with the old track. That's taken to go on beyond each end with the versine that was *measured*
there. So two stations with the first measured versine go before the list, and two with the last go
after it, whatever you propose for the ends. They're never shown, and are in no total, sum or shift.

If you measured 0 10 20 30 40, the list is 0 0 0 10 20 30 40 40 40. Its step changes by 10 where the
transition begins, and by 10 where it ends, so its roughness is 20.

An accepted plan is called ACCEPTED if it's less rough than the survey, and otherwise "ACCEPTED, but
no smoother". Roughness never decides whether a plan is accepted.

Don't average too much. It lifts the ends of a curve that runs out onto straight track, and leaves a
jump at each join. The practice curve's roughness is 48 after two presses of `a`, but 54 after
eleven, when its ends have gone from 0 to 8 and 7 mm.

## What to expect of the suggestions
- If you keep following them, you end up with an accepted plan.
- If moving, adding or removing one millimeter would make your plan accepted, `s` gives just one
  suggestion. Where several would, it favors the smoothest, which may not be your own move reversed.
- After a few slips between nearby stations, they end about as near your shifts as taking the slips
  back would. That's judged by the station whose shift changes most.
- Otherwise they keep near your versines, and try not to change any shift by more than the most that
  a limit, or closing the curve, demands of one. So if Sum 2 ends at 500, shifts may change by a
  meter. They go farther where that avoids a kink, and may not end at the closest plan.
- A range can leave a slight reverse bend, such as a versine of -3 next to a straight, and nothing
  points that out. So can a single millimeter, if no other would put your plan right.

## How long a suggestion takes
Finding the first suggestion takes longer on a longer survey, and the farther your proposal is from
an accepted plan. These times were measured on curves whose versines rise to about 100 mm. They're
examples, and another proposal may take longer.

| Proposal | 200 stations | 2,000 stations |
|-|-|-|
| One millimeter from an accepted plan | at once | under 0.1 s |
| Averaged twice, with a limit or a bridge at every station | 0.1 s | 0.5 s |
| Averaged twice, with two bridges and no other limits | 0.1 s | 1 s |
| One versine ten times too large, with no limits | 2 s | 5 minutes |
| One versine of 9999, with no limits | 3 s | over half an hour |
| The same versine at every station, with no limits | 0.6 s | 9 minutes |

While it searches, a key waits a few tenths of a second, and Escape gives the search up.

## What's proved and what's only tested
The compiler proves the rules in this first list for every survey. They're about what the program
works out, and not about how it's shown.

- **The worksheet is right.** Each shift is twice the second running sum. A plan is accepted exactly
  when both sums end at 0 and every shift is within its limit, and it's plain ACCEPTED exactly when
  it's also less rough than the survey.
- **An accepted plan works on the ground.** It moves no bridge and neither end, and it meets every
  range. Measuring the shifted track with a string would give the proposed versines.
- **A change does what it says.** Moving a millimeter changes just its two stations, and neither
  that nor averaging changes the total. The Next and Moved columns are given the true change in each
  shift. A typed versine is proposed at the chosen station.
- **Your work is safe.** Nothing changes the survey, and undo brings back each earlier proposal.
- **A design is the one that was previewed.** It brings the proposed total to the measured total,
  and changes no versine at its stretch's ends or beyond them.
- **The suggestions get there.** Every survey that opens has an accepted plan, and each suggestion
  that you follow leaves one fewer to go until you reach one. If one millimeter would do when you
  ask, you get just one. Finding and following them can't crash, unless memory runs out.

These are only tested:

- **Reading the survey and the keys.** That includes the line and the reason in a refusal, what each
  key does, and when `q` asks.
- **All that's drawn or printed.** After generated moves, entries, designs and undos, the screen's
  worksheet, checks, roughnesses and verdict are compared with a separate working by hand.
- **A design's shape,** which is compared with a working by hand too, and that you get a design
  whenever your marks allow one.
- **How good the help is.** Tests on generated curves check that averaging smooths a rough curve,
  and that the suggestions end near your proposal. Averaging can make a smooth curve a little
  rougher.
- **That the rest of the program doesn't crash,** and that it reads keys during a long search.

`stet prove --list-claims` lists all that's proved, in detail. To check it all, run
`stet prove --thorough` and then `stet test --thorough --scripts`. AGENTS.md has a map of the code.
