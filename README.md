# versine

A terminal program that teaches the hand method of realigning a railway curve. You load measured
versines and propose smoother ones. It sums the differences twice and doubles them to get each
station's sideways shift, and shows how each millimeter that you move carries the track beyond it.

    stet build
    tmp/main                      # the built-in practice curve
    tmp/main curves/practice.csv  # a survey from a file

It fits a terminal of 80 by 24. For a first lesson:

1. Press `a` twice to average the versines. The curve is smoother, but the bridge would move.
2. Press `w`, then Space repeatedly, to fill in the sums a cell at a time. Escape goes back.
3. Press Space to pick up a millimeter, ↓ to see what it would do, and Space to put it down.
4. Press `s` for a suggested move, and Enter to follow each one, until the plan is accepted.

You can also type a station's versine and press Enter. `u` undoes, and `?` lists every key. `q`
quits and prints the worksheet. No file is ever written.

## A survey
A survey is a CSV file with a row for each station, in order. Lengths are whole millimeters. It
has 1 to 2,000 stations, and a longer one is refused at the line of its 2,001st.

    station,versine,limit,proposed
    A,0,,3
    B,12,in 10 out 40,6
    C,0,bridge,3

| Column | Holds | If it's blank or left out |
|-|-|-|
| `versine` | The measured versine | It's required |
| `station` | A name | Stations are numbered from 0 |
| `limit` | The largest shift: `50` either way, `in 10`, `out 40` or both of those. `bridge` allows no shift | Unlimited |
| `proposed` | A versine to start from | The measured one |

A positive shift is inward. "In" and "out" each keep to one side of the track all along the survey.
So inward is toward the center where versines are positive, and away from it where they're negative,
as on a reverse curve.

## Roughness
Roughness adds up how much the step between neighboring versines changes, including at the joins
with the old track. That's taken to go on beyond each end with the versine that was *measured*
there. So two stations with the first measured versine go before the list, and two with the last go
after it, whatever you propose for the ends. They're never shown, and are in no total, sum or shift.

If you measured 0 10 20 30 40, the list is 0 0 0 10 20 30 40 40 40. Its step changes by 10 where the
transition begins, and by 10 where it ends, so its roughness is 20.

An accepted plan is called ACCEPTED if it's less rough than the survey, and otherwise "ACCEPTED, but
no smoother". Roughness never decides whether a plan is accepted.

Don't average too much. It lifts the ends of a curve that runs out onto straight track, and leaves a
jump at each join. The practice curve's roughness is 48 after two presses of `a`, but 54 after
eleven, when its ends have gone from 0 to 8 and 7 mm.

## How long a suggestion takes
Finding the first suggestion takes longer on a longer survey, and the farther your proposal is from
an accepted plan. These times were measured on a curve whose versines rise to about 100 mm. They're
examples, and another proposal may take longer.

| Proposal | 200 stations | 2,000 stations |
|-|-|-|
| Averaged twice, with a limit or a bridge at every station | 0.1 s | 0.3 s |
| Averaged twice, with no limits | 0.2 s | 3 s |
| One versine ten times too large, with no limits | 1 s | 3 minutes |
| One versine of 9999, with no limits | 3 s | 14 minutes |
| The same versine at every station, with no limits | 0.6 s | 23 minutes |

In each case the whole program needed under 25 MB. While it searches, a key waits a few tenths of a
second, and Escape gives the search up.

## What's checked
Proved, for every survey:
- Moving a millimeter changes just its two stations' versines, and keeps the total. It's refused
  only if a versine would pass 9999 mm either way.
- Averaging keeps the total too, and puts each versine within 1 mm of the 1-2-1 average of it and
  its neighbors. A reset brings back the measured versines.
- Each shift is twice the second running sum of the differences.
- A plan is accepted exactly when both sums end at zero and every shift is within its limit. The
  verdict has both sums' ends, and the exact number of stations that are over their limits.
- Roughness follows the rule above. It's never less than the gap between the proposed and the
  measured versine at either end, so a jump at a join can't score 0.
- A plan is called plain ACCEPTED exactly when it's accepted and less rough than the survey, with
  both joins counted. It's called NOT ACCEPTED exactly when it isn't accepted, whatever its roughness.
- An accepted plan moves no bridge and neither end, and measuring the shifted track with a string
  would give the proposed versines.
- A move leaves the track before its two stations alone, and shifts all the track beyond them alike,
  by the amount and to the side that its sentence gives. A typed versine swings the track beyond it
  as its sentence says.
- The numbers for the Next column are what the pending change would do to each shift, and those for
  Moved are what the last change did.
- Following the suggestions ends, and only in an accepted plan. Until then, each one leaves exactly
  one fewer to go. Finding and following them can't panic, though it can run out of memory.
- No action changes the survey. Each change to the proposal is kept, and undo brings back the plans
  in reverse order.
- A limit's words are read as one of the forms above, or refused. Only a blank means no limit.

The proofs start from the survey as it was read, and from the actions that the keys call. They end
at the numbers and sentences that are handed to the screen. These are only tested:
- Reading a file into rows, cells and words.
- Which action each key calls, and which stations and versine it means.
- That the screen keeps a long search going, and reads keys meanwhile.
- All that's drawn or printed, including the walkthrough. The worksheet, the three checks, both
  roughnesses and the verdict on the screen are compared with a separate working by hand, after
  generated moves, entries and undos.
- That averaging smooths a rough curve. It can make one that's already smooth a little rougher.
- That the suggestions end close to your proposal, with no versine beyond the highest or the lowest.
  They may not end at the closest plan. They're followed to the end on generated curves of 30 to 200
  stations, with bridges and tight limits.
