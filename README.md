# versine

A terminal program that teaches the hand method of realigning a railway curve. You load measured
versines and propose smoother ones. It sums the differences twice and doubles them to get each
station's sideways shift, and shows how each millimeter that you move carries the track beyond it.

    stet build
    tmp/main                      # the built-in practice curve
    tmp/main curves/practice.csv  # a survey from a file

It fits a terminal of 80 by 24. For a first lesson:

1. Press `a` twice to average the versines. The curve is smoother, but the bridge would move.
2. Press `w`, then Space repeatedly, to fill in the sums a cell at a time. Escape goes back.
3. Press Space to pick up a millimeter, ↓ to see what it would do, and Space to put it down.
4. Press `s` for a suggested move, and Enter to follow each one, until the plan is accepted.

You can also type a station's versine and press Enter. `u` undoes, and `?` lists every key. `q`
quits and prints the worksheet. No file is ever written.

## A survey
A survey is a CSV file with a row for each station, in order. Lengths are whole millimeters.

    station,versine,limit,proposed
    A,0,,3
    B,12,in 10 out 40,6
    C,0,bridge,3

| Column | Holds | If it's blank or left out |
|-|-|-|
| `versine` | The measured versine | It's required |
| `station` | A name | Stations are numbered from 0 |
| `limit` | The largest shift: `50` either way, `in 10`, `out 40` or both of those. `bridge` allows no shift | Unlimited |
| `proposed` | A versine to start from | The measured one |

A positive shift is inward, toward the center of a curve whose versines are positive.

## What's checked
Proved:
- Moving a millimeter changes just two stations' versines, and keeps the total. Averaging keeps the
  total too.
- Each shift is twice the second running sum of the differences.
- A plan is accepted exactly when both sums end at zero and every shift is within its limit.
- An accepted plan moves no bridge and neither end, and measuring the shifted track with a string
  would give the proposed versines.
- A move leaves the track before its two stations alone, and shifts all the track beyond them alike.
- Each suggestion takes one or two versines a millimeter toward the goal that it's given.

Checked on every call: the goal that's found for the suggestions is an accepted plan.

Only tested: reading surveys, the keys, undo, all that's drawn or printed, that following the
suggestions ends in an accepted plan, and that this plan is close to your proposal. It may not be
the closest.

The screen waits while the first suggestion is found. That typically takes under a second for 200
stations, and some seconds for thousands. For hundreds of thousands, expect minutes and gigabytes.
