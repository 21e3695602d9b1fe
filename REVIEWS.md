# Reviews

## 2027-01-08, at 3fa8145: no bug found

### What I tried
All of it was on the built program, in a terminal.
- 300 random sessions of moves, repeats, typed versines, designs, resets and undos, with bridges,
  ranges and other limits. The printed versines, shifts, `(short)`, `(over)` and verdict all matched
  a separate working from README.md.
- Both ends of a range, the wrong side, `in 0 to 30`, the walkthrough's words for each, the ticket's
  seven bad ranges, and ranges that no plan can meet.
- 240 curves of 11 to 200 stations with ranges and bridges, each one move from a known accepted plan.
  Each time, `s` gave one suggestion, and it ended in an accepted plan.
- Both lessons in README.md, surveys of 1, 2, 2,000 and 2,001 stations, versines of 9999, following
  2,000 suggestions and undoing them all, resizing down to 1 by 1, and Ctrl-C.
- Files with a byte-order mark, repeated columns, short and long rows, blank lines, stray quotes,
  and wide or control characters in names. Also a file that's cut short, replaced while it's open, or
  reached through a link or a pipe.

### For the owner to decide
README.md or NOTES.md allows each of these, but they could hurt a trainee.
1. **Should the suggestions avoid bending the track the wrong way?** Take the practice curve's
   versines, with only its two bridges and `out 100 to 130` at station 14. Press `a` twice, then `s`,
   and follow it. The plan is ACCEPTED with -3 at stations 19 and 20, a slight reverse curve that
   nothing points out. The range doesn't need that: the measured versines are accepted with just 45,
   70, 16, 1 and 2 typed at stations 10, 14, 17, 18 and 19, though that plan is much rougher.
2. **Should work survive quitting?** `q` quits at once, even in the middle of a number, and it's next
   to `a` and `w`. The worksheet is printed, but it can't be loaded again ("there's no column named
   versine"), and `tmp/main survey.csv > plan.txt` is refused for having no terminal. To carry on,
   she has to copy the Prop column into her survey.
3. **Should a range that can't be met be refused, or its station named?** With `out 5 to 5`, or
   `out 10 to 30` at the first station, the survey opens with no warning. She only learns that it's
   hopeless by pressing `s`, which doesn't say where. NOTES.md already asks about this.
4. **Is the wait after a typing slip acceptable on a long survey?** On a curve that rises to 100 mm,
   with no limits and 1000 typed at the middle station, the first suggestion took 7 s at 500
   stations, 47 s at 1,000 and 56 s at 2,000. About 900 suggestions then remained, where retyping one
   number would do. README.md gives waits of up to 23 minutes, which I didn't rerun. With no slip,
   `s` took under 8 s at those sizes, after a design or with ranges.

## 2027-01-08, at a150dba: one bug

### Bug: after a slip of 1 mm, the suggestions shift the track by over a meter
This survey has 201 stations and no limits. It's a curve of 60 mm, on which every fourth station
from 10 to 190 lies 10 mm out of line.

    awk -v n=200 'BEGIN { print "versine"; for (i = 0; i <= n; i++) {
      e = i < n - i ? i : n - i; v = e < 2 ? 0 : e < 14 ? 5 * (e - 2) : 60
      if (e >= 9) v += i % 4 == 2 ? 10 : i % 2 ? -5 : 0
      print v } }' > tmp/survey.csv

1. Press `d`, put the corners at 2, 14, 186 and 198, and press Enter. It's ACCEPTED.
2. Move 1 mm from station 100 to 101. Sum 2 ends at -1, and no shift is beyond 10 mm.
3. Press `s`, and follow the suggestions to the end.

**The right answer** is a plan about as close as the one she gets by moving that millimeter back.
The screen says that `s` looks for "an accepted plan that's close to your proposal", and README.md
says that the suggestions end close to it.

**What it did:** it ended at a plan that's ACCEPTED, but takes more moves, is rougher, and shifts the
track over a hundred times as far.

| | Moves | Largest shift | Stations shifted over 100 mm | Roughness |
|-|-|-|-|-|
| Moving it back | 1 | 10 mm | 0 | 20 |
| Following `s` | 15 | 1,288 mm outward, at station 107 | 166 | 32 |

README.md allows that it may not be the closest plan, and each versine is within 1 mm of hers. I
count it all the same, since a track that's 1.3 m from the one she proposed isn't close to it.

With a bridge at station 60, it took 6 moves and shifted the track by 342 mm. With a limit of `50`
at every station, it found the one move. On shorter curves of this shape, it shifted the track by
70 mm at `n=100`, and found the one move at `n=80`.

### What I tried
All of it was on the built program, in a terminal. Only the first item showed a bug.
- 300 uneven curves of 30 to 800 stations, each with an accepted plan that was loaded, or reached
  by following `s` after averaging or a design. After one move of 1 mm, 44 needed more than one
  suggestion, and all of those had 100 stations or more. The worst took 41, and shifted the track by
  4.6 m. Some had a limit of `250` at most stations, or bridges and ranges.
- 100 random sessions of moves by mouse, repeats, typing with Backspace, Escape and undo, half with
  NO_COLOR. Every cell on the screen, Next, Moved, the proposed roughness and each equation of the
  walkthrough matched a separate working.
- Ctrl-Z and `fg` in the middle of a number. SIGTERM, SIGHUP and SIGINT, which all print the
  worksheet. Pasting, the mouse wheel, Tab, and 30 keys and Escape during a search of 2,000 stations.
- Screens of 40 to 80 columns, and shifts of eight digits.
- Spreadsheet exports in UTF-16 and Latin-1, or with semicolons, bare CRs, or an empty last row or
  column. Also `0x10`, `1e2`, and two surveys in one file. Each is refused with a message.

### For the owner to decide
1. **Should a shortened name keep the part that tells it from the others?** With names such as
   `Up Main km 112+010 left rail` and a limit of `out 10 to 30`, every row reads
   `Up Main k…left rail` at 80 columns. NOTES.md allows that, but she can't then see at which
   station she's putting a corner.
2. **Should ↓ finish a typed versine?** At station 1, typing `10`, ↓, `20` and Enter, as in a
   spreadsheet, proposes 1020 at station 1, though the highlight has moved to station 2. The sentence
   does show it, and `u` takes it back.
