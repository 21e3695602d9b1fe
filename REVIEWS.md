# Reviews

## 2027-01-08, at 3fa8145: no bug found

### What I tried
All of it was on the built program, in a terminal.
- 300 random sessions of moves, repeats, typed versines, designs, resets and undos, with bridges,
  ranges and other limits. The printed versines, shifts, `(short)`, `(over)` and verdict all matched
  a separate working from README.md.
- Both ends of a range, the wrong side, `in 0 to 30`, the walkthrough's words for each, the ticket's
  seven bad ranges, and ranges that no plan can meet.
- 240 curves of 11 to 200 stations with ranges and bridges, each one move from a known accepted plan.
  Each time, `s` gave one suggestion, and it ended in an accepted plan.
- Both lessons in README.md, surveys of 1, 2, 2,000 and 2,001 stations, versines of 9999, following
  2,000 suggestions and undoing them all, resizing down to 1 by 1, and Ctrl-C.
- Files with a byte-order mark, repeated columns, short and long rows, blank lines, stray quotes,
  and wide or control characters in names. Also a file that's cut short, replaced while it's open, or
  reached through a link or a pipe.

### For the owner to decide
README.md or NOTES.md allows each of these, but they could hurt a trainee.
1. **Should the suggestions avoid bending the track the wrong way?** Take the practice curve's
   versines, with only its two bridges and `out 100 to 130` at station 14. Press `a` twice, then `s`,
   and follow it. The plan is ACCEPTED with -3 at stations 19 and 20, a slight reverse curve that
   nothing points out. The range doesn't need that: the measured versines are accepted with just 45,
   70, 16, 1 and 2 typed at stations 10, 14, 17, 18 and 19, though that plan is much rougher.
2. **Should work survive quitting?** `q` quits at once, even in the middle of a number, and it's next
   to `a` and `w`. The worksheet is printed, but it can't be loaded again ("there's no column named
   versine"), and `tmp/main survey.csv > plan.txt` is refused for having no terminal. To carry on,
   she has to copy the Prop column into her survey.
3. **Should a range that can't be met be refused, or its station named?** With `out 5 to 5`, or
   `out 10 to 30` at the first station, the survey opens with no warning. She only learns that it's
   hopeless by pressing `s`, which doesn't say where. NOTES.md already asks about this.
4. **Is the wait after a typing slip acceptable on a long survey?** On a curve that rises to 100 mm,
   with no limits and 1000 typed at the middle station, the first suggestion took 7 s at 500
   stations, 47 s at 1,000 and 56 s at 2,000. About 900 suggestions then remained, where retyping one
   number would do. README.md gives waits of up to 23 minutes, which I didn't rerun. With no slip,
   `s` took under 8 s at those sizes, after a design or with ranges.
