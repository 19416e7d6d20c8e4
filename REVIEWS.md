# Reviews

## 2027-01-09, after `stiff` was added

### What was tried
- About 42,000 generated plans and lists of up to 40,000 wagons, with and without `--again` and `stiff`.
  They had sidings that fill exactly, overfull sidings, wagons longer than a track and extreme settings.
  Each full report was the same as one printed from the watched yard, and no run or picture failed.
- 400 large lists with odd names, comments, CR LF, a byte order mark, a repeated name, or a size at the
  edge of a piece, read from a file on 2 to 4 cores and from a pipe. All were read rightly or refused.
- Odd numbers and times, empty and swapped files, a full disk, the report piped back in, `--play` in
  terminals from 1 by 1 up, and a million wagons at up to 2000 mm/s. Nothing was wrong.
- One wagon alone on club.plan at every friction from 12.1 to 200, and at and just over each `stiff`
  figure up to 30. That found the bug below.

### Bug: the stiffest wagons aren't found stiff, and nothing is held behind them
Add `stiff 12` to examples/club.plan, and run this list with `--push 10`:

    a to oil length 200 friction 60
    b to coal length 100 friction 5

**The right answer.** `a` is five times the figure, and passes the first sensors alone before `b` is due.
So it should be noted `stiff`, and `b` should wait for it and go to coal. That's what happens if its
friction is 45. README.md says that the controller measures each wagon's friction, and the setting is
there to keep others from running into such a wagon.

**What it did.** `a` isn't stiff, and at 21 s nothing is held. `b` runs into it at 625 mm/s and strays,
and the only wagon that the report calls stiff is the good one:

    a      oil   oil        30  buffer stop      60.0       3.0  stalled
    b      coal  oil       625  a                 5.0       3.0  stray, hard, on the move, stalled, stiff

At the plan's own push speed, a lone wagon is missed at every friction from 51.3 to 200. With the hill's
fall at 20 it's missed from 19.1, which is within the ticket's 12 to 25. NOTES.md's "goes by the reading
alone" covers this to the letter, but the exceptions that it gives are a bump and a route with no brake,
and this has neither. `measured` is as wrong without `stiff`: it shows 3.0 for a friction of 25 or 60.

### For the owner to decide
The first three are known gaps that could hurt a user.
- **Should a wagon that stalls before any sensor hold the next?** One at friction 40 on club.plan is found
  stiff only after the next has gone. With one in twenty of 1,000 like that, `stiff 12` still left 35
  strays, against 2 when they were at 25.
- **Should the sensors' error count against a wagon that's exactly at the figure?** Alone on club.plan,
  friction 8.9 with `stiff 8.9` and `--push 200` is noted `stiff`, beside a `measured` of 8.9. Of the 301
  figures up to 30, that happened for none at 50 or 150 mm/s, 4 at 200 and 222 at 2000.
- **Should `stiff` be refused on a plan with no brakes?** It's accepted without a word, and does nothing.
- **Should any stray that has no room pause the pushing?** NOTES.md says so, but it's only paused once the
  line reaches back past the siding's entrance. With 300 mm of wagons in 200 mm of room, the stray stood
  in the brake and wagons for the other siding went on. That did no harm, so the note may be what's wrong.

The slow run with thousands of wagons rolling is as README.md says (20,000 in a level 1 km took 25 s), and
the owner has settled that already.
