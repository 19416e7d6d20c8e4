# Reviews

Both bugs below have since been fixed, and so have `measured` and names like `#12`. A stall before any
sensor now holds the next wagon, on a plan with no brakes too. The other questions are settled as limits,
which README.md gives.

## 2027-01-09, after `stiff` was added

### What was tried
- About 42,000 generated plans and lists of up to 40,000 wagons, with and without `--again` and `stiff`.
  They had sidings that fill exactly, overfull sidings, wagons longer than a track and extreme settings.
  Each full report was the same as one printed from the watched yard, and no run or picture failed.
- 400 large lists with odd names, comments, CR LF, a byte order mark, a repeated name, or a size at the
  edge of a piece, read from a file on 2 to 4 cores and from a pipe. All were read rightly or refused.
- Odd numbers and times, empty and swapped files, a full disk, the report piped back in, `--play` in
  terminals from 1 by 1 up, and a million wagons at up to 2000 mm/s. Nothing was wrong.
- One wagon alone on club.plan at every friction from 12.1 to 200, and at and just over each `stiff`
  figure up to 30. That found the bug below.

### Bug: the stiffest wagons aren't found stiff, and nothing is held behind them
Add `stiff 12` to examples/club.plan, and run this list with `--push 10`:

    a to oil length 200 friction 60
    b to coal length 100 friction 5

**The right answer.** `a` is five times the figure, and passes the first sensors alone before `b` is due.
So it should be noted `stiff`, and `b` should wait for it and go to coal. That's what happens if its
friction is 45. README.md says that the controller measures each wagon's friction, and the setting is
there to keep others from running into such a wagon.

**What it did.** `a` isn't stiff, and at 21 s nothing is held. `b` runs into it at 625 mm/s and strays,
and the only wagon that the report calls stiff is the good one:

    a      oil   oil        30  buffer stop      60.0       3.0  stalled
    b      coal  oil       625  a                 5.0       3.0  stray, hard, on the move, stalled, stiff

At the plan's own push speed, a lone wagon is missed at every friction from 51.3 to 200. With the hill's
fall at 20 it's missed from 19.1, which is within the ticket's 12 to 25. NOTES.md's "goes by the reading
alone" covers this to the letter, but the exceptions that it gives are a bump and a route with no brake,
and this has neither. `measured` is as wrong without `stiff`: it shows 3.0 for a friction of 25 or 60.

### For the owner to decide
The first three are known gaps that could hurt a user.
- **Should a wagon that stalls before any sensor hold the next?** One at friction 40 on club.plan is found
  stiff only after the next has gone. With one in twenty of 1,000 like that, `stiff 12` still left 35
  strays, against 2 when they were at 25.
- **Should the sensors' error count against a wagon that's exactly at the figure?** Alone on club.plan,
  friction 8.9 with `stiff 8.9` and `--push 200` is noted `stiff`, beside a `measured` of 8.9. Of the 301
  figures up to 30, that happened for none at 50 or 150 mm/s, 4 at 200 and 222 at 2000.
- **Should `stiff` be refused on a plan with no brakes?** It's accepted without a word, and does nothing.
- **Should any stray that has no room pause the pushing?** NOTES.md says so, but it's only paused once the
  line reaches back past the siding's entrance. With 300 mm of wagons in 200 mm of room, the stray stood
  in the brake and wagons for the other siding went on. That did no harm, so the note may be what's wrong.

The slow run with thousands of wagons rolling is as README.md says (20,000 in a level 1 km took 25 s), and
the owner has settled that already.

## 2027-01-09, a second review of the same code
The first compared the two simulations with each other. This one looked at what they share, such as the
brakes' timing, and at what's around them. The bug above is still open.

### What was tried
- One wagon alone at frictions from 3 to 20, with other aims, grips, cruising speeds and sidings, and with
  brakes of 150 to 600 mm on falls of 10 to 55. That found the bug below.
- 400 generated ladders, trees and curved hills, with 2 to 300 sidings and up to 250,000 wagons. A separate
  script rebuilt each siding from the report, and checked what each wagon met, the room, the strays and the
  totals. Those of up to 30,000 wagons also ended with the same time and strays under `--at`.
- A million wagons with `STET_CORES` from 1 to 256, which always gave the same report.
- The time for 20,000 wagons with and without `stiff` and `--again`, at 10 to 2000 mm/s, on flat and
  brakeless yards and sidings of up to 30 m. None took 2 s.
- Ctrl-C, other signals and a resize during `--play`, a closed or slow output, and the pictures of an
  overfull siding through three passes.
- A list behind a link, in a named pipe, swapped while it's read, in Latin-1 or UTF-16, or with names in
  other scripts. Each was read rightly or refused.

### Bug: a long brake on a slope lets a lone wagon couple hard, and a stronger grip makes it worse
Run the list `a to oil length 100 friction 6` on this plan:

    track hill length 450 fall 55 to lead
    track lead length 800 fall 30 brake 600 to coal oil
    siding coal length 1500 fall 2
    siding oil length 1500 fall 2
    engine 4

**The right answer.** A coupling at about the aim of 50 mm/s. SPEC.md has the brakes aim for a gentle
coupling, and README.md says that they're timed for one wagon rolling alone, as this one is. Its friction
is measured rightly, and the brake has plenty to spare. By a separate calculation, closing it once for
459 ms, from when the wagon is 870 mm past the crest, gives 50 mm/s and never slows it below 228 in the brake.

**What it did.** The brake opens with the wagon a third of the way along it. The wagon then gathers speed
down the other 400 mm, unbraked, and hits the buffer stop at nearly seven times the aim:

    a      oil  oil       335  buffer stop       6.0       6.0  hard

The program itself does better with less of a brake, on the same slopes:

| Change to the plan | Coupling |
|-|-|
| `grip 500` | 425 mm/s, hard |
| None, so `grip 150` | 335 mm/s, hard |
| `grip 80` | 48 mm/s |
| Only the brake's lower half, as 300 mm of plain track and then `length 500 fall 30 brake 300` | 24 mm/s |

With `--random 1000 --push 20`, 997 couplings are hard. It happens on club.plan's own slopes too: with the
lead's fall at 10 and the sidings' at 3, friction 4 couples at 184 mm/s, and at 53 with a weaker grip.
NOTES.md's "never timed to slow one below the `aim` speed" doesn't call for this, since the right timing
keeps to that. Nothing tells a club that's planning its hill that a longer or stronger brake can fail so.

### For the owner to decide
- **Should a very low `aim` be refused, or warned of?** From 10 is allowed, but the brakes aren't that
  exact. On club.plan with `aim 20`, a lone wagon for coal at friction 5.2 is braked so much that it stalls.
  Of `--random 1000`, 198 stall, against 4 at `aim 50`. At 14 or less the haul chain's own 30 mm/s counts
  as hard, so hard couplings jump from 32 at `aim 15` to 417 at `aim 14`.
- **Should a wagon be allowed a name like `#12`?** The line `#12 to oil length 100 friction 5` is a comment,
  so that wagon is left out without a word. README.md mentions comments only under "The plan".
- **Should the picture tell similar sidings apart?** `platform1` and `platform2` are both labelled
  `platfor…`, and their wagons are both `P`. Without color, only the order of the rows says which is which.
