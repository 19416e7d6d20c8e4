# Notes

## Rules that must always hold
These hold in every pass, with or without `stiff`.

1. A switch never moves beneath a wagon, even if that sends the next one to the wrong siding.
2. Every wagon is accounted for exactly once, and one that's in the wrong siding is listed as a stray.
3. No wagon is pushed over the hill while its siding has no room for it.
4. Wagons never pass through each other, or through a buffer stop.
5. The controller is never told a wagon's friction. It has only what its sensors measure. The haul chain
   is one of those: it tells which wagons it has, and never their friction.
6. The same plan and wagons always give the same result, whether or not it's watched, and on any
   number of cores. So a change to how wagons move has to be made in both the yard and the sorter.
7. No wagon that's alone or leads a cut is faster than its track's top speed. Rule 1 rests on this.
8. With `--again`, every run ends, with each wagon standing in its own siding or drawn off from it.
   It ends because the first wagon of a pass never strays.
9. No wagon is pushed while a stiff one is rolling, and every such hold ends.
10. At the default aim, a lone wagon that's rightly measured couples gently if its last brake can manage
    that, as nearly as whole milliseconds and the sensors allow. In about 3 of 10,000 extreme plans that
    were tried, a wagon coupled at up to 119 mm/s where perfect timing would have been gentle.

## Other rules that a user would notice
These are the ones that neither SPEC.md nor README.md gives.

- All wagons weigh the same. Slopes, sensors and brakes act at a wagon's front.
- Wagons that touch stay coupled, and go on with the momentum of both.
- A stray is sent to the siding with the most room of those that it can still reach.
- A stray that has no room stands back in the siding's brake, or over the switches. If it pauses the
  pushing, that lasts until the siding is emptied.
- A wagon that has stalled is hauled until it couples or the slope takes it again.
- A brake waits only if the wagon would be down to the aim too soon and gather speed again. It then closes
  at the first moment that does the job. It keeps a wagon above the aim to within a millisecond's braking.
- A closing goes ahead as it was timed, even if its wagon has been bumped or has left by then.
- A brake is timed from its sensors even for a hauled wagon, which it doesn't measure. Being hauled just
  up to the first sensor doesn't prevent a measurement.
- Wagons go in order, so one that has no room keeps back those behind it.
- During a pass the engine comes only in a pause, once every wagon has stopped, and takes all of one siding.
- A wagon that's longer than its siding's room is refused when the list is read.
- Lines end in LF or CR LF. A file is refused if a lone CR would hide a line inside a comment.
- `--random` makes up to a million wagons, with a friction of 4 to 9. They're 80 to 130 mm long, or
  shorter if their siding needs that.
- A picture is to scale, except that each track takes at least a column. It leaves out the sidings
  or tracks that don't fit, and says so. In a pipe, `--play` prints the frames one after another.
- A picture is never drawn for fewer than 40 columns. In a narrower terminal its lines wrap.

With `--again`:
- The engine's visits between passes are in the order of the report's table, and aren't pauses. They also
  take the strays that stand back over the switches.
- A siding's own wagons keep their order as they close up, and that isn't a coupling.
- Strays that the engine takes when it empties a siding don't count as drawn off.
- A pass begins as the last visit ends, with every brake open, none due to close, and its first wagon due
  at once. There's no limit on passes.
- A visit's strays stay in the picture, where they stopped, until it ends. Until the next pass begins,
  the line under the picture has the counts of the last.
- A plan with no engine is refused before the list of wagons is read.

With `stiff`:
- A stiff wagon stays so for the rest of its trip, though a later brake may measure it lower. A stall after
  a measurement doesn't make a wagon stiff.
- A reading begins a hold in that very millisecond, whether or not the next wagon is due.
- If several stiff wagons are rolling, the hold lasts until all have stopped. The line under the
  picture names the last of them to have been pushed.
- During a pause, that line tells of the pause and not of a hold. With no wagon left to push, there's no hold.
