# Notes

## Open questions
Rule 11 holds only as nearly as whole milliseconds and the sensors allow. In about 3 of 10,000 extreme plans
that were tried, a wagon coupled at up to 119 mm/s where perfect timing would have been gentle. Those had a
brake that could only just manage, or a long one with a fall of over 100. Is that near enough? README.md
gives it as a limit.

## Rules that must always hold
1. A switch never moves beneath a wagon, even if that sends the next one to the wrong siding.
2. Every wagon is accounted for exactly once, and one that's in the wrong siding is listed as a stray.
3. No wagon is pushed over the hill while its siding has no room for it.
4. Wagons never pass through each other, or through a buffer stop.
5. The controller is never told a wagon's friction. It has only what its sensors measure. The haul chain
   is one of those: it tells which wagons it has, and never their friction.
6. The same plan and wagons always give the same result, whether or not it's watched, and on any
   number of cores. So a change to how wagons move has to be made in both the yard and the sorter.
7. No wagon that's alone or leads a cut is faster than its track's top speed. Rule 1 rests on this.
8. With `--again`, every run ends, with each wagon standing in its own siding or drawn off from it,
   and counted once. It ends because the first wagon of a pass never strays.
9. Rules 1 to 7 hold in every pass.
10. No wagon is pushed while a stiff one is rolling. Every such hold ends, and no wagon is lost or
    counted twice because of one.
11. At the default aim, a lone wagon that's rightly measured couples gently if its last brake can
    manage that.

## Other rules that a user would notice
- All wagons weigh the same. Slopes, sensors and brakes act at a wagon's front.
- Wagons that touch stay coupled, and go on with the momentum of both. A wagon's coupling speed is
  how fast its front closed on what it first met.
- A switch is judged against the fastest that any wagon could be there, and not this wagon's speed.
- A stray is sent to the siding with the most room of those that it can still reach.
- A stray that has no room stands back in the siding's brake, or over the switches. Pushing pauses for
  it only once the line reaches back past the siding's entrance, and then until that siding is emptied.
- A wagon stalls below 5 mm/s, and is hauled at 30 mm/s until it couples or the slope takes it again.
  It's reported as stalled.
- A brake closes at most once for each wagon, and holds every wagon that's in it then. It's never timed
  to slow its own wagon below the `aim` speed, to within a millisecond's braking.
- It closes as the wagon enters, unless the wagon would be down to the aim too soon and gather speed
  again. It then closes at the first moment that does the job. If none meets the aim or the cruising
  speed, the wagon leaves the brake at the aim, or as near that as the brake can bring it.
- A closing goes ahead as it was timed, even if its wagon has been bumped or has left by then.
- A brake doesn't measure a wagon that's hauled anywhere between its first and last sensors, though it's
  still timed from them. Being hauled just up to the first doesn't count. The report's `measured` is from
  the last brake that did measure the wagon on that trip, or is `-`.
- Wagons go in order, so one that has no room holds up those behind it.
- During a pass the engine comes only in a pause, once every wagon has stopped, and takes all of one
  siding. With `--again`, the strays among them wait for the next pass, and don't count as drawn off.
- A wagon that's longer than its siding's room is refused when the list is read.
- Lines end in LF or CR LF. A file is refused if a lone CR would hide a line inside a comment.
- `--random` makes up to a million wagons, with a friction of 4 to 9. They're 80 to 130 mm long, or
  shorter if their siding needs that.
- A picture is to scale, except that each track takes at least a column. It leaves out the sidings
  or tracks that don't fit, and says so. In a pipe, `--play` prints the frames one after another.
- A picture is never drawn for fewer than 40 columns. In a narrower terminal its lines wrap.
- Tracks are taken to be of a model's size. With thousands of wagons on the move at once, the time
  grows as the square of their number.

With `--again`:
- A pass ends when all its wagons have stopped. The engine then visits each siding that holds a stray,
  in the order of the report's table, for the plan's engine time each. These visits aren't pauses.
- A visit removes just the strays, also those that stand back over the switches. The siding's own
  wagons close up against the buffer stop, in their order, and that isn't a coupling.
- The next pass is the last one's strays, in the list's order. It begins as the last visit ends, with
  every brake open, none due to close, and its first wagon due at once. There's no limit on passes.
- A wagon's line in the report tells of its last trip, and the sidings' table and the totals count it
  once. The strays, the couplings and the pauses are those of every trip.
- A visit's strays stay in the picture, where they stopped, until it ends. Until the next pass begins,
  the line under the picture has the counts of the last.
- A plan with no engine is refused with exit code 2, before the list of wagons is read.

With `stiff`:
- A wagon is stiff once any brake's sensors measure it over the figure, to the nearest tenth. By rule 5
  that goes by the reading alone, so a bump between the sensors can make a good roller stiff.
- A wagon that stalls before it's been measured on that trip is stiff, whatever the figure. That includes
  each unmeasured wagon of a cut, and routes with no brake. A stall after a measurement changes nothing.
- It stays stiff for the rest of that trip, though the report's `measured`, which is from the last
  brake that measured it, may be lower. Each trip is judged afresh.
- A hold begins in the millisecond of that reading or stall, whether or not the next wagon is due. One
  that's due in the very millisecond of a stall still goes. Wagons that are already over the crest roll on.
- If several stiff wagons are rolling, the hold lasts until all have stopped. The line under the
  picture names the last of them to have been pushed.
- A pause begins and ends when it would with no hold, and while it lasts that line tells of the pause.
  With no wagon left to push, there's no hold.
