# Notes

## Open questions
The spec is a short brief, so these were decided here. The club may want other answers.
- **What ends a pause?** A model siding holds a dozen wagons, and the spec speaks of thousands. So a
  plan may name an engine, which draws off a full siding. With no engine, the run ends at the pause.
- **What if a stray has no room?** It can't be stopped, so it stands back over the switches. Pushing
  then pauses too, until that siding is drawn off.
- **What if a wagon stops short?** A haul chain takes it on at a creep, and it's reported as stalled.
- **What kind of animation?** It's played in the terminal.
- **How narrow a terminal?** A picture is never drawn for fewer than 40 columns. In a narrower
  terminal its lines wrap, and the animation is garbled. It could be refused instead.
- **How many wagons roll at once?** Tracks are taken to be of a model's size. With thousands of wagons
  on the move, the time grows as the square of their number. Avoiding that needs another design of cuts.
- **Is one decimal place enough?** A fall of 1 in 160 is 6.25, and has to be written as 6.2 or 6.3.

## Rules that must always hold
1. A switch never moves beneath a wagon, even if that sends the next one to the wrong siding.
2. Every wagon is accounted for exactly once, and one that's in the wrong siding is listed as a stray.
3. No wagon is pushed over the hill while its siding has no room for it.
4. Wagons never pass through each other, or through a buffer stop.
5. The controller is never told a wagon's friction. It has only what its sensors measure.
6. The same plan and wagons always give the same result, whether or not it's watched, and on any
   number of cores. So a change to how wagons move has to be made in both the yard and the sorter.
7. No wagon that's alone or leads a cut is faster than its track's top speed. Rule 1 rests on this.

## Other rules that a user would notice
- All wagons weigh the same. Slopes, sensors and brakes act at a wagon's front.
- Wagons that touch stay coupled, and go on with the momentum of both. A wagon's coupling speed is
  how fast its front closed on what it first met.
- A switch is judged against the fastest that any wagon could be there, and not this wagon's speed.
- A stray is sent to the siding with the most room of those that it can still reach.
- A wagon stalls below 5 mm/s, and is hauled at 30 mm/s until it couples or the slope takes it again.
- A closed brake holds every wagon that's in it. It's never timed to slow one below the `aim` speed.
- Wagons go in order, so one that has no room holds up those behind it.
- The engine comes only during a pause, once every wagon has stopped, and takes all of one siding.
- A wagon that's longer than its siding's room is refused when the list is read.
- Lines end in LF or CR LF. A file is refused if a lone CR would hide a line inside a comment.
- `--random` makes up to a million wagons, with a friction of 4 to 9. They're 80 to 130 mm long, or
  shorter if their siding needs that.
- A picture is to scale, except that each track takes at least a column. It leaves out the sidings
  or tracks that don't fit, and says so. In a pipe, `--play` prints the frames one after another.
