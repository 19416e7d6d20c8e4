# Notes

## Open questions
The spec is a short brief, so these were decided here. The club may want other answers.
- **What ends a pause?** A model siding holds a dozen wagons, and the spec speaks of thousands. So a
  plan may name an engine, which draws off a full siding. With no engine, the run ends at the pause.
- **What if a stray has no room?** It can't be stopped, so it stands back over the switches. Pushing
  then pauses too, until that siding is drawn off.
- **What if a wagon stops short?** A haul chain takes it on at a creep, and it's reported as stalled.
- **What kind of animation?** It's played in the terminal.

## Rules that must always hold
1. A switch never moves beneath a wagon, even if that sends the next one to the wrong siding.
2. Every wagon is accounted for exactly once, and one that's in the wrong siding is listed as a stray.
3. No wagon is pushed over the hill while its siding has no room for it.
4. Wagons never pass through each other, or through a buffer stop.
5. The controller is never told a wagon's friction. It has only what its sensors measure.
6. The same plan and wagons always give the same result, whether or not it's watched.
