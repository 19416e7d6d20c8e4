# Gravity Sorting Yard

`hump` simulates a model railway's sorting hill. Wagons are pushed over the crest and roll through
switches into sidings. A controller measures each wagon's friction between sensors, times the brakes
for a gentle coupling, and throws the switches in the gaps. You get an animation in the terminal,
each wagon's coupling speed and a list of strays.

      ▁▂▃▄▅▆▇█▇▆▄▃▂
    ▇███████████████▇▅▄▃▁▁▁
    ███████████████████████████▇▇▇▇▆▆▆▆▆▆▅▅▅▅▅▅▅▄▄▄▄▄▄▄▄▄▄▃▃▃▃▃▃▃▃▃▃▃▃▃▂▂▂▂▂▂▂▂▂▂▂▂▂▁

                                          ╭┄─════────────────────────────██C█C█C┨     coal      50 mm/s
                                  ╭───────╮
                                  │       │     ╭┄─════─────────────────────────██T┨  timber    50 mm/s
                                  │       ╰─────╮
                                  │             ╰┄─════─────────██O██O█O─██O█O██O█O┨  oil       46 mm/s
    █G██S██T──────────█G┄─════────╮
                                  │             ╭┄██S══─────────────────────────██S┨  steel     43 mm/s
                                  │       ╭─────╯
                                  │       │     ╰┄─════──────────────────────────█M┨  milk      45 mm/s
                                  ╰───────╯
                                          ╰┄─════───────█G──────────────██G██G█G┨     grain     42 mm/s

    0:40.0   19 of 60 pushed   0 astray   next: w20 to timber

A wagon has the color and initial of its destination, and a stray has a red `!`. `┄` marks sensors,
`═` a brake, `▼` a closed brake and `×` a moving switch.

## Running it

    stet build -o hump

    ./hump examples/club.plan examples/morning.wagons                # the report
    ./hump examples/club.plan examples/morning.wagons --play         # watch it first
    ./hump examples/club.plan --random 60 --at 40s                   # the picture above
    ./hump examples/club.plan --random 30 --push 200 --play --speed 4  # too fast, so some stray
    ./hump examples/club.plan --random 30 --push 200 --again         # push those again
    ./hump examples/club.plan --random 5000 --brief                  # no line for each wagon

The last takes about 2 ms, and a million wagons take 0.07 s and 10 MB. `--help` lists the options.
The exit code is 0 for a run, even one with strays, 1 for a mistake in a file, 2 for a wrong command
line, a file that can't be read or `--again` on a plan with no engine, and 3 if output was lost.

## Sorting in passes
With `--again`, the strays go over the hill again until none is left. Once a pass has stopped, the
engine visits each siding that holds a stray, for the plan's `engine` time, and takes just the strays.
The siding's own wagons close up against the buffer stop. The strays are then the next pass, in the
list's order, along with any that the engine took when it emptied a siding.

Each wagon's line in the report tells of its last trip, with a note such as `pass 2`, and the sidings'
table counts it once. The strays, couplings and pauses are those of every trip, and a last line reads
like `Wagons in each pass: 1200, 41, 2.` If nothing strays, the report is the usual one. `--play` and
`--at` go on through all the passes.

## Stiff wagons
A stiff wagon dawdles, so those behind it run into it or miss their switch. With `stiff 12` in the plan,
a wagon that any brake's sensors measure at over 12 has the yard to itself: the next one is held at the
crest until it has stopped, in whichever siding. Stalling or coupling on the move isn't stopping.

A hold isn't a pause. It calls no engine and counts only in the run's time, though a held wagon that
also has no room makes a pause as usual. The line under the picture ends like `held behind b`, and the
wagon's notes in the report end with `stiff`. With `--again`, each trip is judged afresh.

The controller goes by what it measures, to the nearest tenth, so a bump between the sensors can make a
good roller stiff. It also knows which wagons the haul chain has. One that stalls before it's been measured
is stiff whatever the figure, even on a route with no brake, and so is each unmeasured wagon that's coupled
to it. The hold begins with the stall, though a wagon that's due in that very millisecond still goes.

On club.plan, with one wagon in twenty at 12 to 25, `stiff 12` saves about six in seven of the strays and
hard couplings, and the day takes a fifth longer.

## The plan
The first track begins at the crest. Lengths are in mm, a fall is in mm for each metre, and `#` begins
a comment.

    track hill length 450 fall 55 to lead
    track lead length 480 fall 10 brake 150 to coal oil
    siding coal length 1500 fall 3 brake 150
    siding oil length 1400 fall 3 brake 150

- A track that goes `to` two others has a switch in its last 60 mm. It has to be long enough for the
  switch to be thrown ahead of the fastest possible wagon, and you're told the length if it isn't.
- `brake 150` puts three sensors in a track's first 120 mm, and then a brake of that length. A
  siding's room is what's left after its brake.
- A track is at least 100 mm long, a route at most 1 km, and a fall from 0 to 200.
- A fall, a grip, `stiff` or a wagon's friction may have one decimal place. All other numbers are whole.

| Setting | Default | Meaning |
|-|-|-|
| `push 50` | 50 | The speed over the crest, in mm/s |
| `aim 50` | 50 | The coupling speed that the brakes aim for. Over twice this is reported as hard |
| `cruise 450` | 450 | The speed at which a brake hands a wagon to the next brake |
| `throw 80` | 80 | The time that a switch takes to move, in ms |
| `grip 150` | 150 | A closed brake's force, in thousandths of a wagon's weight |
| `engine 4` | none | The seconds that it takes to empty a full siding. With none, the run ends there |
| `stiff 12` | none | From 0 to 200. No wagon is pushed while one that was measured over this, or stalled unmeasured, is rolling |

## The wagons
There's a line for each, in the order that they're pushed. A wagon is 20 to 2000 mm long. Its friction
is from 0 to 200 thousandths of its weight, and is hidden from the controller.

    tank-1 to oil length 110 friction 7.9

`#` begins a comment here too, so a name can't begin with it. A line such as `#12 to oil …`, whose first
word begins with `#` and a digit and whose second is `to`, is refused. `# 12 to oil …` and
`#tank-1 to oil …` are comments, and leave that wagon out.

## The brakes
A brake closes at most once for each wagon, and slows every wagon that's in it then. It usually closes as
the wagon enters, but on a slope it may wait, so that the wagon doesn't gather too much speed again
afterwards. It's never timed to slow its wagon below the aim. If no timing meets the aim or the cruising
speed, the wagon leaves the brake as slowly as that allows.

A brake doesn't measure a wagon that's hauled anywhere between its first and last sensors. The report's
`measured` is from the last brake that did measure it, or is `-` if none did.

## Limits
- The brakes are timed for one wagon rolling alone. Wagons that catch each other up couple on the move,
  and are then more likely to stall or to arrive hard, so push more slowly if the report has many.
- A wagon that leaves its last brake at the aim still couples hard if the track falls too much after that.
- A brake works in whole milliseconds, from a reading that's a little out. So a coupling can be just over
  twice the aim where the brake could only just have managed, or on a long brake with a fall of over 100.
- A wagon that's measured late holds nobody who's already been pushed. A brake on the hill measures sooner.
- At a fast push, the sensors' error can tip over a wagon that's exactly at the `stiff` figure.
- A low aim stalls many wagons, and under 15 the haul chain's own 30 mm/s counts as hard.
- Similar siding names, such as `platform1` and `platform2`, can look alike in the picture.
- A stray pauses the pushing only once its line of wagons reaches back past the siding's entrance.

## Speed
There are two simulations, which give the same result. The *yard* (src/yard.stet) has everything as it
is at any time, and is what `--play` and `--at` draw. The *sorter* (src/sorter.stet) works out the
report. It charts each wagon's whole run at once, and follows only those that meet another.

`bench/loads.sh PROGRAM...` times these loads. The lists have 500,000 wagons and get the full report,
and examples/wide.plan has 32 sidings. The times are for four cores, and `STET_CORES=1` uses just one.

| Load | Time | Memory |
|-|-|-|
| club.plan at 50 mm/s | 54 ms | 22 MB |
| club.plan at 150 mm/s | 93 ms | 23 MB |
| wide.plan at 50 mm/s | 55 ms | 23 MB |
| wide.plan at 150 mm/s | 325 ms | 24 MB |
| club.plan, `--random 1000000 --brief` | 71 ms | 10 MB |

The cores share a run by forecasting how full the sidings will be. So the sorting stays on one core if
the plan has no engine, or if it has many sidings and over one wagon in 128 strays, as in the fourth.

With `--again` a trip takes about as long to work out as without, but fast pushing makes many trips. A
million wagons at 2000 mm/s make 4.4 million on club.plan, in about 5 s and 130 MB, and 18 million on
wide.plan, in about 100 s and 540 MB.

With `stiff`, a run takes about as long to work out as without, even if every wagon is stiff.

A run is much slower if thousands of wagons are rolling at once, which takes tracks of 100 m or so.
In a level siding of 1 km, 9,000 wagons that are hauled as one cut take about a second, and
50,000 short ones take over a minute.

## What's proved, checked and tested
### Proved
The proofs are about runs that don't stop with an error, and cover the code that decides and counts.
The simulation has to ask that code at the right moment, give it the wagons' true places and do as it
says. That part is mostly just [checked as it runs](#checked-as-it-runs) or [tested](#only-tested).
Reading the list and printing the report are only tested.

As [above](#speed), the *yard* is what you watch, and the *sorter* works out the report.

**Switches**
- Once one wagon is clear, a switch that's set wrongly for the next is thrown exactly when that wagon,
  even at the track's top speed, can't get there before the blades settle. Waiting for the first to be
  clear is proved for the sorter, and only tested for the yard.
- In any plan that's accepted, a switch has time to be thrown for a wagon that has just come onto its
  track.
- Under the rule of motion, a wagon that rolls alone never beats its track's top speed, whatever its
  friction and the brakes do. That the simulations follow that rule is only tested. The speed of coupled
  wagons is checked as it runs.

**Room**
- A wagon is allowed to go exactly when it fits in its siding, with all those that are in it or bound
  for it. A stray can still overfill a siding. Working out a siding's room from the plan is only tested.
- The room that's left always matches the wagons that are booked, and changing one wagon's booking
  changes no other's.
- The sorter can't push a wagon without that permission. That the yard doesn't is only tested.

**Every wagon once**
- On any number of cores, the sorter counts each wagon that was pushed once, in one siding, as standing
  or drawn off. That it's the siding where the wagon stopped is checked as it runs.
- The strays are just the wagons that are counted in a siding that isn't their own, once each and in
  order.

**Passes**
- In the sorter, each pass after the first is just the strays of the last, once each and in order.
- When the run ends, each siding's count of standing and drawn off is the number of wagons that the list
  has for it. That it does end isn't proved, and is partly checked as it runs.
- The rules above hold within each pass. What happens between passes is otherwise only tested: the
  engine's visits and their time, the room that the next pass begins with, and the wagons that it couples
  against. So are the report's list of every trip that strayed, and all of the yard's passes.

**Stiff wagons**
- A *reading* at or under the figure isn't stiff, one that's a tenth over is, and with no figure none is.
  The reading itself can be wrong, so a stiff wagon isn't sure to be found. Setting aside a hauled wagon's
  reading, and taking one that stalls unmeasured for stiff, are only tested.
- The yard pushes no wagon while one that it has marked stiff is rolling. A wagon that's otherwise ready
  to go makes no pause, and goes exactly when none is.
- The holds behind the report, which are the sorter's, are only tested, and so is marking the right
  wagons. That every hold ends isn't proved, and is partly checked as it runs.
- The rules above on counting each wagon once hold with `stiff` too.

**Brakes**
- A brake is closed during just the closings that it's been given. One wagon's closing takes nothing from
  another's, and doesn't fill the gap between them.
- A brake that waits is never timed to slow its wagon below the aim, from the speed that the controller
  expects it to have by then. That estimate, the other timings and the coupling speeds are only tested.

**Motion**
- The sums for when a wagon passes a point, meets another or stalls give the same millisecond as going
  one at a time would, and miss no contact, however brief. That's for wagons that don't already overlap,
  and aren't rolling backwards.
- When the yard skips ahead, it moves each wagon as far as going a millisecond at a time would. It stops
  before the next wagon falls due, the engine finishes or a brake closes or opens on a wagon, and before a
  wagon stalls, meets what's ahead, or passes a sensor or the end of a track. Finding what's ahead is only
  tested, and so is that nothing else is skipped, such as the end of a hold.

**Hidden friction**
- The controller measures friction only from sensor times. The same readings and bookings make it choose
  the same timing for a brake, whatever a wagon's true friction is. It judges stiffness from just the
  settings and a reading, or at a stall, whether there's been a measurement.
- The sorter works out many readings in advance, to save time. That those are the ones that the sensors
  would give is only tested.

### Checked as it runs
A *cut* is one wagon or several that are coupled. A *flight* is a wagon's whole run, which the sorter
charts in advance, and a *clearance* says that a switch has time to be thrown.

Any of these would stop the program with an error, before there's a report. The yard only runs, and
so is only checked, with `--play` or `--at`.
- In the yard, no wagon's front reaches a moving switch, and wagons leave each track in order. A wagon
  goes from waiting to rolling to standing to drawn off, and never repeats a stage in a trip.
- In the sorter, no wagon takes a switch the other way from the one before it without the interlock's
  clearance, and none strays at a switch with one. A flight's clearance goes by the charted positions.
- No flight or cut beats the top speed, which is checked at the end of each slope of a flight and at
  each change of a cut's course. With the clearances, that keeps wagons off moving switches.
- Wagons are in the train's order in each switch's queue. They stop in that order, each against the
  last in the siding that it's booked for. Their order between those places is only tested.
- Each wagon stops exactly once in a trip, and only then is it entered in the account or drawn off. A
  run ends only when the train does, or at a pause.
- In the sorter, no hold is left once all the wagons have stopped.
- With `--again`, each pass pushes all its wagons and is smaller than the last, so the passes run out.
  That a single pass comes to an end is only tested.

### Only tested
- On generated yards, a plain model agrees with the yard on every wagon, switch and brake in every
  millisecond. It decides for itself when to push, when to throw a switch and where a stray goes, and
  gives the controller its own sensor times. It also checks that no switch moves beneath a wagon, no
  two wagons overlap, no cut beats the top speed, and each wagon ends where the ledger says.
- Leaping over quiet stretches gives exactly the state that stepping through them does.
- The sorter comes to the same outcome as the yard, however the run is shared among cores. That's
  tried on generated yards with up to 600 wagons, some of them built so that wagons are often
  exactly level with a mark, and on the examples and some rare cases.
- Those three comparisons are also made with `--again`, through all the passes, and with `stiff`.
- On generated plans with falls of up to 80 and brakes of up to 1 m, a lone wagon that's rightly measured
  couples about as gently as its last brake allows. Whatever its friction, it's measured to within 1 or not
  at all, and is found stiff if it's 1 or more over the figure.
- Whatever its wagons are called, a list is read whole or is refused, apart from its comments.
- The sorter's checks stop a run that has been spoiled on purpose.
- The quick reader of wagon lists and the report agree with plain versions of them.
- The friction estimates, the brakes' timing, the file formats, the report and the pictures.
- The report on a million wagons accounts for each one once, with `--again`, with `stiff` and with
  neither.
