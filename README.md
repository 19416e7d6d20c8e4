# Gravity Sorting Yard

`hump` simulates a model railway's sorting hill, so that a club can try a track plan before building it.
Wagons are pushed over the crest, and roll through switches into sidings. A controller measures each
wagon's friction between sensors, times the brakes for a gentle coupling, and throws the switches in the
gaps between wagons. You give it a plan and a list of wagons. It reports where each wagon went and how hard
it coupled, and can animate the run in the terminal. A wagon that ends in the wrong siding is a *stray*.

## A first run
From the top of the project, build the program, and sort eight wagons into the six sidings of a club's plan:

    stet build -o hump
    ./hump examples/club.plan examples/morning.wagons

It prints this report:

    wagon      for     went to  mm/s  against      friction  measured  notes
    hopper-1   coal    coal       41  buffer stop       5.2       5.2
    tank-1     oil     oil        52  buffer stop       7.9       7.9
    van-1      grain   grain      44  buffer stop       4.3       4.3
    bolster-1  timber  timber     43  buffer stop       8.8       8.8
    flat-1     steel   steel      45  buffer stop       6.1       6.1
    rusty      coal    coal       30  hopper-1         17.5      17.5  stalled
    racer      milk    milk       48  buffer stop       3.4       3.4
    tank-2     oil     oil        51  tank-1            6.6       6.6

    siding  standing  drawn off
    coal           2          0
    timber         1          0
    oil            2          0
    steel          1          0
    milk           1          0
    grain          1          0

    No strays.

    8 wagons in 0:41.3: 8 sorted, 0 astray, 0 waiting.
    Couplings: 30 to 52 mm/s, median 45; 0 hard (over 100), 1 stalled.

The first table has a line for each wagon, in the list's order.

| Column | Meaning |
|-|-|
| `for`, `went to` | The siding that the wagon was meant for, and the one that it reached |
| `mm/s` | Its coupling speed, which is how fast its front closed on what it first met |
| `against` | What it first met, which is another wagon or the buffer stop |
| `friction` | Its true friction, from the list. The controller is never told this |
| `measured` | Its friction as measured at the last brake that did measure it, or `-` if none did |

| Note | Meaning |
|-|-|
| `stray` | It went to the wrong siding |
| `hard` | It coupled at over twice the speed that the brakes aim for |
| `on the move` | It caught up with a wagon that was still rolling |
| `stalled` | It slowed to under 5 mm/s, so the haul chain took it on at 30 mm/s |
| `waiting` | It was never pushed, because the run ended at a full siding |
| `pass 2` | It strayed, and its line tells of [a later pass](#sorting-in-passes) |
| `stiff` | It was taken for [a bad roller](#stiff-wagons), which the next wagon has to wait for |

The second table counts the wagons that are `standing` in each siding at the end, and those that the engine
has `drawn off` to make room. Next come the strays, each with the reason. The last lines give the run's
simulated time and its totals. They also tell of any *pauses*, in which pushing waited for room in a siding.

## Watching a run
`--play` animates the run before it reports, and `--at` draws one moment of it. This is what
`./hump examples/club.plan --random 60 --at 40s` draws, for 60 made-up wagons:

      ▁▂▃▄▅▆▇█▇▆▄▃▂
    ▇███████████████▇▅▄▃▁▁▁
    ███████████████████████████▇▇▇▇▆▆▆▆▆▆▅▅▅▅▅▅▅▄▄▄▄▄▄▄▄▄▄▃▃▃▃▃▃▃▃▃▃▃▃▃▂▂▂▂▂▂▂▂▂▂▂▂▂▁

                                          ╭┄─════────────────────────────██C█C█C┨     coal      50 mm/s
                                  ╭───────╮
                                  │       │     ╭┄─════─────────────────────────██T┨  timber    50 mm/s
                                  │       ╰─────╮
                                  │             ╰┄─════─────────██O██O█O─██O█O██O█O┨  oil       46 mm/s
    █G██S██T──────────█G┄─════────╮
                                  │             ╭┄██S══─────────────────────────██S┨  steel     43 mm/s
                                  │       ╭─────╯
                                  │       │     ╰┄─════──────────────────────────█M┨  milk      45 mm/s
                                  ╰───────╯
                                          ╰┄─════───────█G──────────────██G██G█G┨     grain     42 mm/s

    0:40.0   19 of 60 pushed   0 astray   next: w20 to timber

The hill's profile is above, and its tracks are below. A wagon has the color and initial of its destination,
and a stray has a red `!`. `┄` marks sensors, `═` a brake, `▼` a closed brake and `×` a moving switch.
Beside each siding is the coupling speed of its last wagon.

Here are some more runs to try, and `--help` lists all the options.

    ./hump examples/club.plan examples/morning.wagons --play           # watch the first run
    ./hump examples/club.plan --random 30 --push 200 --play --speed 4  # too fast, so some stray
    ./hump examples/club.plan --random 30 --push 200 --again           # push those again
    ./hump examples/club.plan --random 5000 --brief                    # no line for each wagon

The exit code is 0 for a run, even one with strays, and 1 for a mistake in a file. It's 2 for a wrong command
line, a file that can't be read or `--again` on a plan with no engine, and 3 if output was lost.

## The plan
A plan is a text file with a line for each track, siding and setting. The first track begins at the crest.
Lengths are in mm, a fall is in mm for each metre, and `#` begins a comment.

    track hill length 450 fall 55 to lead
    track lead length 480 fall 10 brake 150 to coal oil
    siding coal length 1500 fall 3 brake 150
    siding oil length 1400 fall 3 brake 150

- A track that goes `to` two others has a switch in its last 60 mm. It has to be long enough for the
  switch to be thrown ahead of the fastest possible wagon, and you're told the length if it isn't.
- `brake 150` puts three sensors in a track's first 120 mm, and then a brake of that length. A
  siding's room is what's left after its brake.
- A track is at least 100 mm long, a route at most 1 km, and a fall from 0 to 200.
- A fall, a grip, `stiff` or a wagon's friction may have one decimal place. All other numbers are whole.

| Setting | Default | Meaning |
|-|-|-|
| `push 50` | 50 | The speed over the crest, in mm/s |
| `aim 50` | 50 | The coupling speed that the brakes aim for. Over twice this is reported as hard |
| `cruise 450` | 450 | The speed at which a brake hands a wagon to the next brake |
| `throw 80` | 80 | The time that a switch takes to move, in ms |
| `grip 150` | 150 | A closed brake's force, in thousandths of a wagon's weight |
| `engine 4` | none | The seconds that it takes to empty a full siding. With none, the run ends there |
| `stiff 12` | none | From 0 to 200. No wagon is pushed while one that was measured over this, or stalled unmeasured, is rolling |

## The wagons
The list has a line for each wagon, in the order that they're pushed. A wagon is 20 to 2000 mm long. Its
friction is from 0 to 200 thousandths of its weight, and is hidden from the controller.

    tank-1 to oil length 110 friction 7.9

`#` begins a comment here too, so a name can't begin with it. A line such as `#12 to oil …`, whose first
word begins with `#` and a digit and whose second is `to`, is refused. `# 12 to oil …` and
`#tank-1 to oil …` are comments, and leave that wagon out.

## The brakes
A brake closes at most once for each wagon, and slows every wagon that's in it then. It usually closes as
the wagon enters, but on a slope it may wait, so that the wagon doesn't gather too much speed again
afterwards. It's never timed to slow its wagon below the aim. If no timing meets the aim or the cruising
speed, the wagon leaves the brake as slowly as that allows.

A brake doesn't measure a wagon that's hauled anywhere between its first and last sensors.

## Sorting in passes
With `--again`, the strays go over the hill again until none is left. Once a pass has stopped, the
engine visits each siding that holds a stray, for the plan's `engine` time, and takes just the strays.
The siding's own wagons close up against the buffer stop. The strays are then the next pass, in the
list's order, along with any that the engine took when it emptied a siding.

Each wagon's line in the report tells of its last trip, with a note such as `pass 2`, and the sidings'
table counts it once. The strays, couplings and pauses are those of every trip, and a last line reads
like `Wagons in each pass: 1200, 41, 2.` If nothing strays, the report is the usual one. `--play` and
`--at` go on through all the passes.

## Stiff wagons
A stiff wagon dawdles, so those behind it run into it or miss their switch. With `stiff 12` in the plan,
a wagon that any brake's sensors measure at over 12 has the yard to itself: the next one is held at the
crest until it has stopped, in whichever siding. Stalling or coupling on the move isn't stopping.

A hold isn't a pause. It calls no engine and counts only in the run's time, though a held wagon that
also has no room makes a pause as usual. The line under the picture ends like `held behind b`, and the
wagon's notes in the report end with `stiff`. With `--again`, each trip is judged afresh.

The controller goes by what it measures, to the nearest tenth, so a bump between the sensors can make a
good roller stiff. It also knows which wagons the haul chain has. One that stalls before it's been measured
is stiff whatever the figure, even on a route with no brake, and so is each unmeasured wagon that's coupled
to it. The hold begins with the stall, though a wagon that's due in that very millisecond still goes.

On club.plan, with one wagon in twenty at 12 to 25, `stiff 12` saves about six in seven of the strays and
hard couplings, and the day takes a fifth longer.

## Limits
- The brakes are timed for one wagon rolling alone. Wagons that catch each other up couple on the move,
  and are then more likely to stall or to arrive hard, so push more slowly if the report has many.
- A wagon that leaves its last brake at the aim still couples hard if the track falls too much after that.
- A brake works in whole milliseconds, from a reading that's a little out. So a coupling can be just over
  twice the aim where the brake could only just have managed, or on a long brake with a fall of over 100.
- A wagon that's measured late holds nobody who's already been pushed. A brake on the hill measures sooner.
- At a fast push, the sensors' error can tip over a wagon that's exactly at the `stiff` figure.
- A low aim stalls many wagons, and under 15 the haul chain's own 30 mm/s counts as hard.
- Similar siding names, such as `platform1` and `platform2`, can look alike in the picture.
- A stray pauses the pushing only once its line of wagons reaches back past the siding's entrance.

## Speed
There are two simulations, which give the same result. The *yard* (src/yard.stet) has everything as it
is at any time, and is what `--play` and `--at` draw. The *sorter* (src/sorter.stet) works out the
report. It charts each wagon's whole run at once, and follows only those that meet another.

`bench/loads.sh PROGRAM...` times these loads. The lists have 500,000 wagons and get the full report,
and examples/wide.plan has 32 sidings. The times are for four cores, and `STET_CORES=1` uses just one.

| Load | Time | Memory |
|-|-|-|
| club.plan at 50 mm/s | 54 ms | 22 MB |
| club.plan at 150 mm/s | 93 ms | 23 MB |
| wide.plan at 50 mm/s | 55 ms | 23 MB |
| wide.plan at 150 mm/s | 325 ms | 24 MB |
| club.plan, `--random 1000000 --brief` | 71 ms | 10 MB |

The cores share a run by forecasting how full the sidings will be. So the sorting stays on one core if
the plan has no engine, or if it has many sidings and over one wagon in 128 strays, as in the fourth.

With `--again` a trip takes about as long to work out as without, but fast pushing makes many trips. A
million wagons at 2000 mm/s make 4.4 million on club.plan, in about 5 s and 130 MB, and 18 million on
wide.plan, in about 100 s and 540 MB.

With `stiff`, a run takes about as long to work out as without, even if every wagon is stiff.

A run is much slower if thousands of wagons are rolling at once, which takes tracks of 100 m or so. The
time then grows as the square of their number. In a level siding of 1 km, 9,000 wagons that are hauled
together take about a second, and 50,000 short ones take over a minute.

## What's proved and what's only tested
The proofs cover the code that decides and counts, in runs that don't stop with an error. The simulations
have to ask that code at the right moment, tell it where the wagons really are, and do as it says. That part
is mostly just checked as it runs, or tested. As [above](#speed), the *yard* is the simulation that you
watch, and the *sorter* is the one behind the report.

### Proved
**Switches.** Once one wagon is clear, a switch that's set wrongly for the next is thrown exactly when that
wagon couldn't reach it before it settles, even at the track's top speed. Every plan that's accepted leaves
time for that, for a wagon that has just come onto the track. By the rule of motion, a lone wagon never beats
the top speed, whatever its friction and the brakes do.

*Only tested:* that the simulations follow that rule, and that the yard waits for the first wagon to be clear.

**Room.** A wagon is allowed to go exactly when it fits in its siding with all those that are in it or bound
for it, though a stray can still overfill one. The room that's left always matches those wagons, and sending
one elsewhere changes no other's siding. The sorter can't push a wagon that isn't allowed to go.

*Only tested:* that the yard doesn't either, and working out a siding's room from the plan.

**Every wagon once.** The sorter counts each wagon that was pushed once, in one siding, as standing or drawn
off. That's so on any number of cores, and with `stiff`. The strays are just the wagons that are counted in
a wrong siding, once each and in order. That a wagon is counted where it stopped is only checked as it runs.

**Passes.** All of that holds within each pass, and the sorter's next pass is just the last one's strays, once
each and in order. If the run ends, each siding's count is the number of wagons that the list has for it.

*Only tested:* the rest of what happens between passes, such as the engine's visits and the room and wagons
that they leave, the list of every trip that strayed, and all of the yard's passes.

**Stiff wagons.** A measurement at or under the figure isn't stiff, one that's a tenth over is, and with no
figure none is. A measurement can be wrong, so a stiff wagon isn't sure to be found. The yard pushes no wagon
while one that it has marked stiff is rolling. A wagon that's otherwise ready makes no pause, and goes
exactly when none is.

*Only tested:* the holds behind the report, and marking the right wagons, as after a stall or a haul.

**Brakes.** A brake is closed at just the times that it's been given, and one wagon's timing neither cuts
short another's nor fills the gap between them. A brake that waits is never timed to slow its wagon below the
aim, going by the speed that the controller expects.

*Only tested:* that expected speed, the other timings and the coupling speeds.

**Hidden friction.** The controller measures friction only from the sensors' times. Given the same times and
the same wagons bound for each siding, it times a brake alike, whatever the true friction is. It judges
stiffness from just the settings and a measurement, or at a stall, from whether there's been one.

*Only tested:* that the times which the sorter works out in advance are those that the sensors would give.

**Skipping ahead.** The sums for when a wagon passes a point, meets another or stalls give the same
millisecond as going step by step would, and miss no contact. That's for wagons that don't already overlap or
roll backwards. When the yard skips ahead, it moves each wagon as far as those steps would. It stops before a
wagon falls due, stalls, meets what's ahead, or passes a sensor or a track's end, and before the engine
finishes or a brake closes or opens on a wagon.

*Only tested:* finding what's ahead, and that nothing else is skipped, such as the end of a hold.

### Checked as it runs
These aren't proved, but a run that broke one would stop with an error before its report. The yard only runs,
and so is only checked, with `--play` or `--at`.
- In the yard, no wagon's front reaches a moving switch, and wagons leave each track in order. In each trip a
  wagon waits, rolls, stands and is drawn off in that order, and does none of those twice.
- In the sorter, a switch changes between two wagons only if there was time to throw it, and no wagon strays
  if there was. For a wagon that's charted in advance, that goes by the chart.
- In the sorter, no wagon that's alone or leads others beats the top speed. That's checked at the end of each
  charted slope, and at each change in an uncharted wagon's motion.
- Wagons come to each switch in the train's order, and stop in that order, each against the last in the
  siding that it's counted in. Their order between those places is only tested.
- Each wagon stops just once in a trip, and only then is counted or drawn off. A run ends only when the train
  does, or at a pause.
- In the sorter, no hold is left once every wagon has stopped. With `--again`, each pass pushes all its
  wagons and is smaller than the last. That a single pass or hold comes to an end is only tested.

### Only tested
- Reading the files, printing the report, the pictures and the accuracy of the measurements are only tested.
  The quick reader of lists and the report agree with plain versions of them. Whatever its wagons are
  called, a list is read whole or is refused, apart from its comments.
- On generated yards, a plain model that makes its own decisions agrees with the yard on every wagon, switch
  and brake in every millisecond. It checks that no switch moves beneath a wagon, no two wagons overlap, none
  that's alone or leads others beats the top speed, and each ends where it's counted.
- Skipping ahead gives just the same yard as going step by step.
- The sorter agrees with the yard, however the run is shared among cores, on the examples, some rare cases
  and generated yards of up to 600 wagons. That comparison and the two before it are also made with
  `--again` and with `stiff`.
- On generated plans with falls of up to 80 and brakes of up to 1 m, a lone wagon that's rightly measured
  couples about as gently as its last brake allows. Whatever its friction, it's measured to within 1 or not
  at all, and is found stiff if it's 1 or more over the figure.
- The sorter's checks stop a run that has been spoiled on purpose.
- The report on a million wagons accounts for each one once, with `--again`, with `stiff` and with neither.

## Changing the program
NOTES.md has the rules that must always hold. `stet prove` runs the proofs, and `stet test --scripts` runs
the tests, with the large runs in test/. The command's own tests are src/main.tests and src/main_*.tests.
Tests share the plans in src/fixtures.tests, and draw their yards from src/generated_yards.tests.

The yard, the sorter, the plain model, the plain report, the plain reader and the spec functions check each
other, and so do `surplus_energy` and `surplus_energy_on`. Keep them apart, however alike they look.
