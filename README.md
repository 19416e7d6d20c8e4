# Gravity Sorting Yard

`hump` simulates a model railway's sorting hill. Wagons are pushed over the crest and roll through
switches into sidings. A controller measures each wagon's friction between sensors, times the brakes
for a gentle coupling, and throws the switches in the gaps. You get an animation in the terminal,
each wagon's coupling speed and a list of strays.

      ▁▂▃▄▅▆▇█▇▆▄▃▂
    ▇███████████████▇▅▄▃▁▁▁
    ███████████████████████████▇▇▇▇▆▆▆▆▆▆▅▅▅▅▅▅▅▄▄▄▄▄▄▄▄▄▄▃▃▃▃▃▃▃▃▃▃▃▃▃▂▂▂▂▂▂▂▂▂▂▂▂▂▁

                                          ╭┄─════────────────────────────██C█C█C┨     coal      50 mm/s
                                  ╭───────╮
                                  │       │     ╭┄─════─────────────────────────██T┨  timber    50 mm/s
                                  │       ╰─────╮
                                  │             ╰┄─════─────────██O██O█O─██O█O██O█O┨  oil       46 mm/s
    █G██S██T──────────█G┄─════────╮
                                  │             ╭┄██S══─────────────────────────██S┨  steel     43 mm/s
                                  │       ╭─────╯
                                  │       │     ╰┄─════──────────────────────────█M┨  milk      45 mm/s
                                  ╰───────╯
                                          ╰┄─════───────█G──────────────██G██G█G┨     grain     42 mm/s

    0:40.0   19 of 60 pushed   0 astray   next: w20 to timber

A wagon has the color and initial of its destination, and a stray has a red `!`. `┄` marks sensors,
`═` a brake, `▼` a closed brake and `×` a moving switch.

## Running it

    stet build -o hump

    ./hump examples/club.plan examples/morning.wagons                # the report
    ./hump examples/club.plan examples/morning.wagons --play         # watch it first
    ./hump examples/club.plan --random 60 --at 40s                   # the picture above
    ./hump examples/club.plan --random 30 --push 200 --play --speed 4  # too fast, so some stray
    ./hump examples/club.plan --random 5000 --brief                  # no line for each wagon

The last takes about 2 ms, and a million wagons take 0.06 s and 10 MB. `--help` lists the options.
The exit code is 0 for a run, even one with strays, 1 for a mistake in a file, 2 for a wrong command
line or a file that can't be read, and 3 if output was lost.

## The plan
The first track begins at the crest. Lengths are in mm, a fall is in mm for each metre, and `#` begins
a comment.

    track hill length 450 fall 55 to lead
    track lead length 480 fall 10 brake 150 to coal oil
    siding coal length 1500 fall 3 brake 150
    siding oil length 1400 fall 3 brake 150

- A track that goes `to` two others has a switch in its last 60 mm. It has to be long enough for the
  switch to be thrown ahead of the fastest possible wagon, and you're told the length if it isn't.
- `brake 150` puts three sensors in a track's first 120 mm, and then a brake of that length. A
  siding's room is what's left after its brake.
- A track is at least 100 mm long, a route at most 1 km, and a fall from 0 to 200.

| Setting | Default | Meaning |
|-|-|-|
| `push 50` | 50 | The speed over the crest, in mm/s |
| `aim 50` | 50 | The coupling speed that the brakes aim for. Over twice this is reported as hard |
| `cruise 450` | 450 | The speed at which a brake hands a wagon to the next brake |
| `throw 80` | 80 | The time that a switch takes to move, in ms |
| `grip 150` | 150 | A closed brake's force, in thousandths of a wagon's weight |
| `engine 4` | none | The seconds that it takes to empty a full siding. With none, the run ends there |

## The wagons
There's a line for each, in the order that they're pushed. A wagon is 20 to 2000 mm long. Its friction
is from 0 to 200 thousandths of its weight, and is hidden from the controller.

    tank-1 to oil length 110 friction 7.9

The brakes are timed for one wagon rolling alone. Wagons that catch each other up couple on the move,
and are then more likely to stall or to arrive hard, so push more slowly if the report has many.

## Speed
There are two simulations, which give the same result. The *yard* (src/yard.stet) has everything as it
is at any time, and is what `--play` and `--at` draw. The *sorter* (src/sorter.stet) works out the
report. It charts each wagon's whole run at once, and follows only those that meet another.

`bench/loads.sh PROGRAM...` times these loads. The lists have 500,000 wagons and get the full report,
and examples/wide.plan has 32 sidings. The times are for four cores, and `STET_CORES=1` uses just one.

| Load | Time | Memory |
|-|-|-|
| club.plan at 50 mm/s | 40 ms | 22 MB |
| club.plan at 150 mm/s | 75 ms | 22 MB |
| wide.plan at 50 mm/s | 42 ms | 23 MB |
| wide.plan at 150 mm/s | 255 ms | 24 MB |
| club.plan, `--random 1000000 --brief` | 58 ms | 10 MB |

The cores share a run by forecasting how full the sidings will be. So the sorting stays on one core if
the plan has no engine, or if it has many sidings and over one wagon in 128 strays, as in the fourth.

## What's proved, checked and tested
**Proved, for both simulations**
- A wagon that's at the clearance that a switch needs, at the top speed that it's given, can't get
  there before the blades settle. Finding that wagon and that speed is only tested.

**Proved, for the yard that's watched.** The sorter has its own books and no moving blades, so for the
report these are only tested.
- The interlock throws a switch exactly when it's set the wrong way and the next wagon has that
  clearance.
- The ledger lets a wagon go exactly when it fits in its siding with all those that are in it or bound
  for it. Its count of the room always matches its entries, and a change to one wagon's entry leaves
  all the others as they were. That the entries match where the wagons roll is only tested.

**Checked as it runs,** which would stop with an error
- In the yard, no wagon's front reaches a moving switch, and wagons leave each track in order. A wagon
  goes from waiting to rolling to standing to drawn off, and never repeats a stage.
- In the sorter, the sidings have had exactly as many wagons as were pushed.

**Only tested**
- On generated yards, a plain model agrees with the yard on every wagon's position in every
  millisecond. It also checks that no switch moves beneath a wagon, no two wagons overlap, none is
  pushed without room, and each ends where the ledger says.
- Leaping over quiet stretches gives exactly the state that stepping through them does.
- The sorter comes to the same outcome as the yard, however the run is shared among cores.
- The quick reader of wagon lists and the report agree with plain versions of them.
- The friction estimates, the brakes' timing, the file formats, the report and the pictures.
- The report on a million wagons accounts for each one once.
