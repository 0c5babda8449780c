# waves
A Stet package that sends pulses through cells that fire and then have to recover, as in a stadium
wave, a chemical spiral or heart muscle. You supply linked cells, travel delays, timed stimuli and a
recovery table. It tells you where the wave fronts are, where waves were blocked or died, and which
loops keep the activity going.

Add it to a project with `stet add DIR local/waves`, where DIR is this folder. Then:

```stet
import local/waves { Link, RecoveryTable, Row, Stimulus, Tissue }

fn main() {
  // A cell needs 3 ticks to recover if it had no rest before it fired, and otherwise 9.
  recovery = RecoveryTable([Row { rest: 0, recovery: 3 }, Row { rest: 1, recovery: 9 }])
  ring = Tissue(12, Link.ring(12, delay: 1), recovery)
  stimuli: List<Stimulus> = [
    Stimulus { time: 0, cells: [1] },
    Stimulus { time: 10, cells: [0] },
    Stimulus { time: 18, cells: [7] },  // This one is blocked on one side.
  ]

  history = waves.run(ring, stimuli, until: 100)
  for death in history.deaths() { Console.print("wave {death.wave} died at cell {death.cell}") }
  for front in history.fronts_at(100) { Console.print("wave {front.wave} is at {front.cells}") }
  for circuit in history.circuits() { Console.print("it goes around {circuit.cells}") }
}
```
```text
wave 0 died at cell 7
wave 1 died at cell 6
wave 2 is at [5]
it goes around [0, 1, 2, 3, 4, 5, 6, 7, 8, 9, 10, 11]
```

demo/main.stet starts a spiral on a sheet, draws it, and finds the loop at its core. To see it, run
`stet build demo/main.stet -o tmp/demo && tmp/demo`.

## A spiral from two stimuli at one edge
Real spirals start where one patch recovers later than its neighbors, and last because pulses travel
slowly through barely rested cells. `Tissue.varied` takes a slowing table and regions to say so.
Here the second wave is blocked by the patch, goes around it, and is still turning at tick 3,000.
Without the slowing, or without the region, it has died out by tick 690.

```stet
import local/waves { Link, RecoveryTable, Region, Row, SlowingRow, SlowingTable, Stimulus, Tissue }

fn heart_like(extra: Int) -> RecoveryTable {
  RecoveryTable([
    Row { rest: 0, recovery: 120 + extra },
    Row { rest: 100, recovery: 230 + extra },
    Row { rest: 400, recovery: 260 + extra },
  ])
}

fn main() {
  // With no rest, a cell's pulses take twice as long.
  slowing =
    SlowingTable([SlowingRow { rest: 0, percent: 200 }, SlowingRow { rest: 100, percent: 100 }])

  // Columns 12 to 27 of rows 0 to 27 recover 60 ticks later than the other cells.
  cells = List.filled_by(16 * 28, i => i / 16 * 40 + 12 + i % 16)
  regions = [Region { cells, recovery: heart_like(60) }]
  sheet = Tissue.varied(40 * 40, Link.sheet(40, 40, delay: 5), heart_like(0), slowing, regions)

  edge = List.filled_by(40, y => y * 40)
  stimuli = [Stimulus { time: 0, cells: edge }, Stimulus { time: 270, cells: edge }]
  history = waves.run(sheet, stimuli, until: 3000)
  Console.print("{history.firings.size} firings, and finished is {history.is_finished()}")
  if history.reentries().first() is some(first) {
    Console.print("wave {first.wave} first reenters at tick {first.time}, in cell {first.cell}")
  }
}
```
```text
18150 firings, and finished is false
wave 1 first reenters at tick 684, in cell 852
```

## Trying a cut on that spiral
To try a cut, let the spiral form first, and give `run_with_cuts` the same tissue and stimuli. This
spiral stops by itself at tick 17,831, so in a long enough run any cut would pass for a cure. Judge
each by when activity ends, beside the uncut run. Add `Cut` to the import above, and this to the end
of `main`. It cuts each cell of one row from the cell below it.

```stet
  var trials: List<(Text, List<Cut>)> = [("no cut", [])]
  for (row, time) in [(22, 1500), (19, 1500), (38, 1500), (19, 0)] {
    cuts = List.filled_by(40, x => Cut { a: row * 40 + x, b: (row + 1) * 40 + x, time })
    trials.push(("below row {row} at tick {time}", cuts))
  }

  for (name, cuts) in trials {
    trial = waves.run_with_cuts(sheet, stimuli, cuts, until: 20_000)
    if trial.is_finished() and trial.firings.last() is some(last) {
      Console.print("{name}: {trial.firings.size} firings, the last at tick {last.time}")
    } else {
      Console.print("{name}: too soon to say")
    }
  }
```
```text
no cut: 109852 firings, the last at tick 17831
below row 22 at tick 1500: 10820 firings, the last at tick 2340
below row 19 at tick 1500: 14359 firings, the last at tick 3255
below row 38 at tick 1500: 86371 firings, the last at tick 14364
below row 19 at tick 0: 2640 firings, the last at tick 583
```

At tick 1,500, the cuts below rows 22 and 19 both work, and the one below row 38 does little good.
The cut at tick 0 looks best of all, but it just keeps the spiral from forming.

An unfinished run doesn't show that a cut has failed. At tick 3,000 the run that's cut below row 19
at 1,500 is unfinished, though it has only 255 ticks to go. Nor does having circuits show that it
has failed, since those that turned before the cut are still reported.

`circuits()` on the uncut run suggests cuts to try, but the number of a circuit's reentries can't
settle where to cut. Look at when they happen, which is the `time` of each of its `reentries`. This
spiral wanders, so until tick 3,000 it has 139 circuits, 89 of them with one reentry. The one with
the most has all 18 from tick 753 to 895. If all 46 of its steps are cut at 1,500, activity lasts
until 7,824. Start from the circuits that have reentries near the tick of your cut, and then try
each cut as above.

## What you supply
- **Times** are whole ticks from 0 to 10^18, in any unit that you like. Cells are numbered from 0.
- **A `Link`** carries pulses one way, after a delay that may be 0. `Link.both_ways`, `Link.ring`
  and `Link.sheet` make lists of them, which you can join and filter.
- **A `RecoveryTable`** gives the length of a recovery, at least 1, for the rest before it. Rest
  runs from the end of a cell's last recovery until it fires. Between rows the table is a straight
  line, rounded up, and outside them it's flat. A cell that has never fired counts as fully rested.
- **A `SlowingTable`** is read in the same way, and gives a percent from 100 to 1,000,000. A pulse
  takes that percent of its link's delay, rounded up to a whole tick, for the rest that its sender
  had before firing. With no table it takes just the delay. A pulse may overtake a slower one.
- **A `Region`** is a list of cells with its own `recovery` table, `slowing` table or both. What it
  leaves out comes from the tissue. A pulse is slowed by its sender's table, wherever it goes.
- **A `Stimulus`** fires some cells at one time. All that traces back to it is one *wave*, which is
  numbered by the stimulus's position in your list.
- **A `Cut`** names two cells and a time, and covers every link between them, both ways. A cell that
  fires at or after that time sends nothing along those links, but a pulse that's already on its way
  still arrives. `run_with_cuts` takes a list of them in any order, and a link's earliest counts.

A cell can fire again at the very tick that it recovers. So if a recovery is no longer than the
round trip along a two-way link, its two cells will echo.

The tables, `Tissue` and `run` fail with a message if a number is out of range. `Tissue.varied` also
refuses a cell that's in two regions, and a link that would take more than 10^18 ticks at the
largest percent in its sender's table. `run_with_cuts` also refuses a cut whose time is out of
range, or whose cells aren't there or have no link between them.

A wave that reenters may never stop, and every firing is kept, so you can pass `max_firings` to make
a run fail before it fills the memory. A spiral on a million cells took 7 seconds and 1.3 GB for 12
million firings. Regions and slowing add little to a run's time or memory. Ten thousand cuts in a
million cells add about a fifth to the time of a run of 6 million firings, and 36 MB.

## What you get
`waves.run` and `waves.run_with_cuts` return a `History`. A firing's id is its position in
`firings`.

| Ask for | To get |
|-|-|
| `firings`, `firings_by_cell` | Each firing in time order, with its cell, cause, wave and the end of its recovery; and each cell's ids |
| `chain_to(id)` | The firings that led from a stimulus to this one. `cells_of` turns ids into cells |
| `rest_before(id)` | How long the cell had rested before this firing, or none if it's the cell's first |
| `arrival_of(pulse)` | The tick at which a `Pulse { sender, link }` arrives, even if that's after the run's end. Every report uses this time |
| `cut_time(link)` | The tick at which the link at this position in `tissue.links` is cut, or none if no cut covers it |
| `fronts_at(time)` | For each wave, the cells that fire at that tick or still have a pulse on its way |
| `recovering_from(cell, time)` | The firing that a cell is recovering from, or none if it's rested |
| `blocks()` | The pulses and stimuli that were stopped by another wave's front (a collision), or by the recovering cells behind any front (a wake) |
| `deaths()` | The firings from which a wave got no further, because of a collision, a wake or a dead end. The wave may live on elsewhere |
| `reentries()`, `loop_of(reentry)` | Each time that a chain of causes came back to a cell, with no smaller loop in between; and the firings around that loop |
| `circuits()` | Those reentries, gathered by their loop of cells. Their times say when the wave was on that loop, and a spiral that wanders has many circuits |
| `is_finished()` | Whether every stimulus and pulse has arrived. If not, the waves may still die out soon after |

Asking about a time, a cell, a link, a firing or a pulse that isn't in the run is a mistake, and
panics. That includes a pulse that a cut kept from being sent.

`fronts_at` looks at every firing within the tissue's `longest_travel` before that time. That's the
longest that any link could take, at the largest percent in its sender's table. So one very slow
link or very large percent makes each call slow, even if no pulse is slowed that much. If you then
draw every tick, the time grows with the square of the run's length.

`blocks` has taken from about as long as the run to 25 times as long, so plan by the number of
pulses instead, which is one for each link of each firing. It searches a cell's firings for every
pulse, even if none is blocked, and that's slowest where many cells each fire hundreds of times.
There may also be a block to store for every pulse. slow/blocks_speed.stet measured these:

| Tissue | Firings of each cell | Pulses | Run | `blocks` |
|-|-:|-:|-:|-:|
| A sheet of 1,000 by 1,000 | 5 | 20 million | 2 s | 2 s |
| A sheet of 100 by 100 | 1,000 | 40 million | 2 s | 9 s |
| The same, with slowing | 1,000 | 40 million | 2 s | 11 s |
| 100 cells that are all linked | 1,000 | 10 million | 0.05 s | 0.5 s |
| A closed strip of 2 by 10,000 | 500 | 30 million | 0.5 s | 9 s |

The slowest rate seen was on a spiral of 90,000 cells with slowing, whose 30 million pulses took 37
seconds. So on a machine like that one, allow 2 seconds for each million pulses. However short the
run, `blocks` also goes through all the tissue's links, in about a second for every 4 million.

`circuits` takes time about in step with the firings and with the cells that its answer lists, even
if the wave keeps changing its path. On a closed strip where some cells skip turns, 8 million
firings gave 3,748 circuits with 42 million cells in 3 seconds. There's one limit. A circuit's loop
may be walked again for each different cell at which a wave first closes it. That matters if waves
start at many places and each closes many long circuits. With 200 starting places and 200 circuits
of 20,000 cells, 12 million firings took 8 seconds.

## What's proved
The proofs assume that memory doesn't run out. Each report and `chain_to` is proved to come to an
end. `run` isn't, so its rules are about the runs that return. What's said of `run` holds for
`run_with_cuts` too. Words such as block, wake and death mean just what NOTES.md says, and are
defined for the proofs in rules.stet, report_rules.stet and cuts.stet.

**What you supply**
- Both tables, `Tissue` and `run` refuse numbers that are out of range, and a table refuses rows
  that conflict, or having none. `Tissue.varied` also refuses a region's cell that isn't there, a
  cell in two regions, and a link that its sender's table could make too slow. `run_with_cuts` also
  refuses a cut whose time is out of range, or that covers no link. All else is accepted, unless you
  pass `max_firings`. Then no run returns more firings than that.
- `recovery_after` gives a row's own recovery at its rest, the straight line rounded up between
  rows, and the nearest row outside them. A cell that has never fired gets the row with the longest
  rest. `percent_after` reads a slowing table in the same way.
- A cell uses its region's tables, and the tissue's where it has no region or that leaves one out.
- A tissue's `links_from` lists each link once, and its `longest_delay` is the longest. No pulse
  takes longer than its `longest_travel`.
- `Link.ring` and `Link.sheet` join all neighbors both ways, and no other cells, with the delay that
  you asked for. No link is repeated, except in a ring of one or two cells.

**A run**
- A cell never fires while it's recovering, and firings are in time order.
- Each recovery is what that cell's own table gives for the rest before it.
- Each pulse takes its link's delay times the percent that its sender's table gives for that
  firing's rest, rounded up. That's never less than the delay, and just the delay with no table.
- Every firing traces back through its recorded causes to one supplied stimulus, along real links
  and in exactly those times. `chain_to` returns that chain.
- No stimulus or pulse is lost, however pulses pass one another. Each that arrives during the run
  finds its cell firing or recovering.
- When several reach a rested cell at once, the cause is the one that NOTES.md names. The firings
  within one tick are in the order that it gives.
- A cell that fires at or after a link's cut sends no pulse along it, so nothing is fired or blocked
  that way. Every other pulse is sent, and arrives even if its link is cut meanwhile.
- Before the tick of the first cut, the firings are just those of the same run with no cuts, in the
  same order and with the same causes.
- A run's queue of waiting pulses grows by at most one for each firing, so `max_firings` limits that
  too. It doesn't limit the size of a report.

**What it reports.** Each of these has all that it should, nothing else and nothing twice, with
every field right. They all use the same times of arrival, and count only the pulses that were sent.
- `firings_by_cell`, `rest_before`, `arrival_of`, `cut_time`, `recovering_from` and `fronts_at`.
- `is_finished`: whether every stimulus and pulse has arrived by the run's end. If it's false, the
  waves may still die out soon after.
- `blocks`, in time order, with the obstacle and the order within a tick that NOTES.md gives.
  Nothing is reported as blocked at a cell that it fired. If a link has no link back, a pulse that's
  stopped by another along it is always reported, as a wake, whichever of them set out first. With a
  link back, as in a ring or a sheet, it may instead be a collision, or not be reported.
- `deaths`, in time order, with the ending that NOTES.md gives. A firing that's reported as a death
  caused no other, and has no pulse still on its way. A firing that sends no pulse, as when its
  links have all been cut, is always reported, as a dead end.
- `reentries`, in time order: the chains of causes that come back to a cell with no smaller loop
  inside. `loop_of` returns that chain.
- `circuits`, in the order that they first closed. Each reentry is in exactly one, and went around
  its cells. No two have the same cells in the same order.

**Panics.** The tables, `Tissue`, `Tissue.varied` and `run` can't panic. Nor can `blocks`, `deaths`
or `is_finished`, or `fronts_at`, `recovering_from`, `rest_before`, `arrival_of`, `cut_time` or
`chain_to` if you ask about something that's in the run.

## What's checked at run time
- `reentries` and `circuits` aren't proved free of panics. Their proof rests on a check, made on
  every call, that their walk comes to each firing by way of its sender. A bug there would panic,
  and not give a wrong answer.
- Each question is checked to be about a time, a cell, a link, a firing or a pulse of the run.
  `loop_of` checks that the reentry's earlier firing led to its later one, and is of the same cell.

## What's only tested
- That a run fails at `max_firings` only if it needs more, and which problem a refusal names.
- The order of one stimulus's blocks.
- That the examples above print what they show, in test/readme.py.
- That `longest_travel` is no longer than it has to be.
- That large runs finish quickly, in test/large.stet. One has a million cells in a thousand regions,
  and one has ten thousand cuts. test/circuit_speed.stet times `circuits`.

Small random runs, with and without regions, slowing and cuts, are also compared with slow models of
the firings, rests, arrivals, cut times, fronts, blocks, deaths, reentries and circuits.
