# waves
This Stet package simulates waves in cells that fire and then have to recover, as in a stadium wave,
a chemical spiral or heart muscle. Use it to see where waves go, why they stop, and which loops keep
them going.

You link cells into a *tissue*, and start each *wave* with a timed *stimulus*. A cell that fires
sends a *pulse* along each of its links, and a pulse fires the cell that it reaches unless that cell
is still recovering. The package remembers what caused each firing, and reports these things:

- A wave's *front* is the cells that are firing or still have a pulse on its way.
- A *block* is a pulse or a stimulus that was stopped. In a *collision* it met another wave's front,
  and in a *wake* it met the recovering cells behind any front.
- A *death* is a firing from which a wave got no further, because of a block or a dead end. The wave
  may live on elsewhere.
- A *reentry* is a chain of causes that comes back to a cell, with no smaller loop inside it. The
  loop of cells that it went around is a *circuit*.

[NOTES.md](NOTES.md) has the exact rules for blocks, deaths and ties.

## A first run
Add the package to your project with `stet add DIR local/waves`, where DIR is this folder. Save this
program as ring.stet, and run it with `stet run ring.stet`. It starts three waves on a ring of 12
cells.

```stet
import local/waves { Link, RecoveryTable, Row, Stimulus, Tissue }

fn main() {
  // A cell needs 3 ticks to recover if it had no rest before it fired, and otherwise 9.
  recovery = RecoveryTable([Row { rest: 0, recovery: 3 }, Row { rest: 1, recovery: 9 }])
  ring = Tissue(12, Link.ring(12, delay: 1), recovery)
  stimuli: List<Stimulus> = [
    Stimulus { time: 0, cells: [1] },
    Stimulus { time: 10, cells: [0] },
    Stimulus { time: 18, cells: [7] },  // This one is blocked on one side.
  ]

  history = waves.run(ring, stimuli, until: 100)
  for death in history.deaths() { Console.print("wave {death.wave} died at cell {death.cell}") }
  for front in history.fronts_at(100) { Console.print("wave {front.wave} is at {front.cells}") }
  for circuit in history.circuits() { Console.print("it goes around {circuit.cells}") }
}
```
```text
wave 0 died at cell 7
wave 1 died at cell 6
wave 2 is at [5]
it goes around [0, 1, 2, 3, 4, 5, 6, 7, 8, 9, 10, 11]
```

The first two waves spread both ways, and die where their arms meet. The third is blocked on one
side, so it travels one way and keeps going around.

For a picture of a spiral, run `stet run demo/main.stet` in this folder.

## What you supply
Times are whole ticks, in any unit that you like, and cells are numbered from 0.

- A `Link` carries pulses one way, after a delay that may be 0. `Link.both_ways`, `Link.ring` and
  `Link.sheet` make lists of links.
- A `RecoveryTable` gives the length of a recovery for the *rest* before it, which is the time since
  the cell last recovered. Between rows it's a straight line, rounded up, and outside them it's
  flat. A cell's first firing uses the row with the longest rest.
- A `SlowingTable` is optional, and is read in the same way. A pulse takes the percent of its link's
  delay that its sender's table gives, rounded up, so it may overtake a slower one.
- A `Region` gives some cells their own `recovery` table, `slowing` table or both. What it leaves
  out comes from the tissue. `Tissue.varied` takes a slowing table and regions.
- A `Stimulus` fires some cells at one time. All that traces back to it is one wave, whose number is
  the stimulus's position in your list.
- A `Cut`, for `run_with_cuts`, covers every link between two cells, both ways. A cell that fires at
  or after its time sends nothing along them, but a pulse that's on its way still arrives. Cuts may
  be in any order, and a link's earliest counts.

A cell can fire again at the very tick that it recovers. So two cells will echo if they recover
within the round trip between them.

## What you get
A run returns a `History`. Its `firings` are in time order, and a firing's id is its position there.

- `fronts_at(time)`, `blocks()`, `deaths()`, `reentries()` and `circuits()` give the reports above.
  Circuits come in the order that they first closed, and blocks, deaths and reentries in time order.
- `chain_to(id)` gives the firings that led to this one, and `loop_of(reentry)` gives those around a
  loop. `cells_of` turns ids into cells, and `firings_by_cell` lists each cell's ids.
- `recovering_from(cell, time)` gives the firing that a cell is recovering from, and
  `rest_before(id)` gives the rest before a firing. Each is none if there isn't one.
- `arrival_of(pulse)` says when a pulse arrives, even if that's after the run's end, and
  `cut_time(link)` says when a link is cut, if it is.
- `is_finished()` says whether every stimulus and pulse has arrived.

## A spiral
Spirals start where one patch recovers later than its neighbors, and last because pulses travel
slowly through barely rested cells. Here the second wave is blocked by the patch, goes around it,
and is still turning at tick 3,000. Without the slowing or the region, it dies out by tick 690.

```stet
import local/waves { Link, RecoveryTable, Region, Row, SlowingRow, SlowingTable, Stimulus, Tissue }

fn heart_like(extra: Int) -> RecoveryTable {
  RecoveryTable([
    Row { rest: 0, recovery: 120 + extra },
    Row { rest: 100, recovery: 230 + extra },
    Row { rest: 400, recovery: 260 + extra },
  ])
}

fn main() {
  // With no rest, a cell's pulses take twice as long.
  slowing =
    SlowingTable([SlowingRow { rest: 0, percent: 200 }, SlowingRow { rest: 100, percent: 100 }])

  // Columns 12 to 27 of rows 0 to 27 recover 60 ticks later than the other cells.
  cells = List.filled_by(16 * 28, i => i / 16 * 40 + 12 + i % 16)
  regions = [Region { cells, recovery: heart_like(60) }]
  sheet = Tissue.varied(40 * 40, Link.sheet(40, 40, delay: 5), heart_like(0), slowing, regions)

  edge = List.filled_by(40, y => y * 40)
  stimuli = [Stimulus { time: 0, cells: edge }, Stimulus { time: 270, cells: edge }]
  history = waves.run(sheet, stimuli, until: 3000)
  Console.print("{history.firings.size} firings, and finished is {history.is_finished()}")
  if history.reentries().first() is some(first) {
    Console.print("wave {first.wave} first reenters at tick {first.time}, in cell {first.cell}")
  }
}
```
```text
18150 firings, and finished is false
wave 1 first reenters at tick 684, in cell 852
```

## Judging a cut
To try a cut, let the spiral form first, and give `run_with_cuts` the same tissue and stimuli. This
spiral stops by itself at tick 17,831, so in a long enough run any cut would pass for a cure. Judge
each by when activity ends, beside the uncut run. Add `Cut` to the import above, and this to the end
of `main`. It cuts each cell of one row from the cell below it.

```stet
  var trials: List<(Text, List<Cut>)> = [("no cut", [])]
  for (row, time) in [(22, 1500), (19, 1500), (38, 1500), (19, 0)] {
    cuts = List.filled_by(40, x => Cut { a: row * 40 + x, b: (row + 1) * 40 + x, time })
    trials.push(("below row {row} at tick {time}", cuts))
  }

  for (name, cuts) in trials {
    trial = waves.run_with_cuts(sheet, stimuli, cuts, until: 20_000)
    if trial.is_finished() and trial.firings.last() is some(last) {
      Console.print("{name}: {trial.firings.size} firings, the last at tick {last.time}")
    } else {
      Console.print("{name}: too soon to say")
    }
  }
```
```text
no cut: 109852 firings, the last at tick 17831
below row 22 at tick 1500: 10820 firings, the last at tick 2340
below row 19 at tick 1500: 14359 firings, the last at tick 3255
below row 38 at tick 1500: 86371 firings, the last at tick 14364
below row 19 at tick 0: 2640 firings, the last at tick 583
```

At tick 1,500, the cuts below rows 22 and 19 both work, and the one below row 38 does little good.
The cut at tick 0 looks best of all, but it just keeps the spiral from forming.

An unfinished run doesn't show that a cut has failed. At tick 3,000 the run that's cut below row 19
at 1,500 is unfinished, though it has only 255 ticks to go. Nor does having circuits show that it
has failed, since those that turned before the cut are still reported.

`circuits()` on the uncut run suggests cuts to try, but the number of a circuit's reentries can't
settle where to cut. Look at when they happen, which is the `time` of each of its `reentries`. This
spiral wanders, so until tick 3,000 it has 139 circuits, 89 of them with one reentry. The one with
the most has all 18 from tick 753 to 895. If all 46 of its steps are cut at 1,500, activity lasts
until 7,824. Start from the circuits that have reentries near the tick of your cut, and then try
each cut as above.

## Limits and speed
**Refusals.** Times, rests and delays go from 0 to 10^18, recoveries from 1 to 10^18, and percents
from 100 to 1,000,000. A call fails with a message if a number is out of range or a cell isn't
there. It also refuses a table with no rows or conflicting ones, a cell in two regions, a cut that
covers no link, and a link that would take over 10^18 ticks at the largest percent in its sender's
table, even if no run would reach that percent. Asking a `History` about something that isn't in the
run panics, and that includes a pulse that a cut kept from being sent.

**Time and memory.** These figures are from one machine.
- A run keeps every firing, and a wave that reenters may never stop, so pass `max_firings` to make
  it fail before it fills the memory. That doesn't limit the size of a report. A spiral on a million
  cells took 7 seconds and 1.3 GB for 12 million firings. Regions and slowing add little, and ten
  thousand cuts added about a fifth to the time.
- A cut link still costs time whenever its cell fires. With 100,000 cut links from a cell that fires
  20,000 times, the run, `blocks()` and `deaths()` take 4 to 7 seconds each.
- `blocks()` can take 25 times as long as the run. Allow 2 seconds for each million pulses, and 1
  for every 4 million links. slow/blocks_speed.stet measures it.
- `fronts_at` looks back over every firing within the tissue's `longest_travel`, which is the
  longest that any pulse could take. So one very slow link or very large percent makes every call
  slow, even if no pulse takes that long.
- `circuits()` lists every cell of every circuit. With 4,000 cuts along a closed strip of 80,000
  rows, 624,763 firings give 2,002 circuits that list 164 million cells, in 3 GB.
- `circuits()` takes time in step with the firings and its answer, but may walk a loop again for
  each cell at which a wave first closes it. With 200 starting places and 200 circuits of 20,000
  cells, 12 million firings took 8 seconds.

## What's proved
These hold for every input, with or without cuts, unless memory runs out. The reports are proved to
come to an end. A run isn't, so its rules are about the runs that return.

- A cell never fires while it's recovering. Firings are in time order, and ties go as NOTES.md says.
- Each recovery and each pulse takes just the time that its cell's own table gives, as described
  above. No pulse takes less than its link's delay, or more than `longest_travel`.
- Every firing traces back to one supplied stimulus, along real links and in those times.
  `chain_to` returns that chain.
- No stimulus or pulse is lost. Each that arrives during the run finds its cell firing or
  recovering.
- A cell that fires at or after a link's cut sends nothing along it. Before the first cut, the
  firings are just those of the same run with no cuts.
- A reentry is reported just when a chain of causes passes through the same cell twice, with no
  smaller loop inside. `loop_of` gives that loop, and each reentry is in exactly one circuit.
- Fronts, blocks, deaths and the other answers are just as described here and in NOTES.md, with
  nothing missing and nothing twice. Nothing is reported as blocked at a cell that it fired, and no
  wave as dead at a firing that caused another or still has a pulse on its way. A firing that sends
  no pulse is always reported as a dead end.
- Input is refused just as listed above, unless you pass `max_firings`. Then no run returns more
  firings than that, and its queue grows by at most one pulse for each.
- `Link.ring` and `Link.sheet` join all neighbors both ways with your delay, and no other cells.
- Making a table or a tissue can't panic, and nor can a run, `blocks`, `deaths` or `is_finished`.
  Nor can `fronts_at`, `recovering_from`, `rest_before`, `arrival_of`, `cut_time` or `chain_to`, if
  you ask about something that's in the run.

`reentries` and `circuits` aren't proved free of panics. Their proof rests on a check that's made on
every call, so a bug there would panic, and not give a wrong answer. `loop_of` likewise checks on
every call that the reentry it's given closes a loop.

## What's only tested
- A run fails at `max_firings` only if it needs more, and a refusal names the right problem.
- One stimulus's blocks come in the order of its cells.
- `longest_travel` is no longer than it has to be.
- The examples above print what they show, and large runs finish quickly.

Small random runs are also compared with slow models. To check a change, run
`stet prove --thorough` and then `stet test --thorough --scripts`.
