// The figures that README.md gives for its ring and its spiral, both in the examples and in the
// prose around them. test/readme.py also runs the examples, just as they're written there.

import waves { History, Link, RecoveryTable, Region, Row, Stimulus, Tissue }
import ./helpers { cut, poke, recovery_table, slowing_table }

test "the example gives what it's shown to print" {
  recovery = RecoveryTable([Row { rest: 0, recovery: 3 }, Row { rest: 1, recovery: 9 }])
  ring = Tissue(12, Link.ring(12, delay: 1), recovery)
  history = waves.run(ring, [poke(0, 1), poke(10, 0), poke(18, 7)], until: 100)
  expect history.deaths().map(death => "{death.wave} at {death.cell}") == ["0 at 7", "1 at 6"]
  expect history.fronts_at(100).map(front => "{front.wave} at {front.cells}") == ["2 at [5]"]
  expect history.circuits().map(circuit => circuit.cells)
    == [[0, 1, 2, 3, 4, 5, 6, 7, 8, 9, 10, 11]]
}

fn run_spiral(has_slowing: Bool, has_region: Bool) -> History {
  recovery = recovery_table([(0, 120), (100, 230), (400, 260)])
  slowing = if has_slowing { some(slowing_table([(0, 200), (100, 100)])) } else { none }
  patch = Region {
    cells: List.filled_by(16 * 28, i => i / 16 * 40 + 12 + i % 16),
    recovery: recovery_table([(0, 180), (100, 290), (400, 320)]),
  }

  regions: List<Region> = if has_region { [patch] } else { [] }
  sheet = Tissue.varied(40 * 40, Link.sheet(40, 40, delay: 5), recovery, slowing, regions)
  edge = List.filled_by(40, y => y * 40)
  waves.run(sheet, [Stimulus { time: 0, cells: edge }, Stimulus { time: 270, cells: edge }], 3000)
}

test "two stimuli at the same edge start a spiral that's still turning at tick 3,000" {
  history = run_spiral(has_slowing: true, has_region: true)
  expect history.firings.size == 18_150 and not history.is_finished()
  expect not history.circuits().is_empty()
  expect history.blocks()
    .any(block => block.wave == 1 and block.cell == 12 and block.obstacle == :wake)
  first = history.reentries()[0]
  expect (first.wave, first.time, first.cell) == (1, 684, 852)
}

// Cuts each cell of a row from the one below it.
fn cut_spiral(row: Int, time: Int, until: Int = 3000) -> History {
  uncut = run_spiral(has_slowing: true, has_region: true)
  cuts = List.filled_by(40, x => cut(row * 40 + x, (row + 1) * 40 + x, time))
  waves.run_with_cuts(uncut.tissue, uncut.stimuli, cuts, until)
}

// Returns the number of firings and the tick of the last, or none if the run is unfinished.
fn outcome(history: History) -> (Int, Int)? {
  if not history.is_finished() { return none }
  (history.firings.size, try history.firings.last()?.time)
}

test "the spiral stops by itself" {
  spiral = run_spiral(has_slowing: true, has_region: true)
  expect outcome(waves.run(spiral.tissue, spiral.stimuli, 20_000)) == (109_852, 17_831)
}

test "once the spiral has formed, cuts below rows 22 and 19 end it far sooner than one below 38" {
  (row, count, last) = each((22, 10_820, 2340), (19, 14_359, 3255), (38, 86_371, 14_364))
  expect outcome(cut_spiral(row, 1500, until: 20_000)) == (count, last)
}

test "neither an unfinished run nor its circuits show that a cut has failed" {
  cure = cut_spiral(22, 1500)
  expect outcome(cure) == (10_820, 2340) and not cure.circuits().is_empty()

  slower_cure = cut_spiral(19, 1500)
  expect slower_cure.firings.size == 13_551 and not slower_cure.is_finished()
}

test "the spiral wanders, so cutting its circuit with the most reentries doesn't stop it soon" {
  spiral = run_spiral(has_slowing: true, has_region: true)
  circuits = spiral.circuits()
  expect circuits.size == 139 and circuits.count(circuit => circuit.reentries.size == 1) == 89

  busiest = circuits.max_by(circuit => circuit.reentries.size) else panic("there's a spiral")
  times = busiest.reentries.map(reentry => reentry.time)
  expect times.size == 18 and times.first() == 753 and times.last() == 895

  cells = busiest.cells
  cuts = List.filled_by(cells.size, i => cut(cells[i], cells[(i + 1) % cells.size], 1500))
  trial = waves.run_with_cuts(spiral.tissue, spiral.stimuli, cuts, 20_000)
  expect cuts.size == 46 and outcome(trial)?.1 == 7824
}

test "either cut keeps the spiral from forming if it's there from the start" {
  (row, count, last) = each((22, 2556, 568), (19, 2640, 583))
  history = cut_spiral(row, 0)
  expect history.firings.size == count and history.firings.last()?.time == last
  expect history.circuits().is_empty() and history.is_finished()
}

test "the spiral needs both the slowing and the region" {
  unslowed = run_spiral(has_slowing: false, has_region: true)
  expect unslowed.firings.size == 4028 and unslowed.firings.last()?.time == 690

  even = run_spiral(has_slowing: true, has_region: false)
  expect even.firings.size == 3200 and even.firings.last()?.time == 551
  expect even.circuits().is_empty()
}
