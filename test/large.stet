// Runs large tissues, on which any step that took quadratic time would never finish.
import waves { Cut, History, Link, Region, SlowingRow, SlowingTable, Stimulus, Tissue }
import /tests/tissues { closed_strip, fixed_recovery }

data WrongCount { what: Text, found: Int, expected: Int }

fn check(what: Str, found: Int, expected: Int) {
  if found != expected { fail WrongCount { what, found, expected } }
}

fn run_from_cell_0(cell_count: Int, take links: List<Link>, recovery: Int, until: Int) -> History {
  tissue = Tissue(cell_count, links, fixed_recovery(recovery))
  waves.run(tissue, [Stimulus { time: 0, cells: [0] }], until)
}

fn check_loop(cell_count: Size, turns: Int) {
  links =
    List.filled_by(cell_count, cell => Link { from: cell, to: (cell + 1) % cell_count, delay: 1 })
  history = run_from_cell_0(cell_count, links, recovery: 2, until: cell_count * turns - 1)
  circuits = history.circuits()
  check("circuits", circuits.size, 1)
  check("cells in the circuit", circuits[0].cells.size, cell_count)
  check("reentries", circuits[0].reentries.size, cell_count * (turns - 1))
  check("links in the chain", history.chain_to(history.firings.size - 1).size, cell_count * turns)
}

fn check_strip(rows: Size, turns: Int) {
  history = waves.run(closed_strip(rows), [Stimulus { time: 0, cells: [0] }], until: rows * turns)
  check("firings", history.firings.size, 2 * rows * turns + 1)
  check("circuits", history.circuits().size, 2)
  check("blocks", history.blocks().size, 0)
}

fn check_sheet(side: Size) {
  history = run_from_cell_0(side * side, Link.sheet(side, side, 1), recovery: 9, until: 2 * side)
  check("firings", history.firings.size, side * side)
  check("cells on the diagonal", history.fronts_at(side - 1)[0].cells.size, side)
  check("blocks", history.blocks().size, 0)
  check("deaths", history.deaths().size, 1)
  check("circuits", history.circuits().size, 0)
}

fn check_instant_sheet(side: Size) {
  history = run_from_cell_0(side * side, Link.sheet(side, side, 0), recovery: 9, until: 0)
  check("blocks", history.blocks().size, 0)
  check("deaths", history.deaths().size, 1)
}

fn check_star(spokes: Size) {
  var links = List<Link>()
  for cell in 1..=spokes { links += Link.both_ways(0, cell, delay: 1) }
  history = run_from_cell_0(spokes + 1, links, recovery: 9, until: 5)
  check("blocks", history.blocks().size, 0)
  check("deaths", history.deaths().size, spokes)
}

// Every cell of a line starts a wave of its own, and is then stimulated again too soon.
fn check_crowd(cell_count: Size) {
  recovery = fixed_recovery(9)
  line = Tissue(cell_count, Link.sheet(cell_count, 1, delay: 2), recovery)
  var stimuli = List.filled_by(cell_count, cell => Stimulus { time: 0, cells: [cell] })
  stimuli.push(Stimulus { time: 1, cells: List.filled_by(2 * cell_count, i => i / 2) })
  history = waves.run(line, stimuli, until: 5)
  blocks = history.blocks()
  check("fronts", history.fronts_at(1).size, cell_count)
  check("collisions", blocks.count(block => block.obstacle == :collision), 2 * (cell_count - 1))
  check("wakes", blocks.count(block => block.obstacle == :wake), cell_count)
  deaths = history.deaths()
  check("deaths", deaths.count(death => death.ending == :blocked(:collision)), cell_count)
}

// Each row of a sheet is a region with its own tables, and two flat waves run along the rows. The
// second follows closely enough to be slowed.
fn check_regions(side: Size) {
  regions = List.filled_by(side, y => Region {
    cells: List.filled_by(side, x => y * side + x),
    recovery: fixed_recovery(9 + y % 2),
    slowing: SlowingTable([
      SlowingRow { rest: 0, percent: 200 },
      SlowingRow { rest: side + y + 9, percent: 100 },
    ]),
  })

  unused = fixed_recovery(1)
  sheet = Tissue.varied(side * side, Link.sheet(side, side, 1), unused, regions: regions)
  edge = List.filled_by(side, y => y * side)
  stimuli = [Stimulus { time: 0, cells: edge }, Stimulus { time: 10, cells: edge }]
  history = waves.run(sheet, stimuli, until: 3 * side)
  check("firings", history.firings.size, 2 * side * side)
  check("the last tick", history.firings[history.firings.size - 1].time, 10 + 2 * (side - 1))
  check("cells on the second front", history.fronts_at(side / 2)[1].cells.size, side)
  check("blocks", history.blocks().size, 0)
  check("deaths", history.deaths().size, 2 * side)
}

// A table has as many rows as the tissue has links, and one cell fires as often.
fn check_long_table(size: Size) {
  slowing = SlowingTable(List.filled_by(size, rest => SlowingRow { rest, percent: 200 }))
  recovery = fixed_recovery(1)
  links = List.filled_by(size, cell => Link { from: cell, to: cell, delay: 1 })
  tissue = Tissue.varied(size, links, recovery, slowing)
  history = waves.run(tissue, [Stimulus { time: 0, cells: [0] }], until: 2 * size - 1)
  check("firings", history.firings.size, size)
  check("blocks", history.blocks().size, 0)
}

// Two flat waves run along the rows of a sheet. Between them, every row is cut at each of the last
// few columns.
fn check_cuts(side: Size, columns: Size) {
  sheet = Tissue(side * side, Link.sheet(side, side, 1), fixed_recovery(9))
  edge = List.filled_by(side, y => y * side)
  stimuli = [Stimulus { time: 0, cells: edge }, Stimulus { time: side, cells: edge }]
  cuts = List.filled_by(side * columns, i => {
    cell = i / columns * side + side - 1 - i % columns
    Cut { a: cell, b: cell - 1, time: side }
  })

  history = waves.run_with_cuts(sheet, stimuli, cuts, until: 2 * side)
  check("firings", history.firings.size, side * (2 * side - columns))
  check("blocks", history.blocks().size, 0)
  deaths = history.deaths()
  check("deaths", deaths.size, 2 * side)
  check("deaths at a cut", deaths.count(death => death.cell % side == side - 1 - columns), side)
}

// Every spoke of a star is cut from its hub, half of them before the hub fires.
fn check_cut_star(spokes: Size) {
  var links = List<Link>()
  for cell in 1..=spokes { links += Link.both_ways(0, cell, delay: 1) }
  star = Tissue(spokes + 1, links, fixed_recovery(9))
  cuts = List.filled_by(spokes, i => Cut { a: 0, b: i + 1, time: i % 2 })
  history = waves.run_with_cuts(star, [Stimulus { time: 0, cells: [0] }], cuts, until: 5)
  check("firings", history.firings.size, 1 + spokes / 2)
  check("deaths", history.deaths().size, spokes / 2)
}

fn main() {
  check_loop(cell_count: 200_000, turns: 3)
  check_loop(cell_count: 3, turns: 200_000)
  check_strip(rows: 10_000, turns: 500)
  check_sheet(side: 500)
  check_instant_sheet(side: 1000)
  check_star(spokes: 200_000)
  check_crowd(cell_count: 200_000)
  check_regions(side: 1000)
  check_long_table(size: 200_000)
  check_cuts(side: 1000, columns: 10)
  check_cut_star(spokes: 200_000)
}
