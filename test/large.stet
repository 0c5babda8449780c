// Runs large tissues, on which any step that took quadratic time would never finish.
import waves { History, Link, RecoveryTable, Row, Stimulus, Tissue }

data WrongCount { what: Text, found: Int, expected: Int }

fn check(what: Str, found: Int, expected: Int) {
  if found != expected { fail WrongCount { what, found, expected } }
}

fn run_from_cell_0(cell_count: Int, take links: List<Link>, recovery: Int, until: Int) -> History {
  tissue = Tissue(cell_count, links, RecoveryTable([Row { rest: 0, recovery }]))
  waves.run(tissue, [Stimulus { time: 0, cells: [0] }], until)
}

fn check_loop(cell_count: Size, turns: Int) {
  links =
    List.filled_by(cell_count, cell => Link { from: cell, to: (cell + 1) % cell_count, delay: 1 })
  history = run_from_cell_0(cell_count, links, recovery: 2, until: cell_count * turns - 1)
  circuits = history.circuits()
  check("circuits", circuits.size, 1)
  check("cells in the circuit", circuits[0].cells.size, cell_count)
  check("reentries", circuits[0].reentries.size, cell_count * (turns - 1))
  check("links in the chain", history.chain_to(history.firings.size - 1).size, cell_count * turns)
}

fn check_sheet(side: Size) {
  history = run_from_cell_0(side * side, Link.sheet(side, side, 1), recovery: 9, until: 2 * side)
  check("firings", history.firings.size, side * side)
  check("cells on the diagonal", history.fronts_at(side - 1)[0].cells.size, side)
  check("blocks", history.blocks().size, 0)
  check("deaths", history.deaths().size, 1)
  check("circuits", history.circuits().size, 0)
}

fn check_star(spokes: Size) {
  var links = List<Link>()
  for cell in 1..=spokes { links += Link.both_ways(0, cell, delay: 1) }
  history = run_from_cell_0(spokes + 1, links, recovery: 9, until: 5)
  check("blocks", history.blocks().size, 0)
  check("deaths", history.deaths().size, spokes)
}

fn main() {
  check_loop(cell_count: 200_000, turns: 3)
  check_loop(cell_count: 3, turns: 200_000)
  check_sheet(side: 500)
  check_star(spokes: 200_000)
}
