// Times `circuits()` on long runs whose waves keep changing their path.
import waves { History, Link, RecoveryTable, Region, Row, Stimulus, Tissue }

data Failed { what: Text }

fn steady(recovery: Int) -> RecoveryTable { RecoveryTable([Row { rest: 0, recovery }]) }

// A wave goes around and around a closed strip, and the slow cells miss every other turn.
fn run_strip(width: Size, rows: Size, slow_cells: [Int], until: Int) -> History {
  ends = List.filled_by(width, x => Link { from: (rows - 1) * width + x, to: x, delay: 1 })
  links = Link.sheet(width, rows, 1) + ends
  slow = Region { cells: slow_cells, recovery: steady(rows * 3 / 2) }
  strip = Tissue.varied(width * rows, links, steady(rows / 2), regions: [slow])
  waves.run(strip, [Stimulus { time: 0, cells: [0] }], until)
}

// `expected` is the numbers of firings, reentries and circuits.
fn check_strip(slow_cells: [Int], until: Int, expected: (Int, Int, Int)) {
  history = run_strip(2, 10_000, slow_cells, until)
  start = Clock.monotonic()
  circuits = history.circuits()
  time = Clock.monotonic() - start
  found = (history.firings.size, circuits.sum(circuit => circuit.reentries.size), circuits.size)
  if found != expected { fail Failed { what: "found {found}, and not {expected}" } }
  if time > 10s {
    fail Failed { what: "the circuits until {until} took {time}" }
  }
}

fn main() {
  slow_cells = List.filled_by(2499, i => (i + 1) * 8 + (i + 1) % 2)
  check_strip(slow_cells, until: 50_000, expected: (85_011, 36_266, 3748))
  check_strip(slow_cells, until: 5_000_000, expected: (8_336_111, 4_713_136, 3748))
}
