// Times `circuits()` on long runs whose waves keep changing their path.
import random
import waves { Circuit, History, Link, Region, Stimulus, Tissue }
import /tests/tissues { closed_strip, fixed_recovery }

data Failed { what: Text }

// A wave goes around and around a closed strip two cells wide, and the slow cells miss every other
// turn.
fn run_strip(rows: Size, slow_cells: [Int], until: Int) -> History {
  slow = Region { cells: slow_cells, recovery: fixed_recovery(rows * 3 / 2) }
  waves.run(closed_strip(rows, [slow]), [Stimulus { time: 0, cells: [0] }], until)
}

fn run_random_strip(seed: Int) -> History {
  var rng = random.new(seed), slow_cells = List<Int>(), row = 4
  rows = rng.between(2000, 4000)
  while row < rows {
    slow_cells.push(row * 2 + rng.below(2))
    row += rng.between(4, 8)
  }

  run_strip(rows, slow_cells, until: 500 * rows)
}

// Each wave runs down a line, comes back to its start by every one of many branches, and is then
// blocked at the line's second cell.
fn run_random_fan(seed: Int) -> History {
  var rng = random.new(seed)
  (length, branches) = (rng.between(3000, 5000), rng.between(400, 600))
  var links = List.filled_by(length - 1, cell => Link { from: cell, to: cell + 1, delay: 1 })
  for i in 0..branches {
    links.push(Link { from: length - 1, to: length + i, delay: 1 + i })
    links.push(Link { from: length + i, to: 0, delay: 1 })
  }

  gap = 2 * length
  gate = Region { cells: [1], recovery: fixed_recovery(gap) }
  fan = Tissue.varied(length + branches, links, fixed_recovery(1), regions: [gate])
  waves.run(fan, List.filled_by(400, i => Stimulus { time: i * gap, cells: [0] }), 400 * gap)
}

// Returns the circuits, if they're found in a time that's in step with the firings and the answer.
fn find_in_time(what: Str, history: History) -> List<Circuit> {
  start = Clock.monotonic()
  circuits = history.circuits()
  time = Clock.monotonic() - start
  size = history.firings.size + circuits.sum(circuit => circuit.cells.size)
  limit = min(10s, 1us * size / 2)
  if time > limit { fail Failed { what: "{what} took {time}, and not {limit}" } }
  circuits
}

// `expected` is the numbers of firings, reentries and circuits.
fn check_strip(slow_cells: [Int], until: Int, expected: (Int, Int, Int)) {
  history = run_strip(10_000, slow_cells, until)
  circuits = find_in_time("the strip until {until}", history)
  found = (history.firings.size, circuits.sum(circuit => circuit.reentries.size), circuits.size)
  if found != expected { fail Failed { what: "found {found}, and not {expected}" } }
}

fn main() {
  for seed in 0..3 {
    _ = find_in_time("random fan {seed}", run_random_fan(seed))
    _ = find_in_time("random strip {seed}", run_random_strip(seed))
  }

  slow_cells = List.filled_by(2499, i => (i + 1) * 8 + (i + 1) % 2)
  check_strip(slow_cells, until: 50_000, expected: (85_011, 36_266, 3748))
  check_strip(slow_cells, until: 5_000_000, expected: (8_336_111, 4_713_136, 3748))
}
