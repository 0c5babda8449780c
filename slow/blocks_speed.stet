// Measures what README.md says of the time that `blocks()` takes. It needs a quiet machine:
//   stet build slow/blocks_speed.stet -o tmp/blocks_speed && tmp/blocks_speed
import waves { Link, SlowingRow, SlowingTable, Stimulus, Tissue }
import /tests/tissues { closed_strip, fixed_recovery }

// Prints the times for waves that start at cell 0, one every 20 ticks, and returns whether they're
// within the README's figure.
fn measure(what: Str, take tissue: Tissue, wave_count: Size, until: Int) -> Bool {
  stimuli = List.filled_by(wave_count, wave => Stimulus { time: 20 * wave, cells: [0] })
  start = Clock.monotonic()
  history = waves.run(tissue, stimuli, until)
  middle = Clock.monotonic()
  block_count = history.blocks().size
  (run_time, blocks_time) = (middle - start, Clock.monotonic() - middle)
  pulses = history.firings.sum(firing => history.tissue.links_from[firing.cell].size)
  Console.print("{what}: {pulses} pulses in {run_time}, and {block_count} blocks in {blocks_time}")
  blocks_time <= 2us * pulses
}

fn sheet(side: Size, take slowing: SlowingTable? = none) -> Tissue {
  Tissue.varied(side * side, Link.sheet(side, side, 1), fixed_recovery(9), slowing)
}

// Every cell is linked to every cell, so the waves never stop.
fn tangle(size: Size) -> Tissue {
  links = List.filled_by(size * size, i => Link { from: i / size, to: i % size, delay: 1 + i % 7 })
  Tissue(size, links, fixed_recovery(5))
}

fn main() -> u8 {
  slowing =
    SlowingTable([SlowingRow { rest: 0, percent: 200 }, SlowingRow { rest: 9, percent: 100 }])
  are_in_time = [
    measure("large sheet", sheet(1000), 5, until: 3000),
    measure("small sheet", sheet(100), 1000, until: 30_000),
    measure("slowed sheet", sheet(100, slowing), 1000, until: 30_000),
    measure("tangle", tangle(100), 1, until: 5000),
    measure("strip", closed_strip(10_000), 1, until: 5_000_000),
  ]

  if are_in_time.has(false) { 1 } else { 0 }
}
