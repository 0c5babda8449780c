// Short ways to set up a run, and small random ones.

import random
import waves { History, Link, RecoveryTable, Row, Stimulus, Tissue }

// Makes a tissue whose recovery doesn't depend on the rest.
pub fn steady(cell_count: Int, links: [Link], recovery: Int) -> Tissue {
  Tissue(cell_count, links, RecoveryTable([Row { rest: 0, recovery }]))
}

pub fn one_way(from: Int, to: Int, delay: Int = 1) -> Link { Link { from, to, delay } }

pub fn poke(time: Int, cell: Int) -> Stimulus { Stimulus { time, cells: [cell] } }

// Returns links that lead through these cells, and from the last back to the first.
pub fn one_way_loop(cells: [Int]) -> List<Link> {
  List.filled_by(cells.size, i => one_way(cells[i], cells[(i + 1) % cells.size]))
}

// Returns each firing's time and cell.
pub fn timeline(history: History) -> List<(Int, Int)> {
  history.firings.map(firing => (Int(firing.time), Int(firing.cell)))
}

// There are few cells and short times, so that ties, blocks and loops are common.
pub type Cell = Int where 0 <= it < 6
pub type Delay = Int where 0 <= it <= 4
pub type Recovery = Int where 1 <= it <= 9
pub type Time = Int where 0 <= it <= 40

pub data Setup {
  links: List<(Cell, Cell, Delay)>,
  stimuli: List<(Time, List<Cell>)>,

  // The recoveries after rests of 1, 4 and 9.
  recoveries: [Recovery; 3],
  until: Time,
}

pub fn Setup.run(self) -> History {
  rows = List.filled_by(3, i => Row { rest: (i + 1) * (i + 1), recovery: @recoveries[i] })
  links = @links.map(((from, to, delay)) => one_way(from, to, delay))
  stimuli = @stimuli.map(((time, cells)) => Stimulus { time, cells: cells.map(cell => Int(cell)) })
  waves.run(Tissue(6, links, RecoveryTable(rows)), stimuli, @until)
}

// A generated Setup often has few links, or stimuli that come after its end. This one is always a
// ring or a sheet, with gaps and uneven delays, on which several waves meet.
pub fn busy_setup(seed: u64) -> Setup {
  var rng = random.new(seed)
  var links = List<(Cell, Cell, Delay)>(), stimuli = List<(Time, List<Cell>)>()
  for link in if rng.chance(0.5) { Link.ring(6, 1) } else { Link.sheet(3, 2, 1) } {
    if rng.chance(0.8) { links.push((link.from, link.to, rng.below(5))) }
  }

  for _ in 0..rng.below(3) { links.push((rng.below(6), rng.below(6), rng.below(5))) }
  for _ in 0..rng.between(2, 5) {
    var cells = List<Cell>()
    for _ in 0..rng.between(1, 3) { cells.push(rng.below(6)) }
    stimuli.push((rng.below(16), cells))
  }

  recoveries: [Recovery; 3] = [rng.between(1, 9), rng.between(1, 9), rng.between(1, 9)]
  Setup { links, stimuli, recoveries, until: rng.between(10, 30) }
}
