// Short ways to set up a run and read its reports, and small random ones.

import random
import waves {
  Cut, Ending, History, Link, Obstacle, RecoveryTable, Region, Row, SlowingRow, SlowingTable,
  Stimulus, Tissue,
}
import ./tissues { fixed_recovery }

pub fn recovery_table(rows: [(Int, Int)]) -> RecoveryTable {
  RecoveryTable(rows.map(((rest, recovery)) => Row { rest, recovery }))
}

pub fn slowing_table(rows: [(Int, Int)]) -> SlowingTable {
  SlowingTable(rows.map(((rest, percent)) => SlowingRow { rest, percent }))
}

// Makes a tissue whose recovery doesn't depend on the rest.
pub fn steady(cell_count: Int, links: [Link], recovery: Int) -> Tissue {
  Tissue(cell_count, links, fixed_recovery(recovery))
}

// Makes a tissue that has a steady recovery, and this slowing table.
pub fn tiring(cell_count: Int, links: [Link], recovery: Int, slowing: [(Int, Int)]) -> Tissue {
  Tissue.varied(cell_count, links, fixed_recovery(recovery), slowing: slowing_table(slowing))
}

pub fn one_way(from: Int, to: Int, delay: Int = 1) -> Link { Link { from, to, delay } }

pub fn poke(time: Int, cell: Int) -> Stimulus { Stimulus { time, cells: [cell] } }

pub fn cut(a: Int, b: Int, time: Int) -> Cut { Cut { a, b, time } }

// Returns links that lead through these cells, and from the last back to the first.
pub fn one_way_loop(cells: [Int]) -> List<Link> {
  List.filled_by(cells.size, i => one_way(cells[i], cells[(i + 1) % cells.size]))
}

// Returns each firing's time and cell.
pub fn timeline(history: History) -> List<(Int, Int)> {
  history.firings.map(firing => (Int(firing.time), Int(firing.cell)))
}

// Returns each death's wave, time, cell and ending.
pub fn deaths(history: History) -> List<(Int, Int, Int, Ending)> {
  history.deaths().map(death => (Int(death.wave), Int(death.time), Int(death.cell), death.ending))
}

// Returns each block's wave, time, cell and obstacle.
pub fn blocks(history: History) -> List<(Int, Int, Int, Obstacle)> {
  history.blocks().map(block => (Int(block.wave), Int(block.time), Int(block.cell), block.obstacle))
}

// There are few cells and short times, so that ties, blocks and loops are common.
pub type Cell = Int where 0 <= it < 6
pub type Delay = Int where 0 <= it <= 4
pub type Recovery = Int where 1 <= it <= 9
pub type Slowing = Int where 100 <= it <= 500
pub type Time = Int where 0 <= it <= 40

// Which of two regions a cell is in, if any.
pub type Place = Int where 0 <= it <= 2

// The slowings are the percents after rests of 0, 2 and 7.
pub data Tables { recoveries: [Recovery; 3]?, slowings: [Slowing; 3]? }

pub data Variation { slowings: [Slowing; 3]?, places: [Place; 6], regions: [Tables; 2] }

fn three_recoveries(values: [Recovery; 3]) -> RecoveryTable {
  recovery_table([(1, values[0]), (4, values[1]), (9, values[2])])
}

fn three_slowings(values: [Slowing; 3]) -> SlowingTable {
  slowing_table([(0, values[0]), (2, values[1]), (7, values[2])])
}

pub data Setup {
  links: List<(Cell, Cell, Delay)>,
  stimuli: List<(Time, List<Cell>)>,

  // The recoveries after rests of 1, 4 and 9.
  recoveries: [Recovery; 3],
  until: Time,
  variation: Variation? = none,
}

pub fn Setup.run(self) -> History { waves.run(@tissue(), @timed_stimuli(), @until) }

// Runs a setup with a few of its links cut, mostly while the waves are moving. A pair of cells may
// be named in either order, or more than once.
pub fn Setup.run_with_cuts(self, seed: u64) -> History {
  var rng = random.new(seed +% 1), cuts = List<Cut>()
  for _ in 0..rng.between(1, 5) {
    (from, to, _) = rng.choice(@links) else break
    time = rng.below(25)
    cuts.push(if rng.chance(0.5) { cut(from, to, time) } else { cut(to, from, time) })
  }

  waves.run_with_cuts(@tissue(), @timed_stimuli(), cuts, @until)
}

// A generated run, a busy one and a varied one, each without cuts and with them.
pub fn random_runs(setup: Setup, seed: u64) -> List<History> {
  var runs = List<History>()
  for one in [setup, busy_setup(seed), varied_setup(seed)] {
    runs += [one.run(), one.run_with_cuts(seed)]
  }

  runs
}

fn Setup.timed_stimuli(self) -> List<Stimulus> {
  @stimuli.map(((time, cells)) => Stimulus { time, cells: cells.map(cell => Int(cell)) })
}

fn Setup.tissue(self) -> Tissue {
  links = @links.map(((from, to, delay)) => one_way(from, to, delay))
  recovery = three_recoveries(@recoveries)
  variation = @variation else return Tissue(6, links, recovery)
  regions = List.filled_by(2, place => Region {
    cells: List.filled_by(6, cell => Int(cell)).filter(cell => variation.places[cell] == place),
    recovery: variation.regions[place].recoveries.map(values => three_recoveries(values)),
    slowing: variation.regions[place].slowings.map(values => three_slowings(values)),
  })

  slowing = variation.slowings.map(values => three_slowings(values))
  Tissue.varied(6, links, recovery, slowing, regions)
}

// A generated Setup often has few links, or stimuli that come after its end. This one is always a
// ring or a sheet, with gaps and uneven delays, on which several waves meet.
pub fn busy_setup(seed: u64) -> Setup {
  var rng = random.new(seed)
  var links = List<(Cell, Cell, Delay)>(), stimuli = List<(Time, List<Cell>)>()
  for link in if rng.chance(0.5) { Link.ring(6, 1) } else { Link.sheet(3, 2, 1) } {
    if rng.chance(0.8) { links.push((link.from, link.to, rng.below(5))) }
  }

  for _ in 0..rng.below(3) { links.push((rng.below(6), rng.below(6), rng.below(5))) }
  for _ in 0..rng.between(2, 5) {
    var cells = List<Cell>()
    for _ in 0..rng.between(1, 3) { cells.push(rng.below(6)) }
    stimuli.push((rng.below(16), cells))
  }

  Setup { links, stimuli, recoveries: draw_recoveries(edit rng), until: rng.between(10, 30) }
}

// A busy setup whose cells don't all use the same tables.
pub fn varied_setup(seed: u64) -> Setup {
  var rng = random.new(~seed)
  var places: [Place; 6] = [0; 6]
  for edit place in places { place = rng.below(3) }
  regions = [draw_tables(edit rng), draw_tables(edit rng)]
  variation = Variation { slowings: draw_slowings(edit rng), places, regions }
  Setup { ..busy_setup(seed), until: rng.between(20, 40), variation }
}

fn draw_tables(edit rng: random.Rng) -> Tables {
  recoveries = if rng.chance(0.6) { some(draw_recoveries(edit rng)) } else { none }
  Tables { recoveries, slowings: draw_slowings(edit rng) }
}

fn draw_slowings(edit rng: random.Rng) -> [Slowing; 3]? {
  if rng.chance(0.3) { return none }
  [rng.between(100, 500), rng.between(100, 500), rng.between(100, 150)]
}

fn draw_recoveries(edit rng: random.Rng) -> [Recovery; 3] {
  [rng.between(1, 9), rng.between(1, 9), rng.between(1, 9)]
}
