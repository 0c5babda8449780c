// Runs in which tired cells send slower pulses.

import waves { History, Link, Pulse, Region, Tissue, max_ticks }
import ./helpers { one_way, poke, recovery_table, slowing_table, timeline, tiring }

// Returns when each pulse along a link arrives, in the order that they were sent.
fn arrivals(history: History, link: Size) -> List<Int> {
  history.firings_by_cell[history.tissue.links[link].from].map(sender => {
    history.arrival_of(Pulse { sender, link })
  })
}

fn run_tired_pair(until: Int) -> History {
  tissue = tiring(2, [one_way(0, 1, 10)], 5, [(0, 200), (30, 100)])
  waves.run(tissue, [poke(0, 0), poke(15, 0)], until)
}

test "a cell that has had little rest sends a slower pulse, and stays on the front for longer" {
  history = run_tired_pair(200)
  expect history.firings_by_cell[0].map(id => history.rest_before(id)) == [none, 10]
  expect timeline(history) == [(0, 0), (10, 1), (15, 0), (32, 1)]
  expect history.fronts_at(31).map(front => "{front.wave} at {front.cells}") == ["1 at [0]"]
  expect history.fronts_at(32).map(front => "{front.wave} at {front.cells}") == ["1 at [1]"]
}

test "a run isn't finished, nor a wave dead, while a slowed pulse is on its way" {
  history = run_tired_pair(31)
  expect not history.is_finished() and run_tired_pair(32).is_finished()
  expect history.deaths().all(death => death.wave != 1)
  expect arrivals(history, 0) == [10, 32]
}

test "a pulse is slowed by its sender's table, and a region takes what it lacks from the tissue" {
  links = [one_way(0, 1, 10), one_way(1, 2, 10), one_way(2, 3, 0)]
  regions = [
    Region { cells: [0], slowing: slowing_table([(0, 300)]) },
    Region { cells: [1], recovery: recovery_table([(0, 8)]) },
  ]

  tissue = Tissue.varied(4, links, recovery_table([(0, 5)]), slowing_table([(0, 150)]), regions)
  history = waves.run(tissue, [poke(0, 0)], 200)
  expect timeline(history) == [(0, 0), (30, 1), (45, 2), (45, 3)]
  expect history.firings.map(firing => firing.recovered_at) == [5, 38, 50, 50]
}

test "a tie goes by the pulses' real arrivals" {
  // Cell 0's second pulse leaves at 5 and is slowed to 20 ticks. Cell 1's leaves at 15.
  tissue = tiring(3, [one_way(1, 2, 10), one_way(0, 2, 10)], 5, [(0, 200), (1, 100)])
  history = waves.run(tissue, [poke(15, 1), poke(0, 0), poke(5, 0)], 200)
  expect history.firings_by_cell[2].map(id => (history.firings[id].time, history.firings[id].wave))
    == [(10, 1), (25, 2)]
}

test "two pulses have crossed if a slowed one was still on its way when the other set out" {
  tissue = tiring(2, Link.both_ways(0, 1, 10), 40, [(0, 300), (5, 100)])
  history = waves.run(tissue, [poke(0, 0), poke(40, 0), poke(60, 1)], 200)
  expect arrivals(history, 0) == [10, 70] and arrivals(history, 1) == [20, 70]
  expect history.blocks().map(block => (block.time, block.wave, block.cell, block.obstacle))
    == [(70, 1, 1, :collision), (70, 2, 0, :collision)]
}

test "slowing makes a loop's period swing" {
  links = [one_way(0, 1, 10), one_way(1, 2, 10), one_way(2, 0, 10)]
  history = waves.run(tiring(3, links, 28, [(0, 200), (10, 100)]), [poke(0, 0)], 130)
  times = [0, 10, 20, 30, 48, 58, 68, 78, 96, 106, 116, 126]
  expect timeline(history) == List.filled_by(12, i => (times[i], i % 3))
  expect history.circuits().map(circuit => circuit.cells) == [[0, 1, 2]]
  expect history.circuits()[0].reentries.map(reentry => reentry.period)
    == [30, 38, 38, 38, 30, 38, 38, 38, 30]
}

// Returns the answer to a link from cell 0 to cell 1, where one cell may have a table of its own.
fn refusal(delay: Int, shared: [(Int, Int)], cell: Int, own: [(Int, Int)]) -> Text {
  regions = [Region { cells: [cell], slowing: slowing_table(own) }]
  links = [one_way(0, 1, delay)]
  _ = Tissue.varied(2, links, recovery_table([(0, 5)]), slowing_table(shared), regions) catch e {
    return "{e}"
  }

  "accepted"
}

test "a link is refused if its sender's table could make it take too long" {
  (slight, no_slowing) = ([(0, 101), (5, 100)], [(0, 100)])
  message = "the link from 0 to 1, with a delay of {max_ticks}, would take more than {max_ticks} "
    + "ticks at 101 percent"
  expect refusal(max_ticks, no_slowing, 0, slight) == message
  expect refusal(max_ticks, slight, 1, no_slowing) == message
  expect refusal(max_ticks, no_slowing, 1, slight) == "accepted"
  expect refusal(max_ticks, slight, 0, no_slowing) == "accepted"
  expect refusal(max_ticks / 10_000 + 1, no_slowing, 0, [(0, 1_000_000)]) != "accepted"
  expect refusal(max_ticks, no_slowing, 0, [(0, 1_000_000)]) != "accepted"
}

test "the longest travel goes by each link's own sender, and leaves the longest delay alone" {
  regions = [Region { cells: [1], slowing: slowing_table([(0, 101), (5, 350), (9, 100)]) }]
  slowed = one_way(1, 0, 5)
  delay = each(7, max_ticks)
  tissue =
    Tissue.varied(2, [one_way(0, 1, delay), slowed], recovery_table([(0, 5)]), regions: regions)
  expect tissue.longest_travel == max(delay, 18) and tissue.longest_delay == delay
}

test "the slowest pulses at the latest times don't overflow" {
  tissue = tiring(2, Link.both_ways(0, 1, max_ticks / 10_000), 5, [(0, 1_000_000)])
  history = waves.run(tissue, [poke(0, 0)], max_ticks)
  expect timeline(history) == [(0, 0), (max_ticks, 1)]
  expect arrivals(history, 1) == [2 * max_ticks]
  expect history.fronts_at(max_ticks - 1).map(front => front.cells) == [[0]]
  expect history.blocks().is_empty() and history.deaths().is_empty() and not history.is_finished()
}
