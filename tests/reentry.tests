import sim
import tasks
import waves { Firing, History, Link, Reentry }
import ./helpers { Setup, one_way, one_way_loop, poke, random_runs, steady }

fn loops(history: History) -> List<List<Size>> {
  history.reentries().map(reentry => history.cells_of(history.loop_of(reentry)))
}

test "a wave reenters a loop that's as long as the recovery, and not a shorter one" {
  links = one_way_loop([0, 1, 2])
  history = waves.run(steady(3, links, 3), [poke(0, 0)], 4)
  expect history.reentries()[0]
    == Reentry { earlier: 0, later: 3, cell: 0, time: 3, period: 3, wave: 0 }
  expect loops(history) == [[0, 1, 2, 0], [1, 2, 0, 1]]
  expect loops(waves.run(steady(3, links, 4), [poke(0, 0)], 99)).is_empty()
}

test "a reentry belongs to the wave that went around" {
  history = waves.run(steady(3, one_way_loop([1, 2]), 2), [poke(0, 0), poke(5, 2)], 7)
  expect history.reentries()
    == [Reentry { earlier: 1, later: 3, cell: 2, time: 7, period: 2, wave: 1 }]
}

test "firing again isn't a reentry if another stimulus caused it" {
  history = waves.run(steady(6, Link.ring(6, 1), 4), [poke(0, 0), poke(10, 0), poke(20, 3)], 99)
  expect history.firings.size == 18 and history.reentries().is_empty()
}

test "firing again isn't a reentry if the same wave came by another path" {
  history = waves.run(steady(2, [one_way(0, 1, 1), one_way(0, 1, 9)], 4), [poke(0, 0)], 99)
  expect history.firings.size == 3 and history.reentries().is_empty()
}

test "a cell that a loop drives from outside doesn't reenter" {
  history = waves.run(steady(3, one_way_loop([0, 1]) + [one_way(1, 2)], 2), [poke(0, 0)], 20)
  expect history.firings_by_cell[2].size == 10
  expect history.reentries().all(reentry => reentry.cell != 2)
}

test "a loop with a smaller one inside it is left out" {
  // Cell 0 starts the loop of cells 1 and 2, and is too slow to recover for its first turn.
  links = [one_way(0, 1), one_way(1, 2, 0), one_way(2, 1, 4), one_way(2, 0, 0)]
  history = waves.run(steady(3, links, 4), [poke(0, 0)], 5)
  expect history.cells_of(history.chain_to(5)) == [0, 1, 2, 1, 2, 0]
  expect loops(history) == [[1, 2, 1], [2, 1, 2]]
}

test "a reentry from another run isn't given a loop that doesn't close" {
  sim.allow_panics(1)
  echo = waves.run(steady(2, Link.both_ways(0, 1, 1), 2), [poke(0, 0)], 9).reentries()[0]
  reentry = Reentry { ..echo, earlier: each(echo.earlier, echo.later) }
  line = waves.run(steady(5, Link.sheet(5, 1, 1), 9), [poke(0, 0)], 9)
  expect tasks.isolated(() => line.loop_of(reentry)) fails tasks.StopReport { .. }
}

test "reentries match a search of every chain" (setup: Setup, seed: u64) {
  for history in random_runs(setup, seed) {
    expected = search_for_loops(history)
    expect history.reentries().map(reentry => history.loop_of(reentry)) == expected
    expect history.reentries() == expected.map(ids => reentry_around(history, ids))
  }
}

fn reentry_around(history: History, ids: [Size]) -> Reentry {
  earlier = ids[0]
  later = ids[ids.size - 1]
  Firing { cell, time, wave, .. } = history.firings[earlier]
  period = history.firings[later].time - time
  Reentry { earlier, later, cell, time: time + period, period, wave }
}

fn search_for_loops(history: History) -> List<List<Size>> {
  var expected = List<List<Size>>()
  for id, firing in history.firings {
    chain = history.chain_to(id)
    cells = history.cells_of(chain[..chain.size - 1])
    start = cells.find_last_where(cell => cell == firing.cell) else continue
    if Set.of(cells[start..]).size == cells.size - start { expected.push(copy chain[start..]) }
  }

  expected
}

test "a chain passes through some cell twice exactly when it has a reentry" (setup: Setup) {
  history = setup.run()
  reentered = Set.of(history.reentries().map(reentry => reentry.later))
  for id in 0..history.firings.size {
    chain = history.chain_to(id)
    has_repeat = Set.of(history.cells_of(chain)).size < chain.size
    expect has_repeat == chain.any(step => reentered.has(step))
  }
}
