import waves { History, Link, Stimulus }
import ./helpers { Setup, one_way, poke, random_runs, steady }
import ./model { arrival, model_sends }

fn front_cells(history: History, time: Int) -> List<List<Size>> {
  history.fronts_at(time).map(front => front.cells.sorted())
}

test "a front spreads out from its stimulus" {
  history = waves.run(steady(9, Link.sheet(3, 3, 1), 10), [poke(1, 4)], 9)
  expect List.filled_by(5, time => front_cells(history, time))
    == [[], [[4]], [[1, 3, 5, 7]], [[0, 2, 6, 8]], []]
}

test "each wave has a front of its own" {
  history = waves.run(steady(9, Link.sheet(9, 1, 1), 10), [poke(1, 8), poke(0, 0)], 9)
  expect front_cells(history, 2) == [[7], [2]]
  expect history.fronts_at(2).map(front => front.wave) == [0, 1]
}

test "a cell stays on the front while its pulse is on the way" {
  history = waves.run(steady(2, [one_way(0, 1, 3)], 1), [poke(0, 0)], 9)
  expect List.filled_by(5, time => front_cells(history, time)) == [[[0]], [[0]], [[0]], [[1]], []]
}

test "a run is finished once the last stimulus and pulse have arrived" {
  tissue = steady(2, [one_way(0, 1, 3)], 1)
  expect not waves.run(tissue, [poke(5, 0)], each(4, 5, 7)).is_finished()
  expect waves.run(tissue, [poke(5, 0)], 8).is_finished()
}

test "a run waits even for a stimulus that names no cells" {
  until = each(0, 8, 9)
  history = waves.run(steady(1, [], 5), [Stimulus { time: 9, cells: [] }], until)
  expect history.firings.is_empty() and history.is_finished() == (until == 9)
}

test "a finished run would gain nothing from more time" (setup: Setup) {
  history = setup.run()
  if history.is_finished() {
    expect Setup { ..setup, until: 40 }.run().firings == history.firings
  }
}

test "fronts match a search of every firing" (setup: Setup, seed: u64) {
  for history in random_runs(setup, seed) { expect_fronts_to_match(history) }
}

fn expect_fronts_to_match(history: History) {
  for time in 0..=history.until {
    var expected = List<(Size, Size)>(), found = List<(Size, Size)>()
    for id, firing in history.firings {
      is_sending = history.tissue.links.any(link => {
        model_sends(history.cuts, firing, link) and firing.time < time < arrival(history, id, link)
      })

      if firing.time == time or is_sending { expected.push((firing.wave, id)) }
    }

    for front in history.fronts_at(time) {
      for id in front.firings { found.push((front.wave, id)) }
      expect front.cells.all(cell => front.cells.count(other => other == cell) == 1)
      expect Set.of(front.cells) == Set.of(front.firings.map(id => history.firings[id].cell))
    }

    expect found == expected.sorted()
  }
}

test "recovering cells match a search of every firing" (setup: Setup) {
  history = setup.run()
  for time in 0..=setup.until {
    for cell in 0..history.tissue.cell_count {
      expect history.recovering_from(cell, time) == history.firings.find_where(firing => {
        firing.cell == cell and firing.time <= time < firing.recovered_at
      })
    }
  }
}
