// What the speed of `circuits` rests on. The proofs only show that a twin is a true one.

import /tests/helpers { Setup, one_way_loop, poke, random_runs, steady }

test "a loop's twin is the first that went the same way from the same cell" (
  setup: Setup,
  seed: u64,
) {
  for history in random_runs(setup, seed) {
    reentries = history.reentries()
    loops = reentries.map(reentry => history.cells_of(history.loop_of(reentry)))
    var names = LoopNames {}
    for at, cells in loops {
      expect names.find_twin(history.firings, reentries, at) == loops[..at].find(cells)
    }
  }
}

test "the example in loop_names.stet has the ranks, stretches and cover that it shows" {
  expect [0, 1, 2, 3, 4, 5].sorted_by(cell => rank_of(cell)) == [2, 4, 5, 0, 3, 1]

  // Each firing's id is its tick, so cell 0's are 0, 6 and 12.
  firings = run(steady(6, one_way_loop([0, 1, 2, 3, 4, 5]), 2), [poke(0, 0)], 12).firings
  var names = LoopNames {}
  names.name_chain(firings, 12)
  stretches = names.stretches[6..12].filter_map(stretch => stretch)
  expect stretches.map(stretch => stretch.start) == [3, 0, 7, 7, 9, 9]

  cover = names.cover(firings, 0, 6)
  expect cover == [stretches[0].name, stretches[3].name, names.name_of(:step(0, 1))]
  expect names.cover(firings, 6, 12) == cover
}
