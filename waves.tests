// What the speed of `circuits` rests on. The proofs only show that a twin is a true one.

import /tests/helpers { Setup, random_runs }

test "a loop's twin is the first that went the same way from the same cell" (
  setup: Setup,
  seed: u64,
) {
  for history in random_runs(setup, seed) {
    reentries = history.reentries()
    loops = reentries.map(reentry => history.cells_of(history.loop_of(reentry)))
    var names = LoopNames {}
    for at, cells in loops {
      expect names.find_twin(history.firings, reentries, at) == loops[..at].find(cells)
    }
  }
}
