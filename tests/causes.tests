import waves { Link }
import ./helpers { Setup, one_way, poke, steady }

test "a chain follows the fastest path, and not the shortest" {
  links = [one_way(0, 3, 9), one_way(0, 1), one_way(1, 2), one_way(2, 3)]
  history = waves.run(steady(4, links, 20), [poke(0, 0)], 30)
  expect history.cells_of(history.chain_to(3)) == [0, 1, 2, 3]
  expect history.chain_to(0) == [0]
}

test "each chain leads to its own wave's stimulus" {
  history = waves.run(steady(4, Link.sheet(4, 1, 1), 20), [poke(0, 0), poke(0, 3)], 30)
  expect history.cells_of(history.chain_to(2)) == [0, 1]
  expect history.cells_of(history.chain_to(3)) == [3, 2]
}

test "every firing traces back to a stimulus that was supplied" (setup: Setup) {
  history = setup.run()
  for id, firing in history.firings {
    chain = history.chain_to(id)
    first = history.firings[chain[0]]
    (time, cells) = setup.stimuli[firing.wave]
    expect first.time == time and cells.any(cell => cell == first.cell)
    expect chain.last() == id
  }
}
