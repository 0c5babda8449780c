import random
import waves { Death, Link, Stimulus, Tissue }
import ./helpers { Setup, deaths, one_way, poke, random_runs, recovery_table, steady, timeline }
import ./model { model_deaths }

test "a wave from the middle of a sheet dies only in the corners" {
  history = waves.run(steady(25, Link.sheet(5, 5, 1), 9), [poke(0, 12)], 99)
  expect history.deaths().map(death => death.cell).sorted() == [0, 4, 20, 24]
}

test "a flat wave dies all along the far edge" {
  history = waves.run(steady(6, Link.sheet(3, 2, 1), 9), [Stimulus { time: 0, cells: [0, 3] }], 99)
  expect deaths(history) == [(0, 2, 2, :dead_end), (0, 2, 5, :dead_end)]
}

test "a wave on a ring dies where its two arms meet" {
  expect deaths(waves.run(steady(6, Link.ring(6, 1), 9), [poke(0, 0)], 99))
    == [(0, 3, 3, :dead_end)]
}

test "two waves that collide both die" {
  history = waves.run(steady(5, Link.sheet(5, 1, 1), 9), [poke(0, 0), poke(0, 4)], 99)
  expect deaths(history) == [(1, 1, 3, :blocked(:collision)), (0, 2, 2, :blocked(:collision))]
  expect history.deaths().map(death => death.wave) == [1, 0]
}

test "a wave that meets both a wake and a front dies of the wake" {
  first = each(1, 2)
  tissue = steady(3, [one_way(0, first), one_way(0, 3 - first)], 9)
  history = waves.run(tissue, [poke(0, 1), poke(3, 0), poke(3, 2)], 99)
  expect deaths(history).has((1, 3, 0, :blocked(:wake)))
}

test "a branch that its own wave overtakes hasn't died" {
  links = [one_way(0, 1), one_way(1, 2, 4), one_way(0, 2, 3)]
  expect deaths(waves.run(steady(3, links, 9), [poke(0, 0)], 99)) == [(0, 3, 2, :dead_end)]
}

test "with delays of 0, a wave hasn't died where its pulse arrives just as the next cell fires" {
  links = [one_way(0, 1, 0), one_way(0, 2, 0), one_way(1, 3, 0), one_way(2, 3, 0), one_way(3, 4)]
  history = waves.run(steady(5, links, 5), [poke(0, 0)], 200)
  expect history.blocks().is_empty()
  expect history.deaths() == [Death { firing: 4, cell: 4, time: 1, wave: 0, ending: :dead_end }]
}

test "with delays of 0, a wave from a sheet's corner dies only in the far corner" {
  history = waves.run(steady(900, Link.sheet(30, 30, 0), 9), [poke(0, 0)], 200)
  expect history.blocks().is_empty() and deaths(history) == [(0, 0, 899, :dead_end)]
}

test "a pulse doesn't go on by reaching an earlier firing, or one that a stimulus caused" {
  pair = steady(2, Link.both_ways(0, 1, 0), 5)
  expect deaths(waves.run(pair, [poke(0, 0)], 200)) == [(0, 0, 1, :dead_end)]
  expect deaths(waves.run(pair, [Stimulus { time: 0, cells: [0, 1] }], 200))
    == [(0, 0, 0, :dead_end), (0, 0, 1, :dead_end)]
}

test "a pulse that arrives just as another wave fires its cell dies of the collision" {
  tissue = steady(3, [one_way(0, 2, 0), one_way(1, 2, 0)], 5)
  history = waves.run(tissue, [poke(0, 0), poke(0, 1)], 200)
  expect history.blocks().map(block => (block.wave, block.cell, block.obstacle))
    == [(1, 2, :collision)]
  expect deaths(history) == [(1, 0, 1, :blocked(:collision)), (0, 0, 2, :dead_end)]
  expect history.deaths().map(death => death.wave) == [1, 0]
}

test "a pulse that arrives a tick after a firing at its sender's own tick hasn't gone on" {
  links = [one_way(0, 1, 0), one_way(0, 2, 0), one_way(1, 2)]
  history = waves.run(steady(3, links, 5), [poke(0, 0)], 200)
  expect history.blocks().is_empty()
    and deaths(history) == [(0, 0, 1, :dead_end), (0, 0, 2, :dead_end)]
}

test "a pulse that arrives together with one that's ahead of it hasn't gone on" {
  // Cell 1 fires at ticks 0 and 5. Its first pulse along the slow link fires cell 2 at tick 5, just
  // as its second along the fast link gets there.
  links = [one_way(0, 1, 0), one_way(0, 1, 5), one_way(1, 2, 5), one_way(1, 2, 0)]
  recovery = recovery_table([(0, 9), (1, 5)])
  history = waves.run(Tissue(3, links, recovery), [poke(0, 0)], 200)
  expect timeline(history) == [(0, 0), (0, 1), (0, 2), (5, 1), (5, 2)]
  expect history.deaths().map(death => death.firing) == [2, 3, 4]
}

test "a wave isn't dead while a pulse is on its way" {
  tissue = steady(2, [one_way(0, 1, 5)], 9)
  stimuli = [poke(0, 1), poke(1, 0)]
  expect deaths(waves.run(tissue, stimuli, 5)) == [(0, 0, 1, :dead_end)]
  expect deaths(waves.run(tissue, stimuli, 6)) == [(0, 0, 1, :dead_end), (1, 1, 0, :blocked(:wake))]
}

test "a longer run takes back no death and no block" (setup: Setup) {
  short = setup.run()
  long = Setup { ..setup, until: 40 }.run()
  expect Set.of(long.deaths()).has_all(Set.of(short.deaths()))
  expect long.blocks().filter(block => block.time <= setup.until) == short.blocks()
}

test "in a finished run, every wave that started has died somewhere" (setup: Setup) {
  history = setup.run()
  if history.is_finished() {
    expect Set.of(history.deaths().map(death => death.wave))
      == Set.of(history.firings.map(firing => firing.wave))
  }
}

test "a death has the time of its firing, and not of the block that followed" {
  history = waves.run(steady(2, [one_way(0, 1, 4)], 9), [poke(2, 1), poke(5, 0)], 99)
  expect history.deaths() == [
    Death { firing: 0, cell: 1, time: 2, wave: 0, ending: :dead_end },
    Death { firing: 1, cell: 0, time: 5, wave: 1, ending: :blocked(:wake) },
  ]
}

test "a stimulus that fires no cell has a block, but no death" {
  history = waves.run(steady(1, [], 9), [poke(0, 0), poke(3, 0)], 99)
  expect history.blocks().map(block => block.wave) == [1]
  expect history.deaths().map(death => death.wave) == [0]
}

test "a branch that was overtaken still dies if another wave has since fired the cell" {
  // Wave 0 fires cell 2 at tick 2, and wave 1 fires it at 8. The pulse from cell 1 arrives at 9.
  links = [one_way(0, 1), one_way(1, 2, 8), one_way(0, 2, 2)]
  history = waves.run(steady(3, links, 3), [poke(0, 0), poke(8, 2)], 99)
  expect deaths(history)
    == [(0, 1, 1, :blocked(:collision)), (0, 2, 2, :dead_end), (1, 8, 2, :dead_end)]
}

test "deaths and their endings match a model of the notes" (setup: Setup, seed: u64) {
  for history in random_runs(setup, seed) { expect history.deaths() == model_deaths(history) }
}

test "on a sheet with gaps, a wave dies at the same cells whether its delays are 0 or 1" (
  seed: u64,
) {
  var rng = random.new(seed), links = List<Link>()
  (width, height) = (rng.between(1, 8), rng.between(1, 8))
  for link in Link.sheet(width, height, 1) {
    if rng.chance(0.85) { links.push(link) }
  }

  stimuli = [poke(0, rng.below(width * height))]
  slow = waves.run(steady(width * height, links, 99), stimuli, 200)
  at_once = waves.run(
    steady(width * height, links.map(link => Link { ..link, delay: 0 }), 99),
    stimuli,
    200,
  )
  expect at_once.deaths().map(death => death.cell) == slow.deaths().map(death => death.cell)
}
