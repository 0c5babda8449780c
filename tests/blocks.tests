import waves { Block, Cause, History, Link, Obstacle, Pulse, RecoveryTable, Row, Stimulus, Tissue }
import ./helpers { Cell, Setup, blocks, busy_setup, one_way, poke, random_runs, steady }
import ./model { arrival, model_blocks }

test "nothing blocks a wave that crosses a rested sheet" {
  cells: List<Int> = if each(true, false) { [5] } else { [0, 4, 8, 8] }
  history = waves.run(steady(12, Link.sheet(4, 3, 2), 9), [Stimulus { time: 0, cells }], 99)
  expect history.firings.size == 12 and history.blocks().is_empty()
}

test "a pulse that goes backward isn't a block, even along a faster link" {
  history = waves.run(steady(2, [one_way(0, 1, 5), one_way(1, 0, 1)], 9), [poke(0, 0)], 99)
  expect history.blocks().is_empty()
}

test "two waves that cross on a link block each other" {
  history = waves.run(steady(4, Link.sheet(4, 1, 2), 9), [poke(0, 0), poke(1, 3)], 99)
  expect blocks(history) == [(0, 4, 2, :collision), (1, 5, 1, :collision)]
}

test "a pulse that comes too soon runs into the earlier wave's wake" {
  history = waves.run(steady(2, [one_way(0, 1)], 9), [poke(0, 1), poke(3, 0)], 99)
  cause: Cause = :pulse(Pulse { sender: 1, link: 0 })
  expect history.blocks()
    == [Block { cell: 1, time: 4, cause, wave: 1, blocker: 0, obstacle: :wake }]
}

test "on a loop that's too short, a wave runs into its own wake" {
  ring = [one_way(0, 1), one_way(1, 2), one_way(2, 0)]
  expect blocks(waves.run(steady(3, ring, 4), [poke(0, 0)], 99)) == [(0, 3, 0, :wake)]
  expect blocks(waves.run(steady(1, [one_way(0, 0)], 4), [poke(0, 0)], 99)) == [(0, 1, 0, :wake)]
}

test "a stimulus is blocked at a cell that's firing or recovering" {
  history = waves.run(steady(1, [], 9), [poke(5, 0), poke(0, 0), poke(0, 0), poke(7, 0)], 6)
  expect blocks(history) == [(2, 0, 0, :collision), (0, 5, 0, :wake)]
  expect history.blocks().map(block => block.cause) == [:stimulus(2), :stimulus(0)]
}

test "a block is at a recovering cell, and its cause didn't fire that cell" (setup: Setup) {
  history = setup.run()
  expect history.blocks().map(block => block.time).is_sorted()
  for block in history.blocks() {
    blocker = history.firings[block.blocker]
    expect blocker.cell == block.cell and blocker.time <= block.time < blocker.recovered_at
    expect not history.firings.any(
      firing => firing.cell == block.cell and firing.cause == block.cause
    )
  }
}

test "every pulse that another wave stops is a block" (setup: Setup) {
  history = setup.run()
  causes = history.blocks().map(block => block.cause)
  for sender, firing in history.firings {
    for link, (from, to, delay) in setup.links {
      if from != firing.cell { continue }
      time = arrival(history, sender, one_way(from, to, delay))
      if time > setup.until { continue }
      is_stopped = history.firings.any(other => {
        other.wave != firing.wave and other.cell == to and other.time <= time < other.recovered_at
      })

      if is_stopped { expect causes.has(:pulse(Pulse { sender, link })) }
    }
  }
}

test "a wave is still a front while the slowest of its parallel pulses is on its way" {
  // Cell 0 fires at tick 10, and its pulses arrive at 11 and 18. Cell 1 fires between those.
  recovery = RecoveryTable([Row { rest: 0, recovery: 3 }, Row { rest: 1, recovery: 9 }])
  tissue = Tissue(2, [one_way(0, 1, 1), one_way(0, 1, 8), one_way(1, 0)], recovery)
  stimuli: List<Stimulus> = [Stimulus { time: 0, cells: [0, 1] }, poke(9, 1), poke(12, 1)]
  expect blocks(waves.run(tissue, stimuli, 13)) == [(2, 13, 0, :collision)]
}

test "a pulse that's blocked in a collision keeps its own wave's number" {
  history = waves.run(steady(2, Link.both_ways(0, 1, 2), 9), [poke(0, 0), poke(1, 1)], 99)
  expect blocks(history) == [(0, 2, 1, :collision), (1, 3, 0, :collision)]
  expect history.blocks().map(block => (block.wave, block.blocker)) == [(0, 1), (1, 0)]
}

test "a wave runs into its own wake along a link of any delay" {
  delay = each(0, 2, 7)
  ring = [one_way(0, 1), one_way(1, 2), one_way(2, 0, delay)]
  expect blocks(waves.run(steady(3, ring, 20), [poke(0, 0)], 99)) == [(0, 2 + delay, 0, :wake)]
  expect blocks(waves.run(steady(1, [one_way(0, 0, delay)], 20), [poke(0, 0)], 99))
    == [(0, delay, 0, :wake)]
}

test "a stimulus that names a cell twice is blocked there once" {
  stimuli: List<Stimulus> = [
    Stimulus { time: 0, cells: [0, 1] },
    Stimulus { time: 3, cells: [1, 0, 1] },
  ]

  expect blocks(waves.run(steady(2, [], 9), stimuli, 99)) == [(1, 3, 1, :wake), (1, 3, 0, :wake)]
}

// Cell 0 fires at ticks 0, 9 and 12, and passes each on to cell 1. That has had some rest by the
// time the second arrives, so it's slow to recover, and stops the third.
fn run_train(delay: Int, is_one_wave: Bool) -> History {
  recovery = RecoveryTable([Row { rest: 0, recovery: 3 }, Row { rest: 1, recovery: 9 }])
  links = [one_way(0, 1, delay), one_way(2, 0, 0), one_way(2, 0, 9), one_way(2, 0, 12)]
  train: List<Stimulus> = if is_one_wave {
    [poke(0, 2)]
  } else {
    [poke(0, 0), poke(9, 0), poke(12, 0)]
  }

  waves.run(Tissue(3, links, recovery), train + [poke(delay - 1, 1)], 99)
}

test "a pulse that follows another down a slow link dies in its wake" {
  delay = each(1, 3, 4, 10)
  (is_one_wave, wave) = each((true, 0), (false, 2))
  history = run_train(delay, is_one_wave)
  expect blocks(history).last() == (wave, 12 + delay, 1, :wake)
  expect history.deaths().any(death => {
    death.cell == 0 and death.time == 12 and death.ending == :blocked(:wake)
  })
}

test "a pulse that follows another around a self-link runs into its wake" {
  recovery = RecoveryTable([Row { rest: 0, recovery: 3 }, Row { rest: 1, recovery: 9 }])
  tissue = Tissue(1, [one_way(0, 0, 30)], recovery)
  history = waves.run(tissue, [poke(0, 0), poke(9, 0), poke(12, 0), poke(29, 0)], 42)
  expect blocks(history) == [(0, 30, 0, :collision), (2, 42, 0, :wake)]
}

type LongDelay = Int where 2 <= it <= 30

// Adds a cell that only `from` leads to, and stimulates it once. Returns the pulses that were
// blocked there and the deaths at `from`, with times that leave out the delay between the two.
fn side_branch(base: History, from: Cell, delay: Int) -> (List<(Int, Int, Obstacle?)>, List<Int>) {
  side = base.tissue.cell_count
  tissue = Tissue(side + 1, base.tissue.links + [one_way(from, side, delay)], base.tissue.recovery)
  history = waves.run(tissue, base.stimuli + [poke(delay, side)], 60 + delay)
  stopped = history.blocks().filter(block => block.cell == side).map(block => {
    // A stimulus has no direction, so whether it's met head on does depend on the delay.
    is_behind_pulse = history.firings[block.blocker].sender() is not none
    obstacle: Obstacle? = if is_behind_pulse { block.obstacle } else { none }
    (block.time - delay, Int(block.wave), obstacle)
  })

  deaths = history.deaths().filter(death => death.cell == from and death.time < 50)
  (stopped, deaths.map(death => Int(death.time)))
}

test "a link's delay changes when pulses are stopped beyond it, and not whether" (
  seed: u64,
  from: Cell,
  delay: LongDelay,
) {
  base = busy_setup(seed).run()
  expect side_branch(base, from, delay) == side_branch(base, from, 1)
}

test "blocks match a model of the notes" (setup: Setup, seed: u64) {
  for history in random_runs(setup, seed) { expect history.blocks() == model_blocks(history) }
}
