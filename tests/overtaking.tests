// Runs in which a pulse arrives before one that left the same cell earlier.

import waves { Ending, History, Link, Obstacle, Pulse, Stimulus }
import ./helpers { one_way, poke, steady, tiring, varied_setup }
import ./model { model_blocks, model_deaths }

// Cell 0 fires at ticks 0, 5 and 32, and its pulses along link 0 arrive at 10, 45 and 42. Cell 2 is
// how one wave fires it three times.
fn run_race(links: [Link], is_one_wave: Bool) -> History {
  feeders = [one_way(2, 0, 0), one_way(2, 0, 5), one_way(2, 0, 32)]
  stimuli: List<Stimulus> = if is_one_wave {
    [poke(0, 2)]
  } else {
    [poke(0, 0), poke(5, 0), poke(32, 0)]
  }

  waves.run(tiring(3, links + feeders, 5, [(0, 400), (5, 100)]), stimuli, 200)
}

fn blocks_at_cell_1(history: History) -> List<(Int, Obstacle)> {
  history.blocks().filter(block => block.cell == 1).map(block => (Int(block.time), block.obstacle))
}

// How the wave died at cell 0's firing at tick 5, if it did.
fn ending_of_second(history: History) -> Ending? {
  history.deaths().first_where(death => death.cell == 0 and death.time == 5)?.ending
}

test "a pulse overtakes a tired one on the same link, and fires the cell in its own wave" {
  history = run_race([one_way(0, 1, 10)], is_one_wave: false)
  expect history.firings_by_cell[0].map(sender => history.arrival_of(Pulse { sender, link: 0 }))
    == [10, 45, 42]
  expect history.firings_by_cell[1].map(id => (history.firings[id].time, history.firings[id].wave))
    == [(10, 0), (42, 2)]
  expect history.blocks().map(block => block.wave) == [1]
}

test "a pulse that's overtaken on a one-way link dies in a wake, even within one wave" {
  history = run_race([one_way(0, 1, 10)], is_one_wave: each(true, false))
  expect blocks_at_cell_1(history) == [(45, :wake)]
  expect ending_of_second(history) == :blocked(:wake)
}

test "a pulse that's overtaken on a two-way link crosses the other's pulse back" {
  links = [one_way(0, 1, 10), one_way(1, 0, 500)]
  expect blocks_at_cell_1(run_race(links, is_one_wave: false)) == [(45, :collision)]

  one_wave = run_race(links, is_one_wave: true)
  expect blocks_at_cell_1(one_wave).is_empty() and ending_of_second(one_wave) == :dead_end
}

test "a pulse that's overtaken around a self-link runs into a wake" {
  // The pulses that leave at 6 and 32 come back at 46 and 42. The first one meets the second
  // stimulus's front.
  tissue = tiring(1, [one_way(0, 0, 10)], 6, [(0, 400), (5, 100)])
  history = waves.run(tissue, [poke(0, 0), poke(6, 0), poke(32, 0)], 46)
  expect history.blocks().map(block => (block.time, block.obstacle))
    == [(10, :collision), (46, :wake)]
}

test "a later pulse that takes a faster parallel link is a front, and not ahead" {
  tissue = steady(2, [one_way(0, 1, 12), one_way(0, 1, 1)], 5)
  expect blocks_at_cell_1(waves.run(tissue, [poke(0, 0), poke(9, 0)], 15)) == [(12, :collision)]
}

// A random run whose links are long and whose cells tire sharply, so that overtaking is common.
fn run_racing(seed: u64, has_cuts: Bool) -> History {
  base = varied_setup(seed).run_with_cuts(seed)
  links = base.tissue.links.map(link => Link { ..link, delay: 2 * link.delay })
  tissue = tiring(6, links, 3, [(0, 500), (3, 100)])
  if has_cuts {
    waves.run_with_cuts(tissue, base.stimuli, base.cuts, 50)
  } else {
    waves.run(tissue, base.stimuli, 50)
  }
}

test "where pulses often overtake, blocks and deaths match a model of the notes" (seed: u64) {
  for history in [run_racing(seed, has_cuts: false), run_racing(seed, has_cuts: true)] {
    expect history.blocks() == model_blocks(history)
    expect history.deaths() == model_deaths(history)
  }
}
