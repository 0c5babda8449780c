// Runs in which links are cut partway through.

import waves { Cut, CutProblem, History, Link, Pulse, Region, RunProblem, Tissue, max_ticks }
import ./helpers {
  Setup, blocks, cut, deaths, one_way, poke, random_runs, recovery_table, steady, timeline, tiring,
}
import ./model { arrival, model_cut_time, model_sends }

fn run_loop(cut_time: Int) -> History {
  links = [one_way(0, 1, 10), one_way(1, 2, 10), one_way(2, 0, 10)]
  waves.run_with_cuts(steady(3, links, 5), [poke(0, 0)], [cut(1, 2, cut_time)], 200)
}

test "a cut stops a circuit, and the wave dies there at a dead end" {
  history = run_loop(55)
  expect timeline(history) == List.filled_by(8, i => (10 * i, i % 3))
  expect deaths(history) == [(0, 70, 1, :dead_end)] and history.blocks().is_empty()
  expect history.circuits().map(circuit => "{circuit.cells} {circuit.reentries.size} times")
    == ["[0, 1, 2] 5 times"]
  expect history.fronts_at(70).map(front => front.cells) == [[1]]
  expect history.fronts_at(71).is_empty() and history.is_finished()
}

test "a pulse that set out before the cut still arrives" {
  // Firing 4 is cell 1's, at tick 40.
  history = run_loop(each(41, 45, 50))
  expect history.firings == run_loop(55).firings
  expect history.arrival_of(Pulse { sender: 4, link: 1 }) == 50
  expect history.fronts_at(49).map(front => front.cells) == [[1]]
  expect timeline(run_loop(40)).last() == (40, 1)
}

fn run_pair(cut_time: Int, until: Int) -> History {
  tissue = steady(2, [one_way(0, 1, 3)], 5)
  waves.run_with_cuts(tissue, [poke(0, 0), poke(10, 0)], [cut(0, 1, cut_time)], until)
}

test "a cell that fires at the tick of the cut sends nothing, and the run needn't wait for it" {
  history = run_pair(10, until: each(200, 10))
  expect timeline(history) == [(0, 0), (3, 1), (10, 0)]
  expect deaths(history) == [(0, 3, 1, :dead_end), (1, 10, 0, :dead_end)]
  expect history.blocks().is_empty() and history.is_finished()
}

test "a cut after the run's end has its time, and doesn't leave the run unfinished" {
  history = run_pair(500, until: 200)
  expect timeline(history) == [(0, 0), (3, 1), (10, 0), (13, 1)]
  expect history.is_finished() and history.cut_time(0) == 500
}

test "the earliest cut takes out every link between two cells, and their collisions" {
  tissue = steady(2, [one_way(0, 1, 3), one_way(0, 1, 4), one_way(1, 0, 3)], 10)
  stimuli = [poke(0, 0), poke(20, 0), poke(21, 1)]
  history = waves.run_with_cuts(tissue, stimuli, [cut(0, 1, 90), cut(1, 0, 15)], 200)
  expect List.filled_by(3, link => history.cut_time(link)) == [15, 15, 15]
  expect history.firings.size == 4 and history.blocks().is_empty()
  expect deaths(history) == [(0, 3, 1, :dead_end), (1, 20, 0, :dead_end), (2, 21, 1, :dead_end)]

  uncut = waves.run(tissue, stimuli, 200)
  expect uncut.blocks().map(block => block.obstacle) == [:collision, :collision, :collision]
  expect uncut.cut_time(each(0, 1, 2)) is none
}

fn run_detour(cuts: [Cut]) -> History {
  tissue = steady(3, [one_way(0, 1, 2), one_way(0, 2, 5), one_way(2, 1, 5)], 20)
  waves.run_with_cuts(tissue, [poke(0, 0), poke(30, 0)], cuts, 200)
}

test "a cell still sends along its other links, so a wave can go around a cut" {
  history = run_detour([cut(0, 1, 25)])
  expect history.firings_by_cell[1].map(id => history.firings[id].time) == [2, 40]
  expect history.cells_of(history.chain_to(history.firings_by_cell[1][1])) == [0, 2, 1]
  expect blocks(history) == [(0, 10, 1, :wake)]
  expect history.cut_time(1) is none
}

test "a cut needs a time that's in range, and cells that a link joins either way" {
  expect run_detour([cut(0, 1, -1)]) fails CutProblem.bad_time(_)
  expect run_detour([cut(0, 1, max_ticks + 1)]) fails CutProblem.bad_time(_)
  expect run_detour([cut(0, 3, 5)]) fails CutProblem.unknown_cell(_)
  expect run_detour([cut(1, 1, 5)]) fails CutProblem.no_link(_)
  expect run_detour([cut(1, 0, max_ticks)]).cut_time(0) == max_ticks
}

test "a run with cuts keeps to its limit on firings" {
  (tissue, cuts) = (steady(1, [one_way(0, 0, 3)], 1), [cut(0, 0, 6)])
  expect waves.run_with_cuts(tissue, [poke(0, 0)], cuts, 99, max_firings: 3).firings.size == 3
  expect waves.run_with_cuts(
    tissue,
    [poke(0, 0)],
    cuts,
    99,
    max_firings: 2,
  ) fails RunProblem.too_many_firings(2)
}

test "a pulse can't cross one that a cut kept from being sent" {
  // Cell 0's pulses reach cell 1 at 20 and 25, and the first finds it rested.
  regions = [Region { cells: [1], recovery: recovery_table([(0, 9)]) }]
  recovery = recovery_table([(0, 5)])
  tissue = Tissue.varied(2, Link.both_ways(0, 1, 20), recovery, regions: regions)
  stimuli = [poke(0, 0), poke(5, 0)]
  expect blocks(waves.run_with_cuts(tissue, stimuli, [cut(0, 1, 21)], 25))
    == [(1, 25, 1, :collision)]
  expect blocks(waves.run_with_cuts(tissue, stimuli, [cut(0, 1, 20)], 25)) == [(1, 25, 1, :wake)]
}

// Cell 0 fires at ticks 0 and 5. Its first pulse to cell 1 fires it, and its second comes too soon.
fn run_double_beat(links_back: [Link]) -> History {
  links = [one_way(0, 1, 20), one_way(0, 0, 5)] + links_back
  regions = [Region { cells: [1], recovery: recovery_table([(0, 9)]) }]
  tissue = Tissue.varied(2, links, recovery_table([(0, 5)]), regions: regions)
  waves.run_with_cuts(tissue, [poke(0, 0)], [cut(0, 0, 5)], 25)
}

test "with no link back, a pulse dies in the wake of the one ahead of it" {
  history = run_double_beat(links_back: [])
  expect timeline(history) == [(0, 0), (5, 0), (20, 1)]
  expect blocks(history) == [(0, 25, 1, :wake)]
  expect deaths(history) == [(0, 5, 0, :blocked(:wake)), (0, 20, 1, :dead_end)]
  expect history.is_finished()
}

test "with a link back, that pulse crosses one of its own wave, and isn't blocked" {
  history = run_double_beat(links_back: [one_way(1, 0, 20)])
  expect timeline(history) == [(0, 0), (5, 0), (20, 1)]
  expect history.blocks().is_empty() and deaths(history) == [(0, 5, 0, :dead_end)]
  expect not history.is_finished()
}

test "with delays of 0, a cut leaves a dead end where a pulse had gone on in a tie" {
  links = [one_way(0, 1, 0), one_way(0, 2, 0), one_way(1, 3, 0), one_way(2, 3, 0), one_way(3, 4)]
  tissue = tiring(5, links, 5, [(0, 300), (9, 100)])
  history = waves.run_with_cuts(tissue, [poke(0, 0), poke(10, 0)], [cut(3, 2, 10)], 200)
  expect history.firings.size == 10 and history.blocks().is_empty()
  expect deaths(history) == [(0, 1, 4, :dead_end), (1, 10, 2, :dead_end), (1, 12, 4, :dead_end)]
}

test "a run is refused for a cut's time, then a cut's link, then its end, and then a stimulus" {
  (tissue, stimuli) = (steady(2, [one_way(0, 1)], 5), [poke(0, 7)])
  (unlinked, early) = (cut(0, 0, 5), cut(0, 1, -2))
  expect waves.run_with_cuts(tissue, stimuli, [unlinked, early], -1) fails CutProblem.bad_time(
    early
  )
  expect waves.run_with_cuts(tissue, stimuli, [unlinked], -1) fails CutProblem.no_link(unlinked)
  expect waves.run_with_cuts(tissue, stimuli, [], -1) fails RunProblem.bad_time(-1)
  expect waves.run_with_cuts(tissue, stimuli, [], 9) fails RunProblem.unknown_cell(
    waves.UnknownCell { wave: 0, cell: 7 }
  )
}

test "cut times, and whether a run is finished, match a search" (setup: Setup, seed: u64) {
  for history in random_runs(setup, seed) {
    History { tissue, stimuli, cuts, until, firings, .. } = history
    var is_finished = stimuli.all(stimulus => stimulus.time <= until)
    for position, link in tissue.links {
      expect history.cut_time(position) == model_cut_time(cuts, link)
      for id, firing in firings {
        if model_sends(cuts, firing, link) and arrival(history, id, link) > until {
          is_finished = false
        }
      }
    }

    expect history.is_finished() == is_finished
  }
}

test "before the first cut, a run has the firings of one with no cuts" (setup: Setup, seed: u64) {
  for history in random_runs(setup, seed) {
    first = history.cuts.map(cut => cut.time).min() else continue
    uncut = waves.run(history.tissue, history.stimuli, history.until)
    expect history.firings.filter(firing => firing.time < first)
      == uncut.firings.filter(firing => firing.time < first)
    expect waves.run_with_cuts(history.tissue, history.stimuli, [], history.until) == uncut
  }
}

test "cutting at tick 0 is like leaving the links out" (setup: Setup, seed: u64) {
  history = setup.run_with_cuts(seed)
  History { tissue, stimuli, cuts, until, .. } = history
  cut_early = waves.run_with_cuts(tissue, stimuli, cuts.map(cut => Cut { ..cut, time: 0 }), until)
  links = setup.links.filter(((from, to, _)) => model_cut_time(cuts, one_way(from, to)) is none)
  left_out = Setup { ..setup, links }.run()
  expect timeline(cut_early) == timeline(left_out)
  expect blocks(cut_early) == blocks(left_out) and cut_early.deaths() == left_out.deaths()
}
