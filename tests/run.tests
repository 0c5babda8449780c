import tasks
import waves { History, Link, Pulse, RecoveryTable, Row, Stimulus, Tissue }
import ./helpers { Setup, busy_setup, one_way, poke, random_runs, steady, timeline }
import ./model { model_firings }

test "a pulse travels down a line, and doesn't come back" {
  history = waves.run(steady(3, Link.sheet(3, 1, 2), 10), [poke(5, 0)], 100)
  expect timeline(history) == [(5, 0), (7, 1), (9, 2)]
  expect history.firings[0].cause == :stimulus(0)
  expect history.firings[2].cause == :pulse(Pulse { sender: 1, link: 2 })
}

test "a cell can fire again at the tick that it recovers, and no sooner" {
  history = waves.run(steady(1, [], 10), [poke(10, 0), poke(9, 0), poke(0, 0)], 100)
  expect timeline(history) == [(0, 0), (10, 0)]
  expect history.firings.map(firing => firing.wave) == [2, 0]
}

test "a steep table makes steady pacing alternate between long and short recoveries" {
  recovery = RecoveryTable([Row { rest: 2, recovery: 4 }, Row { rest: 6, recovery: 8 }])
  history = waves.run(Tissue(1, [], recovery), List.filled_by(4, i => poke(10 * i, 0)), 100)
  expect history.firings.map(firing => firing.recovered_at - firing.time) == [8, 4, 8, 4]
}

test "in a tie, a stimulus beats a pulse, and an earlier sender beats a later one" {
  tissue = steady(3, [one_way(1, 2, 2), one_way(0, 2, 3)], 10)
  expect waves.run(tissue, [poke(1, 1), poke(0, 0)], 9).firings[2].wave == 1
  expect waves.run(tissue, [poke(1, 1), poke(0, 0), poke(3, 2)], 9).firings[2].wave == 2
}

test "a loop with no delay fires each cell once" {
  expect timeline(waves.run(steady(3, Link.ring(3, 0), 1), [poke(4, 0)], 9)).size == 3
}

test "a run includes its last tick, and nothing after it" {
  history = waves.run(steady(1, [one_way(0, 0, 3)], 1), [poke(0, 0), poke(7, 0)], 6)
  expect timeline(history) == [(0, 0), (3, 0), (6, 0)]
}

test "the latest times and the longest delays don't overflow" {
  end = waves.max_ticks
  history = waves.run(steady(2, Link.both_ways(0, 1, end), end), [poke(0, 0), poke(end, 0)], end)
  expect timeline(history) == [(0, 0), (end, 0), (end, 1)]
}

test "a run fails if it needs more firings than its limit" {
  tissue = steady(1, [one_way(0, 0, 3)], 1)
  expect waves.run(tissue, [poke(0, 0)], 6, max_firings: 3).firings.size == 3
  expect waves.run(tissue, [poke(0, 0)], waves.max_ticks, max_firings: 3) fails :too_many_firings(3)
}

test "a limit that's just enough changes nothing, and blocked pulses don't use it up" (seed: u64) {
  history = busy_setup(seed).run()
  History { tissue, stimuli, until, firings, .. } = history
  expect waves.run(tissue, stimuli, until, max_firings: firings.size).firings == firings
  if Size.of(firings.size - 1) is some(limit) {
    expect waves.run(tissue, stimuli, until, max_firings: limit) fails :too_many_firings(_)
  }
}

test "a limit on firings also limits memory, however many pulses are on their way" {
  // Cell 0 fires at every tick, and each time sends 2,000 pulses that are slow to arrive.
  links = [one_way(0, 0)] + List.filled_by(2000, i => one_way(0, i + 1, 5000))
  tissue = steady(2001, links, 1)
  limits = tasks.Limits { memory: 16 << 20 }
  expect tasks.isolated(limits: limits, () => {
    waves.run(tissue, [poke(0, 0)], 10_000, max_firings: 2000).firings.size
  }) fails waves.RunProblem.too_many_firings(2000)
}

test "times have to be in range, and stimuli have to name cells that exist" {
  tissue = steady(2, [], 1)
  time = each(-1, waves.max_ticks + 1)
  expect waves.run(tissue, [], time) fails :bad_time(_)
  expect waves.run(tissue, [poke(time, 0)], 5) fails :bad_time(_)
  expect waves.run(tissue, [poke(0, 0), poke(9, each(-1, 2))], 5) fails :unknown_cell(_)
}

fn refusal(stimuli: [Stimulus], until: Int) -> Text {
  _ = waves.run(steady(2, [], 1), stimuli, until, max_firings: 1) catch e { return "{e}" }
  "accepted"
}

test "a refusal says what was wrong" {
  expect refusal([], -3) == "the time -3 isn't from 0 to 1000000000000000000"
  expect refusal([poke(-4, 0)], 5) == "the time -4 isn't from 0 to 1000000000000000000"
  expect refusal([poke(0, 0), Stimulus { time: 9, cells: [0, 7] }], 5)
    == "stimulus 1 names cell 7, which isn't there"
  expect refusal([poke(0, 0), poke(0, 1)], 5) == "the run needs more than max_firings, which is 1"
}

test "a run matches a model that steps through every tick" (setup: Setup, seed: u64) {
  for history in random_runs(setup, seed) {
    expect history.firings
      == model_firings(history.tissue, history.stimuli, history.cuts, history.until)
  }
}
