import waves { Pulse }
import ./helpers { Setup, one_way, poke, random_runs, steady }
import ./model { arrival, model_rest, model_sends }

test "a rest runs from the end of the same cell's last recovery, and a first firing has none" {
  tissue = steady(2, [one_way(0, 1, 10)], 5)
  history = waves.run(tissue, [poke(0, 0), poke(15, 0), poke(20, 0)], 25)
  expect List.filled_by(5, id => history.rest_before(id)) == [none, none, 10, 0, 10]
}

test "rests and arrivals match a search of every firing" (setup: Setup, seed: u64) {
  for history in random_runs(setup, seed) {
    for id in 0..history.firings.size {
      expect history.rest_before(id) == model_rest(history.firings, id)
      for position, link in history.tissue.links {
        if not model_sends(history.cuts, history.firings[id], link) { continue }
        expect history.arrival_of(Pulse { sender: id, link: position })
          == arrival(history, id, link)
      }
    }
  }
}

test "a pulse has a time of arrival, even if that's after the run's end" {
  history = waves.run(steady(2, [one_way(0, 1, 3), one_way(0, 1, 50)], 5), [poke(4, 0)], 10)
  expect List.filled_by(2, link => history.arrival_of(Pulse { sender: 0, link })) == [7, 54]
}
