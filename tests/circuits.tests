import random
import waves { Circuit, History, Link, RecoveryTable, Region, Row, Tissue }
import ./helpers { Setup, one_way, one_way_loop, poke, random_runs, recovery_table, steady }
import ./tissues { closed_strip }

fn circuit_cells(history: History) -> List<List<Size>> {
  history.circuits().map(circuit => circuit.cells)
}

test "every turn around one loop is the same circuit, wherever it began" {
  history = waves.run(steady(4, one_way_loop([3, 2, 0, 1]), 4), [poke(0, each(0..4))], 40)
  expect circuit_cells(history) == [[0, 1, 3, 2]]
  expect history.circuits()[0].reentries.size == 37
}

test "separate loops are separate circuits, in the order that they closed" {
  links = one_way_loop([0, 1, 2, 3]) + one_way_loop([4, 5, 6])
  history = waves.run(steady(7, links, 3), [poke(0, 0), poke(0, 4)], 40)
  expect circuit_cells(history) == [[4, 5, 6], [0, 1, 2, 3]]
}

test "a circuit that closed first comes first, even if it has fewer reentries" {
  links = one_way_loop([0, 1]) + [one_way(2, 2, 5)]
  history = waves.run(steady(3, links, 2), [poke(0, 2), poke(4, 0)], 20)
  expect circuit_cells(history) == [[2], [0, 1]]
  expect history.circuits().map(circuit => circuit.reentries.size) == [4, 15]
}

test "a loop is one circuit, whichever of two parallel links it uses" {
  links = one_way_loop([0, 1, 2]) + [one_way(2, 0, 2)]
  history = waves.run(steady(3, links, 1), [poke(0, 0)], 4)
  expect history.reentries().map(reentry => reentry.period).sorted() == [3, 3, 4]
  expect circuit_cells(history) == [[0, 1, 2]]
}

test "two cells echo if they recover within their link's round trip" {
  links = Link.both_ways(0, 1, 1)
  expect circuit_cells(waves.run(steady(2, links, 2), [poke(0, 0)], 9)) == [[0, 1]]
  expect circuit_cells(waves.run(steady(2, links, 3), [poke(0, 0)], 9)).is_empty()
}

test "a stimulus that's blocked on one side starts a wave around a ring" {
  // Cells 1 to 6 get a rest between the first two waves, so they recover later than the others.
  recovery = RecoveryTable([Row { rest: 0, recovery: 3 }, Row { rest: 1, recovery: 9 }])
  ring = Tissue(12, Link.ring(12, 1), recovery)
  stimuli = [poke(0, 1), poke(10, 0), poke(18, 7)]
  history = waves.run(ring, stimuli, 200)
  expect history.blocks().any(block => block.cell == 6 and block.obstacle == :wake)
  expect circuit_cells(history) == [[0, 1, 2, 3, 4, 5, 6, 7, 8, 9, 10, 11]]
  expect waves.run(ring, stimuli[..2], 200).circuits().is_empty()
}

test "a loop that keeps turning has just one reentry if smaller loops then turn inside it" {
  links = List.filled_by(4, cell => one_way(cell, (cell + 1) % 4, 10))
    + [one_way(0, 0, 5), one_way(2, 2, 5)]
  regions = [
    Region { cells: [1], recovery: recovery_table([(0, 50), (100, 45)]) },
    Region { cells: [3], recovery: recovery_table([(0, 50)]) },
  ]

  tissue = Tissue.varied(4, links, recovery_table([(0, 20), (1, 5)]), regions: regions)
  history = waves.run(tissue, [poke(0, 0)], 5000)
  expect history.firings.size == 602 and history.firings_by_cell[3].size == 100
  expect circuit_cells(history) == [[0], [2], [0, 1, 2, 3]]

  circuits = history.circuits()
  expect circuits.map(circuit => circuit.reentries.size) == [101, 100, 1]
  expect circuits[2].reentries[0].time == 40
}

test "each reentry is in one circuit, whose cells are those of its loop" (setup: Setup) {
  history = setup.run()
  circuits = history.circuits()
  expect circuits.flat_map(circuit => circuit.reentries).sorted_by(reentry => reentry.later)
    == history.reentries()

  expect Set.of(circuit_cells(history)).size == circuits.size
  for circuit in circuits {
    expect circuit.cells.first() == circuit.cells.min()
    for reentry in circuit.reentries {
      start = circuit.cells.find(reentry.cell) else panic("the circuit lacks the reentry's cell")
      expect history.cells_of(history.loop_of(reentry))
        == circuit.cells[start..] + circuit.cells[..start + 1]
    }
  }
}

// Gathers the reentries by walking around every one's loop.
fn walk_circuits(history: History) -> List<Circuit> {
  var circuits = List<Circuit>()
  for reentry in history.reentries() {
    walked = history.cells_of(history.loop_of(reentry)[1..])
    lowest = walked.find_min_by(cell => cell) else panic("a loop has a cell")
    cells = walked[lowest..] + walked[..lowest]
    match circuits.find_where(circuit => circuit.cells == cells) {
      some(at) => circuits[at].reentries.push(reentry)
      none => circuits.push(Circuit { cells, reentries: [reentry] })
    }
  }

  circuits
}

test "circuits match a walk around every reentry's loop" (setup: Setup, seed: u64) {
  for history in random_runs(setup, seed) { expect history.circuits() == walk_circuits(history) }
}

test "circuits match that walk where a long loop keeps changing, so that loops are named" {
  var rng = random.new(each(0..4))
  slow = Region {
    cells: List.filled_by(199, i => (i + 1) * 8 + rng.below(2)),
    recovery: recovery_table([(0, 1400)]),
  }

  history = waves.run(closed_strip(800, [slow]), [poke(0, 0)], 6000)
  circuits = history.circuits()
  expect circuits.size > 100 and circuits == walk_circuits(history)
}
