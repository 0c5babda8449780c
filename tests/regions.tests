import waves { History, Region, Tissue }
import ./helpers { one_way, poke, recovery_table, timeline }

fn recovering_in(cells: List<Int>, recovery: Int) -> Region {
  Region { cells, recovery: recovery_table([(0, recovery)]) }
}

fn recoveries(history: History) -> List<Int> {
  history.firings.map(firing => firing.recovered_at - firing.time)
}

test "a region that recovers later stops a wave that the other cells would pass on" {
  links = [one_way(0, 1), one_way(1, 2)]
  tissue = Tissue.varied(3, links, recovery_table([(0, 5)]), regions: [recovering_in([1], 20)])
  history = waves.run(tissue, [poke(0, 0), poke(10, 0), poke(20, 0)], 200)
  expect timeline(history) == [(0, 0), (1, 1), (2, 2), (10, 0), (20, 0), (21, 1), (22, 2)]
  expect history.blocks().map(block => (block.time, block.cell, block.obstacle)) == [(11, 1, :wake)]
  expect history.deaths().filter(death => death.wave == 1).map(death => (death.cell, death.ending))
    == [(0, :blocked(:wake))]
}

test "a region may be empty, name a cell twice or have no table" {
  regions = [recovering_in([], 7), recovering_in([1, 1], 8), Region { cells: [2] }]
  tissue = Tissue.varied(3, [], recovery_table([(0, 5)]), regions: regions)
  expect recoveries(waves.run(tissue, [poke(0, 0), poke(0, 1), poke(0, 2)], 200)) == [5, 8, 5]
}

test "a varied tissue that has nothing to vary is a plain one" {
  recovery = recovery_table([(0, 5)])
  expect Tissue.varied(2, [one_way(0, 1)], recovery) == Tissue(2, [one_way(0, 1)], recovery)
  expect Tissue.varied(1, [one_way(0, 1)], recovery) fails waves.TissueProblem.unknown_cell(_)
}

fn refusal(regions: [List<Int>]) -> Text {
  _ = Tissue.varied(2, [], recovery_table([(0, 5)]), regions: regions.map(cells => {
    recovering_in(cells, 9)
  })) catch e {
    return "{e}"
  }

  "accepted"
}

test "a region's cells have to be there, and in no other region" {
  expect refusal([[2]]) == "region 0 names cell 2, which isn't there"
  expect refusal([[0], [1, -1]]) == "region 1 names cell -1, which isn't there"
  expect refusal([[1], [0], [1]]) == "cell 1 is in two regions, 0 and 2"
  expect refusal([[1, 1]]) == "accepted"
}
