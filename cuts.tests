import ./recovery { RecoveryTable, Row }

fn index(links: [(Int, Int)], cuts: [(Int, Int, Int)]) -> List<Ticks?> {
  recovery = RecoveryTable([Row { rest: 0, recovery: 20 }])
  tissue = Tissue(3, links.map(((from, to)) => Link { from, to, delay: 5 }), recovery)
  index_cuts(cuts.map(((a, b, time)) => Cut { a, b, time }), tissue)
}

test "a cut covers every link between its cells, both ways, and no other" {
  cut = each((0, 1, 7), (1, 0, 7))
  expect index([(0, 1), (1, 2), (1, 0), (0, 1), (0, 0)], [cut]) == [7, none, 7, 7, none]
}

test "a cut that names one cell twice covers just its links to itself" {
  expect index([(1, 1), (0, 1), (1, 0), (1, 1), (0, 0)], [(1, 1, 0)]) == [0, none, none, 0, none]
}

test "of several cuts that cover a link, the earliest counts, in any order" {
  cuts: List<(Int, Int, Int)> = [(0, 1, 90), (1, 0, 15), (1, 2, 3), (0, 1, 40), (0, 1, 40)]
  expect index([(0, 1), (2, 1)], cuts) == [15, 3]
  expect index([(0, 1), (2, 1)], cuts.reversed()) == [15, 3]
}

test "having no cuts takes no memory" { expect index([(0, 1)], []).is_empty() }

// The cut in question comes after a good one, so that the answer has to pick it out.
fn refusal(a: Int, b: Int, time: Int) -> Text {
  _ = index([(0, 1), (0, 2), (2, 1)], [(0, 1, 2), (a, b, time)]) catch e { return "{e}" }
  "accepted"
}

test "a cut is refused, by name, if its time is out of range or it covers no link" {
  expect refusal(0, 1, -1)
    == "the cut between cells 0 and 1 at tick -1 isn't at a time from 0 to {max_ticks}"
  expect refusal(0, 1, max_ticks + 1)
    == "the cut between cells 0 and 1 at tick {max_ticks + 1} isn't at a time from 0 to {max_ticks}"
  expect refusal(0, 3, 5) == "the cut between cells 0 and 3 at tick 5 names a cell that isn't there"
  expect refusal(-1, 0, 5)
    == "the cut between cells -1 and 0 at tick 5 names a cell that isn't there"
  expect refusal(1, 1, 5)
    == "the cut between cells 1 and 1 at tick 5 names cells that no link joins"
  expect refusal(1, 0, max_ticks) == "accepted"
}
