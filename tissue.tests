import ./recovery { Row }

fn tissue_of(cell_count: Int, links: [Link]) -> Tissue {
  Tissue(cell_count, links, RecoveryTable([Row { rest: 0, recovery: 5 }]))
}

fn neighbors(tissue: Tissue) -> List<List<Int>> {
  tissue.links_from.map(ids => ids.map(id => tissue.links[id].to).sorted())
}

test "a link goes one way" {
  expect neighbors(tissue_of(3, [Link { from: 2, to: 0, delay: 0 }])) == [[], [], [0]]
}

test "a ring joins its last cell to its first" {
  expect neighbors(tissue_of(4, Link.ring(4, 1))) == [[1, 3], [0, 2], [1, 3], [0, 2]]
}

test "a sheet doesn't wrap around at its edges" {
  expect neighbors(tissue_of(6, Link.sheet(3, 2, 1)))
    == [[1, 3], [0, 2, 4], [1, 5], [0, 4], [1, 3, 5], [2, 4]]
}

test "a sheet has one link each way between cells that touch, with the delay that was asked for" {
  width = each(0..5)
  height = each(0..5)
  delay = each(0, 7)
  var expected = List<Link>()
  for from in 0..width * height {
    for to in 0..width * height {
      distance = (from % width - to % width).abs() + (from / width - to / width).abs()
      if distance == 1 { expected.push(Link { from, to, delay }) }
    }
  }

  expect Link.sheet(width, height, delay).sorted_by(link => (link.from, link.to)) == expected
}

test "a ring has one link each way between cells that touch, with the delay that was asked for" {
  size = each(3..7)
  delay = each(0, 7)
  var expected = List<Link>()
  for from in 0..size {
    for to in 0..size {
      if (from - to).abs() == 1 or (from - to).abs() == size - 1 {
        expected.push(Link { from, to, delay })
      }
    }
  }

  expect Link.ring(size, delay).sorted_by(link => (link.from, link.to)) == expected
}

test "a tissue may be empty, but no smaller" {
  expect tissue_of(0, Link.ring(0, 1) + Link.sheet(0, 3, 1)).links.is_empty()
  expect tissue_of(-1, []) fails :bad_cell_count(-1)
}

test "a sheet with no columns is empty at once, however many rows it has" {
  expect Link.sheet(0, 1 << 40, 1).is_empty()
}

test "a sheet with no cells is empty at once, whatever its other side" (side: Size) {
  expect Link.sheet(0, side, 1).is_empty() and Link.sheet(side, 0, 1).is_empty()
}

test "a link has to join cells that exist" {
  cell = each(-1, 2)
  expect tissue_of(2, [Link { from: cell, to: 0, delay: 1 }]) fails :unknown_cell(_)
  expect tissue_of(2, [Link { from: 0, to: cell, delay: 1 }]) fails :unknown_cell(_)
}

test "a delay has to be in range" {
  expect tissue_of(2, Link.both_ways(0, 1, each(-1, max_ticks + 1))) fails :bad_delay(_)
}

fn refusal(cell_count: Int, links: [Link]) -> Text {
  _ = tissue_of(cell_count, links) catch e { return "{e}" }
  "accepted"
}

test "a refusal says which link was wrong" {
  expect refusal(-2, []) == "a tissue can't have -2 cells"
  expect refusal(2, Link.both_ways(0, 1, 1) + Link.both_ways(1, 2, 1))
    == "the link from 1 to 2 names a cell that isn't there"
  expect refusal(2, Link.both_ways(0, 1, -5))
    == "the delay of -5 from cell 0 to 1 isn't from 0 to {max_ticks}"
}
