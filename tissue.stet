// The cells, and the links that carry pulses between them.

part regions

import ./recovery { RecoveryTable }
import ./slowing { Percent, SlowingTable, larger_percents_take_longer, slowed, travel_time }
import ./ticks { Ticks, max_ticks }

// Carries a pulse one way, from one cell to another, in `delay` ticks. Cells are numbered from 0.
pub data Link { from: Int, to: Int, delay: Int }

pub type TissueProblem = bad_cell_count(Int) | unknown_cell(Link) | bad_delay(Link)

pub TissueProblem is Shown {
  fn text(self) -> Text {
    match self {
      :bad_cell_count(count) => "a tissue can't have {count} cells"
      :unknown_cell(link) => "the link from {link.from} to {link.to} names a cell that isn't there"
      :bad_delay(link) =>
        "the delay of {link.delay} from cell {link.from} to {link.to} isn't from 0 to {max_ticks}"
    }
  }
}

pub type Tissue {
  pub readonly cell_count: Size,
  pub readonly links: List<Link>,
  pub readonly recovery: RecoveryTable,
  pub readonly slowing: SlowingTable? = none,
  pub readonly longest_delay: Ticks,

  // The longest that any pulse could take, at the largest percent in its sender's table.
  pub readonly longest_travel: Ticks,

  // For each cell, the positions in `links` of those that leave it.
  pub readonly links_from: List<List<Size>>,
  pub readonly regions: List<Region> = [],

  // For each cell, the position in `regions` of the one that it's in. It's empty if there are none.
  pub readonly region_by_cell: List<Size?> = [],
}
  claim every link in @links {
    0 <= link.from < @cell_count and 0 <= link.to < @cell_count and 0 <= link.delay <= max_ticks
  }
  claim @links_from.size == @cell_count and is_index_of(@links_from, @links)
  claim is_longest_delay(@longest_delay, @links)
  claim is_region_index(@region_by_cell, @regions)
  claim take_at_most(@longest_travel, @links, @slowing, @regions)

// Each link is listed once, under the cell that it leaves, and in the order that it was given.
spec fn is_index_of(links_from: [List<Size>], links: [Link]) -> Bool {
  (every cell, ids in links_from {
    (every id in ids { id < links.size and links[id].from == cell }) and every j in 0..ids.size {
      every i in 0..j { ids[i] < ids[j] }
    }
  })
    and every id, link in links {
      0 <= link.from < links_from.size and links_from[link.from].has(id)
    }
}

spec fn is_longest_delay(longest: Int, links: [Link]) -> Bool {
  (every link in links { link.delay <= longest })
    and (longest == 0 or any link in links { link.delay == longest })
}

spec fn fits(link: Link, cell_count: Int) -> Bool {
  0 <= link.from < cell_count and 0 <= link.to < cell_count and 0 <= link.delay <= max_ticks
}

pub fn Tissue.new(cell_count: Int, take links: List<Link>, take recovery: RecoveryTable) -> Tissue
    fails TissueProblem {
  claim never panics
  claim succeeds
    == (Size.of(cell_count) is not none and every link in old links { fits(link, cell_count) })
  claim if succeeds {
    result.cell_count == cell_count
      and result.links == old links
      and identical(result.recovery, old recovery)
      and result.slowing is none
      and result.regions.is_empty()
  }

  size = Size.of(cell_count) else fail :bad_cell_count(cell_count)
  var links_from = List.filled(size, List<Size>()), longest_delay: Ticks = 0
  for id, link in links {
    if not (0 <= link.from < size and 0 <= link.to < size) { fail :unknown_cell(link) }
    if not 0 <= link.delay <= max_ticks { fail :bad_delay(link) }
    links_from[link.from].push(id)
    longest_delay = max(longest_delay, link.delay)
  }

  Tissue {
    cell_count: size,
    links,
    recovery,
    longest_delay,
    longest_travel: longest_delay,
    links_from,
  }
}

// Returns the two links that let a pulse pass either way between two cells.
pub fn Link.both_ways(a: Int, b: Int, delay: Int) -> List<Link> {
  [Link { from: a, to: b, delay }, Link { from: b, to: a, delay }]
}

spec fn are_joined(links: [Link], a: Int, b: Int) -> Bool {
  (any link in links { link.from == a and link.to == b })
    and any link in links { link.from == b and link.to == a }
}

// Returns links that join each cell both ways to the next, and the last to the first. So two cells
// are joined twice, once around each side.
pub fn Link.ring(cell_count: Size, delay: Int) -> List<Link> {
  claim every link in result {
    link.delay == delay
      and 0 <= link.from < cell_count
      and 0 <= link.to < cell_count
      and ((link.from + 1) % cell_count == link.to or (link.to + 1) % cell_count == link.from)
  }

  claim every cell in 0..cell_count { are_joined(result, cell, (cell + 1) % cell_count) }
  claim if cell_count >= 3 { result.all_distinct(link => (link.from, link.to)) }

  var links = List<Link>()
  for cell in 0..cell_count {
    invariant every link in links {
      (0 <= link.from < cell and link.to == (link.from + 1) % cell_count)
        or (0 <= link.to < cell and link.from == (link.to + 1) % cell_count)
    }

    links += Link.both_ways(cell, (cell + 1) % cell_count, delay)
  }

  links
}

// Returns links that join each cell of a rectangle both ways to the four beside it. The cell in
// column x and row y is number y * width + x.
pub fn Link.sheet(width: Size, height: Size, delay: Int) -> List<Link> {
  claim every link in result {
    link.delay == delay and 0 <= link.from < width * height and 0 <= link.to < width * height
  }

  claim every y in 0..height {
    every x in 0..width { joins_right_and_down(result, width, height, x, y) }
  }

  claim every link in result {
    are_beside(link.from, link.to, width) or are_beside(link.to, link.from, width)
  }

  claim result.all_distinct(link => (link.from, link.to))

  // Without this, a sheet with no cells would still take time for each of its rows.
  if width == 0 { return [] }
  var links = List<Link>()
  for y in 0..height {
    invariant are_distinct_before(links, y * width)

    for x in 0..width {
      invariant are_distinct_before(links, y * width + x)

      cell = y * width + x
      if x + 1 < width { links += Link.both_ways(cell, cell + 1, delay) }
      if y + 1 < height { links += Link.both_ways(cell, cell + width, delay) }
    }
  }

  links
}

// Whether cell `b` is just below `a`, or just to its right in the same row.
spec fn are_beside(a: Int, b: Int, width: Int) -> Bool {
  width > 0 and (b == a + width or (b == a + 1 and b % width != 0))
}

// Whether no link is repeated, and each has an end that comes before `cell`.
spec fn are_distinct_before(links: [Link], cell: Int) -> Bool {
  links.all_distinct(link => (link.from, link.to))
    and every link in links { min(link.from, link.to) < cell }
}

spec fn joins_right_and_down(links: [Link], width: Int, height: Int, x: Int, y: Int) -> Bool {
  cell = y * width + x
  (x + 1 == width or are_joined(links, cell, cell + 1))
    and (y + 1 == height or are_joined(links, cell, cell + width))
}
