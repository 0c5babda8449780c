// Says which tables each cell uses: its region's, or else the tissue's.

part of tissue

// These cells use the region's tables. What it leaves out comes from the tissue.
pub data Region { cells: List<Int>, recovery: RecoveryTable? = none, slowing: SlowingTable? = none }

// `region` is a position in the list of regions.
pub data RegionCell { region: Size, cell: Int }

// These aren't cases of TissueProblem, since a plain tissue can't have them, and its callers
// shouldn't have to match them.
pub type VariationProblem =
  | unknown_cell(RegionCell)
  | shared_cell(RegionCell, RegionCell)
  | slow_link(Link, Percent)

pub VariationProblem is Shown {
  fn text(self) -> Text {
    match self {
      :unknown_cell(at) => "region {at.region} names cell {at.cell}, which isn't there"
      :shared_cell(a, b) => "cell {a.cell} is in two regions, {a.region} and {b.region}"
      :slow_link(link, percent) =>
        "the link from {link.from} to {link.to}, with a delay of {link.delay}, would take more "
          + "than {max_ticks} ticks at {percent} percent"
    }
  }
}

// Makes a tissue that has a slowing table, regions or both.
pub fn Tissue.varied(
  cell_count: Int,
  take links: List<Link>,
  take recovery: RecoveryTable,
  take slowing: SlowingTable? = none,
  take regions: List<Region> = [],
) -> Tissue fails TissueProblem | VariationProblem {
  claim never panics
  claim succeeds
    == (Size.of(cell_count) is not none
      and (every link in old links { fits(link, cell_count) })
      and are_apart_within(old regions, cell_count)
      and take_at_most(max_ticks, old links, old slowing, old regions))
  claim if succeeds {
    result.cell_count == cell_count
      and result.links == old links
      and identical(result.recovery, old recovery)
      and identical(result.slowing, old slowing)
      and identical(result.regions, old regions)
  }

  plain = Tissue(cell_count, links, recovery)
  region_by_cell = index_regions(regions, plain.cell_count)
  var longest_travel: Ticks = 0
  for link in plain.links {
    percent =
      slowing_by_index(link.from, slowing, regions, region_by_cell)?.largest_percent else 100
    travel = travel_time(link.delay, percent)
    if travel > max_ticks { fail VariationProblem.slow_link(link, percent) }
    longest_travel = max(longest_travel, Int(travel))
  }

  Tissue { ..plain, slowing, regions, region_by_cell, longest_travel }
}

// The slowing table that a cell should use, found by a search of the regions.
pub spec fn slowing_by_search(
  cell: Int,
  slowing: SlowingTable?,
  regions: [Region],
) -> SlowingTable? {
  regions.first_where(region => region.cells.has(cell))?.slowing else slowing
}

// Whether no link takes longer than this, at the largest percent in its sender's table.
spec fn take_at_most(limit: Int, links: [Link], slowing: SlowingTable?, regions: [Region]) -> Bool {
  every link in links {
    slowed(link.delay, slowing_by_search(link.from, slowing, regions)?.largest_percent else 100)
      <= limit
  }
}

// Whether the regions name only cells that are there, and no two name the same one.
spec fn are_apart_within(regions: [Region], cell_count: Int) -> Bool {
  every id, region in regions {
    every cell in region.cells {
      0 <= cell < cell_count and every other in 0..id { not regions[other].cells.has(cell) }
    }
  }
}

// Whether each cell is listed with the region that names it, and no other.
spec fn is_region_index(by_cell: [Size?], regions: [Region]) -> Bool {
  (every cell, entry in by_cell {
    if entry is some(id) { id < regions.size and regions[id].cells.has(cell) }
  })
    and every id, region in regions {
      every cell in region.cells { 0 <= cell < by_cell.size and by_cell[cell] == id }
    }
}

fn index_regions(regions: [Region], cell_count: Size) -> List<Size?> fails VariationProblem {
  claim never panics
  claim succeeds == are_apart_within(regions, cell_count)
  claim if succeeds { is_region_index(result, regions) }

  if regions.is_empty() { return [] }
  var by_cell = List<Size?>.filled(cell_count, none)
  for id, region in regions {
    for cell in region.cells {
      here = RegionCell { region: id, cell }
      if not 0 <= cell < cell_count { fail :unknown_cell(here) }
      if by_cell[cell] is some(other) and other != id {
        fail :shared_cell(RegionCell { region: other, cell }, here)
      }

      by_cell[cell] = id
    }
  }

  by_cell
}

fn region_of(cell: Int, regions: [Region], by_cell: [Size?]) -> read Region? {
  id = try by_cell.get(cell)
  regions[try id]
}

// Finds a cell's slowing table. It takes the parts of a tissue, since `Tissue.varied` needs it
// before there is one.
fn slowing_by_index(
  cell: Int,
  slowing: SlowingTable?,
  regions: [Region],
  by_cell: [Size?],
) -> read SlowingTable? {
  proved require is_region_index(by_cell, regions)
  claim never panics
  claim identical(result, slowing_by_search(cell, slowing, regions))

  if region_of(cell, regions, by_cell) is some(region) and region.slowing is some(own) {
    return own
  }

  if slowing is some(shared) { shared } else { none }
}

// Returns the recovery table that a cell uses.
internal fn Tissue.recovery_of(self, cell: Int) -> read RecoveryTable {
  claim never panics
  claim every region in @regions {
    if region.cells.has(cell) { identical(result, region.recovery else @recovery) }
  }

  claim if not @regions.any(region => region.cells.has(cell)) { identical(result, @recovery) }

  if region_of(cell, @regions, @region_by_cell) is some(region) and region.recovery is some(own) {
    own
  } else {
    @recovery
  }
}

// Returns the percent for the pulses that a cell sends if it fires after this much rest.
internal fn Tissue.percent_after(self, cell: Int, rest: Int?) -> Percent {
  claim never panics
  claim result == (slowing_by_search(cell, @slowing, @regions)?.percent_after(rest) else 100)
  claim every link in @links {
    if link.from == cell { slowed(link.delay, result) <= @longest_travel }
  } by {
    larger_percents_take_longer(
      link.delay,
      result,
      slowing_by_search(cell, @slowing, @regions)?.largest_percent else 100,
    )
  }

  @slowing_of(cell)?.percent_after(rest) else 100
}

// Returns the slowing table that a cell uses, if any.
internal fn Tissue.slowing_of(self, cell: Int) -> read SlowingTable? {
  slowing_by_index(cell, @slowing, @regions, @region_by_cell)
}
