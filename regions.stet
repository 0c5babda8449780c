// Lets some of a tissue's cells have tables of their own.

part of tissue

// These cells use the region's table. If it leaves that out, they use the tissue's.
pub data Region { cells: List<Int>, recovery: RecoveryTable? = none }

// `region` is a position in the list of regions.
pub data RegionCell { region: Size, cell: Int }

// These aren't cases of TissueProblem, since a plain tissue can't have them, and its callers
// shouldn't have to match them.
pub type VariationProblem = unknown_cell(RegionCell) | shared_cell(RegionCell, RegionCell)

pub VariationProblem is Shown {
  fn text(self) -> Text {
    match self {
      :unknown_cell(at) => "region {at.region} names cell {at.cell}, which isn't there"
      :shared_cell(a, b) => "cell {a.cell} is in two regions, {a.region} and {b.region}"
    }
  }
}

// Makes a tissue whose cells needn't all behave alike.
pub fn Tissue.varied(
  cell_count: Int,
  take links: List<Link>,
  take recovery: RecoveryTable,
  take regions: List<Region> = [],
) -> Tissue fails TissueProblem | VariationProblem {
  claim never panics
  claim succeeds
    == (Size.of(cell_count) is not none
      and (every link in old links { fits(link, cell_count) })
      and are_apart_within(old regions, cell_count))
  claim if succeeds {
    result.cell_count == cell_count
      and result.links == old links
      and identical(result.recovery, old recovery)
      and identical(result.regions, old regions)
  }

  plain = Tissue(cell_count, links, recovery)
  region_by_cell = index_regions(regions, plain.cell_count)
  Tissue { ..plain, regions, region_by_cell }
}

// Whether the regions name only cells that are there, and no two name the same one.
spec fn are_apart_within(regions: [Region], cell_count: Int) -> Bool {
  every id, region in regions {
    every cell in region.cells {
      0 <= cell < cell_count and every other in 0..id { not regions[other].cells.has(cell) }
    }
  }
}

// Whether each cell is listed with the region that names it, and no other.
spec fn is_region_index(by_cell: [Size?], regions: [Region]) -> Bool {
  (every cell, entry in by_cell {
    if entry is some(id) { id < regions.size and regions[id].cells.has(cell) }
  })
    and every id, region in regions {
      every cell in region.cells { 0 <= cell < by_cell.size and by_cell[cell] == id }
    }
}

fn index_regions(regions: [Region], cell_count: Size) -> List<Size?> fails VariationProblem {
  claim never panics
  claim succeeds == are_apart_within(regions, cell_count)
  claim if succeeds { is_region_index(result, regions) }

  if regions.is_empty() { return [] }
  var by_cell = List<Size?>.filled(cell_count, none)
  for id, region in regions {
    for cell in region.cells {
      here = RegionCell { region: id, cell }
      if not 0 <= cell < cell_count { fail :unknown_cell(here) }
      if by_cell[cell] is some(other) and other != id {
        fail :shared_cell(RegionCell { region: other, cell }, here)
      }

      by_cell[cell] = id
    }
  }

  by_cell
}

fn Tissue.region_of(self, cell: Int) -> read Region? {
  id = try @region_by_cell.get(cell)
  @regions[try id]
}

// Returns the recovery table that a cell uses.
internal fn Tissue.recovery_of(self, cell: Int) -> read RecoveryTable {
  claim never panics
  claim every region in @regions {
    if region.cells.has(cell) { identical(result, region.recovery else @recovery) }
  }

  claim if not @regions.any(region => region.cells.has(cell)) { identical(result, @recovery) }

  if @region_of(cell) is some(region) and region.recovery is some(own) { own } else { @recovery }
}
