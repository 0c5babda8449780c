// The cuts that put links out of use partway through a run.

import ./ticks { Ticks, max_ticks }
import ./tissue { Link, Tissue }

// From `time` on, no pulse sets out along any link between cells `a` and `b`, in either direction.
pub data Cut { a: Int, b: Int, time: Int }

// These aren't cases of RunProblem, since a run with no cuts can't have them, and its callers
// shouldn't have to match them.
pub type CutProblem = bad_time(Cut) | unknown_cell(Cut) | no_link(Cut)

pub CutProblem is Shown {
  fn text(self) -> Text {
    match self {
      :bad_time(cut) => "{describe(cut)} isn't at a time from 0 to {max_ticks}"
      :unknown_cell(cut) => "{describe(cut)} names a cell that isn't there"
      :no_link(cut) => "{describe(cut)} names cells that no link joins"
    }
  }
}

fn describe(cut: Cut) -> Text {
  "the cut between cells {cut.a} and {cut.b} at tick {cut.time}"
}

pub spec fn covers(cut: Cut, link: Link) -> Bool {
  (cut.a == link.from and cut.b == link.to) or (cut.a == link.to and cut.b == link.from)
}

// Whether each cut is at a time that's in range, and covers a link.
pub spec fn can_be_made(cuts: [Cut], links: [Link]) -> Bool {
  every cut in cuts {
    0 <= cut.time <= max_ticks and any link in links { covers(cut, link) }
  }
}

// Whether this is the time of the earliest cut that covers the link, or none if no cut does.
pub spec fn is_cut_time(time: Int?, cuts: [Cut], link: Link) -> Bool {
  (every cut in cuts {
    if covers(cut, link) { time is some(earliest) and earliest <= cut.time }
  }) and (time is none or any cut in cuts { covers(cut, link) and cut.time == time })
}

pub spec fn are_cut_times(cut_times: [Ticks?], cuts: [Cut], links: [Link]) -> Bool {
  if cuts.size == 0 { return cut_times.size == 0 }
  cut_times.size == links.size
    and every id, link in links { is_cut_time(cut_times[id], cuts, link) }
}

// Whether a link is out of use at this time.
pub spec fn is_cut(cuts: [Cut], link: Link, time: Int) -> Bool {
  any cut in cuts { covers(cut, link) and cut.time <= time }
}

// Two cells, in a form that's the same whichever is named first.
fn pair(a: Int, b: Int) -> (Int, Int) { (min(a, b), max(a, b)) }

// Returns the tick at which each link is cut. It's empty if there are no cuts.
pub fn index_cuts(cuts: [Cut], tissue: Tissue) -> List<Ticks?> fails CutProblem {
  claim never panics
  claim succeeds == can_be_made(cuts, tissue.links)
  claim if succeeds { are_cut_times(result, cuts, tissue.links) }

  if cuts.is_empty() { return [] }
  earliest = earliest_by_pair(cuts, tissue.cell_count)

  // Searching a cell's links for each cut would take quadratic time at a cell that has many.
  var cut_times = List<Ticks?>(), joined = Set<(Int, Int)>()
  for id, link in tissue.links {
    invariant cut_times.size == id
      and every done, time in cut_times { is_cut_time(time, cuts, tissue.links[done]) }
    invariant every cut in cuts {
      joined.has(pair(cut.a, cut.b)) == any done in tissue.links[..id] { covers(cut, done) }
    }

    cells = pair(link.from, link.to)
    time = earliest.get(cells)
    if time is not none { joined.add(cells) }
    cut_times.push(time)
  }

  if cuts.first_where(cut => not joined.has(pair(cut.a, cut.b))) is some(cut) { fail :no_link(cut) }
  cut_times
}

// Returns the earliest time at which each pair of cells is cut.
fn earliest_by_pair(cuts: [Cut], cell_count: Size) -> Map<(Int, Int), Ticks> fails CutProblem {
  claim succeeds == every cut in cuts { is_in_range(cut, cell_count) }
  claim if succeeds { are_earliest(result, cuts) }

  var earliest = Map<(Int, Int), Ticks>()
  for at, cut in cuts {
    invariant are_earliest(earliest, cuts[..at])

    time = Ticks.of(cut.time) else fail :bad_time(cut)
    if not (0 <= cut.a < cell_count and 0 <= cut.b < cell_count) { fail :unknown_cell(cut) }
    edit first = earliest.get_or_insert(pair(cut.a, cut.b), time)
    first = min(first, time)
  }

  earliest
}

spec fn is_in_range(cut: Cut, cell_count: Int) -> Bool {
  0 <= cut.time <= max_ticks and 0 <= cut.a < cell_count and 0 <= cut.b < cell_count
}

spec fn are_earliest(earliest: Map<(Int, Int), Ticks>, cuts: [Cut]) -> Bool {
  (every cut in cuts {
    earliest.get(pair(cut.a, cut.b)) is some(time) and time <= cut.time
  })
    and every cells, time in earliest {
      any cut in cuts { pair(cut.a, cut.b) == cells and cut.time == time }
    }
}

// Looks a link up in what `index_cuts` returned.
pub fn cut_time_in(cut_times: [Ticks?], link: Size) -> Ticks? {
  if cut_times.is_empty() { none } else { cut_times[link] }
}

// Whether a cell that fires at this time sends a pulse along this link of its own.
pub fn is_in_use(cut_times: [Ticks?], link: Size, time: Ticks) -> Bool {
  not (cut_time_in(cut_times, link) is some(cut_time) and cut_time <= time)
}
