// Sends pulses through linked cells that fire and then have to recover. `run` returns a History,
// whose methods say what the waves did.

pub module

part rules, report_rules, engine, causes, pulses, fronts, fates, blocks, deaths, reentry
part circuits, twins, loop_names
part proofs/engine_state
part proofs/pulse_fates
part proofs/block_search
part proofs/cause_tree
part proofs/gathering
part proofs/naming
part proofs/same_start

import random
import ./cuts {
  are_cut_times, can_be_made, cut_time_in, index_cuts, is_cut, is_cut_time, is_in_use,
}
import ./recovery
import ./slowing { longer_links_take_longer, slowed, travel_time }
import ./ticks
import ./tissue

pub const max_ticks = ticks.max_ticks

pub type Ticks = ticks.Ticks

pub type Row = recovery.Row
pub type RecoveryTable = recovery.RecoveryTable
pub type TableProblem = recovery.TableProblem

pub type Percent = slowing.Percent
pub type SlowingRow = slowing.SlowingRow
pub type SlowingTable = slowing.SlowingTable
pub type SlowingProblem = slowing.SlowingProblem

pub type Link = tissue.Link
pub type Tissue = tissue.Tissue
pub type TissueProblem = tissue.TissueProblem
pub type Region = tissue.Region
pub type RegionCell = tissue.RegionCell
pub type VariationProblem = tissue.VariationProblem

pub type Cut = cuts.Cut
pub type CutProblem = cuts.CutProblem

// A position in the list of stimuli. A wave is all the firings that trace back to that stimulus.
pub type WaveId = Size

// A position in a History's `firings`.
pub type FiringId = Size

// Fires each of these cells at `time`, unless it's recovering.
pub data Stimulus { time: Int, cells: List<Int> }

// `link` is a position in the tissue's `links`.
pub data Pulse { sender: FiringId, link: Size }

pub type Cause = stimulus(WaveId) | pulse(Pulse)

// The cell is recovering from `time` until just before `recovered_at`.
pub data Firing { cell: Size, time: Ticks, recovered_at: Int, cause: Cause, wave: WaveId }

// Everything that happened up to and including the time `until`.
pub type History {
  pub readonly tissue: Tissue,
  pub readonly stimuli: List<Stimulus>,
  pub readonly cuts: List<Cut>,
  pub readonly until: Ticks,
  pub readonly firings: List<Firing>,

  // For each cell, its own firings in time order.
  pub readonly firings_by_cell: List<List<FiringId>>,

  // For each link, the tick at which it's cut. It's empty if there are no cuts.
  pub readonly cut_times: List<Ticks?>,
}
  claim is_in_time_order(@firings)
  claim respects_recovery(@firings)
  claim follows_tables(@tissue, @firings)
  claim has_true_causes(@inputs(), @firings) and senders_come_first(@firings)
  claim every firing in @firings { not defies_a_cut(@cuts, @firings, firing.cause, firing.cell) }
  claim settles_ties(@inputs(), @firings)
  claim takes_turns(@inputs(), @firings)
  claim loses_nothing(@inputs(), @firings)
  claim every firing in @firings { firing.cell < @tissue.cell_count and firing.time <= @until }
  claim @firings_by_cell.size == @tissue.cell_count and is_index_by_cell(@firings_by_cell, @firings)
  claim are_in_range(@stimuli, @tissue.cell_count)
  claim are_cut_times(@cut_times, @cuts, @tissue.links)

// What a run was given, borrowed from its History or from the call that's making one.
type Inputs { tissue: read Tissue, stimuli: [Stimulus], cuts: [Cut], until: Ticks }

spec fn History.inputs(self) -> Inputs {
  Inputs { tissue: @tissue, stimuli: @stimuli, cuts: @cuts, until: @until }
}

pub data UnknownCell { wave: WaveId, cell: Int }

pub type RunProblem = bad_time(Int) | unknown_cell(UnknownCell) | too_many_firings(Size)

pub RunProblem is Shown {
  fn text(self) -> Text {
    match self {
      :bad_time(time) => "the time {time} isn't from 0 to {max_ticks}"
      :unknown_cell(at) => "stimulus {at.wave} names cell {at.cell}, which isn't there"
      :too_many_firings(limit) => "the run needs more than max_firings, which is {limit}"
    }
  }
}

// Starts with every cell rested, and follows the stimuli, which may be in any order. A wave that
// reenters may go on until the run's end, and every firing is kept, so `max_firings` can keep a
// long run from filling the memory.
pub fn run(
  take tissue: Tissue,
  take stimuli: List<Stimulus>,
  until: Int,
  max_firings: Size? = none,
) -> History fails RunProblem {
  claim never panics
  claim if succeeds {
    identical(result.tissue, old tissue)
      and result.stimuli == old stimuli
      and result.until == until
      and result.cuts.is_empty()
  }

  spec is_in_range = 0 <= until <= max_ticks and are_in_range(old stimuli, old tissue.cell_count)
  claim if succeeds {
    is_in_range and result.firings.size <= (max_firings else result.firings.size)
  }

  claim if is_in_range and max_firings is none { succeeds }

  make_history(tissue, stimuli, [], [], until, max_firings)
}

// Does the same as `run`, but a cell that fires at or after a link's cut sends nothing along it. A
// pulse that's already on its way still arrives. The cuts may be in any order.
pub fn run_with_cuts(
  take tissue: Tissue,
  take stimuli: List<Stimulus>,
  take cuts: List<Cut>,
  until: Int,
  max_firings: Size? = none,
) -> History fails RunProblem | CutProblem {
  claim never panics
  claim if succeeds {
    identical(result.tissue, old tissue)
      and result.stimuli == old stimuli
      and result.until == until
      and result.cuts == old cuts
  }

  spec is_in_range = 0 <= until <= max_ticks
    and are_in_range(old stimuli, old tissue.cell_count)
    and can_be_made(old cuts, old tissue.links)
  claim if succeeds {
    is_in_range and result.firings.size <= (max_firings else result.firings.size)
  }

  claim if is_in_range and max_firings is none { succeeds }

  cut_times = index_cuts(cuts, tissue)
  make_history(tissue, stimuli, cuts, cut_times, until, max_firings)
}

// Before the tick of the first cut, the firings are just those of the same run with no cuts.
pub proof fn cuts_change_nothing_sooner(cut_run: History, uncut: History, first: Int) {
  require identical(cut_run.tissue, uncut.tissue), cut_run.stimuli == uncut.stimuli
  require cut_run.until == uncut.until, uncut.cuts.size == 0
  require every cut in cut_run.cuts { first <= cut.time }
  claim every id, firing in cut_run.firings {
    if firing.time < first { uncut.firings.get(id) == firing }
  }

  claim every id, firing in uncut.firings {
    if firing.time < first { cut_run.firings.get(id) == firing }
  }

  prove every id, firing in cut_run.firings {
    if firing.time < first { uncut.firings.get(id) == firing }
  } by {
    start_alike(cut_run, uncut, first, id + 1)
  }

  prove every id, firing in uncut.firings {
    if firing.time < first { cut_run.firings.get(id) == firing }
  } by {
    start_alike(uncut, cut_run, first, id + 1)
  }
}

fn make_history(
  take tissue: Tissue,
  take stimuli: List<Stimulus>,
  take cuts: List<Cut>,
  take cut_times: List<Ticks?>,
  until: Int,
  max_firings: Size?,
) -> History fails RunProblem {
  proved require are_cut_times(cut_times, cuts, tissue.links)

  end = Ticks.of(until) else fail :bad_time(until)
  check_stimuli(stimuli, tissue.cell_count)
  firings = find_firings(Inputs { tissue, stimuli, cuts, until: end }, cut_times, max_firings)
  firings_by_cell = index_by_cell(firings, tissue.cell_count)
  History { tissue, stimuli, cuts, until: end, firings, firings_by_cell, cut_times }
}

fn check_stimuli(stimuli: [Stimulus], cell_count: Size) fails RunProblem {
  claim succeeds == are_in_range(stimuli, cell_count)

  for wave, stimulus in stimuli {
    if not 0 <= stimulus.time <= max_ticks { fail :bad_time(stimulus.time) }
    if stimulus.cells.first_where(cell => not 0 <= cell < cell_count) is some(cell) {
      fail :unknown_cell(UnknownCell { wave, cell })
    }
  }
}

fn index_by_cell(firings: [Firing], cell_count: Size) -> List<List<FiringId>> {
  proved require every firing in firings { firing.cell < cell_count }
  claim never panics
  claim result.size == cell_count and is_index_by_cell(result, firings)

  var by_cell = List.filled(cell_count, List<FiringId>())
  for id, firing in firings { by_cell[firing.cell].push(id) }
  by_cell
}
