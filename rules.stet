// The terms that the claims about a run's firings are written in.

part of waves

spec fn are_in_range(stimuli: [Stimulus], cell_count: Int) -> Bool {
  every stimulus in stimuli {
    0 <= stimulus.time <= max_ticks and every cell in stimulus.cells { 0 <= cell < cell_count }
  }
}

spec fn is_in_time_order(firings: [Firing]) -> Bool {
  every later in 0..firings.size {
    every earlier in 0..later { firings[earlier].time <= firings[later].time }
  }
}

// Each recovery takes some time, and ends before its cell fires again.
spec fn respects_recovery(firings: [Firing]) -> Bool {
  (every firing in firings { firing.time < firing.recovered_at })
    and every later in 0..firings.size {
      every earlier in 0..later {
        firings[earlier].cell != firings[later].cell
          or firings[earlier].recovered_at <= firings[later].time
      }
    }
}

// The percent that a firing's own slowing table gives for the rest that came before it.
spec fn percent_for(tissue: Tissue, firings: [Firing], id: Int) -> Int {
  claim 100 <= result <= 1_000_000

  firing = firings.get(id) else return 100
  rest = rest_of(firings, id)

  // No run has such a rest, as the result of `rest_before` shows.
  if rest is some(ticks) and not 0 <= ticks <= max_ticks { return 100 }
  tissue.percent_after(firing.cell, rest)
}

// Whether a firing sends a pulse along this link.
spec fn sends(cuts: [Cut], firing: Firing, link: Link) -> Bool {
  link.from == firing.cell and not is_cut(cuts, link, firing.time)
}

// When the pulse that a firing sends along this link arrives.
spec fn arrival_time(tissue: Tissue, firings: [Firing], sender: Int, link: Link) -> Int {
  firing = firings.get(sender) else return 0
  firing.time + slowed(link.delay, percent_for(tissue, firings, sender))
}

// Whether this cause really reaches this cell at this time, as part of this wave.
spec fn reaches(
  inputs: Inputs,
  firings: [Firing],
  cause: Cause,
  wave: Int,
  cell: Int,
  time: Int,
) -> Bool {
  match cause {
    :stimulus(id) => id == wave
      and id < inputs.stimuli.size
      and inputs.stimuli[id].time == time
      and inputs.stimuli[id].cells.has(cell)
    :pulse(pulse) => pulse.sender < firings.size
      and inputs.tissue.links.get(pulse.link) is some(link)
      and firings[pulse.sender].wave == wave
      and sends(inputs.cuts, firings[pulse.sender], link)
      and cell == link.to
      and time == arrival_time(inputs.tissue, firings, pulse.sender, link)
  }
}

spec fn has_true_causes(inputs: Inputs, firings: [Firing]) -> Bool {
  every firing in firings {
    reaches(inputs, firings, firing.cause, firing.wave, firing.cell, firing.time)
  }
}

// Whether this cause is a pulse that set out for this cell after the two cells were cut apart.
spec fn defies_a_cut(cuts: [Cut], firings: [Firing], cause: Cause, cell: Int) -> Bool {
  cause is :pulse(pulse) and firings.get(pulse.sender) is some(sender) and any cut in cuts {
    cut.time <= sender.time
      and ((cut.a == sender.cell and cut.b == cell) or (cut.b == sender.cell and cut.a == cell))
  }
}

// Whether `a` wins a tie with `b`.
spec fn outranks(a: Cause, b: Cause) -> Bool {
  match (a, b) {
    (:stimulus(x), :stimulus(y)) => x < y
    (:stimulus(_), :pulse(_)) => true
    (:pulse(_), :stimulus(_)) => false
    (:pulse(x), :pulse(y)) => x.sender < y.sender or (x.sender == y.sender and x.link < y.link)
  }
}

// Whether nothing that outranks this cause reaches the same cell at the same tick.
spec fn wins_tie(inputs: Inputs, firings: [Firing], cause: Cause, cell: Int, time: Int) -> Bool {
  every rival: Cause {
    every wave: WaveId {
      if reaches(inputs, firings, rival, wave, cell, time) { not outranks(rival, cause) }
    }
  }
}

spec fn settles_ties(inputs: Inputs, firings: [Firing]) -> Bool {
  every firing in firings {
    wins_tie(inputs, firings, firing.cause, firing.cell, firing.time)
  }
}

// Whether this firing could be the next after `earlier`. It's of a rested cell, and whatever
// arrives sooner, outranks it or is listed before it in its stimulus finds its own cell busy.
spec fn is_next(
  inputs: Inputs,
  earlier: [Firing],
  cause: Cause,
  wave: Int,
  cell: Int,
  time: Int,
) -> Bool {
  opaque

  reaches(inputs, earlier, cause, wave, cell, time)
    and not is_busy(earlier, cell, time)
    and passes_nothing_over(inputs, earlier, cause, time)
    and if cause is :stimulus(id) {
      is_first_rested(inputs.stimuli[id].cells, earlier, cell, time)
    }
}

spec fn passes_nothing_over(inputs: Inputs, earlier: [Firing], cause: Cause, time: Int) -> Bool {
  every rival: Cause {
    every wave: WaveId {
      every cell: Int {
        every rival_time: Int {
          if reaches(inputs, earlier, rival, wave, cell, rival_time)
              and (rival_time < time or (rival_time == time and outranks(rival, cause))) {
            is_busy(earlier, cell, rival_time)
          }
        }
      }
    }
  }
}

// Whether all that's listed before this cell is busy.
spec fn is_first_rested(cells: [Int], firings: [Firing], cell: Int, time: Int) -> Bool {
  any place in 0..cells.size {
    cells[place] == cell and every other in 0..place { is_busy(firings, cells[other], time) }
  }
}

// This settles the order of the firings, even within one tick.
spec fn takes_turns(inputs: Inputs, firings: [Firing]) -> Bool {
  every id, firing in firings {
    is_next(inputs, firings[..id], firing.cause, firing.wave, firing.cell, firing.time)
  }
}

// This is why every chain of causes ends, and it can only end at a stimulus.
spec fn senders_come_first(firings: [Firing]) -> Bool {
  every id, firing in firings {
    if firing.cause is :pulse(pulse) { pulse.sender < id }
  }
}

// When the last recovery of this cell ends, going by the first `count` firings.
spec fn last_recovery_end(firings: [Firing], count: Int, cell: Int) -> Int? {
  decreases count
  claim if result is some(end) {
    any firing in firings { firing.cell == cell and firing.recovered_at == end }
  }

  if count <= 0 or count > firings.size { return none }
  last = firings[count - 1]
  if last.cell == cell { last.recovered_at } else { last_recovery_end(firings, count - 1, cell) }
}

// How long a cell had rested before this firing, or none if it hadn't fired before.
spec fn rest_of(firings: [Firing], id: Int) -> Int? {
  firing = try firings.get(id)
  firing.time - try last_recovery_end(firings, id, firing.cell)
}

spec fn follows_tables(tissue: Tissue, firings: [Firing]) -> Bool {
  every id, firing in firings {
    recovery = tissue.recovery_of(firing.cell)
    match last_recovery_end(firings, id, firing.cell) {
      none => firing.recovered_at == firing.time + recovery.recovery_after(none)
      some(end) => 0 <= end <= firing.time
        and firing.recovered_at == firing.time + recovery.recovery_after(firing.time - end)
    }
  }
}

spec fn is_rising(ids: [FiringId]) -> Bool {
  every j in 0..ids.size {
    every i in 0..j { ids[i] < ids[j] }
  }
}

// Each firing is listed once, under its own cell, and in the order that it fired.
spec fn is_index_by_cell(by_cell: [List<FiringId>], firings: [Firing]) -> Bool {
  (every cell, ids in by_cell {
    is_rising(ids) and every id in ids { id < firings.size and firings[id].cell == cell }
  }) and every id, firing in firings { firing.cell < by_cell.size and by_cell[firing.cell].has(id) }
}

// Whether the cell fires at this time in this firing, or is still recovering from it.
spec fn occupies(firing: Firing, cell: Int, time: Int) -> Bool {
  firing.cell == cell and firing.time <= time < firing.recovered_at
}

// Whether one of a firing's pulses arrives after this time.
spec fn is_sending(tissue: Tissue, cuts: [Cut], firings: [Firing], id: Int, time: Int) -> Bool {
  firings.get(id) is some(firing) and any link in tissue.links {
    sends(cuts, firing, link) and arrival_time(tissue, firings, id, link) > time
  }
}

// Whether the cell fires at this time, or is still recovering.
spec fn is_busy(firings: [Firing], cell: Int, time: Int) -> Bool {
  any firing in firings {
    firing.cell == cell and firing.time <= time < firing.recovered_at
  }
}

// No stimulus or pulse reaches a rested cell and leaves it rested.
spec fn loses_nothing(inputs: Inputs, firings: [Firing]) -> Bool {
  (every stimulus in inputs.stimuli {
    every cell in stimulus.cells {
      stimulus.time > inputs.until or is_busy(firings, cell, stimulus.time)
    }
  })
    and every sender, firing in firings {
      every link in inputs.tissue.links {
        not sends(inputs.cuts, firing, link)
          or arrival_time(inputs.tissue, firings, sender, link) > inputs.until
          or is_busy(firings, link.to, arrival_time(inputs.tissue, firings, sender, link))
      }
    }
}
