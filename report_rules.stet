// The terms that the claims about chains, reentries, circuits, fronts, blocks and deaths are
// written in. They read a run's tissue, stimuli, cuts and firings, and none of the indexes that the
// code uses.

part of waves

// Whether each of these firings was caused by the one before it.
spec fn is_chain(firings: [Firing], ids: [FiringId]) -> Bool {
  ids.size > 0 and (every id in ids { id < firings.size }) and every i in 1..ids.size {
    firings[ids[i]].cause is :pulse(pulse) and pulse.sender == ids[i - 1]
  }
}

// Whether `earlier` is in the chain of causes behind `later`.
spec fn leads_to(firings: [Firing], earlier: Int, later: Int) -> Bool {
  decreases later
  claim if result { 0 <= earlier < later < firings.size }

  0 <= later < firings.size
    and firings[later].cause is :pulse(pulse)
    and pulse.sender < later
    and (pulse.sender == earlier or leads_to(firings, earlier, pulse.sender))
}

spec fn is_revisit(firings: [Firing], earlier: Int, later: Int) -> Bool {
  leads_to(firings, earlier, later) and firings[earlier].cell == firings[later].cell
}

// Whether `id` is `end`, or is in the chain of causes behind it.
spec fn is_on_chain(firings: [Firing], id: Int, end: Int) -> Bool {
  id == end or leads_to(firings, id, end)
}

// Whether the chain from `earlier` to `later` is a loop, with no other loop inside it.
spec fn is_simple_loop(firings: [Firing], earlier: Int, later: Int) -> Bool {
  is_revisit(firings, earlier, later) and every end in earlier..=later {
    every start in earlier..end {
      if is_revisit(firings, start, end) and is_on_chain(firings, end, later) {
        start == earlier and end == later
      }
    }
  }
}

spec fn is_reentry(firings: [Firing], reentry: Reentry) -> Bool {
  is_simple_loop(firings, reentry.earlier, reentry.later)
    and reentry.cell == firings[reentry.later].cell
    and reentry.time == firings[reentry.later].time
    and reentry.wave == firings[reentry.later].wave
    and reentry.period == firings[reentry.later].time - firings[reentry.earlier].time
}

spec fn has_loop(reentries: [Reentry], earlier: Int, later: Int) -> Bool {
  any reentry in reentries { reentry.earlier == earlier and reentry.later == later }
}

// Whether `to` comes just after `from` in this ring of cells.
spec fn is_next_in(cells: [Size], from: Int, to: Int) -> Bool {
  any i in 0..cells.size {
    cells[i] == to and cells[if i == 0 { cells.size - 1 } else { i - 1 }] == from
  }
}

// Whether each step of the chain from `earlier` to `later` goes to the next of these cells.
spec fn goes_around(firings: [Firing], earlier: Int, later: Int, cells: [Size]) -> Bool {
  every id, firing in firings {
    if earlier < id and is_on_chain(firings, id, later) and firing.cause is :pulse(pulse) {
      pulse.sender < id and is_next_in(cells, firings[pulse.sender].cell, firing.cell)
    }
  }
}

// Whether a ring of cells has each of them once, and starts from the lowest.
spec fn is_tidy_ring(cells: [Size]) -> Bool {
  cells.size > 0 and cells.all_distinct(cell => cell) and every cell in cells { cells[0] <= cell }
}

spec fn is_circuit(firings: [Firing], circuit: Circuit) -> Bool {
  is_tidy_ring(circuit.cells)
    and circuit.reentries.size > 0
    and circuit.reentries.strictly_sorted((a, b) => a.later < b.later)
    and every reentry in circuit.reentries {
      is_reentry(firings, reentry)
        and goes_around(firings, reentry.earlier, reentry.later, circuit.cells)
    }
}

// Whether no two circuits have the same cells or share a reentry, and they're in the order that
// they first closed.
spec fn are_apart_and_in_order(circuits: [Circuit]) -> Bool {
  every j, second in circuits {
    every first in circuits[..j] {
      first.cells != second.cells
        and first.reentries.get(0) is some(a)
        and second.reentries.get(0) is some(b)
        and a.later < b.later
        and every reentry in first.reentries { not second.reentries.has(reentry) }
    }
  }
}

// Whether a firing caused no other, and has no pulse left that could.
spec fn is_spent(tissue: Tissue, cuts: [Cut], firings: [Firing], id: Int, until: Int) -> Bool {
  0 <= id < firings.size
    and (every other in firings { not (other.cause is :pulse(pulse) and pulse.sender == id) })
    and every link in tissue.links {
      not sends(cuts, firings[id], link) or arrival_time(tissue, firings, id, link) <= until
    }
}

spec fn is_on_front(tissue: Tissue, cuts: [Cut], firings: [Firing], id: Int, time: Int) -> Bool {
  firing = firings.get(id) else return false
  firing.time == time or (firing.time < time and is_sending(tissue, cuts, firings, id, time))
}

// Whether these are some of a wave's firings, in order, that are on its front at this time.
spec fn are_on_front(
  tissue: Tissue,
  cuts: [Cut],
  firings: [Firing],
  ids: [FiringId],
  wave: Int,
  time: Int,
) -> Bool {
  ids.size > 0 and is_rising(ids) and every id in ids {
    id < firings.size and firings[id].wave == wave and is_on_front(tissue, cuts, firings, id, time)
  }
}

// Whether a front's `cells` are those of its firings, once each.
spec fn has_its_cells(firings: [Firing], front: Front) -> Bool {
  front.cells.all_distinct(cell => cell)
    and (every id in front.firings { id < firings.size and front.cells.has(firings[id].cell) })
    and every cell in front.cells {
      any id in front.firings { id < firings.size and firings[id].cell == cell }
    }
}

// Whether this cause is a pulse that left the same cell before this one did, or that overtook it on
// the same link.
spec fn is_ahead(firings: [Firing], cause: Cause, pulse: Pulse) -> Bool {
  cause is :pulse(other)
    and other.sender < firings.size
    and pulse.sender < firings.size
    and (other.sender < pulse.sender or (other.sender > pulse.sender and other.link == pulse.link))
    and firings[other.sender].cell == firings[pulse.sender].cell
}

// Whether a pulse fired the cell that it reached, or its wave came there by a faster path after the
// pulse had left, or in a tie with it. `met` is the firing that occupied that cell when it arrived.
spec fn History.goes_on(self, pulse: Pulse, met: Int) -> Bool {
  sender = @firings.get(pulse.sender) else return false
  link = @tissue.links.get(pulse.link) else return false
  firing = @firings.get(met) else return false
  is_tie = met > pulse.sender
    and firing.time == arrival_time(@tissue, @firings, pulse.sender, link)
    and firing.cause is :pulse(_)
  firing.cause == :pulse(pulse)
    or (firing.wave == sender.wave
      and (firing.time > sender.time or is_tie)
      and not is_ahead(@firings, firing.cause, pulse))
}

// Whether a pulse from `met`, at another cell, was on its way to the sender's when this one left.
spec fn History.crosses(self, pulse: Pulse, met: FiringId) -> Bool {
  sender = @firings.get(pulse.sender) else return false
  firing = @firings.get(met) else return false
  firing.cell != sender.cell and any back in @tissue.links {
    sends(@cuts, firing, back)
      and back.to == sender.cell
      and arrival_time(@tissue, @firings, met, back) >= sender.time
  }
}

// What stops a pulse that reaches a cell which `met` occupies, or none if it isn't blocked.
spec fn History.obstacle_to(self, pulse: Pulse, met: FiringId) -> Obstacle? {
  sender = @firings.get(pulse.sender) else return none
  firing = @firings.get(met) else return none
  if @goes_on(pulse, met) { return none }
  is_behind =
    firing.time < sender.time or met == pulse.sender or is_ahead(@firings, firing.cause, pulse)
  if is_behind and not @crosses(pulse, met) { return :wake }
  if firing.wave == sender.wave { none } else { :collision }
}

// Whether this really happened, with every field as it's given.
spec fn History.is_block(self, block: Block) -> Bool {
  block.time <= @until
    and reaches(@inputs(), @firings, block.cause, block.wave, block.cell, block.time)
    and block.blocker < @firings.size
    and occupies(@firings[block.blocker], block.cell, block.time)
    and match block.cause {
      :stimulus(_) => @firings[block.blocker].cause != block.cause
        and (block.obstacle == :collision) == (@firings[block.blocker].time == block.time)
      :pulse(pulse) => @obstacle_to(pulse, block.blocker) == block.obstacle
    }
}

// Whether a pulse along a one-way link finds its cell recovering from another along the same link.
spec fn History.comes_too_soon(self, pulse: Pulse) -> Bool {
  sender = @firings.get(pulse.sender) else return false
  link = @tissue.links.get(pulse.link) else return false
  time = arrival_time(@tissue, @firings, pulse.sender, link)
  sends(@cuts, sender, link)
    and time <= @until
    and (link.from == link.to
      or every back in @tissue.links { back.from != link.to or back.to != link.from })
    and any met in @firings {
      occupies(met, link.to, time)
        and met.cause is :pulse(other)
        and other.link == pulse.link
        and other != pulse
    }
}

// Whether this pulse was sent, and either went on or hasn't yet arrived.
spec fn History.keeps_wave_alive(self, pulse: Pulse) -> Bool {
  sender = @firings.get(pulse.sender) else return false
  link = @tissue.links.get(pulse.link) else return false
  time = arrival_time(@tissue, @firings, pulse.sender, link)
  sends(@cuts, sender, link)
    and (time > @until
      or any met, firing in @firings { occupies(firing, link.to, time) and @goes_on(pulse, met) })
}

spec fn History.has_died_at(self, sender: FiringId) -> Bool {
  every link in 0..@tissue.links.size { not @keeps_wave_alive(Pulse { sender, link }) }
}

// Whether this obstacle blocked one of the firing's pulses.
spec fn History.is_stopped_by(self, sender: FiringId, obstacle: Obstacle) -> Bool {
  any block: Block {
    @is_block(block)
      and block.obstacle == obstacle
      and block.cause is :pulse(pulse)
      and pulse.sender == sender
  }
}

spec fn History.is_ending(self, sender: FiringId, ending: Ending) -> Bool {
  match ending {
    :blocked(:wake) => @is_stopped_by(sender, :wake)
    :blocked(:collision) => @is_stopped_by(sender, :collision) and not @is_stopped_by(sender, :wake)
    :dead_end => not @is_stopped_by(sender, :collision) and not @is_stopped_by(sender, :wake)
  }
}

// Whether this really happened, with every field as it's given.
spec fn History.is_death(self, death: Death) -> Bool {
  @firings.get(death.firing) is some(firing)
    and death.cell == firing.cell
    and death.time == firing.time
    and death.wave == firing.wave
    and @has_died_at(death.firing)
    and @is_ending(death.firing, death.ending)
}
