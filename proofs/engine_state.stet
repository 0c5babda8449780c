// What's true of the engine between one arrival and the next.

part of waves

// The firings so far keep the rules, and `recovered_at` is up to date with them.
spec fn Engine.has_sound_firings(self, tissue: Tissue, stimuli: [Stimulus], until: Int) -> Bool {
  is_in_time_order(@firings)
    and respects_recovery(@firings)
    and has_true_causes(tissue.links, stimuli, @firings)
    and senders_come_first(@firings)
    and @recovered_at.size == tissue.cell_count
    and every firing in @firings {
      firing.cell < tissue.cell_count
        and firing.time <= until
        and @recovered_at[firing.cell] is some(end)
        and firing.recovered_at <= end
    }
}

spec fn Engine.has_sound_recoveries(self, recovery: RecoveryTable) -> Bool {
  follows_table(recovery, @firings) and every cell, end in @recovered_at {
    end == last_recovery_end(@firings, @firings.size, cell) and (end else 0) >= 0
  }
}

// Whether this arrival has a true cause, and could be the next to fire.
spec fn is_due(
  arrival: Arrival,
  firings: [Firing],
  tissue: Tissue,
  stimuli: [Stimulus],
  until: Int,
) -> Bool {
  reaches(tissue.links, stimuli, firings, arrival.cause, arrival.wave, arrival.cell, arrival.time)
    and arrival.time <= until
    and (firings.size == 0 or firings[firings.size - 1].time <= arrival.time)
}

spec fn Engine.has_sound_queue(self, tissue: Tissue, stimuli: [Stimulus], until: Int) -> Bool {
  is_heap(@queue.items(), comes_first)
    and every arrival in @queue.items() { is_due(arrival, @firings, tissue, stimuli, until) }
}

// Whether something that reaches this cell at this time has been dealt with, or is yet to be.
spec fn Engine.accounts_for(self, cause: Cause, cell: Int, time: Int) -> Bool {
  is_busy(@firings, cell, time) or any arrival in @queue.items() {
    arrival.cause == cause and arrival.cell == cell and arrival.time == time
  }
}

spec fn Engine.accounts_for_all_of(self, before: Engine) -> Bool {
  every cause: Cause {
    every cell: Int {
      every time: Int {
        if before.accounts_for(cause, cell, time) { @accounts_for(cause, cell, time) }
      }
    }
  }
}

spec fn Engine.accounts_for_stimuli(self, stimuli: [Stimulus], until: Int) -> Bool {
  every wave, stimulus in stimuli {
    every cell in stimulus.cells {
      stimulus.time > until or @accounts_for(:stimulus(wave), cell, stimulus.time)
    }
  }
}

spec fn Engine.accounts_for_pulses(self, sender: FiringId, links: [Link], until: Int) -> Bool {
  firing = @firings.get(sender) else return false
  every id: Size {
    if links.get(id) is some(link)
        and link.from == firing.cell
        and firing.time + link.delay <= until {
      @accounts_for(:pulse(Pulse { sender, link: id }), link.to, firing.time + link.delay)
    }
  }
}

// Arrivals were queued in the order that wins ties.
spec fn Engine.has_ranked_queue(self) -> Bool {
  every a in @queue.items() {
    a.order < @queued_count and every b in @queue.items() {
      if outranks(a.cause, b.cause) { a.order < b.order }
    }
  }
}

// Whether this cause outranks nothing in the queue, so that it may be queued next.
spec fn Engine.may_queue(self, cause: Cause) -> Bool {
  every arrival in @queue.items() { not outranks(cause, arrival.cause) }
}
