// What's true of the engine between one arrival and the next.

part of waves

// All that holds each time around the loop. `taken` has just left the queue, and is being dealt
// with.
spec fn Engine.is_sound(self, taken: Arrival?) -> Bool {
  are_routes(@routes, @inputs.tissue)
    and are_cut_times(@cut_times, @inputs.cuts, @inputs.tissue.links)
    and @has_sound_firings()
    and @has_sound_recoveries()
    and @has_sound_queue()
    and @accounts_for_stimuli(taken)
    and @accounts_for_pulses(taken)
    and settles_ties(@inputs, @firings)
    and takes_turns(@inputs, @firings)
}

// The firings so far keep the rules, and `recovered_at` is up to date with them.
spec fn Engine.has_sound_firings(self) -> Bool {
  is_in_time_order(@firings)
    and respects_recovery(@firings)
    and has_true_causes(@inputs, @firings)
    and senders_come_first(@firings)
    and @recovered_at.size == @inputs.tissue.cell_count
    and every firing in @firings {
      firing.cell < @inputs.tissue.cell_count
        and firing.time <= @inputs.until
        and @recovered_at[firing.cell] is some(end)
        and firing.recovered_at <= end
    }
}

spec fn Engine.has_sound_recoveries(self) -> Bool {
  follows_tables(@inputs.tissue, @firings) and every cell, end in @recovered_at {
    end == last_recovery_end(@firings, @firings.size, cell) and (end else 0) >= 0
  }
}

// Each cell's route has all the links that leave it, by their delay and then as they're listed.
spec fn are_routes(routes: [List<Size>], tissue: Tissue) -> Bool {
  routes.size == tissue.cell_count
    and (every cell, route in routes { is_route(route, cell, tissue.links) })
}

spec fn is_route(route: [Size], cell: Int, links: [Link]) -> Bool {
  (every id in route { id < links.size and links[id].from == cell })
    and (every id, link in links {
      if link.from == cell { route.has(id) }
    })
    and every j in 0..route.size {
      every i in 0..j {
        links[route[i]].delay < links[route[j]].delay
          or (links[route[i]].delay == links[route[j]].delay and route[i] <= route[j])
      }
    }
}

// Whether this arrival has a true cause, and could be the next to fire.
spec fn Engine.is_due(self, arrival: Arrival) -> Bool {
  if arrival.cause is :pulse(pulse) and pulse.sender >= @firings.size { return false }
  wave = @wave_of(arrival.cause)
  reaches(@inputs, @firings, arrival.cause, wave, arrival.cell, arrival.time)
    and arrival.time <= @inputs.until
    and (@firings.size == 0 or @firings[@firings.size - 1].time <= arrival.time)
    and match arrival.cause {
      :stimulus(_) => arrival.source == wave - @inputs.stimuli.size
        and @inputs.stimuli[wave].cells.get(arrival.place) == arrival.cell
      :pulse(pulse) => arrival.source == pulse.sender
        and arrival.percent == percent_for(@inputs.tissue, @firings, pulse.sender)
        and @routes.get(@firings[pulse.sender].cell) is some(route)
        and arrival.place < route.size
        and route[arrival.place] == pulse.link
    }
}

spec fn Engine.has_sound_queue(self) -> Bool {
  is_heap(@queue.items(), comes_first) and every arrival in @queue.items() { @is_due(arrival) }
}

// Whether something that reaches this cell at this time has been dealt with, or is yet to be.
spec fn Engine.accounts_for(self, cause: Cause, place: Int, cell: Int, time: Int) -> Bool {
  is_busy(@firings, cell, time) or any arrival in @queue.items() {
    arrival.cause == cause
      and arrival.place == place
      and arrival.cell == cell
      and arrival.time == time
  }
}

spec fn Engine.accounts_for_stimuli(self, taken: Arrival?) -> Bool {
  every wave, stimulus in @inputs.stimuli {
    every place, cell in stimulus.cells {
      stimulus.time > @inputs.until
        or (taken is some(arrival) and arrival.cause == :stimulus(wave) and arrival.place == place)
        or @accounts_for(:stimulus(wave), place, cell, stimulus.time)
    }
  }
}

// Whether this arrival is the pulse along link `id`, due at `time`, or is before it in its route.
spec fn stands_for(arrival: Arrival, sender: Int, id: Int, time: Int) -> Bool {
  arrival.cause is :pulse(pulse)
    and pulse.sender == sender
    and (arrival.time < time or (arrival.time == time and pulse.link <= id))
}

// Whether a pulse has been dealt with, or is yet to be. `taken` has just left the queue.
spec fn Engine.accounts_for_pulse(self, sender: Int, id: Int, taken: Arrival?) -> Bool {
  if not 0 <= sender < @firings.size { return false }
  link = @inputs.tissue.links.get(id) else return false
  time = arrival_time(@inputs.tissue, @firings, sender, link)
  time > @inputs.until
    or is_cut(@inputs.cuts, link, @firings[sender].time)
    or is_busy(@firings, link.to, time)
    or (taken is some(arrival) and stands_for(arrival, sender, id, time))
    or any arrival in @queue.items() { stands_for(arrival, sender, id, time) }
}

spec fn Engine.accounts_for_pulses(self, taken: Arrival?) -> Bool {
  every sender, firing in @firings {
    every id, link in @inputs.tissue.links {
      if link.from == firing.cell { @accounts_for_pulse(sender, id, taken) }
    }
  }
}

spec fn Engine.accounts_for_all_of(self, before: Engine) -> Bool {
  every sender: Int {
    every id: Int {
      every taken: Arrival? {
        if before.accounts_for_pulse(sender, id, taken) { @accounts_for_pulse(sender, id, taken) }
      }
    }
  }
}

// Anything else that reaches a rested cell at the same tick is still to come, behind this arrival.
proof fn first_arrival_wins(engine: Engine, arrival: Arrival) {
  require are_routes(engine.routes, engine.inputs.tissue), engine.has_sound_queue()
  require engine.is_due(arrival)
  require is_minimum(arrival, engine.queue.items(), comes_first)
  require not is_busy(engine.firings, arrival.cell, arrival.time)
  require engine.accounts_for_pulses(arrival)
  require engine.accounts_for_stimuli(arrival)

  claim wins_tie(engine.inputs, engine.firings, arrival.cause, arrival.cell, arrival.time)

  prove every pulse: Pulse {
    every wave: WaveId {
      if reaches(engine.inputs, engine.firings, :pulse(pulse), wave, arrival.cell, arrival.time) {
        engine.accounts_for_pulse(pulse.sender, pulse.link, arrival)
          and not outranks(:pulse(pulse), arrival.cause)
      }
    }
  }
}

spec fn Engine.is_next(self, arrival: Arrival) -> Bool {
  if arrival.cause is :pulse(pulse) and pulse.sender >= @firings.size { return false }
  wave = @wave_of(arrival.cause)
  is_next(@inputs, @firings, arrival.cause, wave, arrival.cell, arrival.time)
}

// Whatever should come before this arrival has already left the queue.
proof fn first_arrival_is_next(engine: Engine, arrival: Arrival) {
  require are_routes(engine.routes, engine.inputs.tissue), engine.has_sound_queue()
  require engine.is_due(arrival)
  require is_minimum(arrival, engine.queue.items(), comes_first)
  require not is_busy(engine.firings, arrival.cell, arrival.time)
  require engine.accounts_for_pulses(arrival)
  require engine.accounts_for_stimuli(arrival)
  claim engine.is_next(arrival)

  prove every sender, firing in engine.firings {
    every id, link in engine.inputs.tissue.links {
      time = arrival_time(engine.inputs.tissue, engine.firings, sender, link)
      if sends(engine.inputs.cuts, firing, link) and is_sooner(sender, id, time, arrival) {
        engine.accounts_for_pulse(sender, id, arrival)
          and not stands_for(arrival, sender, id, time)
          and (every other in engine.queue.items() { not stands_for(other, sender, id, time) })
          and is_busy(engine.firings, link.to, time)
      }
    }
  }
}

// Whether the pulse along link `id`, due at `time`, should come before this arrival.
spec fn is_sooner(sender: Int, id: Int, time: Int, arrival: Arrival) -> Bool {
  time < arrival.time
    or (time == arrival.time
      and arrival.cause is :pulse(pulse)
      and (sender < pulse.sender or (sender == pulse.sender and id < pulse.link)))
}

// A pulse that has been dealt with needn't stand for the rest of its route, once the queue does.
proof fn rest_of_route_is_enough(engine: Engine, arrival: Arrival) {
  require are_routes(engine.routes, engine.inputs.tissue), engine.is_due(arrival)
  require is_busy(engine.firings, arrival.cell, arrival.time)
  require engine.accounts_for_pulses(arrival)
  require if arrival.cause is :pulse(pulse) {
    every id in engine.routes[engine.firings[pulse.sender].cell][arrival.place + 1..] {
      engine.accounts_for_pulse(pulse.sender, id, none)
    }
  }

  claim engine.accounts_for_pulses(none)
}
