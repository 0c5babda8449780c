// Works through the stimuli and pulses in the order that they arrive.

part of waves

// A stimulus or a pulse that's on its way to a cell.
type Arrival {
  time: Ticks,

  // A pulse's sender. Stimuli are numbered below 0, in the order that they're listed.
  source: Int,

  // The cell's position in its stimulus, or the link's in its sender's route.
  place: Size,
  cell: Size,
  cause: Cause,

  // The percent for all of the sender's pulses, which is needed to queue the next.
  percent: Percent = 100,
}

fn comes_first(a: Arrival, b: Arrival) -> Bool {
  if a.time != b.time { return a.time < b.time }
  a.source < b.source or (a.source == b.source and a.place < b.place)
}

type Engine {
  // The code takes the stimuli from here just once, to queue them. Only the proofs read the cuts.
  inputs: Inputs,

  // What the code reads in place of the cuts: the tick at which each link is cut.
  cut_times: [Ticks?],

  // Of each firing's pulses, this holds only the next to arrive.
  queue: Heap<Arrival> = Heap(),
  firings: List<Firing> = [],

  // When each cell's latest recovery ends, or none if it has never fired.
  recovered_at: List<Int?>,

  // For each cell, the links that leave it, in the order that their pulses arrive. Slowing
  // doesn't change that order, since a firing's pulses all get the same percent.
  routes: List<List<Size>>,
}

fn find_firings(inputs: Inputs, cut_times: [Ticks?], max_firings: Size?) -> List<Firing>
    fails RunProblem {
  proved require are_cut_times(cut_times, inputs.cuts, inputs.tissue.links)
  proved require are_in_range(inputs.stimuli, inputs.tissue.cell_count)
  claim never panics
  claim if max_firings is some(limit) { fails or result.size <= limit } else { succeeds }
  claim if succeeds { is_in_time_order(result) and respects_recovery(result) }
  claim if succeeds { follows_tables(inputs.tissue, result) }
  claim if succeeds { settles_ties(inputs, result) }
  claim if succeeds { takes_turns(inputs, result) }
  claim if succeeds { loses_nothing(inputs, result) }
  claim if succeeds {
    has_true_causes(inputs, result) and senders_come_first(result)
  }

  claim if succeeds {
    every firing in result {
      firing.cell < inputs.tissue.cell_count and firing.time <= inputs.until
    }
  }

  recovered_at = List<Int?>.filled(inputs.tissue.cell_count, none)
  var engine = Engine { inputs, cut_times, recovered_at, routes: find_routes(inputs.tissue) }
  engine.queue_stimuli()
  spec stimulus_count = engine.queue.size
  while engine.queue.pop(comes_first) is some(arrival) {
    // This is why a limit on the firings is also a limit on memory.
    invariant engine.queue.size <= stimulus_count + engine.firings.size
    invariant engine.is_sound(none)

    if not engine.is_recovering(arrival.cell, arrival.time) {
      if max_firings is some(limit) and engine.firings.size >= limit {
        fail :too_many_firings(limit)
      }

      engine.fire_and_send(arrival)
    }

    engine.move_past(arrival)
  }

  take engine.firings
}

fn find_routes(tissue: Tissue) -> List<List<Size>> {
  claim never panics
  claim are_routes(result, tissue)

  tissue.links_from.map(ids => ids.sorted_by(id => (tissue.links[id].delay, id)))
}

fn Engine.is_recovering(self, cell: Size, time: Ticks) -> Bool {
  @recovered_at[cell] is some(end) and time < end
}

// An Arrival doesn't hold its wave, since a larger one makes the queue slower.
fn Engine.wave_of(self, cause: Cause) -> WaveId {
  match cause {
    :stimulus(wave) => wave
    :pulse(pulse) => @firings[pulse.sender].wave
  }
}

fn Engine.enqueue(edit self, arrival: Arrival) {
  claim if is_heap(old @queue.items(), comes_first) { is_heap(@queue.items(), comes_first) }
  claim @queue.size == old @queue.size + 1 and @queue.items().has(arrival)
  claim every other in old @queue.items() { @queue.items().has(other) }
  claim every other in @queue.items() { other == arrival or (old @queue.items()).has(other) }

  @queue.push(arrival, comes_first)
}

fn Engine.queue_stimuli(edit self) {
  proved require @firings.size == 0 and @queue.size == 0
  proved require are_in_range(@inputs.stimuli, @inputs.tissue.cell_count)
  claim never panics
  claim @has_sound_queue()
  claim @accounts_for_stimuli(none)

  for wave, stimulus in @inputs.stimuli {
    if stimulus.time > @inputs.until { continue }
    source = wave - @inputs.stimuli.size
    for place, cell in stimulus.cells {
      invariant every done in 0..place {
        @accounts_for(:stimulus(wave), done, stimulus.cells[done], stimulus.time)
      }

      @enqueue(Arrival { time: stimulus.time, source, place, cell, cause: :stimulus(wave) })
    }
  }
}

// Fires the rested cell that this arrival reaches, and queues the first of its pulses.
fn Engine.fire_and_send(edit self, arrival: Arrival) {
  proved require @is_sound(arrival) and @is_due(arrival)
  proved require is_minimum(arrival, @queue.items(), comes_first)
  proved require arrival.cell < @recovered_at.size
    and not @is_recovering(arrival.cell, arrival.time)
  claim never panics
  claim @is_sound(arrival) and @is_due(arrival) and is_busy(@firings, arrival.cell, arrival.time)
  claim @firings.size == old @firings.size + 1 and @queue.size <= old @queue.size + 1

  proof first_arrival_wins(self, arrival)
  proof first_arrival_is_next(self, arrival)
  percent = @fire(arrival)
  @queue_next_pulse(@firings.size - 1, 0, percent)
  prove every id, link in @inputs.tissue.links {
    if link.from == arrival.cell { @accounts_for_pulse(@firings.size - 1, id, arrival) }
  }
}

// Once a pulse has arrived, the next from the same sender takes its place in the queue.
fn Engine.move_past(edit self, arrival: Arrival) {
  proved require @is_sound(arrival) and @is_due(arrival)
  proved require is_busy(@firings, arrival.cell, arrival.time)
  claim never panics
  claim @is_sound(none) and @queue.size <= old @queue.size + 1

  if arrival.cause is :pulse(pulse) {
    proof longer_links_take_longer(arrival.percent)
    @queue_next_pulse(pulse.sender, arrival.place + 1, arrival.percent)
  }

  proof rest_of_route_is_enough(self, arrival)
}

// Returns the percent for the new firing's pulses.
fn Engine.fire(edit self, arrival: Arrival) -> Percent {
  proved require @has_sound_firings() and @has_sound_queue()
  proved require @is_due(arrival)
  proved require arrival.cell < @recovered_at.size
    and not @is_recovering(arrival.cell, arrival.time)
  proved require every other in @queue.items() { arrival.time <= other.time }
  proved require @has_sound_recoveries()
  proved require settles_ties(@inputs, @firings)
    and wins_tie(@inputs, @firings, arrival.cause, arrival.cell, arrival.time)
  proved require takes_turns(@inputs, @firings) and @is_next(arrival)
  claim never panics
  claim takes_turns(@inputs, @firings)
  claim @has_sound_firings() and settles_ties(@inputs, @firings)
  claim @has_sound_recoveries()
  claim @has_sound_queue()
  claim @firings.size == old @firings.size + 1 and (old @firings).is_prefix_of(@firings)
  claim @firings[@firings.size - 1].cause == arrival.cause
    and @firings[@firings.size - 1].cell == arrival.cell
    and @firings[@firings.size - 1].time == arrival.time
  claim result == percent_for(@inputs.tissue, @firings, @firings.size - 1)
  claim is_busy(@firings, arrival.cell, arrival.time)
  claim @accounts_for_all_of(old self)
  claim every cell: Int {
    every time: Int {
      if is_busy(old @firings, cell, time) { is_busy(@firings, cell, time) }
    }
  }

  Arrival { time, cell, cause, .. } = arrival
  rest = @recovered_at[cell].map(end => time - end)
  recovered_at = time + @inputs.tissue.recovery_of(cell).recovery_after(rest)
  @recovered_at[cell] = recovered_at
  firing = Firing { cell, time, recovered_at, cause, wave: @wave_of(cause) }
  spec before = @firings
  @firings.push(firing)

  // The new firing doesn't change the rest that came before any earlier one.
  prove every count in 0..=before.size {
    every other: Int {
      last_recovery_end(@firings, count, other) == last_recovery_end(before, count, other)
    }
  }

  @inputs.tissue.percent_after(cell, rest)
}

// Queues the first of a firing's pulses that may fire a cell, from `start` in its route. A run
// takes about a fifth longer if this isn't inlined.
inline fn Engine.queue_next_pulse(edit self, sender: FiringId, start: Int, percent: Percent) {
  proved require @has_sound_firings() and @has_sound_recoveries()
  proved require are_routes(@routes, @inputs.tissue) and @has_sound_queue()
  proved require sender < @firings.size and 0 <= start <= @routes[@firings[sender].cell].size
  proved require are_cut_times(@cut_times, @inputs.cuts, @inputs.tissue.links)
  proved require percent == percent_for(@inputs.tissue, @firings, sender)
  proved require every id in @routes[@firings[sender].cell][start..] {
    @firings[@firings.size - 1].time
      <= arrival_time(@inputs.tissue, @firings, sender, @inputs.tissue.links[id])
  }

  claim never panics
  claim @has_sound_queue() and @queue.size <= old @queue.size + 1
  claim every other in old @queue.items() { @queue.items().has(other) }
  claim @accounts_for_all_of(old self)
  claim every id in @routes[@firings[sender].cell][start..] {
    @accounts_for_pulse(sender, id, none)
  }

  firing = @firings[sender]
  for place in start..@routes[firing.cell].size {
    id = @routes[firing.cell][place]
    link = @inputs.tissue.links[id]
    travel = travel_time(link.delay, percent)
    if travel > @inputs.until - firing.time { return }
    time = firing.time + Int(travel)

    // Many pulses, such as those that go backward, are already sure to be stopped.
    if @is_recovering(link.to, time) { continue }
    if not is_in_use(@cut_times, id, firing.time) { continue }
    cause: Cause = :pulse(Pulse { sender, link: id })
    @enqueue(Arrival { time, source: sender, place, cell: link.to, cause, percent })

    return
  }
}
