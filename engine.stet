// Works through the stimuli and pulses in the order that they arrive.

part of waves

// A stimulus or a pulse that's on its way to a cell.
type Arrival { time: Ticks, order: Int, cell: Size, cause: Cause, wave: WaveId }

// Of arrivals at the same time, the one that was queued first wins. So stimuli come before pulses.
fn comes_first(a: Arrival, b: Arrival) -> Bool {
  a.time < b.time or (a.time == b.time and a.order < b.order)
}

type Engine {
  queue: Heap<Arrival> = Heap(),
  queued_count: Int = 0,
  firings: List<Firing> = [],

  // When each cell's latest recovery ends, or none if it has never fired.
  recovered_at: List<Int?>,
}

fn find_firings(
  tissue: Tissue,
  stimuli: [Stimulus],
  until: Ticks,
  max_firings: Size?,
) -> List<Firing> fails RunProblem {
  proved require are_in_range(stimuli, tissue.cell_count)
  claim never panics except [Engine.enqueue]
  claim if max_firings is some(limit) { fails or result.size <= limit } else { succeeds }
  claim if succeeds { is_in_time_order(result) and respects_recovery(result) }
  claim if succeeds { follows_table(tissue.recovery, result) }
  claim if succeeds { settles_ties(tissue.links, stimuli, result) }
  claim if succeeds { loses_nothing(tissue.links, stimuli, result, until) }
  claim if succeeds {
    has_true_causes(tissue.links, stimuli, result) and senders_come_first(result)
  }

  claim if succeeds {
    every firing in result { firing.cell < tissue.cell_count and firing.time <= until }
  }

  var engine = Engine { recovered_at: List<Int?>.filled(tissue.cell_count, none) }
  engine.queue_stimuli(tissue, stimuli, until)
  spec stimulus_count = engine.queue.size
  while engine.queue.pop(comes_first) is some(arrival) {
    // This is why a limit on the firings is also a limit on memory.
    invariant engine.queue.size <= stimulus_count + engine.firings.size

    invariant engine.has_sound_firings(tissue, stimuli, until)
    invariant engine.has_sound_recoveries(tissue.recovery)
    invariant engine.has_sound_queue(tissue, stimuli, until)
    invariant engine.accounts_for_stimuli(stimuli, until)
    invariant every sender in 0..engine.firings.size {
      engine.accounts_for_pulses(sender, tissue.links, until)
    }

    invariant engine.has_ranked_queue() and settles_ties(tissue.links, stimuli, engine.firings)

    prove arrival.cell < tissue.cell_count and engine.has_ranked_queue()
    if engine.is_recovering(arrival.cell, arrival.time) { continue }
    if max_firings is some(limit) and engine.firings.size >= limit { fail :too_many_firings(limit) }

    // Anything else that reaches this rested cell now is still in the queue, behind this arrival.
    prove not is_busy(engine.firings, arrival.cell, arrival.time)
    prove every other in engine.queue.items() {
      other.time != arrival.time or not outranks(other.cause, arrival.cause)
    }

    engine.fire(arrival, tissue, stimuli, until)
    engine.send_pulses(tissue, stimuli, until)
  }

  take engine.firings
}

fn Engine.is_recovering(self, cell: Size, time: Ticks) -> Bool {
  @recovered_at[cell] is some(end) and time < end
}

fn Engine.enqueue(edit self, time: Ticks, cell: Size, cause: Cause, wave: WaveId) {
  claim if is_heap(old @queue.items(), comes_first) { is_heap(@queue.items(), comes_first) }
  claim @accounts_for(cause, cell, time) and @accounts_for_all_of(old self)
  claim if (old self).has_ranked_queue() and (old self).may_queue(cause) { @has_ranked_queue() }
  claim every arrival in @queue.items() {
    (old @queue.items()).has(arrival)
      or (arrival.time == time
        and arrival.cell == cell
        and arrival.cause == cause
        and arrival.wave == wave)
  }

  @queue.push(Arrival { time, order: @queued_count, cell, cause, wave }, comes_first)
  @queued_count += 1
}

fn Engine.queue_stimuli(edit self, tissue: Tissue, stimuli: [Stimulus], until: Ticks) {
  proved require @firings.size == 0 and @queue.size == 0
  proved require are_in_range(stimuli, tissue.cell_count)
  claim never panics except [Engine.enqueue]
  claim @has_sound_queue(tissue, stimuli, until) and @has_ranked_queue()
  claim @accounts_for_stimuli(stimuli, until)

  for wave, stimulus in stimuli {
    invariant @has_ranked_queue() and @may_queue(:stimulus(wave))

    if stimulus.time > until { continue }
    for at, cell in stimulus.cells {
      invariant every done in stimulus.cells[..at] {
        @accounts_for(:stimulus(wave), done, stimulus.time)
      }

      invariant @has_ranked_queue() and @may_queue(:stimulus(wave))

      @enqueue(stimulus.time, cell, :stimulus(wave), wave)
    }
  }
}

fn Engine.fire(edit self, arrival: Arrival, tissue: Tissue, stimuli: [Stimulus], until: Ticks) {
  proved require @has_sound_firings(tissue, stimuli, until)
    and @has_sound_queue(tissue, stimuli, until)
  proved require is_due(arrival, @firings, tissue, stimuli, until)
  proved require arrival.cell < @recovered_at.size
    and not @is_recovering(arrival.cell, arrival.time)
  proved require every other in @queue.items() { arrival.time <= other.time }
  proved require @has_sound_recoveries(tissue.recovery)
  proved require settles_ties(tissue.links, stimuli, @firings)
    and wins_tie(tissue.links, stimuli, @firings, arrival.cause, arrival.cell, arrival.time)
  claim never panics
  claim @has_sound_firings(tissue, stimuli, until) and settles_ties(tissue.links, stimuli, @firings)
  claim @has_sound_recoveries(tissue.recovery)
  claim @has_sound_queue(tissue, stimuli, until)
  claim @firings.size == old @firings.size + 1 and (old @firings).is_prefix_of(@firings)
  claim @firings[@firings.size - 1].cause == arrival.cause
    and @firings[@firings.size - 1].cell == arrival.cell
    and @firings[@firings.size - 1].time == arrival.time
  claim is_busy(@firings, arrival.cell, arrival.time) and @accounts_for_all_of(old self)

  Arrival { time, cell, cause, wave, .. } = arrival
  rest = @recovered_at[cell].map(end => time - end)
  recovered_at = time + tissue.recovery.recovery_after(rest)
  @recovered_at[cell] = recovered_at
  firing = Firing { cell, time, recovered_at, cause, wave }
  spec before = @firings
  @firings.push(firing)

  // The new firing doesn't change the rest that came before any earlier one.
  prove every count in 0..=before.size {
    every other: Int {
      last_recovery_end(@firings, count, other) == last_recovery_end(before, count, other)
    }
  }
}

fn Engine.send_pulses(edit self, tissue: Tissue, stimuli: [Stimulus], until: Ticks) {
  proved require @has_sound_queue(tissue, stimuli, until)
  proved require @has_sound_firings(tissue, stimuli, until)
    and @has_sound_recoveries(tissue.recovery)
  proved require @firings.size > 0
    and @has_ranked_queue()
    and @may_queue(:pulse(Pulse { sender: @firings.size - 1, link: 0 }))
  claim never panics except [Engine.enqueue]
  claim @has_sound_queue(tissue, stimuli, until) and @has_ranked_queue()
  claim @accounts_for_all_of(old self)
  claim @accounts_for_pulses(@firings.size - 1, tissue.links, until)

  sender = @firings.size - 1
  firing = @firings[sender]
  for at, id in tissue.links_from[firing.cell] {
    invariant every done in tissue.links_from[firing.cell][..at] {
      firing.time + tissue.links[done].delay > until
        or @accounts_for(
          :pulse(Pulse { sender, link: done }),
          tissue.links[done].to,
          firing.time + tissue.links[done].delay,
        )
    }

    invariant @has_ranked_queue() and every next in tissue.links_from[firing.cell][at..] {
      @may_queue(:pulse(Pulse { sender, link: next }))
    }

    link = tissue.links[id]
    time = firing.time + link.delay

    // Many pulses, such as those that go backward, are already sure to be stopped.
    if time <= until and not @is_recovering(link.to, time) {
      @enqueue(time, link.to, :pulse(Pulse { sender, link: id }), firing.wave)
    }
  }
}
