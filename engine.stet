// Works through the stimuli and pulses in the order that they arrive.

part of waves

// A stimulus or a pulse that's on its way to a cell.
type Arrival { time: Ticks, order: Int, cell: Size, cause: Cause, wave: WaveId }

// Of arrivals at the same time, the one that was queued first wins. So stimuli come before pulses.
fn comes_first(a: Arrival, b: Arrival) -> Bool {
  a.time < b.time or (a.time == b.time and a.order < b.order)
}

type Engine {
  queue: Heap<Arrival> = Heap(),
  queued_count: Int = 0,
  firings: List<Firing> = [],

  // When each cell's latest recovery ends, or none if it has never fired.
  recovered_at: List<Int?>,
}

fn find_firings(
  tissue: Tissue,
  stimuli: [Stimulus],
  until: Ticks,
  max_firings: Size?,
) -> List<Firing> fails RunProblem {
  var engine = Engine { recovered_at: List<Int?>.filled(tissue.cell_count, none) }
  engine.queue_stimuli(stimuli, until)
  while engine.queue.pop(comes_first) is some(arrival) {
    if engine.is_recovering(arrival.cell, arrival.time) { continue }
    if max_firings is some(limit) and engine.firings.size >= limit { fail :too_many_firings(limit) }
    engine.fire(arrival, tissue.recovery)
    engine.send_pulses(engine.firings.size - 1, tissue, until)
  }

  take engine.firings
}

fn Engine.is_recovering(self, cell: Size, time: Ticks) -> Bool {
  @recovered_at[cell] is some(end) and time < end
}

fn Engine.enqueue(edit self, time: Ticks, cell: Size, cause: Cause, wave: WaveId) {
  @queue.push(Arrival { time, order: @queued_count, cell, cause, wave }, comes_first)
  @queued_count += 1
}

fn Engine.queue_stimuli(edit self, stimuli: [Stimulus], until: Ticks) {
  for wave, stimulus in stimuli {
    if stimulus.time > until { continue }
    for cell in stimulus.cells { @enqueue(stimulus.time, cell, :stimulus(wave), wave) }
  }
}

fn Engine.fire(edit self, arrival: Arrival, recovery: RecoveryTable) {
  Arrival { time, cell, cause, wave, .. } = arrival
  rest = @recovered_at[cell].map(end => time - end)
  recovered_at = time + recovery.recovery_after(rest)
  @recovered_at[cell] = recovered_at
  @firings.push(Firing { cell, time, recovered_at, cause, wave })
}

fn Engine.send_pulses(edit self, sender: FiringId, tissue: Tissue, until: Ticks) {
  firing = @firings[sender]
  for id in tissue.links_from[firing.cell] {
    link = tissue.links[id]
    time = firing.time + link.delay

    // Many pulses, such as those that go backward, are already sure to be stopped.
    if time <= until and not @is_recovering(link.to, time) {
      @enqueue(time, link.to, :pulse(Pulse { sender, link: id }), firing.wave)
    }
  }
}
