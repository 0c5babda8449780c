// Says where the waves are at a given time.

part of waves

// The leading edge of one wave: its firings that happen at that tick, or still have a pulse on its
// way. They're in the order that they fired, and `cells` has each of their cells once.
pub data Front { wave: WaveId, firings: List<FiringId>, cells: List<Size> }

// Returns a front for each wave that's moving at this time, in the order of their stimuli. The time
// has to be in the run, since an empty answer for a later one would look as if the waves had died.
pub fn History.fronts_at(self, time: Int) -> List<Front> {
  require 0 <= time <= @until
  claim never panics
  claim terminates
  claim result.strictly_sorted((a, b) => a.wave < b.wave)
  claim every front in result {
    are_on_front(@tissue, @cuts, @firings, front.firings, front.wave, time)
  }

  claim every front in result { has_its_cells(@firings, front) }
  claim every id in 0..@firings.size {
    if is_on_front(@tissue, @cuts, @firings, id, time) {
      any front in result { front.firings.has(id) }
    }
  }

  var fronts = @front_firings(time).map((wave, firings) => @front_of(wave, firings))
  fronts.sort_by(front => front.wave)
  fronts
}

// Returns the firings that are on each moving wave's front.
fn History.front_firings(self, time: Ticks) -> Map<WaveId, List<FiringId>> {
  claim every wave, ids in result { are_on_front(@tissue, @cuts, @firings, ids, wave, time) }
  claim every id, firing in @firings {
    if is_on_front(@tissue, @cuts, @firings, id, time) {
      result.get(firing.wave) is some(ids) and ids.has(id)
    }
  }

  start = @firings.partition_point(firing => firing.time < time - @tissue.longest_travel)
  end = @firings.partition_point(firing => firing.time <= time)
  var by_wave = Map<WaveId, List<FiringId>>()
  for id in start..end {
    invariant every wave, ids in by_wave {
      are_on_front(@tissue, @cuts, @firings, ids, wave, time) and every done in ids { done < id }
    }

    invariant every done in start..id {
      if is_on_front(@tissue, @cuts, @firings, done, time) {
        by_wave.get(@firings[done].wave) is some(ids) and ids.has(done)
      }
    }

    firing = @firings[id]
    if firing.time == time or @has_pulse_after(id, time) {
      by_wave.get_or_insert(firing.wave, []).push(id)
    }
  }

  by_wave
}

fn History.front_of(self, wave: WaveId, firings: [FiringId]) -> Front {
  claim result.wave == wave and result.firings == firings and has_its_cells(@firings, result)

  Front { wave, firings, cells: Set.of(@cells_of(firings)).keys() }
}

// Returns the firing that the cell is recovering from at this time, or none if it's rested.
pub fn History.recovering_from(self, cell: Int, time: Int) -> FiringId? {
  require 0 <= cell < @tissue.cell_count and 0 <= time <= @until
  claim never panics
  claim terminates
  claim if result is some(id) { id < @firings.size }
  claim every id, firing in @firings { (result == id) == occupies(firing, cell, time) }

  ids = @firings_by_cell[cell]
  latest = try ids.get(ids.partition_point(id => @firings[id].time <= time) - 1)
  if time < @firings[latest].recovered_at { latest } else { none }
}

// Whether every stimulus and pulse has arrived, so that a longer run would find nothing more.
pub fn History.is_finished(self) -> Bool {
  claim never panics
  claim terminates
  claim result
    == ((every stimulus in @stimuli { stimulus.time <= @until })
      and every id in 0..@firings.size { not is_sending(@tissue, @cuts, @firings, id, @until) })

  if @stimuli.any(stimulus => stimulus.time > @until) { return false }
  for id in 0..@firings.size {
    if @has_pulse_after(id, @until) { return false }
  }

  true
}

fn History.has_pulse_after(self, sender: FiringId, time: Int) -> Bool {
  claim result == is_sending(@tissue, @cuts, @firings, sender, time)

  firing = @firings[sender]
  if firing.time + @tissue.longest_travel <= time { return false }
  percent = @percent_of(sender)
  @tissue.links_from[firing.cell].any(id => {
    firing.time + travel_time(@tissue.links[id].delay, percent) > time
      and is_in_use(@cut_times, id, firing.time)
  })
}
