// Says how long a cell had rested when it fired, when its pulses arrive, and when links are cut.

part of waves

// Returns the ticks from the end of the cell's last recovery until this firing, or none if it's the
// cell's first.
pub fn History.rest_before(self, id: FiringId) -> Ticks? {
  require id < @firings.size
  claim never panics
  claim terminates
  claim result == rest_of(@firings, id)

  firing = @firings[id]
  ids = @firings_by_cell[firing.cell]
  previous = try ids.get(ids.partition_point(other => other < id) - 1)
  firing.time - @firings[previous].recovered_at
}

// Returns the tick at which a pulse reaches the far end of its link, which may be after `until`.
pub fn History.arrival_of(self, pulse: Pulse) -> Int {
  require pulse.sender < @firings.size and pulse.link < @tissue.links.size
  require @tissue.links[pulse.link].from == @firings[pulse.sender].cell
  require is_in_use(@cut_times, pulse.link, @firings[pulse.sender].time)
  claim never panics
  claim terminates
  claim result == arrival_time(@tissue, @firings, pulse.sender, @tissue.links[pulse.link])

  // Slowing never speeds a pulse up, and leaves those of a cell that has no table alone.
  spec unslowed = @firings[pulse.sender].time + @tissue.links[pulse.link].delay
  claim result >= unslowed
  claim if @tissue.slowing_of(@firings[pulse.sender].cell) is none { result == unslowed }

  travel = travel_time(@tissue.links[pulse.link].delay, @percent_of(pulse.sender))
  @firings[pulse.sender].time + Int(travel)
}

// Returns the tick from which nothing is sent along a link, which may be after `until`, or none if
// no cut covers it. `link` is a position in the tissue's `links`.
pub fn History.cut_time(self, link: Size) -> Ticks? {
  require link < @tissue.links.size
  claim never panics
  claim terminates
  claim is_cut_time(result, @cuts, @tissue.links[link])

  cut_time_in(@cut_times, link)
}

// Returns the percent for a firing's pulses.
fn History.percent_of(self, id: FiringId) -> Percent {
  claim result == percent_for(@tissue, @firings, id)

  // The rest takes a search to find, which a cell that has no table is spared.
  table = @tissue.slowing_of(@firings[id].cell) else return 100
  table.percent_after(@rest_before(id))
}
