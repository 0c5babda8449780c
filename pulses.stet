// Says how long a cell had rested when it fired.

part of waves

// Returns the ticks from the end of the cell's last recovery until this firing, or none if it's the
// cell's first.
pub fn History.rest_before(self, id: FiringId) -> Ticks? {
  require id < @firings.size
  claim never panics
  claim terminates
  claim result == rest_of(@firings, id)

  firing = @firings[id]
  ids = @firings_by_cell[firing.cell]
  previous = try ids.get(ids.partition_point(other => other < id) - 1)
  firing.time - @firings[previous].recovered_at
}
