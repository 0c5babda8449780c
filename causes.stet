// Follows recorded causes back to their stimulus.

part of waves

// Returns the firing whose pulse caused this one, or none if a stimulus did.
pub fn Firing.sender(self) -> FiringId? {
  claim if @cause is :pulse(pulse) { result == pulse.sender } else { result is none }

  match @cause {
    :stimulus(_) => none
    :pulse(pulse) => pulse.sender
  }
}

// Returns the firings that led to this one, from the one that its stimulus caused to itself.
pub fn History.chain_to(self, id: FiringId) -> List<FiringId> {
  require id < @firings.size
  claim never panics
  claim terminates
  claim is_chain(@firings, result) and result[result.size - 1] == id
  claim @firings[result[0]].cause == :stimulus(@firings[id].wave)

  @chain_since(0, id)
}

// Returns the part of the chain to `id` that comes no sooner than the firing `start`.
fn History.chain_since(self, start: FiringId, id: FiringId) -> List<FiringId> {
  require id < @firings.size
  claim terminates
  claim is_chain(@firings, result) and result[result.size - 1] == id
  claim @firings[result[0]].wave == @firings[id].wave
  claim if @firings[result[0]].sender() is some(sender) { sender < start }
  claim if leads_to(@firings, start, id) { result[0] == start }

  var chain: List<FiringId> = [id], at = id
  while @firings[at].sender() is some(sender) and sender >= start {
    decreases at
    invariant chain.size > 0 and chain[0] == id and chain[chain.size - 1] == at
    invariant every i in 1..chain.size { @firings[chain[i - 1]].sender() == chain[i] }
    invariant if leads_to(@firings, start, id) { at == start or leads_to(@firings, start, at) }

    chain.push(sender)
    at = sender
  }

  chain.reverse()
  chain
}

pub fn History.cells_of(self, ids: [FiringId]) -> List<Size> {
  require ids.all(id => id < @firings.size)
  claim result.size == ids.size and every i, id in ids { result[i] == @firings[id].cell }

  ids.map(id => @firings[id].cell)
}
