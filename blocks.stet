// Finds the pulses and stimuli that were blocked. A run doesn't record them, since they can be
// worked out from the firings and would often take more memory than those do.

part of waves

// A collision is with another wave's front. A wake is the recovering cells that a front leaves
// behind, and may be the blocked wave's own.
pub type Obstacle = collision | wake

// A stimulus or a pulse that reached a cell while it was recovering from the firing `blocker`.
pub data Block {
  cell: Size,
  time: Ticks,
  cause: Cause,
  wave: WaveId,
  blocker: FiringId,
  obstacle: Obstacle,
}

// Returns the blocked stimuli and pulses, in time order. A pulse that only meets its own wave's
// front, as those that go backward do, isn't blocked.
pub fn History.blocks(self) -> List<Block> {
  claim never panics
  claim terminates
  claim every block in result { @is_block(block) }
  claim every block: Block {
    if @is_block(block) { result.has(block) }
  }

  claim result.all_distinct(block => (block.cause, block.cell))
  claim result.sorted((a, b) => a.time < b.time)
  claim every j, later in result {
    every earlier in result[..j] {
      earlier.time != later.time or not outranks(later.cause, earlier.cause)
    }
  }

  // Nothing is reported as blocked at a cell that it fired.
  claim every block in result {
    every firing in @firings { firing.cell != block.cell or firing.cause != block.cause }
  }

  // Nor is a pulse that a cut kept from being sent.
  claim every block in result { not defies_a_cut(@cuts, @firings, block.cause, block.cell) }

  // However slow a link is, a pulse that comes too soon after another along it is reported,
  // whichever of them set out first.
  claim every pulse: Pulse {
    if @comes_too_soon(pulse) {
      any block in result { block.cause == :pulse(pulse) and block.obstacle == :wake }
    }
  }

  var blocks = @blocked_stimuli()
  delays_back = return_delays(@tissue.links)
  for sender, firing in @firings {
    invariant @has_blocks_up_to(blocks, sender, [])

    links = @tissue.links_from[firing.cell]
    for at, link in links {
      invariant @has_blocks_up_to(blocks, sender, links[..at])

      if @fate_of(Pulse { sender, link }, delays_back) is :blocked(block) { blocks.push(block) }
    }
  }

  prove every pulse: Pulse {
    if @comes_too_soon(pulse) { @meets_wake(pulse) }
  } by {
    too_soon_is_wake(self, pulse)
  }

  blocks.sort_by_int(block => block.time)
  blocks
}

fn History.blocked_stimuli(self) -> List<Block> {
  claim @has_blocks_up_to(result, 0, [])

  var blocks = List<Block>()
  for wave, stimulus in @stimuli {
    invariant @has_stimulus_blocks_up_to(blocks, wave, [])

    time = stimulus.time
    if time > @until { continue }
    cells = Set.of(stimulus.cells).keys()
    for at, cell in cells {
      invariant @has_stimulus_blocks_up_to(blocks, wave, cells[..at])

      blocker = @firing_met(cell, time)
      met = @firings[blocker]
      if met.cause == :stimulus(wave) { continue }
      obstacle: Obstacle = if met.time == time { :collision } else { :wake }
      blocks.push(Block { cell, time, cause: :stimulus(wave), wave, blocker, obstacle })
    }
  }

  blocks
}
