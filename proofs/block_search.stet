// What's true partway through the search for blocks.

part of waves

spec fn are_ranked(blocks: [Block]) -> Bool {
  every j in 0..blocks.size {
    every i in 0..j { not outranks(blocks[j].cause, blocks[i].cause) }
  }
}

// Stimuli come first, then the pulses of the firings before `sender`, and then its own along
// `links`.
spec fn is_pulse_done(block: Block, sender: Int, links: [Size]) -> Bool {
  match block.cause {
    :stimulus(_) => true
    :pulse(pulse) => pulse.sender < sender or (pulse.sender == sender and links.has(pulse.link))
  }
}

// Whether these are the blocks of every stimulus and of the pulses so far, once each.
spec fn History.has_blocks_up_to(self, blocks: [Block], sender: Int, links: [Size]) -> Bool {
  blocks.all_distinct(block => (block.cause, block.cell))
    and are_ranked(blocks)
    and (every block in blocks { @is_block(block) and is_pulse_done(block, sender, links) })
    and every block: Block {
      if @is_block(block) and is_pulse_done(block, sender, links) { blocks.has(block) }
    }
}

spec fn is_stimulus_done(block: Block, wave: Int, cells: [Int]) -> Bool {
  block.cause is :stimulus(id) and (id < wave or (id == wave and cells.has(block.cell)))
}

// Whether these are the blocks of the stimuli before `wave`, and of that one at `cells`, once each.
spec fn History.has_stimulus_blocks_up_to(self, blocks: [Block], wave: Int, cells: [Int]) -> Bool {
  blocks.all_distinct(block => (block.cause, block.cell))
    and are_ranked(blocks)
    and (every block in blocks { @is_block(block) and is_stimulus_done(block, wave, cells) })
    and every block: Block {
      if @is_block(block) and is_stimulus_done(block, wave, cells) { blocks.has(block) }
    }
}

spec fn History.meets_wake(self, pulse: Pulse) -> Bool {
  any block: Block {
    @is_block(block) and block.cause == :pulse(pulse) and block.obstacle == :wake
  }
}

proof fn too_soon_is_wake(history: History, pulse: Pulse) {
  require history.comes_too_soon(pulse)
  claim history.meets_wake(pulse)

  sender = history.firings[pulse.sender]
  link = history.tissue.links[pulse.link]
  time = arrival_time(history.tissue, history.firings, pulse.sender, link)
  if history.firings.find_where(met => occupies(met, link.to, time)) is some(blocker) {
    prove history.is_block(Block {
      cell: link.to,
      time,
      cause: :pulse(pulse),
      wave: sender.wave,
      blocker,
      obstacle: :wake,
    })
  }
}
