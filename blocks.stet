// Finds the pulses and stimuli that were blocked. A run doesn't record them, since they can be
// worked out from the firings and would often take more memory than those do.

part of waves

// A collision is with another wave's front. A wake is the recovering cells that a front leaves
// behind, and may be the blocked wave's own.
pub type Obstacle = collision | wake

// A stimulus or a pulse that reached a cell while it was recovering from the firing `blocker`.
pub data Block {
  cell: Size,
  time: Ticks,
  cause: Cause,
  wave: WaveId,
  blocker: FiringId,
  obstacle: Obstacle,
}

// A pulse went on if it fired its cell, or its wave fired that cell by a path at least as fast
// after the pulse had left. It's absorbed if it fell back or sideways onto its own wave's front.
type Fate = never_sent | on_its_way | went_on | absorbed | blocked(Block)

// Returns the blocked stimuli and pulses, in time order. A pulse that only meets its own wave's
// front, as those that go backward do, isn't blocked.
pub fn History.blocks(self) -> List<Block> {
  claim never panics
  claim terminates
  claim every block in result { @is_block(block) }
  claim every block: Block {
    if @is_block(block) { result.has(block) }
  }

  claim result.all_distinct(block => (block.cause, block.cell))
  claim result.sorted((a, b) => a.time < b.time)
  claim every j, later in result {
    every earlier in result[..j] {
      earlier.time != later.time or not outranks(later.cause, earlier.cause)
    }
  }

  // Nothing is reported as blocked at a cell that it fired.
  claim every block in result {
    every firing in @firings { firing.cell != block.cell or firing.cause != block.cause }
  }

  // Nor is a pulse that a cut kept from being sent.
  claim every block in result { not defies_a_cut(@cuts, @firings, block.cause, block.cell) }

  // However slow a link is, a pulse that comes too soon after another along it is reported,
  // whichever of them set out first.
  claim every pulse: Pulse {
    if @comes_too_soon(pulse) {
      any block in result { block.cause == :pulse(pulse) and block.obstacle == :wake }
    }
  }

  var blocks = @blocked_stimuli()
  delays_back = return_delays(@tissue.links)
  for sender, firing in @firings {
    invariant @has_blocks_up_to(blocks, sender, [])

    links = @tissue.links_from[firing.cell]
    for at, link in links {
      invariant @has_blocks_up_to(blocks, sender, links[..at])

      if @fate_of(Pulse { sender, link }, delays_back) is :blocked(block) { blocks.push(block) }
    }
  }

  prove every pulse: Pulse {
    if @comes_too_soon(pulse) { @meets_wake(pulse) }
  } by {
    too_soon_is_wake(self, pulse)
  }

  blocks.sort_by_int(block => block.time)
  blocks
}

fn History.blocked_stimuli(self) -> List<Block> {
  claim @has_blocks_up_to(result, 0, [])

  var blocks = List<Block>()
  for wave, stimulus in @stimuli {
    invariant @has_stimulus_blocks_up_to(blocks, wave, [])

    time = stimulus.time
    if time > @until { continue }
    cells = Set.of(stimulus.cells).keys()
    for at, cell in cells {
      invariant @has_stimulus_blocks_up_to(blocks, wave, cells[..at])

      blocker = @firing_met(cell, time)
      met = @firings[blocker]
      if met.cause == :stimulus(wave) { continue }
      obstacle: Obstacle = if met.time == time { :collision } else { :wake }
      blocks.push(Block { cell, time, cause: :stimulus(wave), wave, blocker, obstacle })
    }
  }

  blocks
}

fn History.fate_of(self, pulse: Pulse, delays_back: [Int?]) -> Fate {
  proved require are_return_delays(@tissue.links, delays_back) and @is_from_its_sender(pulse)
  claim (result is :on_its_way | :went_on) == @keeps_wave_alive(pulse)
  claim if result is :blocked(block) { @is_block(block) and block.cause == :pulse(pulse) }
  claim every block: Block {
    if @is_block(block) and block.cause == :pulse(pulse) { result == :blocked(block) }
  }

  sender = @firings[pulse.sender]
  link = @tissue.links[pulse.link]
  if not is_in_use(@cut_times, pulse.link, sender.time) { return :never_sent }
  time = @arrival_of(pulse)
  if time > @until { return :on_its_way }

  blocker = @firing_met(link.to, time)
  met = @firings[blocker]
  is_same_wave = met.wave == sender.wave
  if met.cause == :pulse(pulse) { return :went_on }

  // On a slow link, what's ahead of the pulse may reach the far cell after the pulse has set out.
  is_ahead = blocker == pulse.sender or (met.cause is :pulse(other) and @is_ahead_of(other, pulse))

  // With a delay of 0, only the order of the firings tells going forward from going back.
  is_tie = met.time == time and blocker > pulse.sender and met.cause is :pulse(_)
  if is_same_wave and (met.time > sender.time or is_tie) and not is_ahead { return :went_on }

  // The other firing is a front if it hadn't yet passed the sender's cell when the sender fired.
  // The links back are cut when this one is.
  proof longer_links_take_longer(percent_for(@tissue, @firings, blocker))
  is_crossing = link.from != link.to
    and delays_back[pulse.link] is some(delay)
    and is_in_use(@cut_times, pulse.link, met.time)
    and met.time + travel_time(delay, @percent_of(blocker)) >= sender.time
  prove is_crossing == @is_oncoming(sender, blocker)
  is_front = is_crossing or (met.time >= sender.time and not is_ahead)
  if is_front and is_same_wave { return :absorbed }
  obstacle: Obstacle = if is_front { :collision } else { :wake }
  :blocked(Block {
    cell: link.to,
    time,
    cause: :pulse(pulse),
    wave: sender.wave,
    blocker,
    obstacle,
  })
}

// Of two pulses that reach one cell, says whether the first to arrive is ahead of the other: it
// left the same cell earlier, or else overtook it on the same link.
fn History.is_ahead_of(self, first: Pulse, other: Pulse) -> Bool {
  first.link == other.link
    or (first.sender < other.sender and @firings[first.sender].cell == @firings[other.sender].cell)
}

// Returns the firing that an arrival caused, or else the one that stopped it.
fn History.firing_met(self, cell: Int, time: Int) -> FiringId {
  claim result < @firings.size
  claim every id, firing in @firings { (result == id) == occupies(firing, cell, time) }

  @recovering_from(cell, time) else panic("whatever reaches a rested cell fires it")
}

// Returns, for each link, the longest delay of any link that goes the opposite way.
fn return_delays(links: [Link]) -> List<Int?> {
  claim are_return_delays(links, result)

  var longest = Map<(Int, Int), Int>()
  for at, link in links {
    invariant every done in links[..at] {
      longest.get((done.from, done.to)) is some(delay) and done.delay <= delay
    }

    invariant every (from, to), delay in longest {
      any done in links[..at] { done.from == from and done.to == to and done.delay == delay }
    }

    edit delay = longest.get_or_insert((link.from, link.to), link.delay)
    delay = max(delay, link.delay)
  }

  links.map(link => longest.get((link.to, link.from)))
}
