// Decides what became of a pulse, which is what both blocks and deaths are worked out from. Each
// function's rule is in NOTES.md, under "What becomes of a pulse".

part of waves

// A pulse is absorbed if it fell back or sideways onto its own wave's front.
type Fate = never_sent | on_its_way | went_on | absorbed | blocked(Block)

// `delays_back` is what `return_delays` gives for the tissue's links.
fn History.fate_of(self, pulse: Pulse, delays_back: [Int?]) -> Fate {
  proved require are_return_delays(@tissue.links, delays_back) and @is_from_its_sender(pulse)
  claim (result is :on_its_way | :went_on) == @keeps_wave_alive(pulse)
  claim if result is :blocked(block) { @is_block(block) and block.cause == :pulse(pulse) }
  claim every block: Block {
    if @is_block(block) and block.cause == :pulse(pulse) { result == :blocked(block) }
  }

  sender = @firings[pulse.sender]
  if not is_in_use(@cut_times, pulse.link, sender.time) { return :never_sent }
  time = @arrival_of(pulse)
  if time > @until { return :on_its_way }

  cell = @tissue.links[pulse.link].to
  met = @firing_met(cell, time)
  if @went_on(pulse, met, time) { return :went_on }

  is_front = @met_front(pulse, met, delays_back)
  if is_front and @firings[met].wave == sender.wave { return :absorbed }
  obstacle: Obstacle = if is_front { :collision } else { :wake }
  :blocked(Block { cell, time, cause: :pulse(pulse), wave: sender.wave, blocker: met, obstacle })
}

// Returns the firing that an arrival caused, or else the one that its cell was recovering from.
fn History.firing_met(self, cell: Int, time: Int) -> FiringId {
  claim result < @firings.size
  claim every id, firing in @firings { (result == id) == occupies(firing, cell, time) }

  @recovering_from(cell, time) else panic("whatever reaches a rested cell fires it")
}

// Whether a pulse that arrived at `time` fired its cell, or its own wave did so for it, by a faster
// path or in a tie.
fn History.went_on(self, pulse: Pulse, met: FiringId, time: Int) -> Bool {
  sender = @firings[pulse.sender]
  firing = @firings[met]
  if firing.cause == :pulse(pulse) { return true }
  if firing.wave != sender.wave { return false }

  // With a delay of 0, only the order of the firings tells going forward from going back.
  is_tie = firing.time == time and met > pulse.sender and firing.cause is :pulse(_)
  (firing.time > sender.time or is_tie) and not @was_ahead(firing.cause, pulse)
}

// Whether a pulse that didn't go on met a front, and not a wake.
fn History.met_front(self, pulse: Pulse, met: FiringId, delays_back: [Int?]) -> Bool {
  proved require are_return_delays(@tissue.links, delays_back) and @could_meet(pulse, met)

  firing = @firings[met]
  is_new = firing.time >= @firings[pulse.sender].time and met != pulse.sender

  // On a slow link, what's ahead of the pulse may reach the far cell after the pulse has set out.
  (is_new and not @was_ahead(firing.cause, pulse)) or @crossed(pulse, met, delays_back)
}

// Whether the cause of the firing that a pulse met was another pulse, which left the same cell
// earlier or else overtook it on the same link.
fn History.was_ahead(self, cause: Cause, pulse: Pulse) -> Bool {
  :pulse(other) = cause else return false
  other.link == pulse.link
    or (other.sender < pulse.sender and @firings[other.sender].cell == @firings[pulse.sender].cell)
}

// Whether the firing that a pulse met sent one back, which hadn't yet arrived when this one left.
fn History.crossed(self, pulse: Pulse, met: FiringId, delays_back: [Int?]) -> Bool {
  proved require are_return_delays(@tissue.links, delays_back) and @could_meet(pulse, met)
  claim result == @crosses(pulse, met)

  link = @tissue.links[pulse.link]
  firing = @firings[met]
  proof longer_links_take_longer(percent_for(@tissue, @firings, met))

  // The links back are cut when this one is.
  link.from != link.to
    and delays_back[pulse.link] is some(delay)
    and is_in_use(@cut_times, pulse.link, firing.time)
    and firing.time + travel_time(delay, @percent_of(met)) >= @firings[pulse.sender].time
}

// Returns, for each link, the longest delay of any link that goes the opposite way.
fn return_delays(links: [Link]) -> List<Int?> {
  claim are_return_delays(links, result)

  var longest = Map<(Int, Int), Int>()
  for at, link in links {
    invariant every done in links[..at] {
      longest.get((done.from, done.to)) is some(delay) and done.delay <= delay
    }

    invariant every (from, to), delay in longest {
      any done in links[..at] { done.from == from and done.to == to and done.delay == delay }
    }

    edit delay = longest.get_or_insert((link.from, link.to), link.delay)
    delay = max(delay, link.delay)
  }

  links.map(link => longest.get((link.to, link.from)))
}
