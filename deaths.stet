// Finds the places where waves died.

part of waves

// At a dead end nothing blocked the wave, but there was no cell left that it hadn't just fired.
// That happens at an edge or a cut, and where two arms of one wave meet.
pub type Ending = dead_end | blocked(Obstacle)

// A firing from which its wave got no further. `time` is when it fired.
pub data Death { firing: FiringId, cell: Size, time: Ticks, wave: WaveId, ending: Ending }

// Returns the deaths in time order. A firing isn't among them until all of its pulses have arrived.
pub fn History.deaths(self) -> List<Death> {
  claim never panics
  claim terminates
  claim every death in result { @is_death(death) }
  claim every id in 0..@firings.size {
    if @has_died_at(id) {
      any death in result { death.firing == id }
    }
  }

  claim result.strictly_sorted((a, b) => a.firing < b.firing)

  // No wave went on from a place where it's reported dead, and none still can.
  claim every death in result {
    is_spent(@tissue, @cuts, @firings, death.firing, @until)
      and death.cell == @firings[death.firing].cell
  }

  // A firing that has no links left dies at a dead end.
  claim every id, firing in @firings {
    if every link in @tissue.links { not sends(@cuts, firing, link) } {
      any death in result { death.firing == id and death.ending == :dead_end }
    }
  }

  is_sender = @mark_senders()
  delays_back = return_delays(@tissue.links)
  var deaths = List<Death>()
  for id, firing in @firings {
    invariant deaths.strictly_sorted((a, b) => a.firing < b.firing)
      and every death in deaths { death.firing < id }
    invariant every done in 0..id {
      if @has_died_at(done) {
        any death in deaths { death.firing == done }
      }
    }

    if is_sender[id] or @has_pulse_after(id, @until) { continue }
    ending = @ending_of(id, delays_back) else continue
    deaths.push(Death {
      firing: id,
      cell: firing.cell,
      time: firing.time,
      wave: firing.wave,
      ending,
    })
  }

  deaths
}

// Says of each firing whether it caused another.
fn History.mark_senders(self) -> List<Bool> {
  claim result.size == @firings.size
  claim every firing in @firings {
    if firing.sender() is some(sender) { result[sender] }
  }

  claim every id, is_sender in result {
    if is_sender {
      any firing in @firings { firing.cause is :pulse(pulse) and pulse.sender == id }
    }
  }

  var is_sender = List.filled(@firings.size, false)
  for firing in @firings {
    if firing.sender() is some(sender) { is_sender[sender] = true }
  }

  is_sender
}

// Returns none if the wave went on, or still may. A wake outranks a collision.
fn History.ending_of(self, sender: FiringId, delays_back: [Int?]) -> Ending? {
  proved require are_return_delays(@tissue.links, delays_back)
  claim (result is not none) == @has_died_at(sender)
  claim if result is some(ending) { @is_ending(sender, ending) }

  var ending = Ending.dead_end
  links = @tissue.links_from[@firings[sender].cell]
  for at, link in links {
    invariant if ending is :blocked(obstacle) { @is_stopped_by(sender, obstacle) }
    invariant every block: Block {
      if @is_block(block)
          and block.cause is :pulse(pulse)
          and pulse.sender == sender
          and links[..at].has(pulse.link) {
        ending == :blocked(:wake) or ending == :blocked(block.obstacle)
      }
    }

    match @fate_of(Pulse { sender, link }, delays_back) {
      :on_its_way | :went_on => return none
      :never_sent | :absorbed => {}
      :blocked(block) => if ending != :blocked(:wake) { ending = :blocked(block.obstacle) }
    }
  }

  ending
}
