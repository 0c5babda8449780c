// What has to be true before a pulse's fate can be decided.

part of waves

spec fn are_return_delays(links: [Link], delays: [Int?]) -> Bool {
  delays.size == links.size and every id, link in links {
    (every back in links {
      if back.from == link.to and back.to == link.from {
        delays[id] is some(longest) and back.delay <= longest
      }
    })
      and (delays[id] is none or any back in links {
        back.from == link.to and back.to == link.from and back.delay == delays[id]
      })
  }
}

spec fn History.is_from_its_sender(self, pulse: Pulse) -> Bool {
  pulse.sender < @firings.size
    and pulse.link < @tissue.links.size
    and @tissue.links[pulse.link].from == @firings[pulse.sender].cell
}

// Whether this firing is of the cell that the pulse goes to.
spec fn History.could_meet(self, pulse: Pulse, met: FiringId) -> Bool {
  @is_from_its_sender(pulse)
    and met < @firings.size
    and @firings[met].cell == @tissue.links[pulse.link].to
}
