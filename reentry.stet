// Finds where a chain of causes comes back to a cell that it has already passed through.

part of waves

// The firing `earlier` led to the firing `later` of the same cell, at `time`, which is `period`
// ticks afterward.
pub data Reentry {
  earlier: FiringId,
  later: FiringId,
  cell: Size,
  time: Ticks,
  period: Int,
  wave: WaveId,
}

// Returns the reentries in time order. A loop that has a smaller loop inside it is left out, so
// each one's loop passes through its other cells just once.
pub fn History.reentries(self) -> List<Reentry> {
  claim terminates
  claim every reentry in result { is_reentry(@firings, reentry) }
  claim every later in 0..@firings.size {
    every earlier in 0..later {
      if is_simple_loop(@firings, earlier, later) { has_loop(result, earlier, later) }
    }
  }

  claim result.strictly_sorted((a, b) => a.later < b.later)

  earlier_visits = @earlier_visits()

  // For each firing, the latest start of any loop in the chain that leads to it, or -1.
  var loop_starts = List<Int>(), reentries = List<Reentry>()
  for later, firing in @firings {
    invariant loop_starts.size == later
      and every id, start in loop_starts { is_latest_loop_start(@firings, id, start) }
    invariant every reentry in reentries { is_reentry(@firings, reentry) and reentry.later < later }
    invariant every end in 0..later {
      every start in 0..end {
        if is_simple_loop(@firings, start, end) { has_loop(reentries, start, end) }
      }
    }

    var loop_start = if firing.sender() is some(sender) { loop_starts[sender] } else { -1 }
    if earlier_visits[later] is some(earlier) and earlier > loop_start {
      Firing { cell, time, wave, .. } = firing
      period = time - @firings[earlier].time
      reentries.push(Reentry { earlier, later, cell, time, period, wave })
      loop_start = earlier
    }

    loop_starts.push(loop_start)
  }

  reentries
}

// Returns the firings around a reentry's loop, from its earlier firing to its later one. Each was
// caused by the one before it.
pub fn History.loop_of(self, reentry: Reentry) -> List<FiringId> {
  require reentry.later < @firings.size
  claim terminates
  claim is_chain(@firings, result)
  claim result[0] == reentry.earlier and result[result.size - 1] == reentry.later

  // Whatever it's given, what it returns passes through the same cell twice.
  claim result.size >= 2 and @firings[result[0]].cell == @firings[result[result.size - 1]].cell

  Reentry { earlier, later, .. } = reentry
  chain = @chain_since(earlier, later)
  is_loop =
    chain[0] == earlier and earlier < later and @firings[earlier].cell == @firings[later].cell

  // So the panic below never happens for a reentry that this history reported.
  prove if is_reentry(@firings, reentry) { is_loop }
  if not is_loop { panic("the reentry comes from this history") }
  chain
}

// Returns, for each firing, the last one of the same cell in the chain that led to it.
//
// Walking back along every chain would take quadratic time. This goes once through the tree of
// causes, and keeps each cell's last visit on the path from the stimulus to `at`.
fn History.earlier_visits(self) -> List<FiringId?> {
  claim result.size == @firings.size and are_revisits(@firings, result)
  claim every later, visit in result { misses_no_visit(@firings, later, visit) }

  var earlier_visits = List<FiringId?>.filled(@firings.size, none)
  var last_visits = List<FiringId?>.filled(@tissue.cell_count, none)
  var at: FiringId? = none
  order = @depth_first_order()
  for place, id in order {
    invariant every done in order[..place] {
      done < @firings.size and misses_no_visit(@firings, done, earlier_visits[done])
    }

    invariant last_visits.size == @tissue.cell_count
      and has_whole_path(@firings, last_visits, earlier_visits, at)
    invariant earlier_visits.size == @firings.size and are_revisits(@firings, earlier_visits)
    invariant are_on_path(@firings, last_visits, at)

    firing = @firings[id]
    while at != firing.sender() {
      decreases (at else -1) + 1
      invariant last_visits.size == @tissue.cell_count
        and has_whole_path(@firings, last_visits, earlier_visits, at)
      invariant are_on_path(@firings, last_visits, at)

      left = at else panic("in depth-first order, a firing's sender is on the path")
      last_visits[@firings[left].cell] = earlier_visits[left]
      at = @firings[left].sender()
    }

    earlier_visits[id] = last_visits[firing.cell]
    last_visits[firing.cell] = id
    at = id
  }

  earlier_visits
}

spec fn are_revisits(firings: [Firing], earlier_visits: [FiringId?]) -> Bool {
  every later, visit in earlier_visits {
    if visit is some(earlier) { is_revisit(firings, earlier, later) }
  }
}

spec fn are_on_path(firings: [Firing], last_visits: [FiringId?], at: FiringId?) -> Bool {
  every cell, visit in last_visits {
    if visit is some(id) {
      id < firings.size
        and firings[id].cell == cell
        and at is some(end)
        and (id == end or leads_to(firings, id, end))
    }
  }
}

// Orders the firings so that each is followed at once by all those that it led to.
fn History.depth_first_order(self) -> List<FiringId> {
  claim every id in 0..@firings.size { result.has(id) }

  // First each firing counts itself and all that it led to.
  var counts = List.filled(@firings.size, 1)
  for id, firing in reverse @firings {
    invariant counts.size == @firings.size and every parent, count in counts {
      count == 1 + descendants(@firings, parent, max(id, parent + 1))
    }

    if firing.sender() is some(sender) { counts[sender] += counts[id] }
  }

  // Then it takes that many places from its sender's, and keeps the first for itself.
  var order = List<FiringId>.filled(@firings.size, 0)
  var next_places = List<Int>(), next_root_place = 0
  spec var places = List<Int>()
  spec var ends = List<Int>()
  for id, firing in @firings {
    invariant places.size == id and next_places.size == id and order.size == @firings.size
    invariant every done, place in places { 0 <= place < order.size and order[place] == done }
    invariant are_held_apart(next_places, ends, places, next_root_place)
    invariant every done, end in ends { end == next_places[done] + descendants(@firings, done, id) }

    edit next = if firing.sender() is some(sender) { next_places[sender] } else { next_root_place }
    place = next
    next += counts[id]
    order[place] = id
    next_places.push(place + 1)
    spec places = places + [place]
    spec ends = ends + [place + counts[id]]
  }

  order
}
