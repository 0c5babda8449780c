// Gathers reentries by the loop of cells that they went around.
//
// A long run can have millions of reentries around loops of thousands of cells, so walking every
// loop would take quadratic time. But a reentry that has a *twin*, an earlier one around the same
// cells, can just join its twin's circuit. So there are three ways to place one, tried in turn:
//
// 1. The step before. While a wave keeps to one loop, as on a ring, each reentry's twin is the one
//    that's a step behind it. That's the cheapest way, and most runs need little else.
// 2. A name. A wave that keeps changing its path, as around cells that skip turns, comes back to
//    old loops with no step before. loop_names.stet knows such a loop again without walking it.
//    Names are costly, so they're only used once the walks have cost too much.
// 3. A walk. This always works, and it's the only way to get the cells of a new circuit.

part of waves

// `cells` are in the order that the wave goes, starting from the lowest, and the last leads back to
// the first. `reentries` are in time order.
pub data Circuit { cells: List<Size>, reentries: List<Reentry> }

// Returns the circuits in the order that they first closed. Every reentry is in exactly one.
pub fn History.circuits(self) -> List<Circuit> {
  claim terminates
  claim every circuit in result { is_circuit(@firings, circuit) }
  claim are_apart_and_in_order(result)
  claim every later in 0..@firings.size {
    every earlier in 0..later {
      if is_simple_loop(@firings, earlier, later) {
        any circuit in result { has_loop(circuit.reentries, earlier, later) }
      }
    }
  }

  @gather(@reentries())
}

fn History.gather(self, reentries: [Reentry]) -> List<Circuit> {
  proved require reentries.strictly_sorted((a, b) => a.later < b.later)
  proved require every reentry in reentries { is_reentry(@firings, reentry) }
  claim every circuit in result { is_circuit(@firings, circuit) }
  claim are_apart_and_in_order(result) and are_gathered(reentries, result)

  var circuits = List<Circuit>(), positions = Map<List<Size>, Size>()

  // For each reentry so far, the position of its circuit.
  var placed = List<Size>()
  var twins = TwinFinder {}
  for at, reentry in reentries {
    // The circuits are right for the reentries so far, and both indexes agree with them.
    invariant every circuit in circuits { is_circuit(@firings, circuit) }
    invariant are_apart_and_in_order(circuits) and are_gathered(reentries[..at], circuits)
    invariant are_positions_of(positions, circuits)
    invariant are_placed_in(@firings, reentries[..at], placed, circuits)

    // Each name stands for just the steps that it was given to.
    invariant twins.is_right_for(@firings, reentries)

    spec before = circuits
    prove every circuit in circuits {
      every done in circuit.reentries { done.later < reentry.later }
    }

    position = twins.find(self, reentries, at).map(twin => placed[twin]) else {
      cells = @walk_loop(reentry)
      twins.count_walk(cells.size, firing_count: reentry.later)
      found = positions.get_or_insert(cells, circuits.size)
      if found == circuits.size { circuits.push(Circuit { cells, reentries: [] }) }
      found
    }

    placed.push(position)
    circuits[position].reentries.push(reentry)
    proof adding_keeps_circuits(@firings, before, circuits, position, reentry)
  }

  circuits
}

// Returns the cells of a reentry's loop, as a Circuit lists them.
fn History.walk_loop(self, reentry: Reentry) -> List<Size> {
  proved require is_reentry(@firings, reentry)
  claim is_tidy_ring(result)
  claim goes_around(@firings, reentry.earlier, reentry.later, result)

  ids = @loop_of(reentry)
  proof chain_is_whole(@firings, ids)
  cells = @cells_of(ids[1..])

  // A cell that came twice would make a smaller loop.
  prove every j in 1..ids.size {
    every i in 1..j {
      ids[0] < ids[i]
        and is_on_chain(@firings, ids[j], reentry.later)
        and not is_revisit(@firings, ids[i], ids[j])
    }
  }

  prove cells.all_distinct(cell => cell)
  prove every i in 1..ids.size {
    is_next_in(cells, @firings[ids[i - 1]].cell, @firings[ids[i]].cell)
  }

  prove goes_around(@firings, reentry.earlier, reentry.later, cells)
  lowest = cells.find_min_by(cell => cell) else panic("a loop has a cell")
  cells[lowest..] + cells[..lowest]
}
