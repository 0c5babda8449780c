// Gathers reentries by the loop of cells that they went around.

part of waves

// `cells` are in the order that the wave goes, starting from the lowest, and the last leads back to
// the first. `reentries` are in time order.
pub data Circuit { cells: List<Size>, reentries: List<Reentry> }

// Returns the circuits in the order that they first closed. Every reentry is in exactly one.
pub fn History.circuits(self) -> List<Circuit> {
  claim terminates
  claim every circuit in result { is_circuit(@firings, circuit) }
  claim are_apart_and_in_order(result)
  claim every later in 0..@firings.size {
    every earlier in 0..later {
      if is_simple_loop(@firings, earlier, later) {
        any circuit in result { has_loop(circuit.reentries, earlier, later) }
      }
    }
  }

  @gather(@reentries())
}

fn History.gather(self, reentries: [Reentry]) -> List<Circuit> {
  proved require reentries.strictly_sorted((a, b) => a.later < b.later)
  proved require every reentry in reentries { is_reentry(@firings, reentry) }
  claim every circuit in result { is_circuit(@firings, circuit) }
  claim are_apart_and_in_order(result) and are_gathered(reentries, result)

  var circuits = List<Circuit>(), positions = Map<List<Size>, Size>()

  // For each reentry's earlier and later firings, the position of its circuit.
  var placed = Map<(FiringId?, FiringId?), Size>()
  for at, reentry in reentries {
    // The circuits are right for the reentries so far, and both maps agree with them.
    invariant every circuit in circuits { is_circuit(@firings, circuit) }
    invariant are_apart_and_in_order(circuits) and are_gathered(reentries[..at], circuits)
    invariant are_positions_of(positions, circuits) and are_placed_in(@firings, placed, circuits)

    spec before = circuits
    prove every circuit in circuits {
      every done in circuit.reentries { done.later < reentry.later }
    }

    // If both ends have moved one step from another reentry's, this is the same circuit. So a wave
    // that keeps to one loop needs that loop walked only once.
    step_before = (@firings[reentry.earlier].sender(), @firings[reentry.later].sender())
    proof step_keeps_circuit(@firings, reentry.earlier, reentry.later)
    position = placed.get(step_before) else {
      cells = @circuit_cells(reentry)
      if not positions.has(cells) { circuits.push(Circuit { cells, reentries: [] }) }
      positions.get_or_insert(cells, circuits.size - 1)
    }

    prove position < circuits.size
      and goes_around(@firings, reentry.earlier, reentry.later, circuits[position].cells)
    placed[(reentry.earlier, reentry.later)] = position
    circuits[position].reentries.push(reentry)
    proof adding_keeps_circuits(@firings, before, circuits, position, reentry)
  }

  circuits
}

fn History.circuit_cells(self, reentry: Reentry) -> List<Size> {
  proved require is_reentry(@firings, reentry)
  claim is_tidy_ring(result)
  claim goes_around(@firings, reentry.earlier, reentry.later, result)

  ids = @loop_of(reentry)
  proof chain_is_whole(@firings, ids)
  cells = @cells_of(ids[1..])

  // A cell that came twice would make a smaller loop.
  prove every j in 1..ids.size {
    every i in 1..j {
      ids[0] < ids[i]
        and is_on_chain(@firings, ids[j], reentry.later)
        and not is_revisit(@firings, ids[i], ids[j])
    }
  }

  prove cells.all_distinct(cell => cell)
  prove every i in 1..ids.size {
    is_next_in(cells, @firings[ids[i - 1]].cell, @firings[ids[i]].cell)
  }

  prove goes_around(@firings, reentry.earlier, reentry.later, cells)
  lowest = cells.find_min_by(cell => cell) else panic("a loop has a cell")
  cells[lowest..] + cells[..lowest]
}
