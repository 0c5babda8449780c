// Gathers reentries by the loop of cells that they went around.

part of waves

// `cells` are in the order that the wave goes, starting from the lowest, and the last leads back to
// the first. `reentries` are in time order.
pub data Circuit { cells: List<Size>, reentries: List<Reentry> }

// Returns the circuits in the order that they first closed. Every reentry is in exactly one.
pub fn History.circuits(self) -> List<Circuit> {
  claim every circuit in result { is_circuit(@firings, circuit) }
  claim every reentry in @reentries() {
    any circuit in result { circuit.reentries.has(reentry) }
  }

  claim are_apart_and_in_order(result)

  var circuits = List<Circuit>(), positions = Map<List<Size>, Size>()

  // For each reentry's earlier and later firings, the position of its circuit.
  var placed = Map<(FiringId?, FiringId?), Size>()
  reentries = @reentries()
  for at, reentry in reentries {
    invariant every circuit in circuits { is_circuit(@firings, circuit) }
    invariant every circuit in circuits {
      every done in circuit.reentries { reentries[..at].has(done) }
    }

    invariant every done in reentries[..at] {
      any circuit in circuits { circuit.reentries.has(done) }
    }

    invariant are_apart_and_in_order(circuits)
    invariant every circuit in circuits { positions.has(circuit.cells) }
    invariant every cells, i in positions { i < circuits.size and circuits[i].cells == cells }
    invariant every ends, i in placed {
      i < circuits.size
        and ends.0 is some(earlier)
        and ends.1 is some(later)
        and is_revisit(@firings, earlier, later)
        and goes_around(@firings, earlier, later, circuits[i].cells)
    }

    // If both ends have moved one step from another reentry's, this is the same circuit. So a wave
    // that keeps to one loop needs that loop walked only once.
    step_before = (@firings[reentry.earlier].sender(), @firings[reentry.later].sender())
    position = placed.get(step_before) else {
      cells = @circuit_cells(reentry)
      if not positions.has(cells) { circuits.push(Circuit { cells, reentries: [] }) }
      positions.get_or_insert(cells, circuits.size - 1)
    }

    placed[(reentry.earlier, reentry.later)] = position
    circuits[position].reentries.push(reentry)
  }

  circuits
}

fn History.circuit_cells(self, reentry: Reentry) -> List<Size> {
  proved require is_reentry(@firings, reentry)
  claim is_tidy_ring(result)
  claim goes_around(@firings, reentry.earlier, reentry.later, result)

  ids = @loop_of(reentry)
  proof chain_is_whole(@firings, ids)
  cells = @cells_of(ids[1..])

  // A cell that came twice would make a smaller loop.
  prove every j in 1..ids.size {
    every i in 1..j {
      ids[0] < ids[i]
        and is_on_chain(@firings, ids[j], reentry.later)
        and not is_revisit(@firings, ids[i], ids[j])
    }
  }

  prove cells.all_distinct(cell => cell)
  prove every i in 1..ids.size {
    is_next_in(cells, @firings[ids[i - 1]].cell, @firings[ids[i]].cell)
  }

  prove goes_around(@firings, reentry.earlier, reentry.later, cells)
  lowest = cells.find_min_by(cell => cell) else panic("a loop has a cell")
  proof turning_keeps_ring(cells, lowest)
  cells[lowest..] + cells[..lowest]
}
