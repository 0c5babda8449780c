// Gathers reentries by the loop of cells that they went around.

part of waves

// `cells` are in the order that the wave goes, starting from the lowest, and the last leads back to
// the first. `reentries` are in time order.
pub data Circuit { cells: List<Size>, reentries: List<Reentry> }

// Returns the circuits in the order that they first closed. Every reentry is in exactly one.
pub fn History.circuits(self) -> List<Circuit> {
  claim every circuit in result {
    every reentry in circuit.reentries { is_reentry(@firings, reentry) }
  }

  var circuits = List<Circuit>(), positions = Map<List<Size>, Size>()

  // For each reentry's earlier and later firings, the position of its circuit.
  var placed = Map<(FiringId?, FiringId?), Size>()
  for reentry in @reentries() {
    // If both ends have moved one step from another reentry's, this is the same circuit. So a wave
    // that keeps to one loop needs that loop walked only once.
    step_before = (@firings[reentry.earlier].sender(), @firings[reentry.later].sender())
    position = placed.get(step_before) else {
      cells = @circuit_cells(reentry)
      if not positions.has(cells) { circuits.push(Circuit { cells, reentries: [] }) }
      positions.get_or_insert(cells, circuits.size - 1)
    }

    placed[(reentry.earlier, reentry.later)] = position
    circuits[position].reentries.push(reentry)
  }

  circuits
}

fn History.circuit_cells(self, reentry: Reentry) -> List<Size> {
  cells = @cells_of(@loop_of(reentry)[1..])
  lowest = cells.find_min_by(cell => cell) else panic("a loop has a cell")
  cells[lowest..] + cells[..lowest]
}
