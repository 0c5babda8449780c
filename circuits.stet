// Gathers reentries by the loop of cells that they went around.

part of waves

// `cells` are in the order that the wave goes, starting from the lowest, and the last leads back to
// the first. `reentries` are in time order.
pub data Circuit { cells: List<Size>, reentries: List<Reentry> }

// Naming a step costs as much as walking several. So loops are only named once walking them has
// taken more steps than this for each firing so far.
const max_steps_per_firing = 16

// Returns the circuits in the order that they first closed. Every reentry is in exactly one.
pub fn History.circuits(self) -> List<Circuit> {
  claim terminates
  claim every circuit in result { is_circuit(@firings, circuit) }
  claim are_apart_and_in_order(result)
  claim every later in 0..@firings.size {
    every earlier in 0..later {
      if is_simple_loop(@firings, earlier, later) {
        any circuit in result { has_loop(circuit.reentries, earlier, later) }
      }
    }
  }

  @gather(@reentries())
}

fn History.gather(self, reentries: [Reentry]) -> List<Circuit> {
  proved require reentries.strictly_sorted((a, b) => a.later < b.later)
  proved require every reentry in reentries { is_reentry(@firings, reentry) }
  claim every circuit in result { is_circuit(@firings, circuit) }
  claim are_apart_and_in_order(result) and are_gathered(reentries, result)

  var circuits = List<Circuit>(), positions = Map<List<Size>, Size>()

  // For each reentry so far, the position of its circuit.
  var placed = List<Size>()
  var loop_names = LoopNames {}, is_naming = false, steps_walked = 0
  for at, reentry in reentries {
    // The circuits are right for the reentries so far, and both indexes agree with them.
    invariant every circuit in circuits { is_circuit(@firings, circuit) }
    invariant are_apart_and_in_order(circuits) and are_gathered(reentries[..at], circuits)
    invariant are_positions_of(positions, circuits)
    invariant are_placed_in(@firings, reentries[..at], placed, circuits)

    // Each name stands for just the steps that it was given to.
    invariant loop_names.is_right_for(@firings, reentries)

    spec before = circuits
    prove every circuit in circuits {
      every done in circuit.reentries { done.later < reentry.later }
    }

    // A loop is only walked if it has no twin: an earlier reentry around the same cells.
    var twin = @step_before(reentries, at)
    if twin is none and is_naming { twin = loop_names.find_twin(@firings, reentries, at) }
    position = twin.map(other => placed[other]) else {
      cells = @circuit_cells(reentry)
      steps_walked += cells.size
      if steps_walked > max_steps_per_firing * reentry.later { is_naming = true }
      found = positions.get_or_insert(cells, circuits.size)
      if found == circuits.size { circuits.push(Circuit { cells, reentries: [] }) }
      found
    }

    placed.push(position)
    circuits[position].reentries.push(reentry)
    proof adding_keeps_circuits(@firings, before, circuits, position, reentry)
  }

  circuits
}

// Finds the reentry whose ends are each one step before this one's. Every reentry but the first has
// one while a wave keeps to the same loop.
fn History.step_before(self, reentries: [Reentry], at: Size) -> Size? {
  proved require at < reentries.size and reentries.strictly_sorted((a, b) => a.later < b.later)
  proved require every reentry in reentries { is_reentry(@firings, reentry) }
  claim if result is some(twin) {
    twin < at and are_twins(@firings, reentries[twin], reentries[at])
  }

  reentry = reentries[at]
  earlier = try @firings[reentry.earlier].sender()
  later = try @firings[reentry.later].sender()

  // A firing ends at most one reentry, so this one can't be any further back.
  start = max(0, at - (reentry.later - later))
  twin = start + reentries[start..at].partition_point(other => other.later < later)
  if reentries[twin].earlier == earlier and reentries[twin].later == later { twin } else { none }
}

fn History.circuit_cells(self, reentry: Reentry) -> List<Size> {
  proved require is_reentry(@firings, reentry)
  claim is_tidy_ring(result)
  claim goes_around(@firings, reentry.earlier, reentry.later, result)

  ids = @loop_of(reentry)
  proof chain_is_whole(@firings, ids)
  cells = @cells_of(ids[1..])

  // A cell that came twice would make a smaller loop.
  prove every j in 1..ids.size {
    every i in 1..j {
      ids[0] < ids[i]
        and is_on_chain(@firings, ids[j], reentry.later)
        and not is_revisit(@firings, ids[i], ids[j])
    }
  }

  prove cells.all_distinct(cell => cell)
  prove every i in 1..ids.size {
    is_next_in(cells, @firings[ids[i - 1]].cell, @firings[ids[i]].cell)
  }

  prove goes_around(@firings, reentry.earlier, reentry.later, cells)
  lowest = cells.find_min_by(cell => cell) else panic("a loop has a cell")
  cells[lowest..] + cells[..lowest]
}
