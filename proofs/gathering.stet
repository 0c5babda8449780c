// What's true as reentries are gathered into circuits.

part of waves

// Whether the circuits hold these reentries and no others.
spec fn are_gathered(reentries: [Reentry], circuits: [Circuit]) -> Bool {
  (every circuit in circuits {
    every reentry in circuit.reentries { reentries.has(reentry) }
  })
    and every reentry in reentries {
      any circuit in circuits { circuit.reentries.has(reentry) }
    }
}

spec fn are_positions_of(positions: Map<List<Size>, Size>, circuits: [Circuit]) -> Bool {
  (every circuit in circuits { positions.has(circuit.cells) })
    and every cells, i in positions { i < circuits.size and circuits[i].cells == cells }
}

spec fn are_placed_in(
  firings: [Firing],
  reentries: [Reentry],
  placed: [Size],
  circuits: [Circuit],
) -> Bool {
  placed.size == reentries.size and every at, i in placed {
    i < circuits.size
      and goes_around(firings, reentries[at].earlier, reentries[at].later, circuits[i].cells)
  }
}

// Whether the second goes around any cells that the first does.
spec fn are_twins(firings: [Firing], first: Reentry, second: Reentry) -> Bool {
  every cells: List<Size> {
    if goes_around(firings, first.earlier, first.later, cells) {
      goes_around(firings, second.earlier, second.later, cells)
    }
  }
}

// The latest reentry may join a circuit that it goes around, or start a new one.
proof fn adding_keeps_circuits(
  firings: [Firing],
  before: [Circuit],
  after: [Circuit],
  position: Int,
  reentry: Reentry,
) {
  require are_apart_and_in_order(before), every circuit in before { is_circuit(firings, circuit) }
  require every circuit in before {
    every done in circuit.reentries { done.later < reentry.later }
  }

  require 0 <= position <= before.size, after.size == max(before.size, position + 1)
  require every i, circuit in before { i == position or after[i] == circuit }
  require if before.get(position) is some(joined) {
    after[position].cells == joined.cells
      and after[position].reentries == joined.reentries + [reentry]
  } else {
    is_tidy_ring(after[position].cells)
      and after[position].reentries == [reentry]
      and every circuit in before { circuit.cells != after[position].cells }
  }

  require is_reentry(firings, reentry),
    goes_around(firings, reentry.earlier, reentry.later, after[position].cells)
  claim are_apart_and_in_order(after) and every circuit in after { is_circuit(firings, circuit) }
}

// Each firing in a chain leads to all those after it, and nothing between its ends is left out.
proof fn chain_is_whole(firings: [Firing], ids: [FiringId]) {
  require senders_come_first(firings), is_chain(firings, ids)
  decreases ids.size
  claim every j in 0..ids.size {
    every i in 0..j { leads_to(firings, ids[i], ids[j]) }
  }

  claim every id in ids[0]..firings.size {
    if is_on_chain(firings, id, ids[ids.size - 1]) { ids.has(id) }
  }

  if ids.size > 1 { chain_is_whole(firings, ids[..ids.size - 1]) }
}
