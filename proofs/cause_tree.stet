// What's true partway through the walks over the tree of causes.

part of waves

// How many firings `parent` led to, by way of those of its children that are numbered `from` or
// more.
spec fn descendants(firings: [Firing], parent: Int, from: Int) -> Int {
  decreases firings.size - from
  claim result >= 0

  if from < 0 or from >= firings.size { return 0 }
  others = descendants(firings, parent, from + 1)
  is_child = firings[from].cause is :pulse(pulse) and pulse.sender == parent
  if is_child { others + 1 + descendants(firings, from, from + 1) } else { others }
}

// Each firing that has been placed holds the places from `starts` up to `ends` for its descendants.
// None of them is held twice or is in use, and nothing from `limit` on is either.
spec fn are_held_apart(starts: [Int], ends: [Int], places: [Int], limit: Int) -> Bool {
  starts.size == ends.size
    and (every place in places { place < limit })
    and every id in 0..starts.size {
      ends[id] <= limit
        and (every place in places { place < starts[id] or ends[id] <= place })
        and every other in 0..starts.size {
          other == id or ends[other] <= starts[id] or ends[id] <= starts[other]
        }
    }
}

// Whether `visit` is no earlier than any firing of the same cell in the chain behind `later`.
spec fn misses_no_visit(firings: [Firing], later: Int, visit: FiringId?) -> Bool {
  every earlier in 0..later {
    if is_revisit(firings, earlier, later) { visit is some(id) and earlier <= id }
  }
}

// Whether each firing on the path to `at` has its earlier visit, and is counted in its cell's last.
spec fn has_whole_path(
  firings: [Firing],
  last_visits: [FiringId?],
  earlier_visits: [FiringId?],
  at: FiringId?,
) -> Bool {
  end = at else return true
  end < firings.size and earlier_visits.size == firings.size and every id in 0..=end {
    if is_on_chain(firings, id, end) {
      misses_no_visit(firings, id, earlier_visits[id])
        and firings[id].cell < last_visits.size
        and last_visits[firings[id].cell] is some(last)
        and id <= last
    }
  }
}

// Whether `latest` is where the last loop to start in the chain to `id` does, or -1 if it has none.
spec fn is_latest_loop_start(firings: [Firing], id: Int, latest: Int) -> Bool {
  (latest == -1 or any end in 0..=id {
    is_on_chain(firings, end, id) and is_revisit(firings, latest, end)
  })
    and every end in 0..=id {
      every start in 0..end {
        if is_on_chain(firings, end, id) and is_revisit(firings, start, end) { start <= latest }
      }
    }
}
