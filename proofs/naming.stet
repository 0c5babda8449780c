// What the names of stretches stand for.

part of waves

// Whether each step that this name stands for goes to the next of these cells.
spec fn is_along(meanings: [Meaning], name: Int, cells: [Size]) -> Bool {
  decreases name

  meaning = meanings.get(name) else return false
  match meaning {
    :step(from, to) => is_next_in(cells, from, to)
    :both(a, b) =>
      a < name and b < name and is_along(meanings, a, cells) and is_along(meanings, b, cells)
  }
}

// Whether a meaning only uses the names before this one.
spec fn is_older(meaning: Meaning, name: Int) -> Bool {
  if meaning is :both(a, b) { a < name and b < name } else { true }
}

spec fn keeps_names(before: [Meaning], after: [Meaning]) -> Bool {
  before.size <= after.size and every name in 0..before.size {
    every cells: List<Size> {
      is_along(before, name, cells) == is_along(after, name, cells)
    }
  }
}

spec fn is_stretch(meanings: [Meaning], firings: [Firing], stretch: Stretch, end: Int) -> Bool {
  stretch.name < meanings.size
    and leads_to(firings, stretch.start, end)
    and every cells: List<Size> {
      is_along(meanings, stretch.name, cells) == goes_around(firings, stretch.start, end, cells)
    }
}

spec fn are_stretches(meanings: [Meaning], firings: [Firing], stretches: [Stretch?]) -> Bool {
  every end, entry in stretches {
    if entry is some(stretch) { is_stretch(meanings, firings, stretch, end) }
  }
}

spec fn is_cover(
  meanings: [Meaning],
  firings: [Firing],
  cover: [Name],
  start: Int,
  end: Int,
) -> Bool {
  (every name in cover { name < meanings.size }) and every cells: List<Size> {
    (every name in cover { is_along(meanings, name, cells) })
      == goes_around(firings, start, end, cells)
  }
}

spec fn LoopNames.is_right_for(self, firings: [Firing], reentries: [Reentry]) -> Bool {
  are_stretches(@meanings, firings, @stretches) and every cover, at in @firsts {
    at < reentries.size
      and is_cover(@meanings, firings, cover, reentries[at].earlier, reentries[at].later)
  }
}

spec fn TwinFinder.is_right_for(self, firings: [Firing], reentries: [Reentry]) -> Bool {
  if @names is some(names) { names.is_right_for(firings, reentries) } else { true }
}

proof fn chains_join(firings: [Firing], start: Int, middle: Int, end: Int) {
  require senders_come_first(firings),
    leads_to(firings, start, middle),
    is_on_chain(firings, middle, end)
  claim leads_to(firings, start, end)
  claim every cells: List<Size> {
    goes_around(firings, start, end, cells)
      == (goes_around(firings, start, middle, cells) and goes_around(firings, middle, end, cells))
  }
}

proof fn stretches_join(
  meanings: [Meaning],
  firings: [Firing],
  first: Stretch,
  second: Stretch,
  end: Int,
  name: Name,
) {
  require senders_come_first(firings)
  require is_stretch(meanings, firings, first, second.start),
    is_stretch(meanings, firings, second, end)
  require meanings.get(name) == :both(first.name, second.name),
    first.name < name,
    second.name < name
  claim is_stretch(meanings, firings, Stretch { start: first.start, name }, end)

  chains_join(firings, first.start, second.start, end)
}

// Of two firings in the chain behind another, the earlier leads to the later.
proof fn chain_has_no_forks(firings: [Firing], first: Int, second: Int, end: Int) {
  require leads_to(firings, first, end), leads_to(firings, second, end), first <= second
  claim is_on_chain(firings, first, second)
}
