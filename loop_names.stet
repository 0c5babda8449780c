// Tells that a loop has been seen before, without walking around it.
//
// A *stretch* is some steps in a row from a chain of causes. It gets a number, its *name*, which
// stands for one step or for two shorter stretches. Each cell has a fixed *rank*, and each firing
// keeps the stretch back to the last cell of a higher rank. A loop's *cover* is the names of the
// stretches that make it up, from its end back to its start.
//
// Say that a wave goes around cells 0 to 5, whose ranks are in this order:
//
//   cell      0        1      2    3      4    5
//   rank      4        6      1    5      2    3
//   stretch   3-4-5-0  (all)  1-2  1-2-3  3-4  3-4-5
//
// The name of 3-4-5-0 stands for those of 3-4-5 and 5-0. Nothing outranks cell 1, so its stretch
// goes all the way back to the stimulus. That doesn't fit inside a loop, so a cover takes just its
// last step. The loop from cell 0 to cell 0 is then covered by 3-4-5-0, 1-2-3 and 0-1.
//
// Those depend only on the cells, so every later turn from cell 0 has the same three names, and one
// lookup finds the first reentry that had them. As in a skip list, about 2 ln n names cover a loop
// of n steps.

part of waves

type Name = Size

// What a name stands for: a step from one cell to another, or the steps of two other names.
type Meaning = step(Size, Size) | both(Name, Name)

// The steps from the firing `start` to a later one in the same chain.
type Stretch { start: FiringId, name: Name }

type LoopNames {
  names: Map<Meaning, Name> = Map(),
  meanings: ProofOnly<List<Meaning>> = proof_only([]),

  // For each firing that a loop has needed, the stretch back to the last cell of a higher rank, or
  // else to its stimulus.
  stretches: List<Stretch?> = [],

  // For the names that cover a loop, the position of the first reentry that had them.
  firsts: Map<List<Name>, Size> = Map(),
}
  claim @meanings.size == @names.size
  claim every meaning, name in @names { @meanings.get(name) == meaning }
  claim every name, meaning in @meanings { is_older(meaning, name) }

// Returns the position of an earlier reentry that had the same loop from the same cell, if it was
// asked about too.
fn LoopNames.find_twin(edit self, firings: [Firing], reentries: [Reentry], at: Size) -> Size? {
  proved require senders_come_first(firings) and @is_right_for(firings, reentries)
  proved require at < reentries.size and is_reentry(firings, reentries[at])
  claim @is_right_for(firings, reentries)
  claim if result is some(twin) {
    twin < at and are_twins(firings, reentries[twin], reentries[at])
  }

  Reentry { earlier, later, .. } = reentries[at]
  @name_chain(firings, later)
  cover = @cover(firings, earlier, later)
  first = @firsts.get_or_insert(cover, at)
  if first < at { first } else { none }
}

// Gives a stretch to each firing in the chain to `end` that a pulse caused.
fn LoopNames.name_chain(edit self, firings: [Firing], end: FiringId) {
  proved require senders_come_first(firings) and end < firings.size
  proved require are_stretches(@meanings, firings, @stretches)
  claim are_stretches(@meanings, firings, @stretches) and end < @stretches.size
  claim keeps_names(old @meanings, @meanings) and identical(@firsts, old @firsts)

  @stretches.grow_to(end + 1, none)
  var unnamed = List<FiringId>(), at = end
  while @stretches[at] is none and firings[at].sender() is some(sender) {
    decreases at

    unnamed.push(at)
    at = sender
  }

  for id in reverse unnamed {
    stretch = @longest_stretch(firings, id)
    @stretches[id] = stretch
  }
}

fn LoopNames.longest_stretch(edit self, firings: [Firing], id: FiringId) -> Stretch {
  proved require senders_come_first(firings) and id < firings.size
  proved require firings[id].cause is :pulse(_) and are_stretches(@meanings, firings, @stretches)
  claim is_stretch(@meanings, firings, result, id) and keeps_names(old @meanings, @meanings)
  claim @stretches == old @stretches and identical(@firsts, old @firsts)

  rank = rank_of(firings[id].cell)
  var stretch = @last_step(firings, id)
  while @stretches[stretch.start] is some(before) and rank_of(firings[stretch.start].cell) <= rank {
    decreases stretch.start
    invariant is_stretch(@meanings, firings, stretch, id) and keeps_names(old @meanings, @meanings)

    name = @name_of(:both(before.name, stretch.name))
    proof stretches_join(@meanings, firings, before, stretch, id, name)
    stretch = Stretch { start: before.start, name }
  }

  stretch
}

// Returns names for all the steps from `earlier` to `later`, last first. Each is of the longest
// stretch that fits inside.
fn LoopNames.cover(edit self, firings: [Firing], earlier: FiringId, later: FiringId) -> List<Name> {
  proved require senders_come_first(firings) and leads_to(firings, earlier, later)
  proved require are_stretches(@meanings, firings, @stretches)
  claim is_cover(@meanings, firings, result, earlier, later)
  claim keeps_names(old @meanings, @meanings)
  claim @stretches == old @stretches and identical(@firsts, old @firsts)

  var cover = List<Name>(), at = later
  while at != earlier {
    decreases at
    invariant is_on_chain(firings, earlier, at) and is_on_chain(firings, at, later)
    invariant is_cover(@meanings, firings, cover, at, later)
      and keeps_names(old @meanings, @meanings)

    stretch = if @stretches[at] is some(longest) and longest.start > earlier {
      longest
    } else {
      @last_step(firings, at)
    }

    proof chain_has_no_forks(firings, earlier, stretch.start, at)
    proof chains_join(firings, stretch.start, at, later)
    cover.push(stretch.name)
    at = stretch.start
  }

  cover
}

fn LoopNames.last_step(edit self, firings: [Firing], id: FiringId) -> Stretch {
  proved require senders_come_first(firings) and id < firings.size
  proved require firings[id].cause is :pulse(_)
  claim is_stretch(@meanings, firings, result, id) and result.start == firings[id].sender()
  claim keeps_names(old @meanings, @meanings)
  claim @stretches == old @stretches and identical(@firsts, old @firsts)

  start = firings[id].sender() else panic("a pulse caused the firing")
  Stretch { start, name: @name_of(:step(firings[start].cell, firings[id].cell)) }
}

fn LoopNames.name_of(edit self, meaning: Meaning) -> Name {
  proved require is_older(meaning, @meanings.size)
  claim @meanings.get(result) == meaning and keeps_names(old @meanings, @meanings)
  claim @stretches == old @stretches and identical(@firsts, old @firsts)

  if @names.get(meaning) is some(name) { return name }
  name = @names.size
  @names[meaning] = name
  @meanings = proof_only(@meanings + [meaning])
  name
}

// Ranks the cells as if at random, since a tissue's own numbers often rise along a wave's path.
fn rank_of(cell: Size) -> u64 {
  var rng = random.new(cell)
  rng.next()
}
