// Why two runs that differ only in their cuts have the same firings until one of those is made. The
// firings so far leave only one choice for the next.

part of waves

// Whether two runs were given the same things, apart from cuts that come no sooner than `first`.
spec fn are_alike_before(a: History, b: History, first: Int) -> Bool {
  identical(a.tissue, b.tissue)
    and a.stimuli == b.stimuli
    and a.until == b.until
    and (every cut in a.cuts { first <= cut.time })
    and every cut in b.cuts { first <= cut.time }
}

proof fn start_alike(a: History, b: History, first: Int, count: Int) {
  decreases count
  require are_alike_before(a, b, first), 0 <= count <= a.firings.size
  claim if count == 0 or a.firings[count - 1].time < first {
    count <= b.firings.size and a.firings[..count] == b.firings[..count]
  }

  if count > 0 and a.firings[count - 1].time < first {
    start_alike(a, b, first, count - 1)
    go_on_alike(a, b, first, count - 1)
  }
}

proof fn go_on_alike(a: History, b: History, first: Int, id: Int) {
  require are_alike_before(a, b, first), 0 <= id < a.firings.size, id <= b.firings.size
  require a.firings[..id] == b.firings[..id], a.firings[id].time < first
  claim id < b.firings.size and a.firings[id] == b.firings[id]

  earlier = a.firings[..id]
  x = a.firings[id]
  prove reaches(a.inputs(), earlier, x.cause, x.wave, x.cell, x.time)

  // What fires `x` arrives in `b` too, and `b` loses nothing, so it can't have ended here.
  prove id < b.firings.size
  y = b.firings[id]
  only_one_is_next(a, b, earlier, x, y, first)
  same_recovery_end(a.firings, b.firings, id, x.cell)
}

proof fn only_one_is_next(
  a: History,
  b: History,
  earlier: [Firing],
  x: Firing,
  y: Firing,
  first: Int,
) {
  require are_alike_before(a, b, first), every firing in earlier { firing.time < first }
  require is_next(a.inputs(), earlier, x.cause, x.wave, x.cell, x.time)
  require is_next(b.inputs(), earlier, y.cause, y.wave, y.cell, y.time)
  claim x.time == y.time and x.cause == y.cause and x.wave == y.wave and x.cell == y.cell

  reaches_either_way(a, b, earlier, x, first)
  reaches_either_way(b, a, earlier, y, first)
}

// A cut that comes after all of these firings stops none of their pulses.
proof fn reaches_either_way(a: History, b: History, earlier: [Firing], next: Firing, first: Int) {
  require are_alike_before(a, b, first), every firing in earlier { firing.time < first }
  require reaches(a.inputs(), earlier, next.cause, next.wave, next.cell, next.time)
  claim reaches(b.inputs(), earlier, next.cause, next.wave, next.cell, next.time)
}

proof fn same_recovery_end(a: [Firing], b: [Firing], count: Int, cell: Int) {
  require 0 <= count <= a.size, count <= b.size, every id in 0..count { a[id] == b[id] }
  claim last_recovery_end(a, count, cell) == last_recovery_end(b, count, cell)
}
