# Notes

## Open questions about the spec
- **Does every cell use the same table?** The spec says "a table", so they do. Cells differ only in
  their links and in how long they have rested.
- **What lies between the table's rows?** A straight line, rounded up to a whole tick. Outside the
  rows the nearest one applies, and a cell that has never fired uses the row with the longest rest.
- **What is one wave?** All the firings that trace back to one stimulus. A stimulus may cover several
  cells, so that a flat front is one wave.
- **Where has a wave died?** At each firing from which it got no further, even if the same wave
  lives on somewhere else.
- **Has a branch died if its own wave overtook it?** Not if its pulse finds the cell still
  recovering from that wave, but it has if another wave fired the cell in between. It could be
  counted as dead in both cases, or in neither.
- **When is a front told from a wake?** When the blocked pulse sets out, and not when it arrives.
  So on a slow link it's a collision even if the other front passed long before it got there. And a
  wave that's stopped by a cell that it fired at the sender's own tick, or by one whose pulse back
  crosses this one, has no block there.
- **Is a loop with a smaller loop inside it a reentry?** No, only the smaller one is reported.
  Otherwise each turn of a spiral would add new and ever longer circuits.

## Rules that must always hold
1. A cell never fires while it's recovering.
2. Each recovery lasts as long as the table says for the rest that came before it.
3. Firings come in time order, and each traces back through recorded causes to one supplied stimulus.
4. No pulse or stimulus is lost: one that reaches a rested cell fires it.
5. A reentry is reported only when a chain of causes passes through the same cell twice, and the
   loop is given.
6. A wave isn't reported dead at a place that it went on from, or might still go on from.

## Other rules
- If several things reach a rested cell at the same tick, the cause is the stimulus that's listed
  first, or else the pulse of the earliest firing, along the link that's listed first.
- A cell may link to itself, and two cells may have several links.
- A blocked pulse has met a front in two cases, and otherwise a wake. Another wave's front is a
  collision, and the pulse's own isn't a block at all.
  - The firing that blocked it came no earlier than the sender, and is neither the sender itself nor
    caused by an earlier pulse from the sender's cell.
  - That firing is of another cell, and its own pulse hadn't reached the sender's cell before the
    sender fired, so that the two pulses crossed.
- A blocked stimulus is a collision if its cell fired at the same tick, and otherwise a wake.
- A stimulus that names a cell twice is blocked there once. Blocks at the same tick come in the
  order that settles a tie between causes.
- A pulse isn't blocked, and its wave hasn't died at the firing that sent it, if it reached a cell
  that's still recovering from a later firing of the same wave, which came by a faster path. An
  earlier pulse from the same cell doesn't count as one.
- A stimulus that fires no cell has blocks, but no death.
- A firing that's stopped by both a wake and a collision dies of the wake.
- Circuits are told apart by their cells and direction, and not by which of two parallel links
  they use.
