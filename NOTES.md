# Notes

## Open questions about the spec
None.

## Rules that must always hold
1. A cell never fires while it's recovering.
2. Each recovery lasts as long as that cell's own table says for the rest that came before it.
3. Firings come in time order, and each traces back through recorded causes to one supplied
   stimulus.
4. No pulse or stimulus is lost, however pulses pass one another: one that reaches a rested cell
   fires it.
5. A reentry is reported only when a chain of causes passes through the same cell twice, and the
   loop is given.
6. A wave isn't reported dead at a place that it went on from, or might still go on from, even with
   delays of 0.
7. Every pulse takes exactly the time that its link and its sender's rest give, never less than the
   link's delay, and every report agrees on that time.
8. A cell that fires at or after a link's cut sends no pulse along it.
9. Before the tick of the first cut, the firings are just those of the same run with no cuts.

## Other rules
- A cell uses its region's recovery and slowing tables. What the region leaves out comes from the
  tissue, as it does for a cell in no region. A region may be empty, name a cell twice or have
  neither table, but no cell is in two.
- Between a table's rows lies a straight line, rounded up to a whole tick or percent. Outside the
  rows the nearest one applies, and a cell that has never fired uses the row with the longest rest.
- A pulse takes its link's delay times the percent that its sender's slowing table gives for the
  rest before that firing, rounded up to a whole tick. With no table the percent is 100.
- A percent is from 100 to 1,000,000. A link is refused if it would take more than 10^18 ticks at
  the largest percent in its sender's table, even if no run would reach that percent.
- A wave is all the firings that trace back to one stimulus. A stimulus may cover several cells, so
  that a flat front is one wave.
- If several things reach a rested cell at the same tick, the cause is the stimulus that's listed
  first, or else the pulse of the earliest firing, along the link that's listed first.
- Firings at the same tick come in that order too, and one stimulus's in the order of its cells.
- A cell may link to itself, and two cells may have several links.
- A cut covers every link between its two cells, in both directions, or a cell's links to itself if
  it names that cell twice. If several cuts cover a link, the earliest counts.
- A cut is refused if its tick isn't from 0 to 10^18, if it names a cell that isn't there, or if no
  link joins its cells either way. One that comes after the run's end doesn't leave it unfinished.
- A pulse that's never sent isn't a block, has no time of arrival, and keeps no firing on a front. A
  firing that has no links left dies at a dead end.
- Another pulse is *ahead* of this one if it left the same cell earlier, or if it left later and
  overtook this one on the same link. One that left later by a parallel link isn't.
- A blocked pulse has met a front in two cases, and otherwise a wake. Another wave's front is a
  collision, and the pulse's own isn't a block at all.
  - The firing that blocked it came no earlier than the sender, and is neither the sender itself nor
    caused by a pulse that's ahead of this one.
  - That firing is of another cell, and its own pulse hadn't reached the sender's cell before the
    sender fired, so that the two pulses crossed. If a cut kept it from sending that pulse, nothing
    crossed.
- So a front is told from a wake when the blocked pulse sets out, and not when it arrives. On a slow
  link it's a collision even if the other front passed long before it got there. And a wave that's
  stopped by a cell that it fired at the sender's own tick, or by one whose pulse back crosses this
  one, has no block there.
- A blocked stimulus is a collision if its cell fired at the same tick, and otherwise a wake.
- A stimulus that names a cell twice is blocked there once. Blocks at the same tick come in the
  order that settles a tie between causes.
- A wave has died at each firing from which it got no further, even if it lives on somewhere else.
- A pulse isn't blocked, and its wave hasn't died at the firing that sent it, if it reached a cell
  that's still recovering from a later firing of the same wave, which came by a faster path. A
  pulse that's ahead of it doesn't count as one. Such an overtaken branch dies only if another wave
  has fired the cell in between.
- Nor has a wave died at a firing whose pulse reaches a cell at the very tick that another pulse of
  the same wave fires it, if that firing is listed after the sender. Here too, a pulse that's ahead
  of this one doesn't count.
- A stimulus that fires no cell has blocks, but no death.
- A firing that's stopped by both a wake and a collision dies of the wake.
- A loop with a smaller loop inside it isn't a reentry. Only the smaller one is reported.
- Circuits are told apart by their cells and direction, and not by which of two parallel links
  they use.
- A `History` may gain fields, so a program that takes one apart should end its pattern with `..`.
