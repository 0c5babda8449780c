# Notes

## Open questions about the spec
None.

## Rules that must always hold
1. A cell never fires while it's recovering.
2. Each recovery lasts as long as that cell's own table says for the rest that came before it.
3. Firings come in time order, and each traces back through recorded causes to one supplied
   stimulus.
4. No pulse or stimulus is lost, however pulses pass one another: one that reaches a rested cell
   fires it.
5. A reentry is reported only when a chain of causes passes through the same cell twice, and the
   loop is given.
6. A wave isn't reported dead at a place that it went on from, or might still go on from, even with
   delays of 0.
7. Every pulse takes exactly the time that its link and its sender's rest give, never less than the
   link's delay, and every report agrees on that time.
8. A cell that fires at or after a link's cut sends no pulse along it.
9. Before the tick of the first cut, the firings are just those of the same run with no cuts.

## Other rules
**What's accepted**
- A cell may link to itself, and two cells may have several links. A cut that names one cell twice
  covers its links to itself.
- A region may be empty, name a cell twice or have neither table.
- Of several bad rows, a table is refused for the one with the shortest rest. Each row is checked
  for its rest, then its value, and then a conflict with the row before it.
- A run checks its cuts' times and cells, then their links, then `until`, and then its stimuli.

**Ties**
- If several things reach a rested cell at the same tick, the cause is the stimulus that's listed
  first, or else the pulse of the earliest firing, along the link that's listed first. The firings
  and the blocks of one tick come in that order too, and one stimulus's in the order of its cells.

**What becomes of a pulse**
- A pulse that a cut kept from being sent isn't a block, and keeps no firing on a front.
- A pulse that arrives *meets* the firing that it causes, or else the one that the cell is
  recovering from.
- Another pulse is *ahead* of this one if it left the same cell earlier, or if it left later and
  overtook this one on the same link. One that left later by a parallel link isn't.
- A pulse *goes on* if it fires the cell. It also goes on if it meets a firing of its own wave that
  was caused by no pulse ahead of it, and that either
  - came at a later tick than the sender, by a faster path, or
  - was caused by a pulse at the very tick that this one arrives, and is listed after the sender.
- A pulse has *crossed* one from the firing that it meets if that firing is of another cell, and
  sent a pulse back that hadn't reached the sender's cell before the sender fired.
- A pulse that doesn't go on has met a *front* if it crossed a pulse from the firing that it meets.
  It has also met one if that firing came no earlier than the sender, and is neither the sender
  itself nor caused by a pulse ahead. So on a slow link, a front may have passed long before.
- Another wave's front blocks a pulse as a *collision*, and its own wave's front absorbs it, which
  isn't a block. Any other pulse that arrives and doesn't go on is blocked by a *wake*.

**Reports**
- A blocked stimulus is a collision if its cell fired at the same tick, and otherwise a wake. It's
  blocked once at a cell that it names twice. If it fires no cell, it has no death.
- A wave has died at a firing if none of that firing's pulses goes on or is still on its way. It
  dies of a wake if one blocked any of them, or else of a collision, or else at a dead end.
- A stimulus after the run's end leaves it unfinished, even if it names no cells. A cut doesn't.
- Circuits are told apart by their cells and direction, and not by which of two parallel links
  they use.
- A `History` may gain fields, so a program that takes one apart should end its pattern with `..`.
