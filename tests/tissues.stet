// What the tests share with the programs in test/ and slow/, which can't import a .tests file.

import waves { Link, RecoveryTable, Region, Row, Tissue }

// Makes a table whose recovery doesn't depend on the rest.
pub fn fixed_recovery(recovery: Int) -> RecoveryTable { RecoveryTable([Row { rest: 0, recovery }]) }

// Makes a strip that's two cells wide, whose last row leads one way to its first. A wave goes
// around it in `rows` ticks, and a cell that's in no region recovers in half that time.
pub fn closed_strip(rows: Size, take regions: List<Region> = []) -> Tissue {
  ends = List.filled_by(2, x => Link { from: (rows - 1) * 2 + x, to: x, delay: 1 })
  links = Link.sheet(2, rows, 1) + ends
  Tissue.varied(2 * rows, links, fixed_recovery(rows / 2), regions: regions)
}
