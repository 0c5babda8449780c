// Sorts and checks the rows of a table, whatever it's a table of.

import ./interpolation { Point }
import ./ticks { max_ticks }

// Each table has a public problem with the same cases, and words them in its own way.
pub type RowProblem<R> = no_rows | bad_rest(R) | bad_value(R) | conflicting_rows(R, R)

// Returns the rows in order of rest, or fails for the first in that order that's wrong. A row may
// be repeated, but no rest may have two values.
pub fn sort_and_check<R: Owned + Copy>(
  rows: [R],
  min_value: Int,
  max_value: Int,
  point_of: pure fn(R) -> Point,
) -> List<R> fails RowProblem<R> {
  if rows.is_empty() { fail :no_rows }

  // `sorted_by` would store a key for each row, which takes longer.
  var sorted = copy rows
  sorted.sort_with((a, b) => point_of(a).rest < point_of(b).rest)
  for i, row in sorted {
    Point { rest, value } = point_of(row)
    if not 0 <= rest <= max_ticks { fail :bad_rest(row) }
    if not min_value <= value <= max_value { fail :bad_value(row) }
    if i > 0 and point_of(sorted[i - 1]).rest == rest and point_of(sorted[i - 1]).value != value {
      fail :conflicting_rows(sorted[i - 1], row)
    }
  }

  sorted
}
