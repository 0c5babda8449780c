// The table that says how long a cell takes to recover.

import ./interpolation { Point, is_line_rounded_up, read_rows }
import ./table_rows { sort_and_check }
import ./ticks { Ticks, max_ticks }

// A cell that has rested for `rest` ticks when it fires then needs `recovery` ticks to recover.
pub data Row { rest: Int, recovery: Int }

fn Row.point(self) -> Point { Point { rest: @rest, value: @recovery } }

pub type TableProblem = no_rows | bad_rest(Row) | bad_recovery(Row) | conflicting_rows(Row, Row)

pub TableProblem is Shown {
  fn text(self) -> Text {
    match self {
      :no_rows => "the recovery table has no rows"
      :bad_rest(row) => "a rest of {row.rest} isn't from 0 to {max_ticks}"
      :bad_recovery(row) => "a recovery of {row.recovery} isn't from 1 to {max_ticks}"
      :conflicting_rows(a, b) =>
        "a rest of {a.rest} has two recoveries, {a.recovery} and {b.recovery}"
    }
  }
}

pub type RecoveryTable { pub readonly rows: List<Row> }
  claim @rows.size > 0
  claim every row in @rows {
    0 <= row.rest <= max_ticks and 1 <= row.recovery <= max_ticks
  }
  claim every j in 0..@rows.size {
    every i in 0..j { @rows[i].rest < @rows[j].rest or @rows[i] == @rows[j] }
  }

spec fn is_usable(rows: [Row]) -> Bool {
  rows.size > 0 and every row in rows {
    0 <= row.rest <= max_ticks
      and 1 <= row.recovery <= max_ticks
      and every other in rows { other.rest != row.rest or other == row }
  }
}

// The rows may be in any order.
pub fn RecoveryTable.new(rows: [Row]) -> RecoveryTable fails TableProblem {
  claim never panics
  claim succeeds == is_usable(rows)
  claim if succeeds { is_permutation(result.rows, rows) }

  // With no recovery at all, a cell could fire forever at one instant.
  sorted = sort_and_check(
    rows,
    min_value: 1,
    max_value: max_ticks,
    point_of: row => row.point(),
  ) catch problem {
    match problem {
      :no_rows => fail :no_rows
      :bad_rest(row) => fail :bad_rest(row)
      :bad_value(row) => fail :bad_recovery(row)
      :conflicting_rows(a, b) => fail :conflicting_rows(a, b)
    }
  }

  RecoveryTable { rows: sorted }
}

// Returns how long a cell needs to recover if it fires after this much rest. A cell that has never
// fired has a rest of none, which counts as the longest in the table.
pub fn RecoveryTable.recovery_after(self, rest: Int?) -> Ticks {
  claim never panics
  claim result >= 1
  claim every row in @rows {
    if rest == row.rest { result == row.recovery }
  }

  claim if rest is some(ticks) and ticks <= @rows[0].rest { result == @rows[0].recovery }
  claim if (rest else max_ticks) >= @rows[@rows.size - 1].rest {
    result == @rows[@rows.size - 1].recovery
  }

  claim every i in 1..@rows.size {
    if rest is some(ticks) and @rows[i - 1].rest <= ticks < @rows[i].rest {
      is_line_rounded_up(@rows[i - 1].point(), @rows[i].point(), ticks, result)
    }
  }

  read_rows(@rows, rest, row => row.point())
}
