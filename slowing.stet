// The table that says how much longer a tired cell's pulses take.

import ./interpolation { Point, is_line_rounded_up, read_rows }
import ./table_rows { sort_and_check }
import ./ticks { Ticks, max_ticks }

pub const max_percent = 1_000_000

// How long a pulse takes, as a percent of its link's delay.
pub type Percent = Int where 100 <= it <= max_percent

// A cell that has rested for `rest` ticks when it fires sends pulses that take `percent` of their
// links' delays.
pub data SlowingRow { rest: Int, percent: Int }

fn SlowingRow.point(self) -> Point { Point { rest: @rest, value: @percent } }

pub type SlowingProblem =
  | no_rows
  | bad_rest(SlowingRow)
  | bad_percent(SlowingRow)
  | conflicting_rows(SlowingRow, SlowingRow)

pub SlowingProblem is Shown {
  fn text(self) -> Text {
    match self {
      :no_rows => "the slowing table has no rows"
      :bad_rest(row) => "a rest of {row.rest} in the slowing table isn't from 0 to {max_ticks}"
      :bad_percent(row) => "a slowing of {row.percent} percent isn't from 100 to {max_percent}"
      :conflicting_rows(a, b) =>
        "a rest of {a.rest} has two slowings, {a.percent} and {b.percent} percent"
    }
  }
}

pub type SlowingTable { pub readonly rows: List<SlowingRow>, pub readonly largest_percent: Percent }
  claim every row in @rows {
    0 <= row.rest <= max_ticks and 100 <= row.percent <= @largest_percent
  }
  claim any row in @rows { row.percent == @largest_percent }
  claim every j in 0..@rows.size {
    every i in 0..j { @rows[i].rest < @rows[j].rest or @rows[i] == @rows[j] }
  }

spec fn is_usable(rows: [SlowingRow]) -> Bool {
  rows.size > 0 and every row in rows {
    0 <= row.rest <= max_ticks
      and 100 <= row.percent <= 1_000_000
      and every other in rows { other.rest != row.rest or other == row }
  }
}

// The rows may be in any order.
pub fn SlowingTable.new(rows: [SlowingRow]) -> SlowingTable fails SlowingProblem {
  claim never panics
  claim succeeds == is_usable(rows)
  claim if succeeds { is_permutation(result.rows, rows) }

  sorted = sort_and_check(
    rows,
    min_value: 100,
    max_value: max_percent,
    point_of: row => row.point(),
  ) catch problem {
    match problem {
      :no_rows => fail :no_rows
      :bad_rest(row) => fail :bad_rest(row)
      :bad_value(row) => fail :bad_percent(row)
      :conflicting_rows(a, b) => fail :conflicting_rows(a, b)
    }
  }

  slowest = sorted.max_by(row => row.percent) else panic("a table has a row")
  SlowingTable { rows: sorted, largest_percent: slowest.percent }
}

// Returns the percent for the pulses of a cell that fires after this much rest. A cell that has
// never fired has a rest of none, which counts as the longest in the table.
pub fn SlowingTable.percent_after(self, rest: Int?) -> Percent {
  claim never panics
  claim result <= @largest_percent
  claim every row in @rows {
    if rest == row.rest { result == row.percent }
  }

  claim if rest is some(ticks) and ticks <= @rows[0].rest { result == @rows[0].percent }
  claim if (rest else max_ticks) >= @rows[@rows.size - 1].rest {
    result == @rows[@rows.size - 1].percent
  }

  claim every i in 1..@rows.size {
    if rest is some(ticks) and @rows[i - 1].rest <= ticks < @rows[i].rest {
      is_line_rounded_up(@rows[i - 1].point(), @rows[i].point(), ticks, result)
    }
  }

  read_rows(@rows, rest, row => row.point())
}

// A percent of a delay, rounded up to a whole tick.
pub spec fn slowed(delay: Int, percent: Int) -> Int {
  opaque

  claim if percent == 100 { result == delay }
  claim if delay >= 0 and percent >= 100 { result >= delay }

  (delay * percent).ceil_div(100)
}

pub proof fn longer_links_take_longer(percent: Int) {
  require percent >= 100
  claim every short: Int {
    every long: Int {
      if short < long { slowed(short, percent) < slowed(long, percent) }
    }
  }
}

pub proof fn larger_percents_take_longer(delay: Int, small: Int, large: Int) {
  claim if delay >= 0 and small <= large { slowed(delay, small) <= slowed(delay, large) }
}

// Returns how long a pulse takes along a link, which may be too long for an Int.
pub fn travel_time(delay: Ticks, percent: Percent) -> i128 {
  claim never panics
  claim result == slowed(delay, percent)

  if percent == 100 { delay } else { (i128(delay) * percent + 99) / 100 }
}
