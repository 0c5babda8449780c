// Reads a value from the rows of a table, whatever it's a table of.

import ./ticks { max_ticks }

pub data Point { rest: Int, value: Int }

// The rows are in order of rest. A rest of none counts as the longest in the table.
pub fn read_rows<R>(rows: [R], rest: Int?, point_of: pure fn(R) -> Point) -> Int {
  last = point_of(rows[rows.size - 1])
  ticks = rest else return last.value
  next = rows.partition_point(row => point_of(row).rest <= ticks)
  if next == 0 { return point_of(rows[0]).value }
  if next == rows.size { return last.value }
  interpolate(point_of(rows[next - 1]), point_of(rows[next]), ticks)
}

// Whether `value` is on the line between two points, or less than one above it. Both sides are
// multiplied by the distance between the points, to keep them whole.
pub spec fn is_line_rounded_up(low: Point, high: Point, rest: Int, value: Int) -> Bool {
  span = high.rest - low.rest
  line = low.value * span + (high.value - low.value) * (rest - low.rest)
  (value - 1) * span < line <= value * span
}

// Rounds up, so that nothing happens sooner than the line between the two points allows.
fn interpolate(low: Point, high: Point, rest: Int) -> Int {
  require 0 <= low.rest <= rest < high.rest <= max_ticks
  require 1 <= low.value <= max_ticks and 1 <= high.value <= max_ticks
  claim min(low.value, high.value) <= result <= max(low.value, high.value)
  claim if rest == low.rest { result == low.value }
  claim is_line_rounded_up(low, high, rest, result)

  span = i128(high.rest - low.rest)
  weighted = i128(low.value) * (high.rest - rest) + i128(high.value) * (rest - low.rest)
  Int((weighted + span - 1) / span)
}
