fn table_of(rows: [(Int, Int)]) -> SlowingTable {
  SlowingTable(rows.map(((rest, percent)) => SlowingRow { rest, percent }))
}

test "between rows in any order, the percent follows a straight line and is rounded up" {
  slowing = table_of([(30, 100), (0, 200), (33, 101)])
  expect [0, 10, 20, 30, 31, 33].map(rest => slowing.percent_after(rest))
    == [200, 167, 134, 100, 101, 101]
}

test "outside the rows the nearest one applies, and a first firing gets the longest rest's" {
  slowing = table_of([(20, 120), (15, 900), (10, 300)])
  expect slowing.percent_after(0) == 300 and slowing.percent_after(21) == 120
  expect slowing.percent_after(none) == 120
  expect slowing.largest_percent == 900
}

test "the largest rests and percents don't overflow" {
  slowing = table_of([(0, max_percent), (max_ticks, 100)])
  expect slowing.percent_after(1) == max_percent
  expect slowing.percent_after(max_ticks - 1) == 101
}

fn refusal(rows: [(Int, Int)]) -> Text {
  _ = table_of(rows) catch e { return "{e}" }
  "accepted"
}

test "a slowing table needs a row, and numbers that are in range" {
  expect refusal([]) == "the slowing table has no rows"
  expect refusal([(0, 99)]) == "a slowing of 99 percent isn't from 100 to 1000000"
  expect refusal([(0, 1_000_001)]) == "a slowing of 1000001 percent isn't from 100 to 1000000"
  rest = each(-1, max_ticks + 1)
  expect refusal([(1, 100), (rest, 100)])
    == "a rest of {rest} in the slowing table isn't from 0 to {max_ticks}"
}

test "a repeated row of a slowing table is accepted, unless the two disagree" {
  expect refusal([(3, 100), (3, 100)]) == "accepted"
  expect refusal([(3, 100), (3, 120)]) == "a rest of 3 has two slowings, 100 and 120 percent"
}

test "of several bad slowing rows, the refusal is for the one with the shortest rest" {
  expect refusal([(9, 50), (4, 170), (4, 180)])
    == "a rest of 4 has two slowings, 170 and 180 percent"
  expect table_of([(4, 170), (4, 50)]) fails :bad_percent(SlowingRow { rest: 4, percent: 50 })
  expect table_of([(9, 50), (-1, 50)]) fails :bad_rest(SlowingRow { rest: -1, percent: 50 })
}
