fn table_of(rows: [(Int, Int)]) -> RecoveryTable {
  RecoveryTable(rows.map(((rest, recovery)) => Row { rest, recovery }))
}

test "a rest that has a row gets that row's recovery, whatever the rows' order" {
  recovery = table_of([(30, 9), (10, 4), (20, 12)])
  expect [10, 20, 30].map(rest => recovery.recovery_after(rest)) == [4, 12, 9]
}

test "between rows, the recovery follows a straight line and is rounded up" {
  recovery = table_of([(0, 10), (4, 12), (8, 9)])
  expect List.filled_by(9, rest => recovery.recovery_after(rest))
    == [10, 11, 11, 12, 12, 12, 11, 10, 9]
}

test "outside the rows, the nearest one applies" {
  recovery = table_of([(10, 4), (20, 12)])
  expect recovery.recovery_after(0) == 4
  expect recovery.recovery_after(21) == 12
}

test "a cell that has never fired counts as having had the longest rest" {
  expect table_of([(20, 3), (10, 8)]).recovery_after(none) == 3
}

test "the largest numbers don't overflow" {
  recovery = table_of([(0, max_ticks), (max_ticks, 1)])
  expect recovery.recovery_after(1) == max_ticks
  expect recovery.recovery_after(max_ticks - 1) == 2
}

test "a repeated row is accepted, unless the two disagree" {
  expect table_of([(0, 2), (5, 7), (5, 7)]).recovery_after(5) == 7
  expect table_of([(5, 7), (0, 2), (5, 8)]) fails :conflicting_rows(
    Row { rest: 5, recovery: 7 },
    Row { rest: 5, recovery: 8 },
  )
}

test "a table needs a row, and numbers that are in range" {
  expect table_of([]) fails :no_rows
  expect table_of([(each(-1, max_ticks + 1), 5)]) fails :bad_rest(_)
  expect table_of([(0, each(0, -1, max_ticks + 1))]) fails :bad_recovery(_)
}

fn refusal(rows: [(Int, Int)]) -> Text {
  _ = table_of(rows) catch e { return "{e}" }
  "accepted"
}

test "a refusal says which row was wrong" {
  expect refusal([]) == "the recovery table has no rows"
  expect refusal([(1, 2), (-3, 4)]) == "a rest of -3 isn't from 0 to {max_ticks}"
  expect refusal([(1, 2), (3, 0)]) == "a recovery of 0 isn't from 1 to {max_ticks}"
  expect refusal([(1, 2), (1, 4)]) == "a rest of 1 has two recoveries, 2 and 4"
}

test "of several bad rows, the refusal is for the one with the shortest rest" {
  expect refusal([(9, 0), (4, 7), (4, 8)]) == "a rest of 4 has two recoveries, 7 and 8"
  expect table_of([(4, 7), (4, 0)]) fails :bad_recovery(Row { rest: 4, recovery: 0 })
  expect table_of([(9, 0), (-1, 0)]) fails :bad_rest(Row { rest: -1, recovery: 0 })
}
