// What a program that was written before regions, slowing and cuts may rely on. A new case of a
// problem, a new field of a Firing, a private field of a Tissue or a Map in a History would keep it
// from building.

import waves { Firing, Link, RecoveryTable, Row, RunProblem, TableProblem, Tissue, TissueProblem }
import ./helpers { poke, steady }

fn start(recovery: Int, cell_count: Int, until: Int) -> List<Firing>
    fails TableProblem | TissueProblem | RunProblem {
  tissue = Tissue(cell_count, [], RecoveryTable([Row { rest: 0, recovery }]))
  waves.run(tissue, [poke(0, 0)], until).firings
}

fn culprit(recovery: Int, cell_count: Int, until: Int) -> Str {
  _ = start(recovery, cell_count, until) catch e {
    return match e {
      TableProblem(problem) => match problem {
        :no_rows | :bad_rest(_) | :bad_recovery(_) | :conflicting_rows(_, _) => "table"
      }
      TissueProblem(problem) => match problem {
        :bad_cell_count(_) | :unknown_cell(_) | :bad_delay(_) => "tissue"
      }
      RunProblem(problem) => match problem {
        :bad_time(_) | :unknown_cell(_) | :too_many_firings(_) => "run"
      }
    }
  }

  "none"
}

test "a program can list every way that a plain run fails" {
  expect [culprit(0, 1, 9), culprit(5, -1, 9), culprit(5, 1, -1), culprit(5, 1, 9)]
    == ["table", "tissue", "run", "none"]
}

test "a program can take a firing apart, and compare tissues and runs" {
  Firing { cell, time, recovered_at, cause, wave } = start(5, 1, 9)[0]
  expect (cell, time, recovered_at, wave) == (0, 0, 5, 0) and cause == :stimulus(0)

  ring = steady(3, Link.ring(3, 1), 5)
  expect ring == steady(3, Link.ring(3, 1), 5)
  expect waves.run(ring, [poke(0, 0)], 9) != waves.run(ring, [poke(0, 1)], 9)
}

test "a program can keep runs in a set, and pass a limit by position" {
  ring = steady(3, Link.ring(3, 1), 5)
  expect Set.of([waves.run(ring, [poke(0, 0)], 9), waves.run(ring, [poke(0, 0)], 9, 3)]).size == 1
}
