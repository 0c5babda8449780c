// Starts a spiral on a sheet of cells, draws it, and finds the loop that keeps it turning.
import waves { Circuit, History, Link, RecoveryTable, Row, Stimulus, Tissue }

const width = 36
const height = 18

fn column(x: Int, length: Size) -> List<Int> { List.filled_by(length, y => y * width + x) }

fn make_spiral() -> History {
  recovery = RecoveryTable([Row { rest: 40, recovery: 10 }, Row { rest: 41, recovery: 18 }])
  sheet = Tissue(width * height, Link.sheet(width, height, delay: 1), recovery)
  stimuli: List<Stimulus> = [
    // Two waves cross in opposite directions, so cells on the right rest longer between them, and
    // are then slower to recover.
    Stimulus { time: 0, cells: column(width - 1, height) },
    Stimulus { time: 60, cells: column(0, height) },

    // A short wave follows too closely. It's blocked on the right, and curls around its loose end.
    Stimulus { time: 86, cells: column(16, 6) },
  ]

  waves.run(sheet, stimuli, until: 200)
}

fn draw(history: History, time: Int, marked: [Size]) {
  front = Set.of(history.fronts_at(time).flat_map(front => front.cells))
  Console.print("\nAt tick {time}:")
  for y in 0..height {
    symbols = List.filled_by(width, x => {
      cell = y * width + x
      if marked.has(cell) { return 'O' }
      if front.has(cell) { return '#' }
      is_fresh = history.recovering_from(cell, time).map(id => time - history.firings[id].time < 4)
      match is_fresh {
        some(true) => '+'
        some(false) => '.'
        none => ' '
      }
    })

    Console.print("| {symbols.map(symbol => "{symbol}").join(" ")} |")
  }
}

fn place(cell: Size) -> Text { "({cell % width}, {cell / width})" }

// Returns the tick of a circuit's latest reentry, or -1 if it has none.
fn last_turn(circuit: Circuit) -> Int { circuit.reentries.last()?.time else -1 }

// Other loops close as a spiral forms or wanders. Its core is the one that's still turning,
// which may not be the one that has turned most.
fn find_core(circuits: [Circuit]) -> Circuit? {
  claim (result is none) == circuits.is_empty()
  claim if result is some(core) {
    circuits.has(core) and every other in circuits { last_turn(other) <= last_turn(core) }
  }

  circuits.max_by(circuit => last_turn(circuit))
}

fn main() {
  history = make_spiral()
  core = find_core(history.circuits()) else panic("the stimuli start a spiral")
  Console.print("# is a front, + has just fired, . is still recovering, and O is the circuit.")
  for time in [90, 100] { draw(history, time, marked: []) }
  draw(history, 200, marked: core.cells)

  deaths = history.deaths()
  wake_count = deaths.count(death => death.ending == :blocked(:wake))
  first = core.reentries[0]
  Console.print("\nWaves died at {deaths.size} firings, {wake_count} of them in a wake.")
  Console.print("From tick {first.time}, the spiral turns every {first.period} ticks around:")
  Console.print(core.cells.map(cell => place(cell)).join(" "))
}
