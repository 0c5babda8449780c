// What README.md and NOTES.md say of tables, cuts, firings, pulses, blocks and deaths, worked out
// slowly. It reads only a run's tissue, stimuli, cuts and firings, so that it shares no index or
// helper with the code that it checks.

import waves {
  Block, Cause, Cut, Death, Ending, Firing, History, Link, Obstacle, Pulse, Stimulus, Tissue,
}

fn read_table(rows: [(Int, Int)], rest: Int?) -> Int {
  ticks = rest else Int.max_value()
  low = rows.last_where(row => row.0 <= ticks) else return rows[0].1
  high = rows.first_where(row => row.0 > ticks) else return low.1
  low.1 + ((high.1 - low.1) * (ticks - low.0)).ceil_div(high.0 - low.0)
}

fn model_recovery(tissue: Tissue, cell: Int, rest: Int?) -> Int {
  region = tissue.regions.first_where(region => region.cells.has(cell))
  recovery = region?.recovery else tissue.recovery
  read_table(recovery.rows.map(row => (row.rest, row.recovery)), rest)
}

pub fn model_cut_time(cuts: [Cut], link: Link) -> Int? {
  cuts
    .filter(cut => Set.of([cut.a, cut.b]) == Set.of([link.from, link.to]))
    .map(cut => cut.time)
    .min()
}

pub fn model_sends(cuts: [Cut], firing: Firing, link: Link) -> Bool {
  link.from == firing.cell and firing.time < (model_cut_time(cuts, link) else Int.max_value())
}

fn model_arrival(tissue: Tissue, firings: [Firing], sender: Int, link: Link) -> Int {
  region = tissue.regions.first_where(region => region.cells.has(link.from))
  slowing = (region?.slowing else tissue.slowing) else return firings[sender].time + link.delay
  rows = slowing.rows.map(row => (row.rest, row.percent))
  firings[sender].time + (link.delay * read_table(rows, model_rest(firings, sender))).ceil_div(100)
}

pub fn arrival(history: History, sender: Int, link: Link) -> Int {
  model_arrival(history.tissue, history.firings, sender, link)
}

pub fn model_rest(firings: [Firing], id: Int) -> Int? {
  previous = try firings[..id].last_where(other => other.cell == firings[id].cell)
  firings[id].time - previous.recovered_at
}

// Returns the firings by stepping through every tick.
pub fn model_firings(tissue: Tissue, stimuli: [Stimulus], cuts: [Cut], until: Int) -> List<Firing> {
  var firings = List<Firing>()
  for time in 0..=until {
    for wave, stimulus in stimuli {
      if stimulus.time != time { continue }
      for cell in stimulus.cells {
        model_reach(edit firings, tissue, cell, time, :stimulus(wave), wave)
      }
    }

    var sender = 0
    while sender < firings.size {
      from = firings[sender]
      for id, link in tissue.links {
        if model_sends(cuts, from, link) and model_arrival(tissue, firings, sender, link) == time {
          model_reach(
            edit firings,
            tissue,
            link.to,
            time,
            :pulse(Pulse { sender, link: id }),
            from.wave,
          )
        }
      }

      sender += 1
    }
  }

  firings
}

fn model_reach(
  edit firings: List<Firing>,
  tissue: Tissue,
  cell: Int,
  time: Int,
  cause: Cause,
  wave: Int,
) {
  rest = firings.last_where(firing => firing.cell == cell).map(firing => time - firing.recovered_at)
  if rest is some(ticks) and ticks < 0 { return }
  recovered_at = time + model_recovery(tissue, cell, rest)
  firings.push(Firing { cell, time, recovered_at, cause, wave })
}

// Returns the blocks by stepping through every tick.
pub fn model_blocks(history: History) -> List<Block> {
  var blocks = List<Block>()
  for time in 0..=history.until {
    for wave, stimulus in history.stimuli {
      if stimulus.time != time { continue }
      for cell in stimulus.cells {
        if stimulus_block(history, wave, cell) is some(block) { blocks.push_unique(block) }
      }
    }

    for sender, firing in history.firings {
      if firing.time > time { break }
      for id, link in history.tissue.links {
        if not model_sends(history.cuts, firing, link) { continue }
        if arrival(history, sender, link) != time { continue }
        if pulse_block(history, Pulse { sender, link: id }) is some(block) { blocks.push(block) }
      }
    }
  }

  blocks
}

pub fn model_deaths(history: History) -> List<Death> {
  var deaths = List<Death>()
  for id, firing in history.firings {
    var obstacles = List<Obstacle>(), is_alive = false
    for position, link in history.tissue.links {
      if not model_sends(history.cuts, firing, link) { continue }
      pulse = Pulse { sender: id, link: position }
      if arrival(history, id, link) > history.until or goes_on(history, pulse) {
        is_alive = true
      } else if pulse_block(history, pulse) is some(block) {
        obstacles.push(block.obstacle)
      }
    }

    if is_alive { continue }
    var ending = Ending.dead_end
    if obstacles.has(:collision) { ending = :blocked(:collision) }
    if obstacles.has(:wake) { ending = :blocked(:wake) }
    Firing { cell, time, wave, .. } = firing
    deaths.push(Death { firing: id, cell, time, wave, ending })
  }

  deaths
}

fn stimulus_block(history: History, wave: Int, cell: Int) -> Block? {
  cause: Cause = :stimulus(wave)
  if history.firings.any(firing => firing.cell == cell and firing.cause == cause) { return none }
  time = history.stimuli[wave].time
  blocker = latest_firing(history, cell, time)
  obstacle: Obstacle = if history.firings[blocker].time < time { :wake } else { :collision }
  Block { cell, time, cause, wave, blocker, obstacle }
}

fn pulse_block(history: History, pulse: Pulse) -> Block? {
  if goes_on(history, pulse) { return none }
  sender = history.firings[pulse.sender]
  link = history.tissue.links[pulse.link]
  time = arrival(history, pulse.sender, link)
  blocker = latest_firing(history, link.to, time)
  met = history.firings[blocker]
  crosses = met.cell != sender.cell and history.tissue.links.any(back => {
    model_sends(history.cuts, met, back)
      and back.to == sender.cell
      and arrival(history, blocker, back) >= sender.time
  })

  is_new =
    blocker != pulse.sender and met.time >= sender.time and not is_ahead(history, met.cause, pulse)
  is_front = is_new or crosses
  if is_front and met.wave == sender.wave { return none }
  obstacle: Obstacle = if is_front { :collision } else { :wake }
  Block { cell: link.to, time, cause: :pulse(pulse), wave: sender.wave, blocker, obstacle }
}

// Whether the pulse fired its cell, or its own wave got there by a faster path or in a tie.
fn goes_on(history: History, pulse: Pulse) -> Bool {
  if history.firings.any(firing => firing.cause == :pulse(pulse)) { return true }
  if ties(history, pulse) { return true }
  sender = history.firings[pulse.sender]
  link = history.tissue.links[pulse.link]
  met = history.firings[latest_firing(history, link.to, arrival(history, pulse.sender, link))]
  met.wave == sender.wave and met.time > sender.time and not is_ahead(history, met.cause, pulse)
}

// Whether a later firing of the pulse's own wave is caused by another that arrives just as it does.
fn ties(history: History, pulse: Pulse) -> Bool {
  link = history.tissue.links[pulse.link]
  history.firings[pulse.sender + 1..].any(met => {
    (met.cell, met.wave) == (link.to, history.firings[pulse.sender].wave)
      and met.time == arrival(history, pulse.sender, link)
      and met.cause is :pulse(_)
      and not is_ahead(history, met.cause, pulse)
  })
}

// Whether this cause came straight from the pulse's own cell, and left it first. One that came
// along the pulse's own link is judged as if it had.
fn is_ahead(history: History, cause: Cause, pulse: Pulse) -> Bool {
  :pulse(other) = cause else return false
  if other.link == pulse.link { return true }
  (sender, other_sender) = (history.firings[pulse.sender], history.firings[other.sender])
  other_sender.cell == sender.cell and other_sender.time < sender.time
}

fn latest_firing(history: History, cell: Int, time: Int) -> Int {
  history.firings.find_last_where(firing => firing.cell == cell and firing.time <= time)
    else panic("a cell that something has reached has fired")
}
