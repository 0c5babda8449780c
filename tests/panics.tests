// Questions about something that isn't in the run.

import sim
import tasks
import waves { History, Pulse, Reentry }
import ./helpers { cut, one_way_loop, poke, steady }

type Mistake =
  | early_front
  | late_front
  | late_recovery
  | no_cell
  | no_chain
  | no_firing
  | no_loop
  | no_rest
  | no_sender
  | no_link
  | unsent_pulse
  | cut_pulse
  | no_link_to_cut

fn make_mistake(history: History, mistake: Mistake) {
  match mistake {
    :early_front => _ = history.fronts_at(-1)
    :late_front => _ = history.fronts_at(history.until + 1)
    :late_recovery => _ = history.recovering_from(0, history.until + 1)
    :no_cell => _ = history.recovering_from(history.tissue.cell_count, 0)
    :no_chain => _ = history.chain_to(history.firings.size)
    :no_firing => _ = history.cells_of([history.firings.size])
    :no_rest => _ = history.rest_before(history.firings.size)
    :no_sender => _ = history.arrival_of(Pulse { sender: history.firings.size, link: 0 })
    :no_link => _ = history.arrival_of(Pulse { sender: 0, link: history.tissue.links.size })

    // Link 1 leaves another cell.
    :unsent_pulse => _ = history.arrival_of(Pulse { sender: 0, link: 1 })

    // Firing 6 is cell 1's, at the tick that its link is cut.
    :cut_pulse => _ = history.arrival_of(Pulse { sender: 6, link: 1 })
    :no_link_to_cut => _ = history.cut_time(history.tissue.links.size)

    // Firing 1 is of another wave, so it led to nothing on the loop.
    :no_loop => _ = history.loop_of(Reentry { ..history.reentries()[0], earlier: 1 })
  }
}

test "asking about something that isn't in the run panics, and gives no answer" {
  sim.allow_panics(1)
  mistake = each(Mistake.all)
  (tissue, stimuli) = (steady(3, one_way_loop([0, 1]), 2), [poke(0, 0), poke(0, 2)])
  history = if mistake == :cut_pulse {
    waves.run_with_cuts(tissue, stimuli, [cut(0, 1, 5)], 5)
  } else {
    waves.run(tissue, stimuli, 5)
  }

  expect (history.firings[6].cell, history.firings[6].time) == (1, 5)
  expect history.reentries().size == 4
  expect tasks.isolated(() => make_mistake(history, mistake)) fails tasks.StopReport { .. }
}
