// Finds a reentry's twin, by the first two of the ways that circuits.stet lists.

part of waves

// Naming a step costs as much as walking several. So loops are only named once walking them has
// taken more steps than this for each firing so far.
const max_steps_per_firing = 16

type TwinFinder {
  steps_walked: Int = 0,

  // This is none for as long as walking is cheap enough.
  names: LoopNames? = none,
}

// Returns the position of an earlier reentry around the same cells. It may miss one, which only
// costs a walk.
fn TwinFinder.find(edit self, history: History, reentries: [Reentry], at: Size) -> Size? {
  proved require at < reentries.size and reentries.strictly_sorted((a, b) => a.later < b.later)
  proved require every reentry in reentries { is_reentry(history.firings, reentry) }
  proved require @is_right_for(history.firings, reentries)
  claim @is_right_for(history.firings, reentries)
  claim if result is some(twin) {
    twin < at and are_twins(history.firings, reentries[twin], reentries[at])
  }

  if history.step_before(reentries, at) is some(twin) { return twin }
  edit names = @names else return none
  names.find_twin(history.firings, reentries, at)
}

// Starts naming loops if the walks have become too costly for the firings so far.
fn TwinFinder.count_walk(edit self, steps: Size, firing_count: Size) {
  @steps_walked += steps
  if @names is none and @steps_walked > max_steps_per_firing * firing_count {
    @names = LoopNames {}
  }
}

// Finds the reentry whose ends are each one step before this one's. Every reentry but the first has
// one while a wave keeps to the same loop.
fn History.step_before(self, reentries: [Reentry], at: Size) -> Size? {
  proved require at < reentries.size and reentries.strictly_sorted((a, b) => a.later < b.later)
  proved require every reentry in reentries { is_reentry(@firings, reentry) }
  claim if result is some(twin) {
    twin < at and are_twins(@firings, reentries[twin], reentries[at])
  }

  reentry = reentries[at]
  earlier = try @firings[reentry.earlier].sender()
  later = try @firings[reentry.later].sender()

  // A firing ends at most one reentry, so this one can't be any further back.
  start = max(0, at - (reentry.later - later))
  twin = start + reentries[start..at].partition_point(other => other.later < later)
  if reentries[twin].earlier == earlier and reentries[twin].later == later { twin } else { none }
}
