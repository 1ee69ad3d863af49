// Searches for steps in the background, whenever the job needs planning.
import worker
import widgets/toasts
import ./planner/planner
import ./state

// Each press of Replan searches with a new seed, so it may find what an earlier search missed.
type Occasion = job_changed | replan(seed: Int)

var next_occasion = Occasion.job_changed

pub fn replan() {
  if state.current.needs_planning { return }
  @next_occasion = :replan(Random.below(1_000_000))
  state.ask_for_plan()
}

task keep_planned {
  run while state.current.needs_planning
  restart on state.current.plan

  before = copy state.current.plan
  must_leave = state.current.must_leave()
  occasion = replace(edit @next_occasion, :job_changed)
  seed = if occasion is :replan(drawn) { drawn } else { 0 }

  // If the browser has no worker to give, the page waits while the search runs here.
  steps = await worker.run(() => planner.propose(before, seed, must_leave))
    else planner.propose(before, seed, must_leave)

  // Another tab may have changed the job, or planned it, in the meantime.
  state.store.catch_up()
  if not state.current.needs_planning or state.current.plan != before { return }

  is_better = steps != before.steps
  if not state.adopt(steps) {
    toasts.show("The planner's steps failed the safety check, so they weren't used.", kind: :error)
  } else if occasion is :replan(_) {
    toasts.show(if is_better { "Found a better plan." } else { "No better plan was found." })
  }

  match occasion {
    :job_changed => state.store.save_plan_for_change(state.current)
    :replan(_) => if is_better { state.store.save_better_plan(state.current) }
  }
}
