// The job that the page is working on.
import worker
import extra/undo
import widgets/dialog
import widgets/toasts
import ./examples { Example }
import ./objection { objection_to }
import ./planner/planner
import ./rules/editing { Problem }
import ./rules/fleet { Fleet, Step }
import ./rules/inventory { FillLimit, Inventory, MachineId }
import ./rules/job { Job }
import ./store { job_store }

pub live store = job_store(on.outside_change: follow_saves())
pub var current = @store.latest_job()
var history = undo.History<Job>.new(max_steps: 100)

// Each press of Replan searches with a new seed, so it may find what an earlier search missed.
var requested_seed: Int? = none

pub live now = @current.plan.fleet.inventory
pub live remaining = @current.remaining()
pub live is_example = examples.inventories.has(@now)
pub live can_undo = @history.can_undo()
pub live can_redo = @history.can_redo()

task keep_planned {
  run while @current.needs_planning
  restart on @current.plan

  before = copy @current.plan
  must_leave = @current.must_leave()
  seed = @requested_seed.take()

  // If the browser has no worker to give, the page waits while the search runs here.
  steps = await worker.run(() => planner.propose(before, seed else 0, must_leave))
    else planner.propose(before, seed else 0, must_leave)
  @store.catch_up()
  if not @current.needs_planning or @current.plan != before { return }

  if not @current.adopt(steps) {
    toasts.show("The planner's steps failed the safety check, so they weren't used.", kind: :error)
  } else if seed is not none {
    toasts.show(
      if steps == before.steps { "No better plan was found." } else { "Found a better plan." }
    )
  }

  if seed is none {
    @store.save_plan_for_change(@current)
  } else if steps != before.steps {
    @store.save_better_plan(@current)
  }
}

// Puts another job in this one's place. It asks first if there's work to lose, since Undo doesn't
// outlast a reload.
pub action open(other: Job) {
  skip if running

  if not @is_example and not @now.hosts.is_empty() {
    detail = "Your hosts, machines and finished steps will be replaced."
    if not await dialog.confirm(
      "Replace this fleet?",
      detail,
      accept: "Replace",
      is_destructive: true,
    ) {
      return
    }
  }

  change(it => it = copy other)
}

pub fn start_empty() { open(Job(Fleet.empty())) }

// Changes the inventory, and plans again from there. Fails if the result would break a rule.
pub fn revise(make_change: fn(edit Inventory) fails Problem) {
  var revised = copy @now
  make_change(edit revised)
  if revised != @now { change(it => it.revise(revised)) }
}

pub fn set_pinned(id: MachineId, is_pinned: Bool) {
  revise(it => editing.set_pinned(edit it, id, is_pinned)) catch _ { panic("a pin breaks no rule") }
}

pub fn toggle_pin(id: MachineId) {
  machine = copy (@now.machines.get(id) else return)
  if machine.moving_to is not none {
    return toasts.show("{machine.name} is moving. Finish or cancel its move first.")
  }

  set_pinned(id, not machine.is_pinned)
  if not machine.is_pinned and @now.machines.get(id)?.is_pinned == true {
    toasts.show("{machine.name} is pinned to {@now.hosts[machine.host].name}.")
  }
}

pub fn set_fill_limit(limit: FillLimit) {
  revise(it => it.fill_limit = limit) catch _ { panic("the limit only applies to moves") }
}

pub fn set_needs_cover(needs_cover: Bool) {
  revise(it => it.needs_cover = needs_cover) catch _ { panic("lack of cover refuses no edit") }
}

pub fn tick_off() { change(it => it.tick_off()) }
pub fn start_move() { change(it => it.start_move()) }
pub fn cancel_move() { change(it => it.cancel_move()) }

// Returns false, and says why, if the step can't be next.
pub fn do_next(at: Size) -> Bool {
  var reordered = copy @current
  if not reordered.do_next(at) {
    toasts.show(objection_to(@current, at), kind: :warning, duration: 10s)
    return false
  }

  change(it => it = copy reordered)
  true
}

pub fn replan() {
  if @current.needs_planning { return }
  @requested_seed = Random.below(1_000_000)
  @current.needs_planning = true
}

pub fn undo_change() {
  if not is_overtaken() and @history.undo(edit @current) { @store.save_change(@current) }
}

pub fn redo_change() {
  if not is_overtaken() and @history.redo(edit @current) { @store.save_change(@current) }
}

fn change<E>(make_change: fn(edit Job) fails E) fails E {
  if is_overtaken() { return }
  var changed = copy @current
  make_change(edit changed)
  @history.record(replace(edit @current, changed))
  @store.save_change(@current)
}

// Returns true, and says so, if this tab wasn't showing the latest job. A change would erase that.
fn is_overtaken() -> Bool {
  shown = copy @current
  @store.catch_up()
  if @current == shown { return false }
  toasts.show("Another tab had changed the job, so this wasn't done. Try again.", kind: :warning)
  true
}

fn follow_saves() {
  saved = @store.take_news(@current) else return

  // Undo would erase another tab's work, unless all that it did was to plan.
  if saved.inventory != @now or saved.done != @current.done or is_reordering(saved.steps) {
    @history.clear()
  }

  @current = @store.latest_job()
}

// The same steps in another order are her choice, since the planner would find them no better.
fn is_reordering(steps: [Step]) -> Bool {
  ours = @current.plan.steps
  steps != ours and steps.size == ours.size and steps.all(step => ours.has(step))
}
