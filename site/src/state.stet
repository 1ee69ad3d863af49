// The job on show, and Undo. Three things replace that job: a change of hers (changes.stet), the
// planner's steps (planning.stet), and what another tab has saved (store.stet). Only the first can
// be undone.
import extra/undo
import widgets/toasts
import ./examples
import ./rules/fleet { Step }
import ./rules/job { Job }
import ./store { job_store }

pub live store = job_store(on.outside_change: follow_saves())
pub var current = @store.latest_job()
var history = undo.History<Job>.new(max_steps: 100)

pub live now = @current.plan.fleet.inventory
pub live remaining = @current.remaining()
pub live is_example = examples.inventories.has(@now)
pub live can_undo = @history.can_undo()
pub live can_redo = @history.can_redo()

// Does nothing if another tab has overtaken this one. If the save fails, the change still stands.
pub fn change<E>(make_change: fn(edit Job) fails E) fails E {
  if is_overtaken() { return }
  var changed = copy @current
  make_change(edit changed)
  @history.record(replace(edit @current, changed))
  @store.save_change(@current)
}

pub fn undo_change() {
  if not is_overtaken() and @history.undo(edit @current) { @store.save_change(@current) }
}

pub fn redo_change() {
  if not is_overtaken() and @history.redo(edit @current) { @store.save_change(@current) }
}

// Planning isn't a change of hers, so these two record nothing for Undo, and save nothing.
pub fn ask_for_plan() { @current.needs_planning = true }
pub fn adopt(steps: [Step]) -> Bool { @current.adopt(steps) }

// Returns true, and says so, if this tab wasn't showing the latest job. A change would erase that.
fn is_overtaken() -> Bool {
  shown = copy @current
  @store.catch_up()
  if @current == shown { return false }
  toasts.show("Another tab had changed the job, so this wasn't done. Try again.", kind: :warning)
  true
}

fn follow_saves() {
  saved = @store.take_news(@current) else return

  // Undo would erase another tab's work, unless all that it did was to plan.
  if saved.inventory != @now or saved.done != @current.done or is_reordering(saved.steps) {
    @history.clear()
  }

  @current = @store.latest_job()
}

// The same steps in another order are her choice, since the planner would find them no better.
fn is_reordering(steps: [Step]) -> Bool {
  ours = @current.plan.steps
  steps != ours and steps.size == ours.size and steps.all(step => ours.has(step))
}
