// The job that the page is working on. Every change is saved at once, and can be undone.
//
// A tab can't tell how late it's hearing of another's saves, so it saves only what she does in it.
import storage
import worker
import extra/undo
import widgets/dialog
import widgets/toasts
import ./examples { Example }
import ./objection { objection_to }
import ./planner/planner
import ./rules/editing { Problem }
import ./rules/fleet { Fleet, Step }
import ./rules/inventory { FillLimit, Inventory, MachineId }
import ./rules/job { Job }
import ./saving { Saved, read_saved }

live store = storage.slot(
  "job",
  Saved(Example.server_room.job()),
  from_text: read_saved,
  shows_notice: false,
  on.outside_change: follow_saves(),
)

// A browser that's killed can lose a minute of what's in `store`, but it recovers this area. It's
// only a copy, so that earlier versions of the page and this one all keep the job in one place.
live spare = storage.slot(
  "job",
  Saved(Example.server_room.job()),
  from_text: read_saved,
  area: :unsent,
  shows_notice: false,
  on.outside_change: follow_spare(),
)

// Where the job on show was last changed.
type Source = before_opening | this_tab | other_tab

pub var current = saved_job()
var source = Source.before_opening
var stored_before_saving: Text? = none
var history = undo.History<Job>.new(max_steps: 100)

// Each press of Replan searches with a new seed, so it may find what an earlier search missed.
var requested_seed: Int? = none

pub live now = @current.plan.fleet.inventory
pub live remaining = @current.remaining()
pub live is_example = examples.inventories.has(@now)
pub live is_save_unreadable = @store.is_unreadable
pub live is_unsaved = @store.has_failed
pub live can_undo = @history.can_undo()
pub live can_redo = @history.can_redo()

task keep_planned {
  run while @current.needs_planning
  restart on @current.plan

  before = copy @current.plan
  must_leave = @current.must_leave()
  seed = @requested_seed.take()

  // If the browser has no worker to give, the page waits while the search runs here.
  steps = await worker.run(() => planner.propose(before, seed else 0, must_leave))
    else planner.propose(before, seed else 0, must_leave)
  catch_up()
  if not @current.needs_planning or @current.plan != before { return }

  if not @current.adopt(steps) {
    toasts.show("The planner's steps failed the safety check, so they weren't used.", kind: :error)
  } else if seed is not none {
    toasts.show(
      if steps == before.steps { "No better plan was found." } else { "Found a better plan." }
    )
  }

  // A save that can't be read may be her only copy, so nothing but a change of hers replaces it.
  if @is_save_unreadable { return }
  if seed is not none and steps != before.steps {
    save()
  } else if seed is none and @source == :this_tab {
    // She may have gone on in another tab by now. If so, the spare has that, at a higher revision.
    put_in_store(Saved(@current, latest().revision))
  }
}

// Puts another job in this one's place. It asks first if there's work to lose, since Undo doesn't
// outlast a reload.
pub action open(other: Job) {
  skip if running

  if not @is_example and not @now.hosts.is_empty() {
    detail = "Your hosts, machines and finished steps will be replaced."
    if not await dialog.confirm(
      "Replace this fleet?",
      detail,
      accept: "Replace",
      is_destructive: true,
    ) {
      return
    }
  }

  change(it => it = copy other)
}

pub fn start_empty() { open(Job(Fleet.empty())) }

// Changes the inventory, and plans again from there. Fails if the result would break a rule.
pub fn revise(make_change: fn(edit Inventory) fails Problem) {
  var revised = copy @now
  make_change(edit revised)
  if revised != @now { change(it => it.revise(revised)) }
}

pub fn set_pinned(id: MachineId, is_pinned: Bool) {
  revise(it => editing.set_pinned(edit it, id, is_pinned)) catch _ { panic("a pin breaks no rule") }
}

pub fn toggle_pin(id: MachineId) {
  machine = copy (@now.machines.get(id) else return)
  if machine.moving_to is not none {
    return toasts.show("{machine.name} is moving. Finish or cancel its move first.")
  }

  set_pinned(id, not machine.is_pinned)
  if not machine.is_pinned and @now.machines.get(id)?.is_pinned == true {
    toasts.show("{machine.name} is pinned to {@now.hosts[machine.host].name}.")
  }
}

pub fn set_fill_limit(limit: FillLimit) {
  revise(it => it.fill_limit = limit) catch _ { panic("the limit only applies to moves") }
}

pub fn set_needs_cover(needs_cover: Bool) {
  revise(it => it.needs_cover = needs_cover) catch _ { panic("lack of cover refuses no edit") }
}

pub fn tick_off() { change(it => it.tick_off()) }
pub fn start_move() { change(it => it.start_move()) }
pub fn cancel_move() { change(it => it.cancel_move()) }

// Returns false, and says why, if the step can't be next.
pub fn do_next(at: Size) -> Bool {
  var reordered = copy @current
  if not reordered.do_next(at) {
    toasts.show(objection_to(@current, at), kind: :warning, duration: 10s)
    return false
  }

  change(it => it = copy reordered)
  true
}

pub fn replan() {
  if @current.needs_planning { return }
  @requested_seed = Random.below(1_000_000)
  @current.needs_planning = true
}

pub fn undo_change() {
  if not is_overtaken() and @history.undo(edit @current) { save() }
}

pub fn redo_change() {
  if not is_overtaken() and @history.redo(edit @current) { save() }
}

fn change<E>(make_change: fn(edit Job) fails E) fails E {
  if is_overtaken() { return }
  var changed = copy @current
  make_change(edit changed)
  @history.record(replace(edit @current, changed))
  save()
}

// Returns true, and says so, if this tab wasn't showing the latest job. A change would erase that.
fn is_overtaken() -> Bool {
  shown = copy @current
  catch_up()
  if @current == shown { return false }
  toasts.show("Another tab had changed the job, so this wasn't done. Try again.", kind: :warning)
  true
}

fn save() {
  saved = Saved(@current, max(@store.value.revision, @spare.value.revision) + 1)
  put_in_store(saved)
  if not @is_unsaved { @spare.set(saved) }
  @source = :this_tab
}

// A tab with unsaved work follows no other, so it mustn't replace what another has saved meanwhile.
fn put_in_store(saved: Saved) {
  stored = Storage.get(:local, "job")
  if @is_unsaved and stored is not none and stored != @stored_before_saving { return }
  @stored_before_saving = stored
  @store.set(saved)
}

// The spare is ahead after a crash, and either one may be while another tab is saving.
fn latest() -> Saved {
  is_spare_ahead = @spare.value.revision > @store.value.revision and not @store.is_unreadable
  if is_spare_ahead { @spare.value } else { @store.value }
}

fn saved_job() -> Job {
  latest().restore() else panic("it was checked as it was read")
}

// Follows any save that this tab hasn't heard of yet.
fn catch_up() {
  @store.read_again()
  @spare.read_again()
}

fn follow_saves() {
  saved = latest()
  if @is_unsaved or saved == Saved(@current, saved.revision) { return }

  // Undo would erase another tab's work, unless all that it did was to plan.
  if saved.inventory != @now or saved.done != @current.done or is_reordering(saved.steps) {
    @history.clear()
  }

  @current = saved_job()
  @source = :other_tab
}

// The same steps in another order are her choice, since the planner would find them no better.
fn is_reordering(steps: [Step]) -> Bool {
  ours = @current.plan.steps
  steps != ours and steps.size == ours.size and steps.all(step => ours.has(step))
}

// A copy with no revision can't outrank the store, so it has to replace it. Another tab would have
// saved the store first, so a copy that's the first news has come back after a crash.
fn follow_spare() {
  if @spare.found is some(recovered)
      and @source == :before_opening
      and (recovered.revision, @store.value.revision) == (0, 0)
      and recovered != @store.value {
    @store.set(recovered)
  }

  follow_saves()
}
