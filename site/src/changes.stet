// The changes that she can make to the job. Each goes through `state.change`.
import widgets/dialog
import widgets/toasts
import ./objection { objection_to }
import ./rules/editing { Problem }
import ./rules/fleet { Fleet }
import ./rules/inventory { FillLimit, Inventory, MachineId }
import ./rules/job { Job }
import ./state

// Puts another job in this one's place. It asks first if there's work to lose, since Undo doesn't
// outlast a reload.
pub action open(other: Job) {
  skip if running

  if not state.is_example and not state.now.hosts.is_empty() {
    detail = "Your hosts, machines and finished steps will be replaced."
    if not await dialog.confirm(
      "Replace this fleet?",
      detail,
      accept: "Replace",
      is_destructive: true,
    ) {
      return
    }
  }

  state.change(it => it = copy other)
}

pub fn start_empty() { open(Job(Fleet.empty())) }

// Changes the inventory, and plans again from there. Fails if the result would break a rule.
pub fn revise(make_change: fn(edit Inventory) fails Problem) {
  var revised = copy state.now
  make_change(edit revised)
  if revised != state.now { state.change(it => it.revise(revised)) }
}

pub fn set_pinned(id: MachineId, is_pinned: Bool) {
  revise(it => editing.set_pinned(edit it, id, is_pinned)) catch _ { panic("a pin breaks no rule") }
}

pub fn toggle_pin(id: MachineId) {
  machine = copy (state.now.machines.get(id) else return)
  if machine.moving_to is not none {
    return toasts.show("{machine.name} is moving. Finish or cancel its move first.")
  }

  set_pinned(id, not machine.is_pinned)
  if not machine.is_pinned and state.now.machines.get(id)?.is_pinned == true {
    toasts.show("{machine.name} is pinned to {state.now.hosts[machine.host].name}.")
  }
}

pub fn set_fill_limit(limit: FillLimit) {
  revise(it => it.fill_limit = limit) catch _ { panic("the limit only applies to moves") }
}

pub fn set_needs_cover(needs_cover: Bool) {
  revise(it => it.needs_cover = needs_cover) catch _ { panic("lack of cover refuses no edit") }
}

pub fn tick_off() { state.change(it => it.tick_off()) }
pub fn start_move() { state.change(it => it.start_move()) }
pub fn cancel_move() { state.change(it => it.cancel_move()) }

// Returns false, and says why, if the step can't be next.
pub fn do_next(at: Size) -> Bool {
  var reordered = copy state.current
  if not reordered.do_next(at) {
    toasts.show(objection_to(state.current, at), kind: :warning, duration: 10s)
    return false
  }

  state.change(it => it = copy reordered)
  true
}
