// A fleet, and a series of steps that is known to work on it. The planner only proposes steps, so
// nothing that it gets wrong can reach the page.
import ./cover { is_covered }
import ./fleet { Fleet, Step, is_temporary_stop }
import ./inventory { HostId, Inventory, MachineId }
import ./safety { is_safe }

// Each part has one subject's code, specs and proofs.
part plan/replaying
part plan/retiring
part plan/keeping_cover
part plan/shutdowns
part plan/canceling
part plan/reordering

pub type Plan { pub readonly fleet: Fleet, pub readonly steps: List<Step> }
  claim outcome(@fleet, @steps) is not none
  claim spares_retiring_hosts(@fleet.inventory, @steps)
  claim begins_with_move_under_way(@fleet.inventory, @steps)
  claim keeps_cover(@fleet, @steps)

pub spec fn is_plan(start: Fleet, steps: [Step]) -> Bool {
  outcome(start, steps) is not none
    and spares_retiring_hosts(start.inventory, steps)
    and begins_with_move_under_way(start.inventory, steps)
    and keeps_cover(start, steps)
}

pub fn Plan.checked(take start: Fleet, steps: [Step]) -> Plan? {
  claim (result is not none) == is_plan(start, steps)
  claim if result is some(plan) { identical(plan.fleet, start) and plan.steps == steps }

  if move_under_way(start) is some(step) and steps.first() != step { return none }
  if fills_retiring_host(start.inventory, steps) { return none }
  _ = try replay(start, steps)
  if loses_cover(start, steps) { return none }
  Plan { fleet: start, steps }
}

// For steps that are proved to work, since checking a large plan's cover takes a while.
pub fn Plan.proved(take start: Fleet, steps: [Step]) -> Plan {
  proved require is_plan(start, steps)
  claim identical(result.fleet, start) and result.steps == steps

  Plan { fleet: start, steps }
}

// The shortest plan has just the move that's under way, if there is one.
pub fn Plan.under_way(take start: Fleet) -> Plan {
  claim identical(result.fleet, start)
  claim result.steps.size <= 1 and result.steps.first() == move_under_way(start)

  step = move_under_way(start) else return Plan { fleet: start, steps: [] }
  Plan { fleet: start, steps: [step] }
}

// Has the earlier steps if they still work, and otherwise just the move that's under way.
pub fn Plan.keeping(take start: Fleet, earlier: [Step]) -> Plan {
  claim identical(result.fleet, start) and keeps_what_works(earlier, result)
  claim (result.steps == earlier) == is_plan(start, earlier)

  Plan.checked(start, earlier) else Plan.under_way(start)
}

pub spec fn keeps_what_works(earlier: [Step], plan: Plan) -> Bool {
  if is_plan(plan.fleet, earlier) {
    plan.steps == earlier
  } else {
    plan.steps.size == Int(move_under_way(plan.fleet) is not none)
  }
}

// Ticks off the first step.
pub fn Plan.advance(edit self) {
  require not @steps.is_empty()
  claim succeeds
  claim @steps == old @steps[1..]
  claim identical(some(@fleet), after_step(old @fleet, old @steps[0]))

  @fleet.carry_out(@steps.remove(0))
}

// The fleet as it will be once this many steps are done.
pub fn Plan.fleet_after(self, count: Size) -> Fleet {
  claim identical(some(result), outcome(@fleet, @steps[..count]))

  replay(@fleet, @steps[..count]) else panic("a plan's steps can all be carried out")
}

pub fn Plan.final_inventory(self) -> Inventory {
  claim outcome(@fleet, @steps) is some(end) and identical(result, end.inventory)

  @fleet_after(@steps.size).inventory
}

// The step that would finish the move that has been started.
pub fn move_under_way(current: Fleet) -> Step? {
  claim match result {
    some(:move(id, to)) => current.inventory.machines.get(id)?.moving_to == to
    some(:shut_down(_)) => false
    none => every _, machine in current.inventory.machines { machine.moving_to is none }
  }

  for id, machine in current.inventory.machines {
    if machine.moving_to is some(to) { return :move(id, to) }
  }

  none
}

// Only the first step can be ticked off or canceled, so a move that came later would be stuck.
pub spec fn begins_with_move_under_way(inventory: Inventory, steps: [Step]) -> Bool {
  every id, machine in inventory.machines {
    if machine.moving_to is some(to) { steps.first() == Step.move(id, to) }
  }
}
