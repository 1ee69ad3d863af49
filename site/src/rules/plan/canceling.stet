// When canceling the move under way would save moving its machine back.
part of plan

// What's left if the move under way is canceled, and the move that would undo it is left out. This
// is none if there's no such move, or if the other steps need the machine out of their way.
pub fn Plan.without_round_trip(self) -> Plan? {
  claim (result is not none) == any back in 1..@steps.size { is_needless_return(self, back) }
  claim every back in 1..@steps.size {
    if is_needless_return(self, back) { result?.steps == other_steps(self, back) }
  }

  some(:move(id, _)) = move_under_way(@fleet) else return none
  back = 1 + (try @steps[1..].find_where(step => step.moves(id)))
  if @steps[back] != :move(id, @fleet.inventory.machines[id].host) { return none }
  Plan.checked(after_cancel(@fleet, id), @steps[1..back] + @steps[back + 1..])
}

pub fn after_cancel(take current: Fleet, id: MachineId) -> Fleet {
  current.cancel_move(id)
  current
}

// The step at `back` is the moving machine's next move, and returns it to the host that it's
// leaving. All the other steps could be taken without it, and keep any cover that's asked for, if
// the move were canceled.
pub spec fn is_needless_return(plan: Plan, back: Int) -> Bool {
  some(:move(id, to)) = plan.steps.first() else return false
  machine = plan.fleet.inventory.machines.get(id) else return false
  machine.moving_to == to
    and 0 < back < plan.steps.size
    and plan.steps[back] == :move(id, machine.host)
    and (every at in 1..back { not plan.steps[at].moves(id) })
    and outcome(after_cancel(plan.fleet, id), other_steps(plan, back)) is not none
    and keeps_cover(after_cancel(plan.fleet, id), other_steps(plan, back))
}

pub spec fn other_steps(plan: Plan, back: Int) -> [Step] {
  require 0 < back < plan.steps.size

  plan.steps[1..back] + plan.steps[back + 1..]
}

// Taking the advice to cancel never leaves a machine somewhere that the plan wouldn't have.
pub proof fn a_round_trip_changes_no_ending(plan: Plan, id: MachineId) {
  require plan.fleet.inventory.machines.has(id)
  claim if plan.without_round_trip() is some(shorter) {
    shorter.final_inventory().machines[id].host == plan.final_inventory().machines[id].host
  }

  if plan.without_round_trip() is some(shorter) {
    ends_at_its_last_move(plan.fleet, plan.steps, id)
    ends_at_its_last_move(shorter.fleet, shorter.steps, id)
  }
}
