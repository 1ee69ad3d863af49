// "Do this next", which takes a later step to the top.
part of plan

// The same steps, with this one first. This is none if they wouldn't work in that order.
pub fn Plan.starting_with(self, chosen: Size) -> Plan? {
  require chosen < @steps.size
  claim (result is not none) == may_go_first(self, chosen)
  claim if result is some(plan) {
    identical(plan.fleet, @fleet) and plan.steps == brought_forward(@steps, chosen)
  }

  if @earlier_move(chosen) is not none { return none }
  Plan.checked(copy @fleet, [@steps[chosen]] + @steps[..chosen] + @steps[chosen + 1..])
}

// The first step that moves this step's machine, if that's an earlier one.
pub fn Plan.earlier_move(self, at: Size) -> Size? {
  :move(id, _) = @steps[at] else return none
  @steps[..at].find_where(step => step.moves(id))
}

// A machine's own moves keep their order, or it would end up somewhere else.
pub spec fn may_go_first(plan: Plan, chosen: Int) -> Bool {
  0 <= chosen < plan.steps.size
    and is_plan(plan.fleet, brought_forward(plan.steps, chosen))
    and if plan.steps[chosen] is :move(id, _) {
      every at in 0..chosen { not plan.steps[at].moves(id) }
    }
}

pub spec fn brought_forward(steps: [Step], chosen: Int) -> [Step] {
  require 0 <= chosen < steps.size

  [steps[chosen]] + steps[..chosen] + steps[chosen + 1..]
}

// Choosing the next step never leaves a machine somewhere that the plan wouldn't have.
pub proof fn a_new_order_changes_no_ending(plan: Plan, chosen: Size, id: MachineId) {
  require chosen < plan.steps.size and plan.fleet.inventory.machines.has(id)
  claim if plan.starting_with(chosen) is some(reordered) {
    reordered.final_inventory().machines[id].host == plan.final_inventory().machines[id].host
  }

  if plan.starting_with(chosen) is some(reordered) {
    ends_at_its_last_move(plan.fleet, plan.steps, id)
    ends_at_its_last_move(reordered.fleet, reordered.steps, id)
  }
}
