// A fleet, and a series of steps that is known to work on it. The planner only proposes steps, so
// nothing that it gets wrong can reach the page.
import ./cover { is_covered }
import ./fleet { Fleet, Step }
import ./inventory { HostId, Inventory, MachineId }
import ./safety { is_safe }

part plan/shutdowns

pub type Plan { pub readonly fleet: Fleet, pub readonly steps: List<Step> }
  claim outcome(@fleet, @steps) is not none
  claim spares_retiring_hosts(@fleet.inventory, @steps)
  claim begins_with_move_under_way(@fleet.inventory, @steps)
  claim keeps_cover(@fleet, @steps)

pub fn Plan.checked(take start: Fleet, steps: [Step]) -> Plan? {
  claim (result is not none) == is_plan(start, steps)
  claim if result is some(plan) { identical(plan.fleet, start) and plan.steps == steps }

  if move_under_way(start) is some(step) and steps.first() != step { return none }
  if fills_retiring_host(start.inventory, steps) { return none }
  _ = try replay(start, steps)
  if loses_cover(start, steps) { return none }
  Plan { fleet: start, steps }
}

// For steps that are proved to work, since checking a large plan's cover takes a while.
pub fn Plan.proved(take start: Fleet, steps: [Step]) -> Plan {
  proved require is_plan(start, steps)
  claim identical(result.fleet, start) and result.steps == steps

  Plan { fleet: start, steps }
}

// The shortest plan has just the move that's under way, if there is one.
pub fn Plan.under_way(take start: Fleet) -> Plan {
  claim identical(result.fleet, start)
  claim result.steps.size <= 1 and result.steps.first() == move_under_way(start)

  step = move_under_way(start) else return Plan { fleet: start, steps: [] }
  Plan { fleet: start, steps: [step] }
}

// Ticks off the first step.
pub fn Plan.advance(edit self) {
  require not @steps.is_empty()
  claim succeeds
  claim @steps == old @steps[1..]
  claim identical(some(@fleet), after_step(old @fleet, old @steps[0]))

  @fleet.carry_out(@steps.remove(0))
}

// The fleet as it will be once this many steps are done.
pub fn Plan.fleet_after(self, count: Size) -> Fleet {
  claim identical(some(result), outcome(@fleet, @steps[..count]))

  replay(@fleet, @steps[..count]) else panic("a plan's steps can all be carried out")
}

pub fn Plan.final_inventory(self) -> Inventory {
  claim outcome(@fleet, @steps) is some(end) and identical(result, end.inventory)

  @fleet_after(@steps.size).inventory
}

// What's left if the move under way is canceled, and the move that would undo it is left out. This
// is none if there's no such move, or if the other steps need the machine out of their way.
pub fn Plan.without_round_trip(self) -> Plan? {
  claim (result is not none) == any back in 1..@steps.size { is_needless_return(self, back) }
  claim every back in 1..@steps.size {
    if is_needless_return(self, back) { result?.steps == other_steps(self, back) }
  }

  some(:move(id, _)) = move_under_way(@fleet) else return none
  back = 1 + (try @steps[1..].find_where(step => step.moves(id)))
  if @steps[back] != :move(id, @fleet.inventory.machines[id].host) { return none }
  Plan.checked(after_cancel(@fleet, id), @steps[1..back] + @steps[back + 1..])
}

// The same steps, with this one first. This is none if they wouldn't work in that order.
pub fn Plan.starting_with(self, chosen: Size) -> Plan? {
  require chosen < @steps.size
  claim (result is not none) == may_go_first(self, chosen)
  claim if result is some(plan) {
    identical(plan.fleet, @fleet) and plan.steps == brought_forward(@steps, chosen)
  }

  if @earlier_move(chosen) is not none { return none }
  Plan.checked(copy @fleet, [@steps[chosen]] + @steps[..chosen] + @steps[chosen + 1..])
}

// The first step that moves this step's machine, if that's an earlier one.
pub fn Plan.earlier_move(self, at: Size) -> Size? {
  :move(id, _) = @steps[at] else return none
  @steps[..at].find_where(step => step.moves(id))
}

// The step that would finish the move that has been started.
pub fn move_under_way(current: Fleet) -> Step? {
  claim match result {
    some(:move(id, to)) => current.inventory.machines.get(id)?.moving_to == to
    some(:shut_down(_)) => false
    none => every _, machine in current.inventory.machines { machine.moving_to is none }
  }

  for id, machine in current.inventory.machines {
    if machine.moving_to is some(to) { return :move(id, to) }
  }

  none
}

fn fills_retiring_host(inventory: Inventory, steps: [Step]) -> Bool {
  claim result == not spares_retiring_hosts(inventory, steps)

  for at, step in steps {
    :move(id, to) = step else continue
    if inventory.hosts.get(to)?.wish != :retire { continue }
    if steps[at + 1..].any(later => later.moves(id)) { continue }
    if inventory.machines.get(id)?.moving_to != to { return true }
    if steps[..at].any(earlier => earlier.moves(id)) { return true }
  }

  false
}

fn loses_cover(start: Fleet, steps: [Step]) -> Bool {
  proved require outcome(start, steps) is not none
  claim result == not keeps_cover(start, steps)

  if not start.inventory.needs_cover or not steps.any(step => step is :shut_down(_)) {
    return false
  }

  var current = start
  for at, step in steps {
    invariant identical(some(current), outcome(start, steps[..at]))
    invariant identical(outcome(current, steps[at..]), outcome(start, steps))
    invariant every earlier in 0..at {
      if steps[earlier] is :shut_down(_) or earlier == steps.size - 1 {
        ends_covered(start, steps[..earlier + 1])
      }
    }

    proof takes_one_more_step(start, steps, at)
    current = after_step(current, step) else panic("the steps have been replayed")
    if (step is :shut_down(_) or at == steps.size - 1) and not is_covered(current) { return true }
  }

  false
}

pub fn replay(start: Fleet, steps: [Step]) -> Fleet? {
  claim identical(result, outcome(start, steps))

  var current = start
  for at, step in steps {
    invariant identical(outcome(current, steps[at..]), outcome(start, steps))

    current = try after_step(current, step)
  }

  current
}

fn after_step(take current: Fleet, step: Step) -> Fleet? {
  current.carry_out(step) catch _ { return none }
  current
}

pub fn after_cancel(take current: Fleet, id: MachineId) -> Fleet {
  current.cancel_move(id)
  current
}

pub spec fn outcome(start: Fleet, steps: [Step]) -> Fleet? {
  claim if result is some(end) {
    is_safe(end.inventory) and fleet.harms_nothing(start.inventory, end.inventory)
  }

  first = steps.first() else return start
  outcome(try after_step(start, first), steps[1..])
}

pub spec fn is_plan(start: Fleet, steps: [Step]) -> Bool {
  outcome(start, steps) is not none
    and spares_retiring_hosts(start.inventory, steps)
    and begins_with_move_under_way(start.inventory, steps)
    and keeps_cover(start, steps)
}

// With the box ticked, every running host is covered right after each shutdown, and at the end of
// steps that have one.
pub spec fn keeps_cover(start: Fleet, steps: [Step]) -> Bool {
  every at in 0..steps.size {
    if start.inventory.needs_cover and steps[at] is :shut_down(_) {
      ends_covered(start, steps[..at + 1]) and ends_covered(start, steps)
    }
  }
}

spec fn ends_covered(start: Fleet, steps: [Step]) -> Bool {
  outcome(start, steps) is some(end) and is_covered(end)
}

// The plan has the earlier steps if they still work, and otherwise just the move that's under way.
pub spec fn keeps_what_works(earlier: [Step], plan: Plan) -> Bool {
  if is_plan(plan.fleet, earlier) {
    plan.steps == earlier
  } else {
    plan.steps.size == Int(move_under_way(plan.fleet) is not none)
  }
}

// The step at `back` is the moving machine's next move, and returns it to the host that it's
// leaving. All the other steps could be taken without it, and keep any cover that's asked for, if
// the move were canceled.
pub spec fn is_needless_return(plan: Plan, back: Int) -> Bool {
  some(:move(id, to)) = plan.steps.first() else return false
  machine = plan.fleet.inventory.machines.get(id) else return false
  machine.moving_to == to
    and 0 < back < plan.steps.size
    and plan.steps[back] == :move(id, machine.host)
    and (every at in 1..back { not plan.steps[at].moves(id) })
    and outcome(after_cancel(plan.fleet, id), other_steps(plan, back)) is not none
    and keeps_cover(after_cancel(plan.fleet, id), other_steps(plan, back))
}

pub spec fn other_steps(plan: Plan, back: Int) -> [Step] {
  require 0 < back < plan.steps.size

  plan.steps[1..back] + plan.steps[back + 1..]
}

// A machine's own moves keep their order, or it would end up somewhere else.
pub spec fn may_go_first(plan: Plan, chosen: Int) -> Bool {
  0 <= chosen < plan.steps.size
    and is_plan(plan.fleet, brought_forward(plan.steps, chosen))
    and if plan.steps[chosen] is :move(id, _) {
      every at in 0..chosen { not plan.steps[at].moves(id) }
    }
}

pub spec fn brought_forward(steps: [Step], chosen: Int) -> [Step] {
  require 0 <= chosen < steps.size

  [steps[chosen]] + steps[..chosen] + steps[chosen + 1..]
}

// Only the first step can be ticked off or canceled, so a move that came later would be stuck.
pub spec fn begins_with_move_under_way(inventory: Inventory, steps: [Step]) -> Bool {
  every id, machine in inventory.machines {
    if machine.moving_to is some(to) { steps.first() == Step.move(id, to) }
  }
}

// A move to a host that's marked "Switch off first" is a temporary stop, or is under way already.
pub spec fn spares_retiring_hosts(inventory: Inventory, steps: [Step]) -> Bool {
  every at in 0..steps.size {
    if steps[at] is :move(id, to) and inventory.hosts.get(to)?.wish == :retire {
      is_temporary = any later in at + 1..steps.size { steps[later].moves(id) }
      is_first = every earlier in 0..at { not steps[earlier].moves(id) }
      is_temporary or (is_first and inventory.machines.get(id)?.moving_to == to)
    }
  }
}

// The harm that the rule is there to prevent: no plan ends with a newcomer on a retiring host.
pub proof fn no_plan_fills_a_retiring_host(plan: Plan, id: MachineId) {
  require plan.fleet.inventory.machines.has(id)

  spec start = plan.fleet.inventory
  claim outcome(plan.fleet, plan.steps) is some(end)
    and end.inventory.machines.get(id) is some(machine)
    and if start.hosts.get(machine.host)?.wish == :retire {
      start.machines[id].host == machine.host or start.machines[id].moving_to == machine.host
    }

  ends_at_its_last_move(plan.fleet, plan.steps, id)
}

// Taking the advice to cancel never leaves a machine somewhere that the plan wouldn't have.
pub proof fn a_round_trip_changes_no_ending(plan: Plan, id: MachineId) {
  require plan.fleet.inventory.machines.has(id)
  claim if plan.without_round_trip() is some(shorter) {
    shorter.final_inventory().machines[id].host == plan.final_inventory().machines[id].host
  }

  if plan.without_round_trip() is some(shorter) {
    ends_at_its_last_move(plan.fleet, plan.steps, id)
    ends_at_its_last_move(shorter.fleet, shorter.steps, id)
  }
}

// Nor does choosing the next step.
pub proof fn a_new_order_changes_no_ending(plan: Plan, chosen: Size, id: MachineId) {
  require chosen < plan.steps.size and plan.fleet.inventory.machines.has(id)
  claim if plan.starting_with(chosen) is some(reordered) {
    reordered.final_inventory().machines[id].host == plan.final_inventory().machines[id].host
  }

  if plan.starting_with(chosen) is some(reordered) {
    ends_at_its_last_move(plan.fleet, plan.steps, id)
    ends_at_its_last_move(reordered.fleet, reordered.steps, id)
  }
}

proof fn ends_at_its_last_move(start: Fleet, steps: [Step], id: MachineId) {
  require start.inventory.machines.has(id)
  claim if outcome(start, steps) is some(end) {
    host = end.inventory.machines[id].host
    match steps.find_last_where(step => step.moves(id)) {
      some(at) => steps[at] == :move(id, host)
      none => host == start.inventory.machines[id].host
    }
  }

  if steps.first() is some(first) and after_step(start, first) is some(next) {
    ends_at_its_last_move(next, steps[1..], id)
  }
}

// Steps that work can be stopped after any one of them.
pub proof fn takes_each_step_in_turn(start: Fleet, steps: [Step], at: Int) {
  require outcome(start, steps) is not none and 0 <= at < steps.size
  claim outcome(start, steps[..at]) is some(before)
    and outcome(start, steps[..at + 1]) is some(after)
    and fleet.is_allowed(before.inventory, steps[at])
    and fleet.is_carried_out(before.inventory, after.inventory, steps[at])

  if at > 0 and after_step(start, steps[0]) is some(next) {
    takes_each_step_in_turn(next, steps[1..], at - 1)
  }
}

proof fn takes_one_more_step(start: Fleet, steps: [Step], at: Int) {
  require 0 <= at < steps.size
  claim if outcome(start, steps[..at]) is some(before) {
    identical(outcome(start, steps[..at + 1]), after_step(before, steps[at]))
  }

  if at > 0 and after_step(start, steps[0]) is some(next) {
    takes_one_more_step(next, steps[1..], at - 1)
  }
}
