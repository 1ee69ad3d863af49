// Taking steps one after another, and what other proofs need to know about that.
part of plan

pub fn replay(start: Fleet, steps: [Step]) -> Fleet? {
  claim identical(result, outcome(start, steps))

  var current = start
  for at, step in steps {
    invariant identical(outcome(current, steps[at..]), outcome(start, steps))

    current = try after_step(current, step)
  }

  current
}

fn after_step(take current: Fleet, step: Step) -> Fleet? {
  current.carry_out(step) catch _ { return none }
  current
}

pub spec fn outcome(start: Fleet, steps: [Step]) -> Fleet? {
  claim if result is some(end) {
    is_safe(end.inventory) and fleet.harms_nothing(start.inventory, end.inventory)
  }

  first = steps.first() else return start
  outcome(try after_step(start, first), steps[1..])
}

proof fn ends_at_its_last_move(start: Fleet, steps: [Step], id: MachineId) {
  require start.inventory.machines.has(id)
  claim if outcome(start, steps) is some(end) {
    host = end.inventory.machines[id].host
    match steps.find_last_where(step => step.moves(id)) {
      some(at) => steps[at] == :move(id, host)
      none => host == start.inventory.machines[id].host
    }
  }

  if steps.first() is some(first) and after_step(start, first) is some(next) {
    ends_at_its_last_move(next, steps[1..], id)
  }
}

// Steps that work can be stopped after any one of them.
pub proof fn takes_each_step_in_turn(start: Fleet, steps: [Step], at: Int) {
  require outcome(start, steps) is not none and 0 <= at < steps.size
  claim outcome(start, steps[..at]) is some(before)
    and outcome(start, steps[..at + 1]) is some(after)
    and fleet.is_allowed(before.inventory, steps[at])
    and fleet.is_carried_out(before.inventory, after.inventory, steps[at])

  if at > 0 and after_step(start, steps[0]) is some(next) {
    takes_each_step_in_turn(next, steps[1..], at - 1)
  }
}

proof fn takes_one_more_step(start: Fleet, steps: [Step], at: Int) {
  require 0 <= at < steps.size
  claim if outcome(start, steps[..at]) is some(before) {
    identical(outcome(start, steps[..at + 1]), after_step(before, steps[at]))
  }

  if at > 0 and after_step(start, steps[0]) is some(next) {
    takes_one_more_step(next, steps[1..], at - 1)
  }
}
