// No plan leaves a newcomer on a host that's marked "Switch off first".
part of plan

fn fills_retiring_host(inventory: Inventory, steps: [Step]) -> Bool {
  claim result == not spares_retiring_hosts(inventory, steps)

  for at, step in steps {
    :move(id, to) = step else continue
    if inventory.hosts.get(to)?.wish != :retire { continue }
    if is_temporary_stop(steps, at) { continue }
    if inventory.machines.get(id)?.moving_to != to { return true }
    if steps[..at].any(earlier => earlier.moves(id)) { return true }
  }

  false
}

// A move to a host that's marked "Switch off first" is a temporary stop, or is under way already.
pub spec fn spares_retiring_hosts(inventory: Inventory, steps: [Step]) -> Bool {
  every at in 0..steps.size {
    if steps[at] is :move(id, to) and inventory.hosts.get(to)?.wish == :retire {
      is_temporary = any later in at + 1..steps.size { steps[later].moves(id) }
      is_first = every earlier in 0..at { not steps[earlier].moves(id) }
      is_temporary or (is_first and inventory.machines.get(id)?.moving_to == to)
    }
  }
}

// The harm that the rule is there to prevent: no plan ends with a newcomer on a retiring host.
pub proof fn no_plan_fills_a_retiring_host(plan: Plan, id: MachineId) {
  require plan.fleet.inventory.machines.has(id)

  spec start = plan.fleet.inventory
  claim outcome(plan.fleet, plan.steps) is some(end)
    and end.inventory.machines.get(id) is some(machine)
    and if start.hosts.get(machine.host)?.wish == :retire {
      start.machines[id].host == machine.host or start.machines[id].moving_to == machine.host
    }

  ends_at_its_last_move(plan.fleet, plan.steps, id)
}
