// Each move is checked against the fill limit. This proves what that comes to over a whole plan.
import ./demand { Hour, Resource }
import ./fleet { Fleet, Step, is_allowed, is_carried_out, is_placed }
import ./inventory { HostId, Inventory, Machine, MachineId }
import ./plan { outcome, takes_each_step_in_turn }
import ./safety { asked, share }

// What a machine will ask of a host once any move that's under way is done.
pub spec fn settled_share(machine: Machine, host: HostId, resource: Resource, hour: Hour) -> Int {
  if machine.destination() == host { machine.demand(resource, hour) } else { 0 }
}

pub spec fn settled_load(
  inventory: Inventory,
  host: HostId,
  resource: Resource,
  hour: Hour,
) -> Int {
  inventory.machines.values().sum(machine => settled_share(machine, host, resource, hour))
}

// A host may be filled to the limit, and one that's above it already may stay that full.
pub spec fn ceiling(inventory: Inventory, id: HostId, resource: Resource, hour: Hour) -> Int {
  host = inventory.hosts.get(id) else return 0
  max(
    host.capacity(resource) * inventory.fill_limit / 100,
    settled_load(inventory, id, resource, hour),
  )
}

pub proof fn no_steps_overfill_a_host(
  start: Fleet,
  steps: [Step],
  host: HostId,
  resource: Resource,
  hour: Hour,
) {
  require start.inventory.hosts.has(host)
  claim if outcome(start, steps) is some(end) {
    settled_load(end.inventory, host, resource, hour)
      <= ceiling(start.inventory, host, resource, hour)
  }

  if outcome(start, steps) is some(end) and steps.last() is some(last) {
    earlier = steps[..steps.size - 1]
    takes_each_step_in_turn(start, steps, earlier.size)
    no_steps_overfill_a_host(start, earlier, host, resource, hour)
    if outcome(start, earlier) is some(before) and last is :move(id, to) {
      a_move_shifts_one_share(before.inventory, end.inventory, id, to, host, resource, hour)
      sum_le(
        before.inventory.machines.values(),
        it => settled_share(it, host, resource, hour),
        it => share(it, host, resource, hour),
      )
    }
  }
}

proof fn a_move_shifts_one_share(
  before: Inventory,
  after: Inventory,
  id: MachineId,
  to: HostId,
  host: HostId,
  resource: Resource,
  hour: Hour,
) {
  require before.machines.has(id) and is_placed(before, after, id, to, none)
  claim settled_load(after, host, resource, hour)
      - settled_share(after.machines[id], host, resource, hour)
    == settled_load(before, host, resource, hour)
      - settled_share(before.machines[id], host, resource, hour)

  if before.machines.position(id) is some(at) {
    prove after.machines.values() == before.machines.values().with_item_at(at, after.machines[id])
  }
}
