// The brief's three rules, and ours that machines move one at a time. They're stated once for the
// prover, in terms of the records' fields alone, and the code that looks for a breach is proved to
// agree with that statement.
import ./demand { Hour, Resource, hours_in_day }
import ./inventory { Host, HostId, Inventory, Machine, MachineId }

pub type Breach =
  | overloaded(host: HostId, resource: Resource, hour: Hour, load: Int)
  | backups_together(first: MachineId, second: MachineId, host: HostId)
  | not_running(host: HostId, machine: MachineId)
  | moving_together(first: MachineId, second: MachineId)
  | moving_while_pinned(machine: MachineId)

// What a machine asks of a host. It counts in full where it is, and where it's moving to.
pub spec fn share(machine: Machine, host: HostId, resource: Resource, hour: Hour) -> Int {
  if machine.host != host and machine.moving_to != host { return 0 }
  if resource == :memory { machine.memory[hour] } else { machine.processors[hour] }
}

pub spec fn asked(inventory: Inventory, host: HostId, resource: Resource, hour: Hour) -> Int {
  inventory.machines.values().sum(machine => share(machine, host, resource, hour))
}

pub spec fn is_within_capacity(inventory: Inventory) -> Bool {
  every id, host in inventory.hosts {
    every hour in 0..24 {
      asked(inventory, id, :memory, hour) <= host.memory
        and asked(inventory, id, :processors, hour) <= host.processors
    }
  }
}

pub spec fn are_apart(a: Machine, b: Machine) -> Bool {
  a.host != b.host
    and a.moving_to != b.host
    and b.moving_to != a.host
    and (a.moving_to is none or a.moving_to != b.moving_to)
}

pub spec fn keeps_backups_apart(inventory: Inventory) -> Bool {
  every pair in inventory.backups {
    if inventory.machines.get(pair.0) is some(a) and inventory.machines.get(pair.1) is some(b) {
      are_apart(a, b)
    }
  }
}

// Every machine is on a host that's running, so one that has been shut down is empty.
pub spec fn strands_nothing(inventory: Inventory) -> Bool {
  every _, machine in inventory.machines {
    inventory.hosts.get(machine.host)?.is_off == false
      and if machine.moving_to is some(to) { inventory.hosts.get(to)?.is_off == false }
  }
}

// At most one move is under way, and no pin stops it from being finished.
pub spec fn moves_one_at_a_time(inventory: Inventory) -> Bool {
  every id, machine in inventory.machines {
    if machine.moving_to is not none {
      not machine.is_pinned
        and every other, it in inventory.machines { other == id or it.moving_to is none }
    }
  }
}

pub spec fn is_safe(inventory: Inventory) -> Bool {
  is_within_capacity(inventory)
    and keeps_backups_apart(inventory)
    and strands_nothing(inventory)
    and moves_one_at_a_time(inventory)
}

pub fn find_breach(inventory: Inventory) -> Breach? {
  claim (result is none) == is_safe(inventory)

  if find_stranded(inventory) is some(breach) { return breach }
  if find_backups_together(inventory) is some(breach) { return breach }
  if find_wrong_move(inventory) is some(breach) { return breach }
  find_overload(inventory)
}

fn find_overload(inventory: Inventory) -> Breach? {
  claim (result is none) == is_within_capacity(inventory)

  for id, host in inventory.hosts {
    for hour in 0..hours_in_day {
      for resource in Resource.all {
        load = inventory.load(id, resource, hour)
        if load > host.capacity(resource) { return :overloaded(id, resource, hour, load) }
      }
    }
  }

  none
}

fn find_backups_together(inventory: Inventory) -> Breach? {
  claim (result is none) == keeps_backups_apart(inventory)

  for (first, second) in inventory.backups {
    a = inventory.machines.get(first) else continue
    b = inventory.machines.get(second) else continue
    if b.is_on(a.host) { return :backups_together(first, second, a.host) }
    if a.moving_to is some(to) and b.is_on(to) { return :backups_together(first, second, to) }
  }

  none
}

fn find_stranded(inventory: Inventory) -> Breach? {
  claim (result is none) == strands_nothing(inventory)

  for id, machine in inventory.machines {
    if not inventory.is_running(machine.host) { return :not_running(machine.host, id) }
    if machine.moving_to is some(to) and not inventory.is_running(to) {
      return :not_running(to, id)
    }
  }

  none
}

fn find_wrong_move(inventory: Inventory) -> Breach? {
  claim (result is none) == moves_one_at_a_time(inventory)

  for id, machine in inventory.machines {
    if machine.moving_to is none { continue }
    if machine.is_pinned { return :moving_while_pinned(id) }
    for other, it in inventory.machines {
      if other != id and it.moving_to is not none { return :moving_together(id, other) }
    }
  }

  none
}
