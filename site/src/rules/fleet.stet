// An inventory that keeps the rules, and the steps that can be taken on it.
import ./demand { Resource, hours_in_day }
import ./inventory { Host, HostId, Inventory, Machine, MachineId }
import ./safety { asked, find_breach, is_safe }

pub type Step = move(machine: MachineId, to: HostId) | shut_down(host: HostId)

pub fn Step.moves(self, machine: MachineId) -> Bool { self is :move(moved, _) and moved == machine }

// True if the step at this place is a move, and its machine moves again later.
pub fn is_temporary_stop(steps: [Step], at: Size) -> Bool {
  steps[at] is :move(machine, _) and steps[at + 1..].any(later => later.moves(machine))
}

pub type Refusal = unknown | pinned | busy | not_running | no_room | meets_backup | not_empty | kept

// Only this file can change the inventory, and each function here is proved to leave it safe.
pub type Fleet { pub readonly inventory: Inventory }
  claim is_safe(@inventory)

pub fn Fleet.new(take inventory: Inventory) -> Fleet {
  claim succeeds == is_safe(inventory)
  claim if succeeds { identical(result.inventory, inventory) }

  if find_breach(inventory) is some(breach) { fail breach }
  Fleet { inventory }
}

pub fn Fleet.empty() -> Fleet { Fleet { inventory: Inventory {} } }

// From here until the move is finished or canceled, the machine is on both hosts.
pub fn Fleet.start_move(edit self, id: MachineId, to: HostId) {
  claim succeeds == may_move(old @inventory, id, to)
  claim if fails { identical(self, old self) }
  claim if succeeds {
    is_placed(old @inventory, @inventory, id, old @inventory.machines[id].host, to)
  }

  machine = @inventory.machines.get(id) else fail Refusal.unknown
  host = @inventory.hosts.get(to) else fail Refusal.unknown
  if machine.is_pinned { fail Refusal.pinned }
  if machine.moving_to is not none or machine.host == to { fail Refusal.busy }
  if host.is_off { fail Refusal.not_running }
  if has_backup_on(@inventory, id, to) { fail Refusal.meets_backup }
  if not has_room(@inventory, to, host, machine) { fail Refusal.no_room }
  if @inventory.machines.any((_, other) => other.moving_to is not none) { fail Refusal.busy }
  @inventory.machines[id].moving_to = to
}

pub fn Fleet.cancel_move(edit self, id: MachineId) {
  claim match (old @inventory).machines.get(id) {
    some(was) => is_placed(old @inventory, @inventory, id, was.host, none)
    none => identical(self, old self)
  }

  if @inventory.machines.has(id) { @inventory.machines[id].moving_to = none }
}

// Carries out a whole step. A move that has been started already is just finished.
pub fn Fleet.carry_out(edit self, step: Step) {
  claim succeeds == is_allowed(old @inventory, step)
  claim if fails { identical(self, old self) }
  claim if succeeds { is_carried_out(old @inventory, @inventory, step) }
  claim harms_nothing(old @inventory, @inventory)

  match step {
    :move(id, to) => {
      machine = @inventory.machines.get(id) else fail Refusal.unknown
      if machine.moving_to != to or machine.is_pinned { @start_move(id, to) }
      edit moved = @inventory.machines[id]
      (moved.host, moved.moving_to) = (to, none)
    }
    :shut_down(id) => {
      host = @inventory.hosts.get(id) else fail Refusal.unknown
      if host.is_off { fail Refusal.not_running }
      if host.wish == :keep { fail Refusal.kept }
      if @inventory.machines.any((_, machine) => machine.is_on(id)) { fail Refusal.not_empty }
      @inventory.hosts[id].is_off = true
    }
  }
}

fn has_room(inventory: Inventory, id: HostId, host: Host, machine: Machine) -> Bool {
  claim result == fits(inventory, id, host, machine)

  for hour in 0..hours_in_day {
    for resource in Resource.all {
      needed = inventory.load(id, resource, hour) + machine.demand(resource, hour)
      if needed * 100 > host.capacity(resource) * inventory.fill_limit { return false }
    }
  }

  true
}

fn has_backup_on(inventory: Inventory, id: MachineId, host: HostId) -> Bool {
  inventory.backups.any(
    ((first, second)) => (first == id and inventory.machines.get(second)?.is_on(host) == true)
      or (second == id and inventory.machines.get(first)?.is_on(host) == true)
  )
}

spec fn fits(inventory: Inventory, id: HostId, host: Host, machine: Machine) -> Bool {
  every hour in 0..24 {
    memory = asked(inventory, id, :memory, hour) + machine.memory[hour]
    processors = asked(inventory, id, :processors, hour) + machine.processors[hour]
    memory * 100 <= host.memory * inventory.fill_limit
      and processors * 100 <= host.processors * inventory.fill_limit
  }
}

spec fn avoids_backups(inventory: Inventory, id: MachineId, to: HostId) -> Bool {
  every pair in inventory.backups {
    other = if pair.0 == id { pair.1 } else { pair.0 }
    if (pair.0 == id or pair.1 == id) and inventory.machines.get(other) is some(backup) {
      backup.host != to and backup.moving_to != to
    }
  }
}

pub spec fn is_allowed(inventory: Inventory, step: Step) -> Bool {
  match step {
    :move(id, to) => {
      machine = inventory.machines.get(id) else return false
      may_move(inventory, id, to) or (machine.moving_to == to and not machine.is_pinned)
    }
    :shut_down(id) => {
      host = inventory.hosts.get(id) else return false
      is_empty = every _, machine in inventory.machines {
        machine.host != id and machine.moving_to != id
      }

      is_empty and not host.is_off and host.wish != :keep
    }
  }
}

pub spec fn may_move(inventory: Inventory, id: MachineId, to: HostId) -> Bool {
  machine = inventory.machines.get(id) else return false
  host = inventory.hosts.get(to) else return false
  not machine.is_pinned
    and (every _, it in inventory.machines { it.moving_to is none })
    and machine.host != to
    and not host.is_off
    and fits(inventory, to, host, machine)
    and avoids_backups(inventory, id, to)
}

pub spec fn is_carried_out(before: Inventory, after: Inventory, step: Step) -> Bool {
  match step {
    :move(id, to) => is_placed(before, after, id, to, none)
    :shut_down(id) => is_switched_off(before, after, id)
  }
}

// One machine has this place now, and everything else is as it was.
pub spec fn is_placed(
  before: Inventory,
  after: Inventory,
  id: MachineId,
  host: HostId,
  moving_to: HostId?,
) -> Bool {
  identical(after, Inventory { ..before, machines: after.machines })
    and after.machines.keys() == before.machines.keys()
    and every other, was in before.machines {
      after.machines.get(other)
        == (if other == id { Machine { ..was, host, moving_to } } else { was })
    }
}

// One host is off now, and everything else is as it was.
pub spec fn is_switched_off(before: Inventory, after: Inventory, id: HostId) -> Bool {
  identical(after, Inventory { ..before, hosts: after.hosts })
    and after.hosts.keys() == before.hosts.keys()
    and every other, was in before.hosts {
      after.hosts.get(other) == (if other == id { Host { ..was, is_off: true } } else { was })
    }
}

// However safe the result would be, steps may do nothing but move machines that aren't pinned, and
// switch off hosts that aren't kept. All else that the administrator entered stays as it is.
pub spec fn harms_nothing(before: Inventory, after: Inventory) -> Bool {
  keeps_machines = every id, was in before.machines {
    after.machines.get(id) is some(now)
      and now == Machine { ..was, host: now.host, moving_to: now.moving_to }
      and if was.is_pinned { now == was }
  }

  keeps_hosts = every id, was in before.hosts {
    after.hosts.get(id) is some(now)
      and now == Host { ..was, is_off: now.is_off }
      and if was.wish == :keep or was.is_off { now == was }
  }

  keeps_machines
    and keeps_hosts
    and after.machines.keys() == before.machines.keys()
    and after.hosts.keys() == before.hosts.keys()
    and after.backups == before.backups
    and after.fill_limit == before.fill_limit
    and after.needs_cover == before.needs_cover
}
