// The changes that the administrator makes to an inventory, and why one may be refused.
import unicode
import ./demand
import ./fleet { Fleet }
import ./inventory { Host, HostId, Inventory, Machine, MachineId }
import ./safety { Breach }

pub data Problem { sentence: Text }

// Adds a host, or replaces the one that has this id.
pub fn put_host(edit inventory: Inventory, id: HostId?, host: Host) {
  if id is some(known) and not inventory.hosts.has(known) { refuse("That host has been removed.") }
  check_name(host.name, inventory.hosts.filter_map((other, it) => if other != id {
    some(it.name)
  } else {
    none
  }))

  inventory.hosts[id else HostId(unused(inventory.hosts.map((other, _) => Int(other))))] = host
}

// Adds a machine, or replaces the one that has this id, and returns its id.
pub fn put_machine(edit inventory: Inventory, id: MachineId?, take machine: Machine) -> MachineId {
  check_name(machine.name, inventory.machines.filter_map((other, it) => if other != id {
    some(it.name)
  } else {
    none
  }))

  if id is some(known) {
    was = inventory.machines.get(known) else refuse("That machine has been removed.")
    if was.moving_to is not none and (machine.host != was.host or machine.is_pinned) {
      refuse("{was.name} is moving. Finish or cancel its move first.")
    }

    machine.moving_to = was.moving_to
  }

  kept_id = id else MachineId(unused(inventory.machines.map((other, _) => Int(other))))
  inventory.machines[kept_id] = machine
  kept_id
}

pub fn set_backups(edit inventory: Inventory, id: MachineId, backups: [MachineId]) {
  inventory.backups.retain(((first, second)) => first != id and second != id)
  for backup in backups {
    if inventory.machines.has(backup) { inventory.backups.push((id, backup)) }
  }
}

// Pinning a moving machine says that its move failed, so it stays where it started.
pub fn set_pinned(edit inventory: Inventory, id: MachineId, is_pinned: Bool) {
  if edit inventory.machines.get(id) is some(machine) {
    machine.is_pinned = is_pinned
    if is_pinned { machine.moving_to = none }
  }
}

pub fn remove_machine(edit inventory: Inventory, id: MachineId) {
  set_backups(edit inventory, id, [])
  inventory.machines.retain((other, _) => other != id)
}

pub fn remove_host(edit inventory: Inventory, id: HostId) {
  guests = inventory.machines.count((_, machine) => machine.is_on(id))
  if guests > 0 {
    refuse(
      "{inventory.hosts[id].name} can't be removed while it has {guests.with_noun("machine", "machines")}."
    )
  }

  inventory.hosts.retain((other, _) => other != id)
}

// Makes a Fleet of an inventory, or says in the administrator's words which rule it breaks.
pub fn approve(inventory: Inventory) -> Fleet {
  Fleet(inventory) catch breach { refuse(explain(inventory, breach)) }
}

pub fn refuse(sentence: Str) -> never { fail Problem { sentence } }

fn explain(inventory: Inventory, breach: Breach) -> Text {
  match breach {
    :overloaded(id, resource, hour, load) => {
      host = inventory.hosts[id]
      "{host.name} would need {resource.quantity(load)} at {demand.hour_text(hour)}, "
        + "and has only {resource.quantity(host.capacity(resource))}."
    }
    :backups_together(first, second, host) => {
      "{inventory.machines[first].name} and {inventory.machines[second].name} back each other up, "
        + "so they can't both be on {inventory.hosts[host].name}."
    }
    :not_running(_, machine) =>
      "{inventory.machines[machine].name} has to be on a host that's running."
  }
}

// Steps and spreadsheets refer to things by name, and a semicolon separates the names in a cell.
fn check_name(name: Str, taken: [Text]) {
  if unicode.trim(name).is_empty() { refuse("Give it a name.") }
  if name.has(';') { refuse("A name can't have a semicolon in it.") }
  if taken.any(other => other.equals_no_case_ascii(name)) { refuse("The name {name} is taken.") }
}

fn unused(ids: [Int]) -> Int { (ids.max() else -1) + 1 }
