// The changes that the administrator makes to an inventory, and why one may be refused.
import unicode
import ./demand
import ./fleet { Fleet }
import ./inventory { Host, HostId, Inventory, Machine, MachineId }
import ./safety { Breach, is_safe }

pub data Problem { sentence: Text }

// Adds a host, or replaces the one that has this id.
pub fn put_host(edit inventory: Inventory, id: HostId?, host: Host) {
  spec before = old inventory
  spec is_name_free = every other, it in before.hosts {
    other == id or name_key(it.name) != name_key(host.name)
  }

  spec is_gone = id is some(known) and not before.hosts.has(known)
  claim succeeds == (is_valid_name(host.name) and is_name_free and not is_gone)
  claim if fails { identical(inventory, before) }
  claim if succeeds {
    any at, put in inventory.hosts {
      put == host and (if id is none { not before.hosts.has(at) } else { at == id })
    }
  }

  claim if succeeds { inventory.hosts.size == before.hosts.size + Int(id is none) }
  claim every other, was in before.hosts { other == id or inventory.hosts.get(other) == was }
  claim identical(inventory, Inventory { ..before, hosts: inventory.hosts })

  if id is some(known) and not inventory.hosts.has(known) { refuse("That host has been removed.") }
  check_name(host.name, inventory.hosts.filter_map((other, it) => if other != id {
    some(it.name)
  } else {
    none
  }))

  inventory.hosts[id else HostId(unused(inventory.hosts.map((other, _) => Int(other))))] = host
}

// Adds a machine, or replaces the one that has this id, and returns its id.
pub fn put_machine(edit inventory: Inventory, id: MachineId?, take machine: Machine) -> MachineId {
  spec before = old inventory
  claim succeeds == may_put_machine(before, id, old machine)
  claim if fails { identical(inventory, before) }
  claim if succeeds {
    if id is none { not before.machines.has(result) } else { result == id }
  }

  // An edit neither starts a move nor ends one.
  claim if succeeds {
    inventory.machines.get(result)
      == Machine { ..old machine, moving_to: before.machines.get(result)?.moving_to }
  }

  claim if succeeds { keeps_other_machines(before, inventory, result) }
  claim identical(inventory, Inventory { ..before, machines: inventory.machines })

  check_name(machine.name, inventory.machines.filter_map((other, it) => if other != id {
    some(it.name)
  } else {
    none
  }))

  if id is some(known) {
    was = inventory.machines.get(known) else refuse("That machine has been removed.")
    if was.moving_to is not none and (machine.host != was.host or machine.is_pinned) {
      refuse("{was.name} is moving. Finish or cancel its move first.")
    }
  }

  kept_id = id else MachineId(unused(inventory.machines.map((other, _) => Int(other))))
  machine.moving_to = inventory.machines.get(kept_id)?.moving_to
  inventory.machines[kept_id] = machine
  kept_id
}

pub fn set_backups(edit inventory: Inventory, id: MachineId, backups: [MachineId]) {
  spec before = old inventory
  claim every other: MachineId {
    are_backups(inventory, id, other) == (backups.has(other) and before.machines.has(other))
  }

  claim keeps_other_backups(before, inventory, id)
  claim identical(inventory, Inventory { ..before, backups: inventory.backups })

  inventory.backups.retain(((first, second)) => first != id and second != id)
  for backup in backups {
    if inventory.machines.has(backup) { inventory.backups.push((id, backup)) }
  }
}

// Pinning a moving machine says that its move failed, so it stays where it started.
pub fn set_pinned(edit inventory: Inventory, id: MachineId, is_pinned: Bool) {
  spec before = old inventory
  claim match before.machines.get(id) {
    some(was) => inventory.machines.get(id)
      == Machine { ..was, is_pinned, moving_to: if is_pinned { none } else { was.moving_to } }
    none => identical(inventory, before)
  }

  claim keeps_other_machines(before, inventory, id)
  claim identical(inventory, Inventory { ..before, machines: inventory.machines })

  // "Can't move" has to work whenever it's pressed.
  claim if is_safe(before) { is_safe(inventory) }

  if edit inventory.machines.get(id) is some(machine) {
    machine.is_pinned = is_pinned
    if is_pinned { machine.moving_to = none }
  }
}

pub fn remove_machine(edit inventory: Inventory, id: MachineId) {
  spec before = old inventory
  claim not inventory.machines.has(id)

  // Its id may be given to a new machine, which mustn't inherit its backups.
  claim every other: MachineId { not are_backups(inventory, id, other) }
  claim keeps_other_machines(before, inventory, id) and keeps_other_backups(before, inventory, id)
  claim identical(inventory, Inventory {
    ..before,
    machines: inventory.machines,
    backups: inventory.backups,
  })

  set_backups(edit inventory, id, [])
  inventory.machines.retain((other, _) => other != id)
}

pub fn remove_host(edit inventory: Inventory, id: HostId) {
  spec before = old inventory
  claim succeeds
    == every _, machine in before.machines { machine.host != id and machine.moving_to != id }

  claim if fails { identical(inventory, before) } else { not inventory.hosts.has(id) }
  claim every other: HostId {
    other == id or inventory.hosts.get(other) == before.hosts.get(other)
  }

  claim identical(inventory, Inventory { ..before, hosts: inventory.hosts })

  guests = inventory.machines.count((_, machine) => machine.is_on(id))
  if guests > 0 {
    refuse(
      "{inventory.hosts[id].name} can't be removed while it has {guests.with_noun("machine", "machines")}."
    )
  }

  inventory.hosts.retain((other, _) => other != id)
}

// Makes a Fleet of an inventory, or says in the administrator's words which rule it breaks.
pub fn approve(inventory: Inventory) -> Fleet {
  claim succeeds == is_safe(inventory)
  claim if succeeds { identical(result.inventory, inventory) }

  Fleet(inventory) catch breach { refuse(explain(inventory, breach)) }
}

pub fn refuse(sentence: Str) -> never { fail Problem { sentence } }

// A form saves all of its fields, so it would undo a change that another tab has made meanwhile.
pub fn refuse_stale_form(name: Str) -> never {
  refuse("{name} has changed since this form was opened. Cancel, and open it again.")
}

fn explain(inventory: Inventory, breach: Breach) -> Text {
  match breach {
    :overloaded(id, resource, hour, load) => {
      host = inventory.hosts[id]
      "{host.name} would need {resource.quantity(load)} at {demand.hour_text(hour)}, "
        + "and has only {resource.quantity(host.capacity(resource))}."
    }
    :backups_together(first, second, host) => {
      "{inventory.machines[first].name} and {inventory.machines[second].name} back each other up, "
        + "so they can't both be on {inventory.hosts[host].name}."
    }
    :not_running(_, machine) =>
      "{inventory.machines[machine].name} has to be on a host that's running."
    :moving_together(first, second) =>
      "{inventory.machines[first].name} and {inventory.machines[second].name} can't move at once."
    :moving_while_pinned(machine) =>
      "{inventory.machines[machine].name} can't be pinned while it's moving."
  }
}

// Steps and spreadsheets refer to things by name, and a semicolon separates the names in a cell.
fn check_name(name: Str, taken: [Text]) {
  if name_key(name).is_empty() { refuse("Give it a name.") }
  if name.has(';') { refuse("A name can't have a semicolon in it.") }
  wanted = name_key(name)
  if taken.any(other => name_key(other) == wanted) { refuse("The name {name} is taken.") }
}

// Names that read the same have the same key, whatever their case, their spacing, their invisible
// characters and the way that their accents were typed.
pub fn name_key(name: Str) -> Text {
  var visible = ""
  for character in name.chars {
    if not unicode.is_default_ignorable(character) { visible.push_char(character) }
  }

  unicode.words(unicode.name_key(visible)).join(" ")
}

fn unused(ids: [Int]) -> Int { (ids.max() else -1) + 1 }

spec fn is_valid_name(name: Str) -> Bool { not name_key(name).is_empty() and not name.has(';') }

spec fn may_put_machine(inventory: Inventory, id: MachineId?, machine: Machine) -> Bool {
  is_name_free = every other, it in inventory.machines {
    other == id or name_key(it.name) != name_key(machine.name)
  }

  is_valid_name(machine.name)
    and is_name_free
    and if id is some(known) {
      inventory.machines.get(known) is some(was)
        and (was.moving_to is none or (machine.host == was.host and not machine.is_pinned))
    }
}

spec fn are_backups(inventory: Inventory, a: MachineId, b: MachineId) -> Bool {
  inventory.backups.has((a, b)) or inventory.backups.has((b, a))
}

// A fleet that had lost a pin or a backup would still count as safe, so each edit claims these.
spec fn keeps_other_machines(before: Inventory, after: Inventory, id: MachineId) -> Bool {
  every other: MachineId {
    other == id or after.machines.get(other) == before.machines.get(other)
  }
}

spec fn keeps_other_backups(before: Inventory, after: Inventory, id: MachineId) -> Bool {
  every pair: (MachineId, MachineId) {
    pair.0 == id or pair.1 == id or after.backups.has(pair) == before.backups.has(pair)
  }
}
