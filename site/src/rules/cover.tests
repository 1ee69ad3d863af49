import random { Rng }
import ./inventory { Machine }
import ./safety { find_breach }
import ./samples { sample }

fn list_for(inventory: Inventory, failed: Int) -> List<(Int, Int)>? {
  list = try Cover(Fleet(inventory)).restart_list(HostId(failed))
  list.map((id, to) => (Int(id), Int(to))).sorted()
}

expect list_for(sample([10], []), 0) == []
expect list_for(sample([10], [(0, 0)]), 0) is none
expect list_for(sample([10, 10], [(0, 6), (1, 4)]), 0) == [(0, 1)]
expect list_for(sample([10, 10], [(0, 6), (1, 5)]), 0) is none
expect list_for(sample([10, 10, 10], [(0, 1), (1, 1)], backups: [(0, 1)]), 0) == [(0, 2)]

test "a restart may pass the fill limit and use a marked host, but not one that's off" {
  var inventory = Inventory { ..sample([10, 10], [(0, 10)]), fill_limit: 50 }
  inventory.hosts[HostId(1)].wish = :retire
  expect list_for(inventory, 0) == [(0, 1)]
  inventory.hosts[HostId(1)].is_off = true
  expect list_for(inventory, 0) is none and list_for(inventory, 1) is none
}

test "a moving machine restarts where it's going, and takes up room on both hosts" {
  var inventory = sample([99, 10, 10, 10], [(1, 6), (3, 6)])
  inventory.machines[MachineId(0)].moving_to = HostId(2)
  expect list_for(inventory, 1) == [(0, 2)] and list_for(inventory, 2) == []
  inventory.hosts[HostId(0)].is_off = true
  expect list_for(inventory, 3) is none
}

test "the check refuses a list for each way that it can be wrong" {
  var inventory = sample([9, 9, 9, 9, 9], [(0, 5), (0, 1), (1, 5), (2, 1)], backups: [(3, 0)])
  inventory.machines[MachineId(1)].is_pinned = true
  inventory.hosts[HostId(3)].is_off = true
  cover = Cover(Fleet(inventory))
  for to in 0..6 {
    expect cover.allows(HostId(0), Map.of_pairs([(MachineId(0), HostId(to))])) == (to == 4)
  }

  expect not cover.allows(HostId(0), Map())
  expect not cover.allows(HostId(0), Map.of([0, each(1, 3)], id => (MachineId(id), HostId(4))))
}

// The fleet as it would be with these restarts made, and the failed host's pinned machines down.
fn after_failure(take inventory: Inventory, failed: HostId, list: RestartList) -> Inventory {
  inventory.machines.retain((_, machine) => machine.host != failed or not machine.is_pinned)
  for id in inventory.machines.keys() {
    edit machine = inventory.machines[id]
    if machine.is_on(failed) { machine.moving_to = none }
    machine.host = list.get(id) else machine.host
  }

  inventory.hosts[failed].is_off = true
  inventory
}

// The slow model. It restarts the machines one by one, on every host, and asks the brief's rules.
pub fn can_fail(inventory: Inventory, failed: HostId) -> Bool {
  var rest = copy inventory, waiting = List<(MachineId, Machine)>()
  for id, machine in inventory.machines {
    if not machine.is_on(failed) { continue }
    if machine.moving_to is some(to) {
      host = if to == failed { machine.host } else { to }
      rest.machines[id] = Machine { ..machine, host, moving_to: none }
    } else {
      _ = rest.machines.swap_remove(id)
      if not machine.is_pinned { waiting.push((id, machine)) }
    }
  }

  rest.hosts[failed].is_off = true
  can_restart(rest, waiting)
}

fn can_restart(inventory: Inventory, waiting: [(MachineId, Machine)]) -> Bool {
  if find_breach(inventory) is not none { return false }
  (id, machine) = waiting.first() else return true
  inventory.hosts.any((host, _) => {
    var next = copy inventory
    next.machines[id] = Machine { ..machine, host }
    can_restart(next, waiting[1..])
  })
}

// Most of the machines are on the first host, and the others have little more than room for them.
fn crowded(edit rng: Rng) -> Fleet {
  machines = List.filled_by(10, at => (if at < 7 { 0 } else { rng.below(5) }, 2 + rng.below(6)))
  var drawn = sample(
    [99] + List.filled_by(4, _ => 7 + rng.below(10)),
    machines,
    List.filled_by(rng.below(4), _ => (rng.below(10), 7 + rng.below(3))),
  )
  drawn.hosts[HostId(0)].processors = 9900
  for at in 0..10 {
    edit machine = drawn.machines[MachineId(at)]
    machine.is_pinned = rng.chance(0.1)
    machine.processors[rng.below(2) * 23] = 100 + rng.below(500)
  }

  if rng.chance(0.3) {
    drawn.machines[MachineId(rng.below(10))].moving_to = HostId(rng.below(5))
  }

  if drawn.machines.any((_, machine) => machine.moving_to == machine.host) {
    return crowded(edit rng)
  }

  Fleet(drawn) catch _ { crowded(edit rng) }
}

test "with five hosts and ten machines, a list is found just when there is one, and it's safe" {
  set_time_limit(5m)
  var rng = random.new(1), covered = 0
  for _ in 0..300 {
    cover = Cover(crowded(edit rng))
    inventory = cover.fleet.inventory
    expect cover.gaps() == inventory.hosts.keys().filter(id => not can_fail(inventory, id))
    for id, _ in inventory.hosts {
      list = cover.restart_list(id) else continue
      expect find_breach(after_failure(inventory, id, list)) is none
      if id == HostId(0) { covered += 1 }
    }
  }

  expect 75 <= covered <= 225
}

test "a list is found when ten machines have to fill the other four hosts exactly" {
  set_time_limit(2m)
  var rng = random.new(2)
  for _ in 0..100 {
    sizes = List.filled_by(10, _ => 100 + rng.below(900))
    var rooms = List.filled(4, 0)
    for at, size in sizes { rooms[at % 4] += size }
    expect list_for(without_core_limits(sample([10000] + rooms, sizes.map(it => (0, it)))), 0)
      is not none
  }
}

fn without_core_limits(take inventory: Inventory) -> Inventory {
  for id in inventory.hosts.keys() { inventory.hosts[id].processors = 9900 }
  inventory
}
