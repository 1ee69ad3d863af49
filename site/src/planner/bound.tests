import ../rules/samples { sample }

expect fewest_hosts(sample([10, 10], [])) == 0
expect fewest_hosts(sample([10, 10, 20], [(0, 7), (1, 7), (2, 6)])) == 1
expect fewest_hosts(sample([10, 10, 20], [(0, 7), (1, 7), (2, 7)])) == 2
expect fewest_hosts(sample([9, 9, 9], [(0, 1), (1, 1), (2, 1)], [(0, 1), (1, 2)])) == 2
expect fewest_hosts(sample([9, 9, 9], [(0, 1), (1, 1), (2, 1)], [(0, 1), (1, 2), (2, 0)])) == 3

test "a host that's off gives no room, and isn't counted for being kept" {
  var inventory = sample([10, 10, 99], [(0, 7), (1, 7)])
  inventory.hosts[HostId(2)].is_off = true
  if each(false, true) { inventory.hosts[HostId(2)].wish = :keep }
  expect fewest_hosts(inventory) == 2
}

test "a move under way may leave its new host above the fill limit" {
  var inventory = Inventory { ..sample([10, 10], [(0, 4), (1, 4)]), fill_limit: 50 }
  expect fewest_hosts(inventory) == 2
  inventory.machines[MachineId(0)].moving_to = HostId(1)
  expect fewest_hosts(inventory) == 1
}

expect fewest_covered_hosts(sample([10, 10], [])) == 0
expect fewest_covered_hosts(sample([10, 10, 10, 99], [(0, 5), (1, 5)])) == 2
expect fewest_covered_hosts(sample([10, 10, 10, 99], [(0, 5), (1, 6)])) == 3
expect fewest_covered_hosts(sample([9, 9, 9, 9], [(0, 1), (1, 1)], [(0, 1)])) == 3

test "a pinned machine needs no room to restart in, but takes some of its own host's" {
  var inventory = sample([10, 10, 10, 10], [(0, 9), (1, 9), (2, 1)])
  for id in 0..2 { inventory.machines[MachineId(id)].is_pinned = true }
  expect fewest_covered_hosts(inventory) == 2
  for id in 2..4 { inventory.hosts[HostId(id)].memory = 100 }
  inventory.machines[MachineId(2)].memory = List.filled(24, 100)
  inventory.machines[MachineId(3)] = Machine { ..inventory.machines[MachineId(2)], host: HostId(3) }
  expect fewest_covered_hosts(inventory) == 3
}

test "a fleet that can't be covered needs the hosts that it has, and no more" {
  start = Fleet(Inventory { ..sample([10, 10], [(0, 6), (1, 6)]), needs_cover: true })
  expect is_unbeatable(start, 2) and not is_unbeatable(start, 3)
}
