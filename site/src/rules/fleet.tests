import ./samples { sample }

const m0 = MachineId(0)
const h0 = HostId(0)
const h1 = HostId(1)

test "a machine's room is free only once its move is done" {
  var fleet = Fleet(sample([10, 10, 10], [(0, 6), (2, 6)]))
  fleet.start_move(m0, h1)
  expect fleet.start_move(MachineId(1), each(h0, h1)) fails Refusal.no_room
  expect fleet.carry_out(:shut_down(each(h0, h1))) fails Refusal.not_empty
  fleet.carry_out(:move(m0, h1))
  fleet.carry_out(:move(MachineId(1), h0))
  expect fleet.inventory.machines.map((_, machine) => machine.host) == [h1, h0]
}

test "a canceled move leaves everything as it was" {
  before = sample([10, 10], [(0, 6)])
  var fleet = Fleet(before)
  fleet.start_move(m0, h1)
  fleet.cancel_move(m0)
  expect fleet.inventory == before
}

test "a move may reach the fill limit, but not pass it in any hour" {
  var limited = Inventory { ..sample([10, 10], [(0, 4), (1, 4)]), fill_limit: 80 }
  var fleet = Fleet(limited)
  fleet.start_move(m0, h1)
  limited.machines[m0].memory[23] += 1
  fleet = Fleet(limited)
  expect fleet.start_move(m0, h1) fails Refusal.no_room
}

test "a machine can't join its backup" {
  var fleet = Fleet(sample([10, 10], [(0, 1), (1, 1)], backups: [each((0, 1), (1, 0))]))
  expect fleet.carry_out(:move(m0, h1)) fails Refusal.meets_backup
}

test "nothing moves to a host that has been shut down" {
  var fleet = Fleet(sample([10, 10], [(0, 1)]))
  fleet.carry_out(:shut_down(h1))
  expect fleet.carry_out(:move(m0, h1)) fails Refusal.not_running
}

test "a pinned machine stays, and a kept host runs" {
  var fixed = sample([10, 10], [(0, 1)])
  fixed.machines[m0].is_pinned = true
  fixed.hosts[h1].wish = :keep
  var fleet = Fleet(fixed)
  expect fleet.carry_out(:move(m0, h1)) fails Refusal.pinned
  expect fleet.carry_out(:shut_down(h1)) fails Refusal.kept
}

test "a shutdown changes nothing but its own host" {
  var expected = Inventory { ..sample([10, 10, 10], [(0, 1)]), fill_limit: 80 }
  expected.hosts[HostId(2)].wish = :retire
  var fleet = Fleet(expected)
  fleet.carry_out(:shut_down(h1))
  expected.hosts[h1].is_off = true
  expect fleet.inventory == expected
}

test "a second machine can't move until the first has arrived" {
  var fleet = Fleet(sample([10, 10], [(0, 1), (0, 1)]))
  fleet.start_move(m0, h1)
  expect fleet.start_move(MachineId(1), h1) fails Refusal.busy
  expect fleet.carry_out(:move(MachineId(1), h1)) fails Refusal.busy
  fleet.carry_out(:move(m0, h1))
  expect fleet.start_move(MachineId(1), h1) succeeds
}
