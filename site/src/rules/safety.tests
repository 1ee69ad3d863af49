import ./samples { sample }

test "a host may be exactly full, and no fuller" {
  var full = sample([10], [(0, 4), (0, 6)])
  expect find_breach(full) is none
  full.machines[MachineId(1)].memory[23] += 1
  expect find_breach(full) == :overloaded(HostId(0), :memory, 23, 1001)
}

test "machines can share processors if they peak at different hours" {
  var shared = sample([10], [(0, 1), (0, 1)])
  shared.machines[MachineId(0)].processors[2] = 700
  shared.machines[MachineId(1)].processors[14] = 700
  expect find_breach(shared) is none
  shared.machines[MachineId(1)].processors[2] = 200
  expect find_breach(shared) == :overloaded(HostId(0), :processors, 2, 900)
}

test "a moving machine counts against both hosts" {
  var moving = sample([10, 10], [(0, 6), (1, 5)])
  moving.machines[MachineId(0)].moving_to = HostId(1)
  expect moving.load(HostId(0), :memory, 0) == 600
  expect find_breach(moving) == :overloaded(HostId(1), :memory, 0, 1100)
}

test "backups can't meet, even during a move" {
  var pair = sample([10, 10], [(0, 1), (1, 1)], backups: [(0, 1)])
  expect find_breach(pair) is none
  mover = each(0, 1)
  pair.machines[MachineId(mover)].moving_to = HostId(1 - mover)
  expect find_breach(pair) == :backups_together(MachineId(0), MachineId(1), HostId(1 - mover))
}

test "a machine can't be on a host that's off or missing" {
  var dark = sample([10], [(0, 1)])
  dark.hosts[HostId(0)].is_off = true
  expect find_breach(dark) == :not_running(HostId(0), MachineId(0))
  expect find_breach(sample([10], [(3, 1)])) == :not_running(HostId(3), MachineId(0))
}
