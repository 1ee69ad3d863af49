import ./inventory { HostId, MachineId }
import ./samples { sample }

fn move(machine: Int, to: Int) -> Step { :move(MachineId(machine), HostId(to)) }

test "two machines can trade places only by way of a third host" {
  start = Fleet(sample([10, 10, 10], [(0, 6), (1, 6)]))
  expect Plan.checked(start, [move(0, 1), move(1, 0)]) is none
  expect Plan.checked(start, [move(0, 2), move(1, 0), :shut_down(HostId(2)), move(0, 1)]) is none

  var plan = Plan.checked(start, [move(0, 2), move(1, 0), move(0, 1)]) else panic("it's safe")
  expect plan.fleet_after(3).inventory == sample([10, 10, 10], [(1, 6), (0, 6)])
  plan.advance()
  expect plan.fleet.inventory == sample([10, 10, 10], [(2, 6), (1, 6)])
  expect plan.steps == [move(1, 0), move(0, 1)]
}

test "a marked host can be a stop, but not the end, even for a machine that began there" {
  var marked = sample([10, 10, 10], [(0, 1), (2, 1)])
  marked.hosts[HostId(2)].wish = :retire
  start = Fleet(marked)
  expect Plan.checked(start, [move(0, 2), move(0, 1)]) is not none
  expect Plan.checked(start, [move(0, 2), move(1, 1)]) is none
  expect Plan.checked(start, [move(1, 1), move(1, 2)]) is none
}

test "a move under way may end on a marked host, but the machine can't be sent there again" {
  var marked = sample([10, 10, 10], [(0, 1)])
  marked.hosts[HostId(2)].wish = :retire
  marked.machines[MachineId(0)].moving_to = HostId(2)
  start = Fleet(marked)
  expect Plan.under_way(start).steps == [move(0, 2)]
  expect Plan.checked(start, [move(0, 2), move(0, 1), move(0, 2)]) is none
}
