import ./inventory { HostId, MachineId }
import ./samples { sample }

fn move(machine: Int, to: Int) -> Step { :move(MachineId(machine), HostId(to)) }

test "two machines can trade places only by way of a third host" {
  start = Fleet(sample([10, 10, 10], [(0, 6), (1, 6)]))
  expect Plan.checked(start, [move(0, 1), move(1, 0)]) is none
  expect Plan.checked(start, [move(0, 2), move(1, 0), :shut_down(HostId(2)), move(0, 1)]) is none

  var plan = Plan.checked(start, [move(0, 2), move(1, 0), move(0, 1)]) else panic("it's safe")
  expect plan.fleet_after(3).inventory == sample([10, 10, 10], [(1, 6), (0, 6)])
  plan.advance()
  expect plan.fleet.inventory == sample([10, 10, 10], [(2, 6), (1, 6)])
  expect plan.steps == [move(1, 0), move(0, 1)]
}
