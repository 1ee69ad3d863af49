import ./inventory { HostId, MachineId }
import ./samples { move, off, sample }

test "two machines can trade places only by way of a third host" {
  start = Fleet(sample([10, 10, 10], [(0, 6), (1, 6)]))
  expect Plan.checked(start, [move(0, 1), move(1, 0)]) is none
  expect Plan.checked(start, [move(0, 2), move(1, 0), off(2), move(0, 1)]) is none

  var plan = Plan.checked(start, [move(0, 2), move(1, 0), move(0, 1)]) else panic("it's safe")
  expect plan.fleet_after(3).inventory == sample([10, 10, 10], [(1, 6), (0, 6)])
  plan.advance()
  expect plan.fleet.inventory == sample([10, 10, 10], [(2, 6), (1, 6)])
  expect plan.steps == [move(1, 0), move(0, 1)]
}

test "a marked host can be a stop, but not the end, even for a machine that began there" {
  var marked = sample([10, 10, 10], [(0, 1), (2, 1)])
  marked.hosts[HostId(2)].wish = :retire
  start = Fleet(marked)
  expect Plan.checked(start, [move(0, 2), move(0, 1)]) is not none
  expect Plan.checked(start, [move(0, 2), move(1, 1)]) is none
  expect Plan.checked(start, [move(1, 1), move(1, 2)]) is none
}

test "a move under way may end on a marked host, but the machine can't be sent there again" {
  var marked = sample([10, 10, 10], [(0, 1)])
  marked.hosts[HostId(2)].wish = :retire
  marked.machines[MachineId(0)].moving_to = HostId(2)
  start = Fleet(marked)
  expect Plan.under_way(start).steps == [move(0, 2)]
  expect Plan.checked(start, [move(0, 2), move(0, 1), move(0, 2)]) is none
}

test "with the box ticked, there has to be cover after each shutdown, and at the end" {
  // m0 can restart only on h3, or on h1 once m1 has left it.
  var inventory = sample([32, 32, 32, 32], [(0, 24), (1, 12), (2, 12)])
  inventory.needs_cover = each(false, true)
  start = Fleet(inventory)
  expect Plan.checked(start, [move(1, 2), off(3)]) is not none
  for steps in [[off(3), move(1, 2)][..], [move(1, 2), off(3), move(1, 1)], [off(3)]] {
    expect (Plan.checked(start, steps) is none) == inventory.needs_cover
  }
}

test "cover isn't asked for between moves, or of steps that switch nothing off" {
  start =
    Fleet(Inventory { ..sample([32, 32, 32, 32], [(0, 24), (2, 12), (2, 12)]), needs_cover: true })
  var plan = Plan.checked(start, [off(3), move(1, 1), move(1, 2)]) else panic("it ends covered")
  plan.advance()
  expect not is_covered(plan.fleet_after(1)) and Plan.checked(plan.fleet, [move(1, 1)]) is not none
}
