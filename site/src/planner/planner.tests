import random
import ../rules/fleet { Fleet }
import ../rules/inventory { Host, HostId, MachineId, Wish }
import ../rules/job { Job }
import ../rules/samples { move, off, sample }
import ./judging { merit }

fn steps_for(inventory: Inventory) -> List<Step> {
  start = Fleet(inventory)
  steps = propose(Plan.under_way(start))
  if Plan.checked(start, steps) is none { panic("the planner proposed unsafe steps") }
  steps
}

expect steps_for(sample([], [])) == []
expect steps_for(sample([10, 10], [])) == [off(0), off(1)]
expect steps_for(sample([10, 10], [(0, 6), (1, 5)])) == []
expect steps_for(sample([10, 10], [(0, 1), (1, 1)], backups: [(0, 1)])) == []

test "the host with the fewest machines is emptied" {
  expect steps_for(sample([10, 10], [(0, 2), (0, 2), (1, 6)])) == [move(2, 0), off(1)]
}

test "a pin or a wish turns the plan round" {
  var start = sample([10, 10], [(0, 2), (0, 2), (1, 6)])
  match each(0..3) {
    0 => start.machines[MachineId(2)].is_pinned = true
    1 => start.hosts[HostId(1)].wish = :keep
    else => start.hosts[HostId(0)].wish = :retire
  }

  expect steps_for(start) == [move(0, 1), move(1, 1), off(0)]
}

test "machines share a host only if they peak at different hours" {
  var start = sample([10, 10], [(0, 1), (1, 2)])
  start.machines[MachineId(0)].processors[2] = 700
  start.machines[MachineId(1)].processors[14] = 700
  expect steps_for(start) == [move(0, 1), off(0)]
  start.machines[MachineId(1)].processors[2] = 101
  expect steps_for(start) == []
}

test "the host that's being emptied serves as a temporary stop" {
  var start = sample([10, 8, 12], [(0, 8), (1, 6), (2, 4)])
  for host in 0..2 { start.hosts[HostId(host)].wish = :keep }
  expect steps_for(start) == [move(1, 2), move(0, 1), move(1, 0), move(2, 0), off(2)]
}

test "a move that's under way is finished first" {
  var start = sample([10, 10], [(0, 2), (0, 2), (1, 6)])
  start.machines[MachineId(1)].moving_to = HostId(1)
  expect steps_for(start) == [move(1, 1), move(0, 1), off(0)]
}

test "a plan is kept unless another saves a host or a move" {
  start = Fleet(sample([10, 10], [(0, 2), (1, each(2, 3))]))
  from = each(0, 1)
  steps = [move(from, 1 - from), off(from)]
  expect propose(Plan.checked(start, steps) else panic("it's safe")) == steps
}

test "a plan can be bettered while a machine waits on a marked host" {
  var waiting = sample([10, 10, 10], [(0, 1), (0, 2), (1, 1), (2, 1)])
  waiting.hosts[HostId(0)].wish = :retire
  for pinned in [0, 2] { waiting.machines[MachineId(pinned)].is_pinned = true }
  current = Plan.checked(Fleet(waiting), [move(1, 1)]) else panic("it's safe")
  expect propose(current, must_leave: [MachineId(1)]) == [move(1, 1), move(3, 1), off(2)]
}

fn with_cover(inventory: Inventory) -> Inventory { Inventory { ..inventory, needs_cover: true } }

expect steps_for(with_cover(sample([10, 10], []))) == [off(0), off(1)]
expect steps_for(with_cover(sample([10, 10], [(0, 1)]))) == []

test "a machine is moved for cover only if a host can then be switched off" {
  var start = with_cover(sample([32, 32, 32, 8], [(0, 24), (1, 12), (2, 12)]))
  for host in 0..3 { start.hosts[HostId(host)].wish = :keep }
  start.machines[MachineId(2)].is_pinned = true
  expect steps_for(start) == [move(1, 2), off(3)]
  start.hosts[HostId(3)].wish = :keep
  expect steps_for(start) == []
}

test "a shutdown isn't put off if there's cover without waiting" {
  var start = with_cover(sample([32, 32, 32, 32], [(0, 4), (1, 4), (2, 4)]))
  for host in 0..2 { start.hosts[HostId(host)].wish = :keep }
  steps = steps_for(start)
  expect steps.size == 3 and steps[0] == off(3) and steps[2] == off(2)
}

test "a stranded machine is sent on, though there's no cover before or after" {
  var start = with_cover(sample([8, 10, 10], [(0, 4), (1, 6), (2, 9)], [(0, 2)]))
  start.hosts[HostId(0)].wish = :retire
  expect propose(Plan.under_way(Fleet(start)), must_leave: [MachineId(0)]) == [move(0, 1)]
}

// Its machines are two to a host, and each three of them would fill one exactly. Only a lucky
// search finds that, so the job is given those steps, as far as the rules allow them.
fn exact_fit(edit rng: random.Rng, needs_cover: Bool) -> Job {
  var machines = List<(Int, Int)>(), steps = List<Step>()
  for host in 0..8 {
    (a, b) = (17 + rng.below(8), 17 + rng.below(8))
    machines.extend([(host, a), (host, b), (8 + host / 2, 64 - a - b)])
    steps.push(move(3 * host + 2, host))
    if host % 2 == 1 { steps.push(off(8 + host / 2)) }
  }

  // The last two are a host that's off, and one that's large enough to cover any other.
  var start = sample(List.filled(12, 64) + [16, 64], machines)
  start.hosts[HostId(12)].is_off = true
  start.hosts[HostId(13)].is_off = not needs_cover
  start.needs_cover = needs_cover
  var job = Job(Fleet(start))
  expect job.adopt(steps)
  job
}

test "a host that's added or switched back on, at any point of a job, costs no better plan" {
  set_time_limit(5m)
  var rng = random.new(each(0..4))
  for _ in 0..6 {
    var job = exact_fit(edit rng, rng.chance(0.5))
    for _ in 0..rng.below(4) { job.tick_off() }
    if rng.chance(0.3) { job.start_move() }
    id = HostId(if rng.chance(0.5) { 12 } else { 14 })
    longer = job.plan.steps + [Step.shut_down(id)]

    var inventory = copy job.plan.fleet.inventory
    wish: Wish = if rng.chance(0.5) { :retire } else { :either }
    inventory.hosts[id] = Host { name: "new", memory: 800 + rng.below(2400), processors: 800, wish }
    job.revise(inventory)
    expect job.adopt(propose(job.plan))
    extended = Plan.checked(Fleet(inventory), longer) else panic("the longer plan works")
    expect merit(job.plan) >= merit(extended)
  }
}
