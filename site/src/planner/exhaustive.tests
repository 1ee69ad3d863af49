// Compares the planner with a search that tries every series of moves, on small and crowded fleets.
import random { Rng }
import ../rules/fleet { Fleet }
import ../rules/inventory { HostId, Inventory, MachineId }
import ../rules/job { Job }
import ../rules/plan { Plan }
import ../rules/safety { find_breach }
import ../rules/samples { sample }
import ./bound { fewest_hosts }
import ./planner { propose }

fn random_inventory(edit rng: Rng) -> Inventory {
  hosts = List.filled_by(4, _ => 8 + rng.below(9))
  machines = List.filled_by(6, at => (at % 4, 2 + rng.below(7)))
  var drawn =
    sample(hosts, machines, List.filled_by(rng.below(3), _ => (rng.below(6), rng.below(6))))
  for at in 0..6 {
    edit machine = drawn.machines[MachineId(at)]
    machine.is_pinned = rng.chance(0.1)
    machine.processors[rng.below(2) * 23] = 100 + rng.below(400)
  }

  if rng.chance(0.3) { drawn.hosts[HostId(0)].wish = :keep }
  if rng.chance(0.3) { drawn.fill_limit = 85 }
  if find_breach(drawn) is none { drawn } else { random_inventory(edit rng) }
}

fn with_marked_hosts(edit rng: Rng) -> Inventory {
  var drawn = random_inventory(edit rng)
  for _ in 0..=rng.below(2) { drawn.hosts[HostId(rng.below(4))].wish = :retire }
  drawn
}

fn places(fleet: Fleet) -> List<HostId> {
  fleet.inventory.machines.map((_, machine) => machine.host)
}

fn has_newcomer_on_marked_host(start: Fleet, end: Fleet) -> Bool {
  end.inventory.machines.any(
    (id, machine) => machine.host != start.inventory.machines[id].host
      and end.inventory.hosts[machine.host].wish == :retire
  )
}

fn emptied(fleet: Fleet) -> (Int, Int) {
  used = places(fleet)
  empty = fleet.inventory.hosts.filter((id, host) => host.wish != :keep and not used.has(id))
  (empty.count((_, host) => host.wish == :retire), empty.size)
}

// For each way that a plan could end, how many marked hosts are empty, and how many hosts in all.
fn endings(start: Fleet) -> List<(Int, Int)> {
  var seen = Set.of([places(start)]), waiting: List<Fleet> = [start], found = List<(Int, Int)>()
  while waiting.pop() is some(fleet) {
    if not has_newcomer_on_marked_host(start, fleet) { found.push(emptied(fleet)) }
    for machine, _ in fleet.inventory.machines {
      for host, _ in fleet.inventory.hosts {
        var next = copy fleet
        next.carry_out(:move(machine, host)) catch _ { continue }
        if seen.add(places(next)) { waiting.push(next) }
      }
    }
  }

  found
}

fn most_emptied(possible: [(Int, Int)]) -> Int {
  possible.map(ending => ending.1).max() else panic("a plan can end where it starts")
}

test "the planner empties as many hosts as can be, and the bound is never too high" {
  set_time_limit(5m)
  var rng = random.new(1), misses = 0
  for _ in 0..200 {
    start = Fleet(random_inventory(edit rng))
    steps = propose(Plan.under_way(start))
    expect Plan.checked(start, steps) is not none

    most = most_emptied(endings(start))
    expect fewest_hosts(start.inventory) <= 4 - most
    if steps.count(step => step is :shut_down(_)) < most { misses += 1 }
  }

  expect misses == 0
}

test "the planner fills no marked host, and seldom misses a better plan that fills none" {
  set_time_limit(5m)
  var rng = random.new(3), missed = List<List<Int>>()
  for _ in 0..200 {
    drawn = with_marked_hosts(edit rng)
    start = Fleet(drawn)
    planned =
      Plan.checked(start, propose(Plan.under_way(start))) else panic("the steps were refused")
    end = planned.fleet_after(planned.steps.size)
    expect not has_newcomer_on_marked_host(start, end)

    possible = endings(start)
    expect fewest_hosts(drawn) <= 4 - most_emptied(possible)
    if emptied(end) != possible.max() {
      missed.push(drawn.hosts.map((_, host) => Int(host.memory)))
    }
  }

  // In this fleet, room for one temporary stop has to be made by another, which isn't tried.
  expect missed == [[1600, 1600, 800, 800]]
}

test "a job that's planned again at every moment leaves no newcomer on a marked host" {
  set_time_limit(5m)
  var rng = random.new(4), stops = 0
  for _ in 0..1000 {
    start = Fleet(with_marked_hosts(edit rng))
    var job = Job(start)
    loop {
      is_adopted = job.adopt(propose(job.plan, must_leave: job.must_leave()))
      expect is_adopted
      step = copy (job.plan.steps.first() else break)
      if step is :move(_, _) and not job.is_moving() { job.start_move() } else { job.tick_off() }
    }

    expect not has_newcomer_on_marked_host(start, job.plan.fleet)
    stops += job.done.count(it => it is :move(trip) and trip.is_temporary)
  }

  expect stops >= 20
}

test "a fleet of 40 hosts and 400 machines is packed as tightly as it can be" {
  set_time_limit(2m)
  var rng = random.new(2)
  machines = List.filled_by(400, at => (at % 40, 2 + rng.below(20)))
  var large = sample(List.filled(40, 256), machines, List.filled_by(50, at => (2 * at, 2 * at + 1)))
  for at in 0..400 {
    large.machines[MachineId(at)].processors = List.filled_by(24, _ => rng.below(60))
  }

  start = Fleet(large)
  steps = propose(Plan.under_way(start))
  expect Plan.checked(start, steps) is not none
  expect 40 - steps.count(step => step is :shut_down(_)) == fewest_hosts(large)
}
