// Large fleets are planned in good time, and as tightly as the bound allows.
import random
import ../rules/fleet { Fleet }
import ../rules/inventory { HostId, Inventory, MachineId }
import ../rules/plan { Plan }
import ../rules/samples { sample }
import ./bound { fewest_hosts }
import ./planner { propose }

test "a fleet of 40 hosts and 400 machines is packed as tightly as it can be" {
  set_time_limit(2m)
  var rng = random.new(2)
  machines = List.filled_by(400, at => (at % 40, 2 + rng.below(20)))
  var large = sample(List.filled(40, 256), machines, List.filled_by(50, at => (2 * at, 2 * at + 1)))
  for at in 0..400 {
    large.machines[MachineId(at)].processors = List.filled_by(24, _ => rng.below(60))
  }

  start = Fleet(large)
  steps = propose(Plan.under_way(start))
  expect Plan.checked(start, steps) is not none
  expect 40 - steps.count(step => step is :shut_down(_)) == fewest_hosts(large)
}

// Half of each host is free, so a machine seldom has to push another out.
fn roomy(hosts: Int, guests: Int = 10) -> Fleet {
  var rng = random.new(7)
  machines = List.filled_by(guests * hosts, at => (at % hosts, 2 + rng.below(20)))
  var drawn = sample(List.filled(hosts, 256 * guests / 10), machines)
  for at in 0..hosts { drawn.hosts[HostId(at)].processors = 640 * guests }
  Fleet(drawn)
}

test "a roomy fleet of 100 hosts and 1,000 machines is planned in good time" {
  set_time_limit(1m)
  start = roomy(100)
  steps = propose(Plan.under_way(start))
  expect 100 - steps.count(step => step is :shut_down(_)) == fewest_hosts(start.inventory)
}

test "1,000 machines are planned in good time, whether on few hosts or many" {
  set_time_limit(2m)
  for hosts in [4, 20, 200] {
    start = roomy(hosts, guests: 1000 / hosts)
    steps = propose(Plan.under_way(start))
    expect hosts - steps.count(step => step is :shut_down(_)) == fewest_hosts(start.inventory)
  }
}

test "with the box ticked, 100 hosts and 1,000 machines need just one more host" {
  set_time_limit(3m)
  plain = roomy(100).inventory
  start = Fleet(Inventory { ..plain, needs_cover: true })
  steps = propose(Plan.under_way(start))
  expect Plan.checked(start, steps) is not none
  expect 100 - steps.count(step => step is :shut_down(_)) == fewest_hosts(plain) + 1
}
