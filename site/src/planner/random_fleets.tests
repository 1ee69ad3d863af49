// Draws the small, crowded fleets and the jobs that the random tests run on.
import random { Rng }
import ../rules/fleet { Fleet, Step }
import ../rules/inventory { Host, HostId, Inventory, MachineId, Wish }
import ../rules/job { Job }
import ../rules/safety { find_breach }
import ../rules/samples { sample }

pub fn random_inventory(edit rng: Rng) -> Inventory {
  hosts = List.filled_by(4, _ => 8 + rng.below(9))
  machines = List.filled_by(6, at => (at % 4, 2 + rng.below(7)))
  var drawn =
    sample(hosts, machines, List.filled_by(rng.below(3), _ => (rng.below(6), rng.below(6))))
  for at in 0..6 {
    edit machine = drawn.machines[MachineId(at)]
    machine.is_pinned = rng.chance(0.1)
    machine.processors[rng.below(2) * 23] = 100 + rng.below(400)
  }

  if rng.chance(0.3) { drawn.hosts[HostId(0)].wish = :keep }
  if rng.chance(0.3) { drawn.fill_limit = 85 }
  if find_breach(drawn) is none { drawn } else { random_inventory(edit rng) }
}

pub fn with_marked_hosts(edit rng: Rng) -> Inventory {
  var drawn = random_inventory(edit rng)
  for _ in 0..=rng.below(2) { drawn.hosts[HostId(rng.below(4))].wish = :retire }
  drawn
}

// A fleet as it may be in the middle of a job, with a large host off and a move under way.
pub fn partway_through(edit rng: Rng) -> Fleet {
  var drawn = if rng.chance(0.3) { with_marked_hosts(edit rng) } else { random_inventory(edit rng) }
  var hosts = drawn.hosts.map((id, host) => (id, host))
  off = Host {
    name: "off",
    memory: 9900,
    processors: 9900,
    wish: Wish.all[rng.below(3)],
    is_off: true,
  }

  hosts.insert(rng.below(5), (HostId(4), off))
  drawn.hosts = Map.of_pairs(hosts)

  var start = Fleet(drawn)
  start.start_move(MachineId(rng.below(6)), HostId(rng.below(4))) catch _ {
    return partway_through(edit rng)
  }

  // A limit that's lowered afterward doesn't stop the move.
  if rng.chance(0.2) { Fleet(Inventory { ..start.inventory, fill_limit: 60 }) } else { start }
}

// A roomier fleet with the box ticked, which may have marked hosts, an empty one or a move under
// way.
pub fn asking_for_cover(edit rng: Rng) -> Fleet {
  count = 4 + rng.below(2)
  machines = List.filled_by(5, _ => (rng.below(count), 2 + rng.below(9)))
  var drawn = sample(
    List.filled_by(count, _ => 10 + rng.below(9)),
    machines,
    List.filled_by(rng.below(3), _ => (rng.below(5), rng.below(5))),
  )
  drawn.needs_cover = true
  for at in 0..5 {
    edit machine = drawn.machines[MachineId(at)]
    machine.is_pinned = rng.chance(0.15)
    machine.processors[rng.below(2) * 23] = 100 + rng.below(400)
  }

  for at in 0..count {
    drawn.hosts[HostId(at)].wish = [Wish.keep, :retire].get(rng.below(6)) else :either
  }

  if rng.chance(0.3) { drawn.fill_limit = 85 }
  var start = Fleet(drawn) catch _ { return asking_for_cover(edit rng) }
  if rng.chance(0.3) {
    start.start_move(MachineId(rng.below(5)), HostId(rng.below(count))) catch _ {}
  }

  start
}

// Any steps that the rules allow, which go back and forth far more often than the planner's.
pub fn wander(start: Fleet, edit rng: Rng) -> Job {
  var job = Job(start)
  for _ in 0..30 {
    host = HostId(rng.below(4))
    step: Step = if rng.chance(0.2) {
      :shut_down(host)
    } else {
      :move(MachineId(rng.below(6)), host)
    }

    _ = job.adopt(job.plan.steps + [step])
  }

  job
}
