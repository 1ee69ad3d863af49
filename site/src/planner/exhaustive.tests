// Compares the planner with a search that tries every series of moves, on small and crowded fleets.
import json
import random { Rng }
import ../objection { objection_to }
import ../rules/cover { Cover, can_fail }
import ../rules/editing { remove_machine, set_pinned }
import ../rules/fleet { Fleet, Step }
import ../rules/inventory { Host, HostId, Inventory, MachineId, Wish }
import ../rules/job { Job }
import ../rules/plan { Plan, replay }
import ../rules/safety { find_breach }
import ../rules/samples { sample }
import ../saving { Saved, read_saved }
import ./bound { fewest_hosts, is_unbeatable }
import ./judging { merit, plan_again }
import ./planner { propose }

fn random_inventory(edit rng: Rng) -> Inventory {
  hosts = List.filled_by(4, _ => 8 + rng.below(9))
  machines = List.filled_by(6, at => (at % 4, 2 + rng.below(7)))
  var drawn =
    sample(hosts, machines, List.filled_by(rng.below(3), _ => (rng.below(6), rng.below(6))))
  for at in 0..6 {
    edit machine = drawn.machines[MachineId(at)]
    machine.is_pinned = rng.chance(0.1)
    machine.processors[rng.below(2) * 23] = 100 + rng.below(400)
  }

  if rng.chance(0.3) { drawn.hosts[HostId(0)].wish = :keep }
  if rng.chance(0.3) { drawn.fill_limit = 85 }
  if find_breach(drawn) is none { drawn } else { random_inventory(edit rng) }
}

fn with_marked_hosts(edit rng: Rng) -> Inventory {
  var drawn = random_inventory(edit rng)
  for _ in 0..=rng.below(2) { drawn.hosts[HostId(rng.below(4))].wish = :retire }
  drawn
}

// A fleet as it may be in the middle of a job, with a large host off and a move under way.
fn partway_through(edit rng: Rng) -> Fleet {
  var drawn = if rng.chance(0.3) { with_marked_hosts(edit rng) } else { random_inventory(edit rng) }
  var hosts = drawn.hosts.map((id, host) => (id, host))
  off = Host {
    name: "off",
    memory: 9900,
    processors: 9900,
    wish: Wish.all[rng.below(3)],
    is_off: true,
  }

  hosts.insert(rng.below(5), (HostId(4), off))
  drawn.hosts = Map.of_pairs(hosts)

  var start = Fleet(drawn)
  start.start_move(MachineId(rng.below(6)), HostId(rng.below(4))) catch _ {
    return partway_through(edit rng)
  }

  // A limit that's lowered afterward doesn't stop the move.
  if rng.chance(0.2) { Fleet(Inventory { ..start.inventory, fill_limit: 60 }) } else { start }
}

fn places(fleet: Fleet) -> List<HostId> {
  fleet.inventory.machines.map((_, machine) => machine.host)
}

fn has_newcomer_on_marked_host(start: Fleet, end: Fleet) -> Bool {
  end.inventory.machines.any((id, machine) => {
    was = start.inventory.machines[id]
    machine.host != (was.moving_to else was.host)
      and end.inventory.hosts[machine.host].wish == :retire
  })
}

// How many marked hosts a plan empties, how many hosts in all, and how many moves it takes.
data Ending { marked: Int, emptied: Int, moves: Int }

fn Ending.new(start: Fleet, end: Fleet, moves: Int) -> Ending {
  used = places(end)
  empty = start.inventory.hosts.filter(
    (id, host) => not host.is_off and host.wish != :keep and not used.has(id)
  )
  Ending { marked: empty.count((_, host) => host.wish == :retire), emptied: empty.size, moves }
}

fn Ending.hosts(self) -> (Int, Int) { (@marked, @emptied) }

fn endings(start: Fleet) -> List<Ending> {
  reachable(start).map(((end, moves)) => Ending(start, end, moves))
}

// Each place where a plan's moves could end, and how many they are. The search is breadth first, so
// it gets there in the fewest.
fn reachable(start: Fleet) -> List<(Fleet, Int)> {
  // The start isn't counted as seen, since a machine that's moving may arrive and then go back.
  var seen = Set<List<HostId>>(), waiting = Deque<(Fleet, Int)>(), found = List<(Fleet, Int)>()
  waiting.push_back((start, 0))
  while waiting.pop_front() is some((fleet, moves)) {
    is_moving = fleet.inventory.machines.any((_, machine) => machine.moving_to is not none)
    if not is_moving and not has_newcomer_on_marked_host(start, fleet) {
      found.push((fleet, moves))
    }

    for machine, _ in fleet.inventory.machines {
      for host, _ in fleet.inventory.hosts {
        var next = copy fleet
        next.carry_out(:move(machine, host)) catch _ { continue }
        if seen.add(places(next)) { waiting.push_back((next, moves + 1)) }
      }
    }
  }

  found
}

// Where the planner and the bound fall short of the best. A fleet is known by its hosts' memory.
data Shortfalls {
  missed_hosts: List<List<Int>> = [],
  extra_moves: List<Int> = [],
  // A bound that's too low is safe, but the page can't then say that a plan is the best.
  loose_bounds: Int = 0,
}

fn Shortfalls.add(edit self, start: Fleet) {
  steps = propose(Plan.under_way(start))
  planned = Plan.checked(start, steps) else panic("the steps were refused")
  end = planned.fleet_after(steps.size)
  proposed = Ending(start, end, steps.count(step => step is :move(_, _)))
  expect not has_newcomer_on_marked_host(start, end)
  expect steps.count(step => step is :shut_down(_)) == proposed.emptied

  possible = endings(start)
  most = possible.map(it => it.emptied).max() else panic("a plan can end where it starts")
  expect fewest_hosts(start.inventory) <= 4 - most
  if fewest_hosts(start.inventory) < 4 - most { @loose_bounds += 1 }

  best = possible.max_by(it => (it.hosts(), -it.moves)) else panic("there's an ending")
  if proposed.hosts() != best.hosts() {
    @missed_hosts.push(start.inventory.hosts.map((_, host) => Int(host.memory)))
  } else if proposed.moves != best.moves {
    @extra_moves.push(proposed.moves - best.moves)
  }
}

test "the planner empties as many hosts as can be, and the bound is never too high" {
  set_time_limit(5m)
  var rng = random.new(1), found = Shortfalls {}
  for _ in 0..200 { found.add(Fleet(random_inventory(edit rng))) }
  expect found == Shortfalls { loose_bounds: 20 }
}

test "the planner fills no marked host, and seldom misses a better plan that fills none" {
  set_time_limit(5m)
  var rng = random.new(3), found = Shortfalls {}
  for _ in 0..200 { found.add(Fleet(with_marked_hosts(edit rng))) }

  // In this fleet, room for one temporary stop has to be made by another, which isn't tried.
  expect found == Shortfalls { missed_hosts: [[1600, 1600, 800, 800]], loose_bounds: 51 }
}

test "the planner and the bound do as well with a host off and a move under way" {
  set_time_limit(5m)
  var rng = random.new(5), found = Shortfalls {}
  for _ in 0..200 { found.add(partway_through(edit rng)) }
  expect found == Shortfalls { loose_bounds: 31 }
}

// A roomier fleet with the box ticked, which may have marked hosts, an empty one or a move under
// way.
fn asking_for_cover(edit rng: Rng) -> Fleet {
  count = 4 + rng.below(2)
  machines = List.filled_by(5, _ => (rng.below(count), 2 + rng.below(9)))
  var drawn = sample(
    List.filled_by(count, _ => 10 + rng.below(9)),
    machines,
    List.filled_by(rng.below(3), _ => (rng.below(5), rng.below(5))),
  )
  drawn.needs_cover = true
  for at in 0..5 {
    edit machine = drawn.machines[MachineId(at)]
    machine.is_pinned = rng.chance(0.15)
    machine.processors[rng.below(2) * 23] = 100 + rng.below(400)
  }

  for at in 0..count {
    drawn.hosts[HostId(at)].wish = [Wish.keep, :retire].get(rng.below(6)) else :either
  }

  if rng.chance(0.3) { drawn.fill_limit = 85 }
  var start = Fleet(drawn) catch _ { return asking_for_cover(edit rng) }
  if rng.chance(0.3) {
    start.start_move(MachineId(rng.below(5)), HostId(rng.below(count))) catch _ {}
  }

  start
}

fn survives(inventory: Inventory) -> Bool {
  inventory.hosts.all((id, host) => host.is_off or can_fail(inventory, id))
}

// The best that any plan with cover can do, and the most hosts that any can switch off.
fn best_with_cover(start: Fleet) -> (Ending, Int) {
  var best: Ending? = none, most = 0
  for (end, moves) in reachable(start) {
    var choices: List<(Fleet, Ending)> = [(end, Ending { marked: 0, emptied: 0, moves })]
    for id, host in end.inventory.hosts {
      for (fleet, so_far) in copy choices {
        next = replay(fleet, [:shut_down(id)]) else continue
        marked = so_far.marked + Int(host.wish == :retire)
        choices.push((next, Ending { marked, emptied: so_far.emptied + 1, moves }))
      }
    }

    for (fleet, ending) in choices {
      is_best = best is none or (best is some(it) and ending.hosts() > it.hosts())
      if not is_best and ending.emptied <= most { continue }
      if ending.emptied > 0 and not survives(fleet.inventory) { continue }
      most = max(most, ending.emptied)
      if is_best { best = ending }
    }
  }

  (best else panic("a plan can end where it starts"), most)
}

fn Shortfalls.add_with_cover(edit self, start: Fleet) {
  steps = propose(Plan.under_way(start))
  planned = Plan.checked(start, steps) else panic("the steps were refused")
  var marked = 0, emptied = 0
  for at, step in steps {
    :shut_down(id) = step else continue
    expect survives(planned.fleet_after(at + 1).inventory) and survives(planned.final_inventory())
    marked += Int(start.inventory.hosts[id].wish == :retire)
    emptied += 1
  }

  (best, most) = best_with_cover(start)
  fewest = start.inventory.running_count() - most
  expect not is_unbeatable(start, fewest + 1)
  if not is_unbeatable(start, fewest) { @loose_bounds += 1 }
  if (marked, emptied) != best.hosts() {
    @missed_hosts.push(start.inventory.hosts.map((_, host) => Int(host.memory)))
  } else if steps.size - emptied != best.moves {
    @extra_moves.push(steps.size - emptied - best.moves)
  }
}

test "with the box ticked, the planner keeps cover, and seldom misses a better plan that does" {
  set_time_limit(5m)
  var rng = random.new(9), found = Shortfalls {}
  for _ in 0..200 { found.add_with_cover(asking_for_cover(edit rng)) }
  expect found == Shortfalls { loose_bounds: 70 }
}

test "with the box ticked, each shutdown leaves cover, whatever was replanned or reloaded before it" {
  set_time_limit(5m)
  var rng = random.new(10), shutdowns = 0
  for _ in 0..100 {
    var job = Job(asking_for_cover(edit rng))
    loop {
      if rng.chance(0.2) {
        edits = edits_of(job.plan.fleet.inventory)
        job.revise(edits[rng.below(edits.size)])
      }

      if job.needs_planning or rng.chance(0.3) { plan_again(edit job) }
      expect read_saved(json.encode(Saved(job)))?.restore() == job
      step = copy (job.plan.steps.first() else break)
      if step is :shut_down(_) {
        job.tick_off()
        shutdowns += 1
        expect survives(job.plan.fleet.inventory) and Cover(job.plan.fleet).gaps() == []
      } else if not job.is_moving() {
        job.start_move()
      } else if rng.chance(0.2) {
        job.cancel_move()
      } else {
        job.tick_off()
      }
    }
  }

  expect shutdowns >= 50
}

test "a job that's planned again at every moment leaves no newcomer on a marked host" {
  set_time_limit(5m)
  var rng = random.new(4), stops = 0
  for _ in 0..1000 {
    start = Fleet(with_marked_hosts(edit rng))
    var job = Job(start)
    loop {
      plan_again(edit job)
      step = copy (job.plan.steps.first() else break)
      if step is :move(_, _) and not job.is_moving() { job.start_move() } else { job.tick_off() }
    }

    expect not has_newcomer_on_marked_host(start, job.plan.fleet)
    stops += job.done.count(it => it is :move(trip) and trip.is_temporary)
  }

  expect stops >= 20
}

// The machines that end on a marked host which they weren't on at the start, though an unmarked one
// could take them if it were left running.
fn stranded(start: Fleet, planned: Plan) -> List<MachineId> {
  end = replay(planned.fleet, planned.steps.filter(step => step is :move(_, _)))
    else panic("no move depends on a shutdown")
  hosts = end.inventory.hosts
  end.inventory.machines.keys().filter(id => {
    place = end.inventory.machines[id].host
    hosts[place].wish == :retire
      and place != start.inventory.machines[id].host
      and hosts.any((to, host) => host.wish != :retire and replay(end, [:move(id, to)]) is not none)
  })
}

// Each pin, removal, mark and fill limit that could spoil a plan. Every machine is renamed too.
fn edits_of(take inventory: Inventory) -> List<Inventory> {
  for id in inventory.machines.keys() { inventory.machines[id].name += " renamed" }
  var edits: List<Inventory> = [Inventory { ..inventory, fill_limit: 70 }]
  for id, _ in inventory.machines {
    var pinned = copy inventory, without = copy inventory
    set_pinned(edit pinned, id, true)
    remove_machine(edit without, id)
    edits.extend([pinned, without])
  }

  for id, _ in inventory.hosts {
    var kept = copy inventory
    kept.hosts[id].wish = :keep
    edits.push(kept)
  }

  edits
}

test "no edit, at any moment of a job, strands a machine on a marked host" {
  set_time_limit(5m)
  var rng = random.new(6), tried = 0
  while tried < 15 {
    start = Fleet(with_marked_hosts(edit rng))
    var job = Job(start)
    plan_again(edit job)
    if not job.plan.steps.any(
      step => step is :move(_, to) and start.inventory.hosts[to].wish == :retire
    ) {
      continue
    }

    tried += 1
    while copy job.plan.steps.first() is some(step) {
      if step is :move(_, _) and not job.is_moving() { job.start_move() } else { job.tick_off() }
      for inventory in edits_of(job.plan.fleet.inventory) {
        var edited = copy job
        edited.revise(inventory)
        plan_again(edit edited)
        expect stranded(start, edited.plan) == []
      }
    }
  }
}

// Any steps that the rules allow, which go back and forth far more often than the planner's.
fn wander(start: Fleet, edit rng: Rng) -> Job {
  var job = Job(start)
  for _ in 0..30 {
    host = HostId(rng.below(4))
    step: Step = if rng.chance(0.2) {
      :shut_down(host)
    } else {
      :move(MachineId(rng.below(6)), host)
    }

    _ = job.adopt(job.plan.steps + [step])
  }

  job
}

test "canceling as advised gets to the same end in two moves fewer, and planning does no worse" {
  set_time_limit(5m)
  var rng = random.new(8), advised = 0
  for _ in 0..200 {
    var job = wander(partway_through(edit rng), edit rng)
    if job.advice_to_cancel() is none { continue }

    advised += 1
    long = copy job.plan
    job.cancel_move()
    short = copy job.plan
    expect short.final_inventory() == long.final_inventory()
    expect short.steps.size == long.steps.size - 2
    plan_again(edit job)
    expect job.plan == short or merit(job.plan) > merit(short)
  }

  expect advised >= 20
}

// The slow model of "Do this next", which takes the steps one by one in their new order.
fn could_go_first(planned: Plan, chosen: Size) -> Bool {
  start = planned.fleet.inventory
  if start.machines.any((_, machine) => machine.moving_to is not none) { return false }
  var others = copy planned.steps, now = copy planned.fleet
  first = others.remove(chosen)
  if first is :move(id, _) and others[..chosen].any(step => step.moves(id)) { return false }
  for step in [first] + others {
    now = replay(now, [step]) else return false
    if start.needs_cover and step is :shut_down(_) and not survives(now.inventory) { return false }
  }

  expect now.inventory == planned.final_inventory()
  true
}

test "a step goes first just when it safely can, and every step then reads as it did" {
  set_time_limit(5m)
  var rng = random.new(11), taken = 0, refused = 0
  for round in 0..300 {
    start = if round % 2 == 0 {
      asking_for_cover(edit rng)
    } else {
      Fleet(with_marked_hosts(edit rng))
    }

    var job = if round % 3 == 0 { wander(start, edit rng) } else { Job(start) }
    if job.needs_planning { plan_again(edit job) }
    for at in 1..job.plan.steps.size {
      before = copy job
      is_chosen = job.do_next(Size(at))
      expect is_chosen == could_go_first(before.plan, Size(at))
      if not is_chosen {
        refused += 1
        expect job == before
        expect not objection_to(job, Size(at)).contains("cover") or start.inventory.needs_cover
        continue
      }

      taken += 1
      var worded = before.remaining()
      chosen = worded.remove(at)
      expect job.remaining() == [chosen] + worded
      expect read_saved(json.encode(Saved(job)))?.restore() == job
      var replanned = copy job
      plan_again(edit replanned)
      expect replanned.plan == job.plan or merit(replanned.plan) > merit(job.plan)
    }
  }

  expect taken >= 100 and refused >= 100
}

test "a fleet of 40 hosts and 400 machines is packed as tightly as it can be" {
  set_time_limit(2m)
  var rng = random.new(2)
  machines = List.filled_by(400, at => (at % 40, 2 + rng.below(20)))
  var large = sample(List.filled(40, 256), machines, List.filled_by(50, at => (2 * at, 2 * at + 1)))
  for at in 0..400 {
    large.machines[MachineId(at)].processors = List.filled_by(24, _ => rng.below(60))
  }

  start = Fleet(large)
  steps = propose(Plan.under_way(start))
  expect Plan.checked(start, steps) is not none
  expect 40 - steps.count(step => step is :shut_down(_)) == fewest_hosts(large)
}

// Half of each host is free, so a machine seldom has to push another out.
fn roomy(hosts: Int, guests: Int = 10) -> Fleet {
  var rng = random.new(7)
  machines = List.filled_by(guests * hosts, at => (at % hosts, 2 + rng.below(20)))
  var drawn = sample(List.filled(hosts, 256 * guests / 10), machines)
  for at in 0..hosts { drawn.hosts[HostId(at)].processors = 640 * guests }
  Fleet(drawn)
}

test "a roomy fleet of 100 hosts and 1,000 machines is planned in good time" {
  set_time_limit(1m)
  start = roomy(100)
  steps = propose(Plan.under_way(start))
  expect 100 - steps.count(step => step is :shut_down(_)) == fewest_hosts(start.inventory)
}

test "1,000 machines are planned in good time, whether on few hosts or many" {
  set_time_limit(2m)
  for hosts in [4, 20, 200] {
    start = roomy(hosts, guests: 1000 / hosts)
    steps = propose(Plan.under_way(start))
    expect hosts - steps.count(step => step is :shut_down(_)) == fewest_hosts(start.inventory)
  }
}

test "with the box ticked, 100 hosts and 1,000 machines need just one more host" {
  set_time_limit(3m)
  plain = roomy(100).inventory
  start = Fleet(Inventory { ..plain, needs_cover: true })
  steps = propose(Plan.under_way(start))
  expect Plan.checked(start, steps) is not none
  expect 100 - steps.count(step => step is :shut_down(_)) == fewest_hosts(plain) + 1
}
