// Compares the planner with a search that tries every series of moves, on small and crowded fleets.
import random
import ../rules/fleet { Fleet }
import ../rules/inventory { HostId }
import ../rules/plan { Plan, replay }
import ./bound { fewest_hosts, is_unbeatable }
import ./judging { has_newcomer_on_marked_host, survives }
import ./planner { propose }
import ./random_fleets { asking_for_cover, partway_through, random_inventory, with_marked_hosts }

fn places(fleet: Fleet) -> List<HostId> {
  fleet.inventory.machines.map((_, machine) => machine.host)
}

// How many marked hosts a plan empties, how many hosts in all, and how many moves it takes.
data Ending { marked: Int, emptied: Int, moves: Int }

fn Ending.new(start: Fleet, end: Fleet, moves: Int) -> Ending {
  used = places(end)
  empty = start.inventory.hosts.filter(
    (id, host) => not host.is_off and host.wish != :keep and not used.has(id)
  )
  Ending { marked: empty.count((_, host) => host.wish == :retire), emptied: empty.size, moves }
}

fn Ending.hosts(self) -> (Int, Int) { (@marked, @emptied) }

fn endings(start: Fleet) -> List<Ending> {
  reachable(start).map(((end, moves)) => Ending(start, end, moves))
}

// Each place where a plan's moves could end, and how many they are. The search is breadth first, so
// it gets there in the fewest.
fn reachable(start: Fleet) -> List<(Fleet, Int)> {
  // The start isn't counted as seen, since a machine that's moving may arrive and then go back.
  var seen = Set<List<HostId>>(), waiting = Deque<(Fleet, Int)>(), found = List<(Fleet, Int)>()
  waiting.push_back((start, 0))
  while waiting.pop_front() is some((fleet, moves)) {
    is_moving = fleet.inventory.machines.any((_, machine) => machine.moving_to is not none)
    if not is_moving and not has_newcomer_on_marked_host(start, fleet) {
      found.push((fleet, moves))
    }

    for machine, _ in fleet.inventory.machines {
      for host, _ in fleet.inventory.hosts {
        var next = copy fleet
        next.carry_out(:move(machine, host)) catch _ { continue }
        if seen.add(places(next)) { waiting.push_back((next, moves + 1)) }
      }
    }
  }

  found
}

// Where the planner and the bound fall short of the best. A fleet is known by its hosts' memory.
data Shortfalls {
  missed_hosts: List<List<Int>> = [],
  extra_moves: List<Int> = [],
  // A bound that's too low is safe, but the page can't then say that a plan is the best.
  loose_bounds: Int = 0,
}

fn Shortfalls.add(edit self, start: Fleet) {
  steps = propose(Plan.under_way(start))
  planned = Plan.checked(start, steps) else panic("the steps were refused")
  end = planned.fleet_after(steps.size)
  proposed = Ending(start, end, steps.count(step => step is :move(_, _)))
  expect not has_newcomer_on_marked_host(start, end)
  expect steps.count(step => step is :shut_down(_)) == proposed.emptied

  possible = endings(start)
  most = possible.map(it => it.emptied).max() else panic("a plan can end where it starts")
  expect fewest_hosts(start.inventory) <= 4 - most
  if fewest_hosts(start.inventory) < 4 - most { @loose_bounds += 1 }

  best = possible.max_by(it => (it.hosts(), -it.moves)) else panic("there's an ending")
  if proposed.hosts() != best.hosts() {
    @missed_hosts.push(start.inventory.hosts.map((_, host) => Int(host.memory)))
  } else if proposed.moves != best.moves {
    @extra_moves.push(proposed.moves - best.moves)
  }
}

test "the planner empties as many hosts as can be, and the bound is never too high" {
  set_time_limit(5m)
  var rng = random.new(1), found = Shortfalls {}
  for _ in 0..200 { found.add(Fleet(random_inventory(edit rng))) }
  expect found == Shortfalls { loose_bounds: 20 }
}

test "the planner fills no marked host, and seldom misses a better plan that fills none" {
  set_time_limit(5m)
  var rng = random.new(3), found = Shortfalls {}
  for _ in 0..200 { found.add(Fleet(with_marked_hosts(edit rng))) }

  // In this fleet, room for one temporary stop has to be made by another, which isn't tried.
  expect found == Shortfalls { missed_hosts: [[1600, 1600, 800, 800]], loose_bounds: 51 }
}

test "the planner and the bound do as well with a host off and a move under way" {
  set_time_limit(5m)
  var rng = random.new(5), found = Shortfalls {}
  for _ in 0..200 { found.add(partway_through(edit rng)) }
  expect found == Shortfalls { loose_bounds: 31 }
}

// The best that any plan with cover can do, and the most hosts that any can switch off.
fn best_with_cover(start: Fleet) -> (Ending, Int) {
  var best: Ending? = none, most = 0
  for (end, moves) in reachable(start) {
    var choices: List<(Fleet, Ending)> = [(end, Ending { marked: 0, emptied: 0, moves })]
    for id, host in end.inventory.hosts {
      for (fleet, so_far) in copy choices {
        next = replay(fleet, [:shut_down(id)]) else continue
        marked = so_far.marked + Int(host.wish == :retire)
        choices.push((next, Ending { marked, emptied: so_far.emptied + 1, moves }))
      }
    }

    for (fleet, ending) in choices {
      is_best = best is none or (best is some(it) and ending.hosts() > it.hosts())
      if not is_best and ending.emptied <= most { continue }
      if ending.emptied > 0 and not survives(fleet.inventory) { continue }
      most = max(most, ending.emptied)
      if is_best { best = ending }
    }
  }

  (best else panic("a plan can end where it starts"), most)
}

fn Shortfalls.add_with_cover(edit self, start: Fleet) {
  steps = propose(Plan.under_way(start))
  planned = Plan.checked(start, steps) else panic("the steps were refused")
  var marked = 0, emptied = 0
  for at, step in steps {
    :shut_down(id) = step else continue
    expect survives(planned.fleet_after(at + 1).inventory) and survives(planned.final_inventory())
    marked += Int(start.inventory.hosts[id].wish == :retire)
    emptied += 1
  }

  (best, most) = best_with_cover(start)
  fewest = start.inventory.running_count() - most
  expect not is_unbeatable(start, fewest + 1)
  if not is_unbeatable(start, fewest) { @loose_bounds += 1 }
  if (marked, emptied) != best.hosts() {
    @missed_hosts.push(start.inventory.hosts.map((_, host) => Int(host.memory)))
  } else if steps.size - emptied != best.moves {
    @extra_moves.push(steps.size - emptied - best.moves)
  }
}

test "with the box ticked, the planner keeps cover, and seldom misses a better plan that does" {
  set_time_limit(5m)
  var rng = random.new(9), found = Shortfalls {}
  for _ in 0..200 { found.add_with_cover(asking_for_cover(edit rng)) }
  expect found == Shortfalls { loose_bounds: 70 }
}
