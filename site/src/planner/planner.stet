// Proposes which hosts to empty, and the steps that empty them. It tries the hosts in many orders,
// empties as many as it can each time, and keeps the best result.
import random
import ../rules/demand { peak }
import ../rules/fleet { Step }
import ../rules/inventory { Inventory, MachineId }
import ../rules/plan { Plan, is_plan }
import ./board { Board, Puzzle }
import ./covering { secure, time_shutdowns }
import ./ordering { Hop, order_moves }
import ./packing { Search, repack }

const max_attempts = 40
const fresh_starts = 6
const fuel = 2_000_000

// Returns the best steps that it finds from where the plan's fleet is now. Those are the plan's own
// unless others move more of the machines in `must_leave`, or save a host or a move, so that
// someone who's halfway through isn't sent another way for nothing.
pub fn propose(current: Plan, seed: Int = 0, must_leave: [MachineId] = []) -> List<Step> {
  claim result == current.steps
    or is_better(current.fleet.inventory, must_leave, result, current.steps)

  // Nor is it enough to beat them by a host that they leave idle, such as one that was just added.
  claim every id, _ in current.fleet.inventory.hosts {
    longer = current.steps + [Step.shut_down(id)]
    if is_plan(current.fleet, longer) {
      not is_better(current.fleet.inventory, must_leave, longer, result)
    }
  }

  // No host or move is saved by stranding a machine.
  claim if every id in must_leave { is_sent_on(current.fleet.inventory, current.steps, id) } {
    every id in must_leave { is_sent_on(current.fleet.inventory, result, id) }
  }

  start = current.fleet.inventory
  puzzle = Puzzle(start)
  under_way = Plan.under_way(current.fleet).steps

  kept = current.steps
  var best = kept
  var search = Search { rng: random.new(seed), fuel }
  for attempt in 0..max_attempts {
    if search.fuel <= 0 { break }
    order = hosts_to_try(puzzle, attempt, edit search)
    var steps = under_way + empty_hosts(puzzle, must_leave, order, edit search)
    if start.needs_cover and cost(start, must_leave, steps) < cost(start, must_leave, best) {
      steps = time_shutdowns(copy current.fleet, steps) else continue
    }

    if cost(start, must_leave, steps) < cost(start, must_leave, best) { best = steps }
  }

  if cost(start, must_leave, best).0 >= cost(start, must_leave, kept).0 { best = kept }
  extended = kept + current.last_shutdowns()
  prove every id, _ in start.hosts {
    longer = kept + [Step.shut_down(id)]
    if is_plan(current.fleet, longer) { not is_better(start, must_leave, longer, extended) }
  } by {
    adds_shutdowns(start, must_leave, kept, [Step.shut_down(id)])
    adds_shutdowns(start, must_leave, kept, current.last_shutdowns())
  }

  if cost(start, must_leave, extended).0 < cost(start, must_leave, best).0 {
    extended
  } else {
    best
  }
}

// True if the steps take the machine away from where it is, or from where it's moving to.
fn sends_on(inventory: Inventory, steps: [Step], id: MachineId) -> Bool {
  claim result == is_sent_on(inventory, steps, id)

  machine = inventory.machines.get(id) else return false
  steps.any(step => step is :move(moved, to) and moved == id and to != machine.destination())
}

spec fn is_better(
  inventory: Inventory,
  must_leave: [MachineId],
  steps: [Step],
  other: [Step],
) -> Bool {
  more_sent = sent_on(inventory, must_leave, steps) - sent_on(inventory, must_leave, other)
  if more_sent != 0 { return more_sent > 0 }
  more_marked = marked_shutdowns(inventory, steps) - marked_shutdowns(inventory, other)
  if more_marked != 0 { return more_marked > 0 }
  if shutdowns(steps) != shutdowns(other) { return shutdowns(steps) > shutdowns(other) }
  steps.size < other.size
}

proof fn adds_shutdowns(
  inventory: Inventory,
  must_leave: [MachineId],
  steps: [Step],
  last: [Step],
) {
  require every step in last { step is :shut_down(_) }
  claim sent_on(inventory, must_leave, steps + last) == sent_on(inventory, must_leave, steps)
  claim shutdowns(steps + last) == shutdowns(steps) + last.size
  claim marked_shutdowns(inventory, steps + last)
    == marked_shutdowns(inventory, steps) + marked_shutdowns(inventory, last)
}

spec fn sent_on(inventory: Inventory, must_leave: [MachineId], steps: [Step]) -> Int {
  must_leave.count(id => is_sent_on(inventory, steps, id))
}

spec fn is_sent_on(inventory: Inventory, steps: [Step], id: MachineId) -> Bool {
  inventory.machines.get(id) is some(machine) and any step in steps {
    step is :move(moved, to) and moved == id and to != machine.destination()
  }
}

spec fn shutdowns(steps: [Step]) -> Int { steps.count(step => step is :shut_down(_)) }

spec fn marked_shutdowns(inventory: Inventory, steps: [Step]) -> Int {
  steps.count(step => step is :shut_down(host) and inventory.hosts.get(host)?.wish == :retire)
}

// What matters most comes first: the machines that must leave, the hosts that were asked for, the
// number of hosts, and the number of moves. The memory that has to be copied only breaks ties.
fn cost(
  inventory: Inventory,
  must_leave: [MachineId],
  steps: [Step],
) -> ((Int, Int, Int, Int), Int) {
  claim result.0
    == (
      -sent_on(inventory, must_leave, steps),
      -marked_shutdowns(inventory, steps),
      -shutdowns(steps),
      steps.size - shutdowns(steps),
    )

  var retired = 0, emptied = 0, moves = 0, copied = 0
  for step in steps {
    match step {
      :shut_down(host) => {
        emptied += 1
        if inventory.hosts[host].wish == :retire { retired += 1 }
      }
      :move(machine, _) => {
        moves += 1
        copied += peak(inventory.machines[machine].memory)
      }
    }
  }

  sent = must_leave.count(id => sends_on(inventory, steps, id))
  ((-sent, -retired, -emptied, moves), copied)
}

// The first attempt starts with the smallest hosts, which tends to empty the most, and the second
// with those that have the fewest machines, which tends to take the fewest moves.
fn hosts_to_try(puzzle: Puzzle, attempt: Int, edit search: Search) -> List<Size> {
  start = Board(puzzle)
  var ranked = List<(Bool, F64, Size)>()
  for host, bin in puzzle.hosts {
    if start.must_run(puzzle, host) { continue }
    rank = if attempt % 2 == 0 { bin.bulk } else { F64(start.guests[host].size) }
    luck = if attempt < 2 { 1.0 } else { 0.25 + search.rng.float() }
    ranked.push((bin.wish != :retire, rank * luck, host))
  }

  ranked.sorted().map(entry => entry.2)
}

// Sends on each machine that must leave, and then empties each host in turn. It passes over any
// whose machines can't be placed or can't get there.
fn empty_hosts(
  take puzzle: Puzzle,
  must_leave: [MachineId],
  order: [Size],
  edit search: Search,
) -> List<Step> {
  var goal = Board(puzzle), hops = List<Hop>(), is_open = List.filled(puzzle.hosts.size, true)
  for machine in 0..puzzle.machines.size {
    if not must_leave.has(puzzle.machines[machine].id) { continue }
    puzzle.set_must_leave(machine, true)
    match rearrange(puzzle, goal, is_open, edit search) {
      some(found) => (goal, hops) = found
      none => puzzle.set_must_leave(machine, false)
    }
  }

  for host in order {
    is_open[host] = false
    match rearrange(puzzle, goal, is_open, edit search) {
      some(found) => (goal, hops) = found
      none => is_open[host] = true
    }
  }

  as_steps(puzzle, shorten(puzzle, hops, is_open, edit search), is_open)
}

// A new goal that has every machine where it may end, and the moves that lead there.
fn rearrange(
  puzzle: Puzzle,
  take goal: Board,
  is_open: [Bool],
  edit search: Search,
) -> (Board, List<Hop>)? {
  var tighter = try repack(puzzle, goal, is_open, edit search)

  // Only a plan that switches something off has to end with cover.
  if puzzle.needs_cover and is_open.has(false) {
    tighter = try secure(puzzle, tighter, is_open, edit search)
  }

  way = try order_moves(puzzle, tighter)
  (tighter, way)
}

// Emptying hosts one by one stirs up more machines than it has to. Now that the hosts are chosen,
// this starts again and empties them all at once.
fn shorten(
  puzzle: Puzzle,
  take hops: List<Hop>,
  is_open: [Bool],
  edit search: Search,
) -> List<Hop> {
  must_move = puzzle.machines.count(piece => not piece.may_end_on(piece.home, is_open))
  for _ in 0..fresh_starts {
    if hops.size == must_move { break }
    (_, way) = rearrange(puzzle, Board(puzzle), is_open, edit search) else continue
    if way.size < hops.size { hops = way }
  }

  hops
}

// Each host is shut down as soon as the last machine to use it has left.
fn as_steps(puzzle: Puzzle, hops: [Hop], is_open: [Bool]) -> List<Step> {
  var steps = List<Step>()
  for host, bin in puzzle.hosts {
    if not is_open[host] and not hops.any(hop => hop.from == host) {
      steps.push(:shut_down(bin.id))
    }
  }

  for at, hop in hops {
    steps.push(:move(puzzle.machines[hop.machine].id, puzzle.hosts[hop.to].id))
    if not is_open[hop.from] and not hops[at + 1..].any(later => later.from == hop.from) {
      steps.push(:shut_down(puzzle.hosts[hop.from].id))
    }
  }

  steps
}
