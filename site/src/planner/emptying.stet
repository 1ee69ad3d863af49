// The search for a plan. It tries the hosts in many orders, empties as many as it can each time,
// and keeps the best result.
import random
import ../rules/demand { peak }
import ../rules/fleet { Step }
import ../rules/inventory { Inventory, MachineId }
import ../rules/plan { Plan }
import ./board { Board, Puzzle }
import ./covering { secure, time_shutdowns }
import ./ordering { Hop, order_moves }
import ./packing { Search, repack }
import ./score { Score }

const max_attempts = 40
const fresh_starts = 6
const fuel = 2_000_000

data Candidate { steps: List<Step>, score: Score, memory_to_copy: Int }

fn Candidate.new(start: Inventory, must_leave: [MachineId], take steps: List<Step>) -> Candidate {
  score = Score(start, must_leave, steps)
  memory_to_copy =
    steps.sum(step => if step is :move(id, _) { Int(peak(start.machines[id].memory)) } else { 0 })
  Candidate { steps, score, memory_to_copy }
}

// The memory that has to be copied breaks the search's ties. It's no part of the score, since it
// isn't worth changing a plan that she has already been given.
fn Candidate.is_preferred_to(self, other: Candidate) -> Bool {
  if @score == other.score {
    @memory_to_copy < other.memory_to_copy
  } else {
    @score.beats(other.score)
  }
}

// Returns the plan's own steps if no attempt is preferred to them.
pub fn search_from(current: Plan, seed: Int, must_leave: [MachineId]) -> List<Step> {
  start = current.fleet.inventory
  puzzle = Puzzle(start)
  under_way = Plan.under_way(current.fleet).steps

  var best = Candidate(start, must_leave, current.steps)
  var search = Search { rng: random.new(seed), fuel }
  for attempt in 0..max_attempts {
    if search.fuel <= 0 { break }
    order = hosts_to_try(puzzle, attempt, edit search)
    steps = under_way + empty_hosts(puzzle, must_leave, order, edit search)
    var found = Candidate(start, must_leave, steps)

    // Checking cover is slow, so only steps that look better have their shutdowns timed.
    if start.needs_cover and found.is_preferred_to(best) {
      timed = time_shutdowns(copy current.fleet, found.steps) else continue
      found = Candidate(start, must_leave, timed)
    }

    if found.is_preferred_to(best) { best = found }
  }

  best.steps
}

// The first attempt starts with the smallest hosts, which tends to empty the most, and the second
// with those that have the fewest machines, which tends to take the fewest moves.
fn hosts_to_try(puzzle: Puzzle, attempt: Int, edit search: Search) -> List<Size> {
  start = Board(puzzle)
  var ranked = List<(Bool, F64, Size)>()
  for host, bin in puzzle.hosts {
    if start.must_run(puzzle, host) { continue }
    rank = if attempt % 2 == 0 { bin.bulk } else { F64(start.guests[host].size) }
    luck = if attempt < 2 { 1.0 } else { 0.25 + search.rng.float() }
    ranked.push((bin.wish != :retire, rank * luck, host))
  }

  ranked.sorted().map(entry => entry.2)
}

// Sends on each machine that must leave, and then empties each host in turn. It passes over any
// whose machines can't be placed or can't get there.
fn empty_hosts(
  take puzzle: Puzzle,
  must_leave: [MachineId],
  order: [Size],
  edit search: Search,
) -> List<Step> {
  var goal = Board(puzzle), hops = List<Hop>(), is_open = List.filled(puzzle.hosts.size, true)
  for machine in 0..puzzle.machines.size {
    if not must_leave.has(puzzle.machines[machine].id) { continue }
    puzzle.set_must_leave(machine, true)
    match rearrange(puzzle, goal, is_open, edit search) {
      some(found) => (goal, hops) = found
      none => puzzle.set_must_leave(machine, false)
    }
  }

  for host in order {
    is_open[host] = false
    match rearrange(puzzle, goal, is_open, edit search) {
      some(found) => (goal, hops) = found
      none => is_open[host] = true
    }
  }

  as_steps(puzzle, shorten(puzzle, hops, is_open, edit search), is_open)
}

// A new goal that has every machine where it may end, and the moves that lead there.
fn rearrange(
  puzzle: Puzzle,
  take goal: Board,
  is_open: [Bool],
  edit search: Search,
) -> (Board, List<Hop>)? {
  var tighter = try repack(puzzle, goal, is_open, edit search)

  // Only a plan that switches something off has to end with cover.
  if puzzle.needs_cover and is_open.has(false) {
    tighter = try secure(puzzle, tighter, is_open, edit search)
  }

  way = try order_moves(puzzle, tighter)
  (tighter, way)
}

// Emptying hosts one by one stirs up more machines than it has to. Now that the hosts are chosen,
// this starts again and empties them all at once.
fn shorten(
  puzzle: Puzzle,
  take hops: List<Hop>,
  is_open: [Bool],
  edit search: Search,
) -> List<Hop> {
  must_move = puzzle.machines.count(piece => not piece.may_end_on(piece.home, is_open))
  for _ in 0..fresh_starts {
    if hops.size == must_move { break }
    (_, way) = rearrange(puzzle, Board(puzzle), is_open, edit search) else continue
    if way.size < hops.size { hops = way }
  }

  hops
}

// Each host is shut down as soon as the last machine to use it has left.
fn as_steps(puzzle: Puzzle, hops: [Hop], is_open: [Bool]) -> List<Step> {
  var steps = List<Step>()
  for host, bin in puzzle.hosts {
    if not is_open[host] and not hops.any(hop => hop.from == host) {
      steps.push(:shut_down(bin.id))
    }
  }

  for at, hop in hops {
    steps.push(:move(puzzle.machines[hop.machine].id, puzzle.hosts[hop.to].id))
    if not is_open[hop.from] and not hops[at + 1..].any(later => later.from == hop.from) {
      steps.push(:shut_down(puzzle.hosts[hop.from].id))
    }
  }

  steps
}
