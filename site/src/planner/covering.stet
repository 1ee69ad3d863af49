// Keeps every running host covered, by changing where machines end and when hosts are switched off.
import ../rules/cover { is_covered }
import ../rules/fleet { Fleet, Step }
import ../rules/inventory { HostId }
import ../rules/plan { after_shutdown, switch_off_idle }
import ./board { Board, Puzzle, slot_count }
import ./packing { Search }
import ./restarts { find_places }

// How many changes are tried, before the search gives up on covering one goal.
const nudges_per_goal = 60

// A host with no cover, and a machine of its that has nowhere to restart.
data Gap { host: Size, machine: Size }

// Returns `goal` with every open host covered, or none if it finds no way. It tries small changes
// around one gap at a time, and keeps each that leaves no more gaps than there were.
pub fn secure(puzzle: Puzzle, take goal: Board, is_open: [Bool], edit search: Search) -> Board? {
  if not has_reserve_in_total(puzzle, goal, is_open) { return none }
  var gaps = gaps_in(puzzle, goal, is_open, edit search)
  if gaps.is_empty() { return goal }

  for _ in 0..nudges_per_goal {
    if search.fuel <= 0 { break }
    gap = gaps[search.rng.below(gaps.size)]
    trial = nudge(puzzle, goal, is_open, gap, edit search) else continue
    left = gaps_in(puzzle, trial, is_open, edit search)
    if left.is_empty() { return spare_moves(puzzle, trial, is_open, edit search) }
    if left.size <= gaps.size { (goal, gaps) = (trial, left) }
  }

  none
}

// Wherever the machines are, the open hosts need as much to spare as any one of them could lose.
fn has_reserve_in_total(puzzle: Puzzle, goal: Board, is_open: [Bool]) -> Bool {
  spare = goal.without_fill_limit(puzzle)
  var totals = List.filled(slot_count, 0)
  for host, free in spare.free {
    if not is_open[host] { continue }
    for slot, amount in free { totals[slot] += amount }
  }

  for host, bin in puzzle.hosts {
    if not is_open[host] { continue }
    pinned = goal.guests[host].filter(guest => puzzle.machines[guest].is_pinned)
    for slot, total in totals {
      stays_down = pinned.sum(guest => puzzle.machines[guest].need[slot])
      if bin.capacity[slot] - stays_down > total { return false }
    }
  }

  true
}

fn gaps_in(puzzle: Puzzle, goal: Board, is_open: [Bool], edit search: Search) -> List<Gap> {
  spare = goal.without_fill_limit(puzzle)
  var gaps = List<Gap>(), effort = puzzle.hosts.size
  for host in 0..puzzle.hosts.size {
    if not is_open[host] { continue }
    (places, tries) = find_places(puzzle, spare, is_open, host)
    effort += tries
    if places is :stuck(machine) { gaps.push(Gap { host, machine }) }
  }

  search.fuel -= effort
  gaps
}

// Either clears room on some host for the stuck machine to restart in, or moves one machine off it.
fn nudge(
  puzzle: Puzzle,
  take goal: Board,
  is_open: [Bool],
  gap: Gap,
  edit search: Search,
) -> Board? {
  open = List.filled_by(is_open.size, host => Size(host)).filter(host => is_open[host])
  host = if search.rng.chance(0.25) { gap.host } else { try any_of(open, edit search) }
  var leaving = List<Size>()
  if host != gap.host and search.rng.chance(0.7) {
    leaving = try goal.without_fill_limit(puzzle).in_the_way(puzzle, gap.machine, host, guest => {
      piece = puzzle.machines[guest]
      if piece.is_pinned { none } else if piece.home == host { 2.0 } else { 1.0 }
    })
  }

  if leaving.is_empty() {
    leaving.push(try any_of(movable(puzzle, goal, host), edit search))
  }

  others = open.filter(other => other != host)
  for machine in leaving {
    allowed = others.filter(other => may_take(puzzle, is_open, machine, other))
    if any_of(allowed.filter(other => goal.fits(puzzle, machine, other)), edit search) is some(to) {
      goal.place(puzzle, machine, to)
      continue
    }

    // It fits nowhere as things are, so it pushes another machine out.
    to = try any_of(allowed, edit search)
    pushed = try any_of(movable(puzzle, goal, to), edit search)
    for lifted in [machine, pushed] { goal.lift(puzzle, lifted) }
    if not goal.fits(puzzle, machine, to) { return none }
    goal.place(puzzle, machine, to)
    fitting =
      open.filter(it => may_take(puzzle, is_open, pushed, it) and goal.fits(puzzle, pushed, it))
    goal.place(puzzle, pushed, try any_of(fitting, edit search))
  }

  goal
}

fn movable(puzzle: Puzzle, goal: Board, host: Size) -> List<Size> {
  goal.guests[host].filter(guest => not puzzle.machines[guest].is_pinned)
}

// A retiring host takes back only its own machines.
fn may_take(puzzle: Puzzle, is_open: [Bool], machine: Size, host: Size) -> Bool {
  piece = puzzle.machines[machine]
  piece.may_end_on(host, is_open) and (puzzle.hosts[host].wish != :retire or host == piece.home)
}

fn any_of(choices: [Size], edit search: Search) -> Size? {
  if choices.is_empty() { none } else { choices[search.rng.below(choices.size)] }
}

// Takes back the moves that cover turned out not to need.
fn spare_moves(puzzle: Puzzle, take goal: Board, is_open: [Bool], edit search: Search) -> Board {
  for machine, piece in puzzle.machines {
    if goal.host_of(machine) == piece.home or not piece.may_end_on(piece.home, is_open) { continue }
    if not goal.fits(puzzle, machine, piece.home) { continue }
    var trial = copy goal
    trial.place(puzzle, machine, piece.home)
    if gaps_in(puzzle, trial, is_open, edit search).is_empty() { goal = trial }
  }

  goal
}

// Puts off each shutdown until the page would find cover after it, trying again at each later one
// and at the end. A host that's then empty goes too, unless it's needed as a standby.
pub fn time_shutdowns(take fleet: Fleet, steps: [Step]) -> List<Step>? {
  var timed = List<Step>(), waiting = List<HostId>()
  for step in steps {
    :shut_down(host) = step else {
      fleet.carry_out(step) catch _ { return none }
      timed.push(step)
      continue
    }

    waiting.push(host)
    while waiting.first() is some(first) {
      fleet = after_shutdown(fleet, first) else break
      timed.push(:shut_down(waiting.remove(0)))
    }
  }

  hosts = waiting + fleet.inventory.hosts.keys()
  timed.append(switch_off_idle(edit fleet, hosts))
  if timed.any(step => step is :shut_down(_)) and not is_covered(fleet) { none } else { timed }
}
