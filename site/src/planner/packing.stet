// Finds places for a host's machines on the other hosts. A machine that fits nowhere pushes others
// out, and they look for places in turn. Each time that one fits nowhere it gets dearer to push
// out, so the awkward machines settle first and the search doesn't go round in circles.
import random { Rng }
import ./board { Board, Puzzle, slot_count }

// How many machines may push others out, before the search gives up on emptying one host.
const pushes_per_host = 120

// The fuel limits a whole search's pushes by count and not by the clock, so a plan can be repeated.
pub data Search { rng: Rng, fuel: Int }

// Returns `goal` with every machine on a host that's open, or none if it finds no way. A retiring
// host that's open keeps its own machines, but takes no others.
pub fn repack(puzzle: Puzzle, take goal: Board, is_open: [Bool], edit search: Search) -> Board? {
  var open = List
    .filled_by(is_open.size, host => Size(host))
    .filter(host => is_open[host] and puzzle.hosts[host].wish != :retire)
  var homeless = List<Size>()
  for machine, piece in puzzle.machines {
    if not piece.may_end_on(goal.host_of(machine), is_open) { homeless.push(machine) }
  }

  if not has_room_in_total(puzzle, goal, open, homeless) { return none }
  homeless.sort_by(machine => puzzle.machines[machine].bulk)

  var prices = List.filled(puzzle.machines.size, 1.0), pushes = 0
  while homeless.pop() is some(machine) {
    if free_place(puzzle, goal, open, machine) is some(host) {
      goal.place(puzzle, machine, host)
      continue
    }

    if pushes == pushes_per_host or search.fuel <= 0 { return none }
    pushes += 1
    search.fuel -= puzzle.machines.size
    prices[machine] += 1.0

    // Shuffling breaks ties differently each time.
    search.rng.shuffle(edit open)
    (host, pushed) = try cheapest_push(puzzle, goal, open, machine, prices)
    for other in pushed { goal.lift(puzzle, other) }
    goal.place(puzzle, machine, host)
    homeless.extend(pushed)
  }

  send_home(puzzle, edit goal, is_open)
  goal
}

fn has_room_in_total(puzzle: Puzzle, goal: Board, open: [Size], homeless: [Size]) -> Bool {
  for slot in 0..slot_count {
    needed = homeless.sum(machine => puzzle.machines[machine].need[slot])
    if needed > open.sum(host => max(goal.free[host][slot], 0)) { return false }
  }

  true
}

// A machine's home is best, since that takes no move. Otherwise the tightest fit is, since it saves
// the large gaps for large machines.
fn free_place(puzzle: Puzzle, goal: Board, open: [Size], machine: Size) -> Size? {
  fitting = open.filter(host => goal.fits(puzzle, machine, host))
  fitting.min_by(host => (host != puzzle.machines[machine].home, slack(puzzle, goal, host)))
}

fn slack(puzzle: Puzzle, goal: Board, host: Size) -> F64 {
  bin = puzzle.hosts[host]
  var total = 0.0
  for slot, free in goal.free[host] { total += F64(free) / F64(bin.room[slot] + 1) }
  total * bin.bulk
}

fn cheapest_push(
  puzzle: Puzzle,
  goal: Board,
  open: [Size],
  machine: Size,
  prices: [F64],
) -> (Size, List<Size>)? {
  choices = open.filter_map(host => {
    pushed = try goal.in_the_way(puzzle, machine, host, guest => {
      if puzzle.machines[guest].is_pinned { none } else { price(puzzle, prices, guest, host) }
    })

    some((host, pushed))
  })

  choices.min_by(((host, pushed)) => pushed.sum(guest => price(puzzle, prices, guest, host)))
}

// Pushing a machine out of its home costs more, since it adds a move to the plan.
fn price(puzzle: Puzzle, prices: [F64], machine: Size, host: Size) -> F64 {
  prices[machine] + (if puzzle.machines[machine].home == host { 1.0 } else { 0.0 })
}

// Takes back the moves that turned out not to be needed.
fn send_home(puzzle: Puzzle, edit goal: Board, is_open: [Bool]) {
  var has_changed = true
  while has_changed {
    has_changed = false
    for machine, piece in puzzle.machines {
      if goal.host_of(machine) == piece.home or not piece.may_end_on(piece.home, is_open) {
        continue
      }

      if goal.fits(puzzle, machine, piece.home) {
        goal.place(puzzle, machine, piece.home)
        has_changed = true
      }
    }
  }
}
