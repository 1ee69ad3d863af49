// Finds an order of moves that takes every machine from its home to its place in a goal.
import ./board { Board, Puzzle }

pub data Hop { machine: Size, from: Size, to: Size }

// Returns none if the machines get into a knot that this can't undo.
pub fn order_moves(puzzle: Puzzle, goal: Board) -> List<Hop>? {
  var now = Board(puzzle), hops = List<Hop>()

  // Each round delivers a machine, which then never moves again. That's why the loop ends.
  var is_fixed = puzzle.machines.map(piece => piece.is_pinned)
  var wanted = hops_wanted(puzzle, now, goal)
  while not wanted.is_empty() {
    round: List<Hop> = if direct_hop(puzzle, now, wanted) is some(hop) {
      [hop]
    } else {
      try wanted
        .filter_map(hop => with_stops(puzzle, now, goal, is_fixed, hop))
        .min_by(way => effort(puzzle, goal, way))
    }

    for hop in round { now.place(puzzle, hop.machine, hop.to) }
    is_fixed[round[round.size - 1].machine] = true

    // A direct move leaves the other moves as they were, but a temporary stop doesn't.
    if round.size == 1 {
      wanted.retain(hop => hop.machine != round[0].machine)
    } else {
      wanted = hops_wanted(puzzle, now, goal)
    }

    hops.append(round)
  }

  hops
}

// The moves off each host are kept together, so that a job that stops halfway has emptied some
// hosts.
fn hops_wanted(puzzle: Puzzle, now: Board, goal: Board) -> List<Hop> {
  var wanted = List<Hop>()
  for machine in 0..puzzle.machines.size {
    (from, to) = (now.host_of(machine), goal.host_of(machine))
    if from != to { wanted.push(Hop { machine, from, to }) }
  }

  wanted.sorted_by(hop => hop.from)
}

// A move off a host that others are waiting for goes first. Any other move could take the spare
// room that two machines need to pass each other.
fn direct_hop(puzzle: Puzzle, now: Board, wanted: [Hop]) -> Hop? {
  var is_awaited = List.filled(puzzle.hosts.size, false)
  for hop in wanted { is_awaited[hop.to] = true }

  var fallback: Hop? = none
  for hop in wanted {
    is_urgent = is_awaited[hop.from]
    if (is_urgent or fallback is none) and now.fits(puzzle, hop.machine, hop.to) {
      if is_urgent { return hop }
      fallback = hop
    }
  }

  fallback
}

// The moves that send whatever is in the way of `hop` to temporary stops, and then `hop` itself.
fn with_stops(
  puzzle: Puzzle,
  take now: Board,
  goal: Board,
  is_fixed: [Bool],
  hop: Hop,
) -> List<Hop>? {
  blockers = try now.in_the_way(puzzle, hop.machine, hop.to, guest => {
    if is_fixed[guest] { none } else { F64(extra_moves(goal, guest, hop.to)) }
  })

  var way = List<Hop>()
  for machine in blockers.sorted_by(blocker => -puzzle.machines[blocker].bulk) {
    stop = try stop_for(puzzle, now, goal, machine)
    now.place(puzzle, machine, stop)
    way.push(Hop { machine, from: hop.to, to: stop })
  }

  way + [hop]
}

// A host that will end up empty is the best place to wait, since nothing else needs its room.
fn stop_for(puzzle: Puzzle, now: Board, goal: Board, machine: Size) -> Size? {
  var stop: Size? = none
  for host in 0..puzzle.hosts.size {
    if host == now.host_of(machine) or not now.fits(puzzle, machine, host) { continue }
    if goal.guests[host].is_empty() { return host }
    stop = host
  }

  stop
}

// A stop adds one move for a machine that was leaving anyway, and two for one that has to come
// back.
fn extra_moves(goal: Board, machine: Size, from: Size) -> Int {
  if goal.host_of(machine) == from { 2 } else { 1 }
}

// Fewer added moves are better, and then smaller machines to move twice.
fn effort(puzzle: Puzzle, goal: Board, way: [Hop]) -> (Int, F64) {
  stops = way[..way.size - 1]
  (
    stops.sum(hop => extra_moves(goal, hop.machine, hop.from)),
    stops.sum(hop => puzzle.machines[hop.machine].bulk),
  )
}
