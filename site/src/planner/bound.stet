// The search can miss a better plan. This tells the page when it can't have.
import ../rules/inventory { Inventory }
import ./board { Board, Puzzle, slot_count }

// No plan can leave fewer hosts running than this, though there may be none that leaves so few.
pub fn fewest_hosts(inventory: Inventory) -> Int {
  puzzle = Puzzle(inventory)
  start = Board(puzzle)
  var fewest = 0
  for slot in 0..slot_count { fewest = max(fewest, hosts_for_slot(puzzle, start, slot)) }
  for machine in 0..puzzle.machines.size {
    fewest = max(fewest, backup_group_size(puzzle, machine))
  }

  fewest
}

// Counts the hosts that have to stay, and then the largest of the rest until all the demand fits.
fn hosts_for_slot(puzzle: Puzzle, start: Board, slot: Size) -> Int {
  var unmet = puzzle.machines.sum(piece => piece.need[slot]), count = 0, optional = List<Int>()
  for host, bin in puzzle.hosts {
    // A host that's above the fill limit already may stay that full.
    room = bin.room[slot] - min(start.free[host][slot], 0)
    if start.must_run(puzzle, host) {
      unmet -= room
      count += 1
    } else {
      optional.push(room)
    }
  }

  optional.sort()
  while unmet > 0 and optional.pop() is some(room) {
    unmet -= room
    count += 1
  }

  count
}

// Machines that all back each other up need a host each.
fn backup_group_size(puzzle: Puzzle, machine: Size) -> Int {
  var group: List<Size> = [machine]
  for backup in puzzle.machines[machine].backups {
    if group.all(member => puzzle.machines[member].backups.has(backup)) { group.push(backup) }
  }

  group.size
}
