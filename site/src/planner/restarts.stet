// Looks for places to restart a failed host's machines. It uses no chance and no clock, so a fleet
// gets the same answer after a reload.
import ../rules/inventory { HostId, Inventory, MachineId }
import ./board { Board, Piece, Puzzle, Slots, slot_count }

// In a fleet of up to this size, every way is tried.
const most_hosts_for_certain = 5
const most_machines_for_certain = 10

// In a larger one, the search gives up once it has taken back this many choices.
const most_retreats = 200
const quick_rounds = 8

// Each machine with the host to restart it on, or else a machine for which there was no room.
pub type Places = found(List<(Size, Size)>) | stuck(Size)

// A fleet, and the room that it has to spare.
pub type Reserves { puzzle: Puzzle, spare: Board }

pub fn Reserves.new(inventory: Inventory) -> Reserves {
  var puzzle = Puzzle(inventory)

  // A moving machine has its room on both hosts already, so it counts as a pinned one on each.
  for at, id in inventory.machines.keys() {
    machine = inventory.machines[id]
    if machine.moving_to is none { continue }
    puzzle.machines[at].is_pinned = true
    twin = Piece { ..puzzle.machines[at], home: position_of(puzzle, machine.host) }
    for backup in twin.backups { puzzle.machines[backup].backups.push(puzzle.machines.size) }
    puzzle.machines.push(twin)
  }

  spare = Board(puzzle).without_fill_limit(puzzle)
  Reserves { puzzle, spare }
}

// Where to restart the machines of a running host, apart from one that's moving.
pub fn Reserves.propose(self, failed: HostId) -> Map<MachineId, HostId>? {
  var effort = 0
  is_open = List.filled(@puzzle.hosts.size, true)
  :found(places) = find_places(@puzzle, @spare, is_open, position_of(@puzzle, failed), edit effort)
    else return none
  Map.of(places, ((machine, host)) => (@puzzle.machines[machine].id, @puzzle.hosts[host].id))
}

fn position_of(puzzle: Puzzle, host: HostId) -> Size {
  puzzle.hosts.find_where(bin => bin.id == host) else panic("the host is running")
}

// Places the largest machines first. If one is left with no room, it goes first in the next round,
// and only the last round takes choices back. Each machine that's tried adds one to `effort`.
pub fn find_places(
  puzzle: Puzzle,
  spare: Board,
  is_open: [Bool],
  failed: Size,
  edit effort: Int,
) -> Places {
  hosts = List
    .filled_by(is_open.size, host => Size(host))
    .filter(host => is_open[host] and host != failed)
  var order = spare.guests[failed]
    .filter(guest => not puzzle.machines[guest].is_pinned)
    .map(guest => (-largest_share(puzzle, guest, failed), guest))
    .sorted()
    .map(entry => entry.1)

  for _ in 0..quick_rounds {
    places = first_fit(puzzle, spare, order, hosts, 0, edit effort)
    :stuck(machine) = places else return places
    if machine == order[0] or not has_room_in_total(puzzle, spare, order, hosts) { return places }
    order = [machine] + order.filter(other => other != machine)
  }

  is_small = hosts.size < most_hosts_for_certain
    and puzzle.machines.count(piece => not piece.is_pinned) <= most_machines_for_certain
  first_fit(puzzle, spare, order, hosts, if is_small { none } else { most_retreats }, edit effort)
}

fn largest_share(puzzle: Puzzle, machine: Size, host: Size) -> F64 {
  var largest = 0.0
  for slot, need in puzzle.machines[machine].need {
    largest = max(largest, F64(need) / F64(puzzle.hosts[host].capacity[slot]))
  }

  largest
}

fn has_room_in_total(puzzle: Puzzle, spare: Board, machines: [Size], hosts: [Size]) -> Bool {
  for slot in 0..slot_count {
    needed = machines.sum(machine => puzzle.machines[machine].need[slot])
    if needed > hosts.sum(host => spare.free[host][slot]) { return false }
  }

  true
}

// Gives each machine in turn the first host that has room. Where none has, the machine before it
// tries its next host. The machines have shared a host, so none of them backs up another.
fn first_fit(
  puzzle: Puzzle,
  spare: Board,
  order: [Size],
  hosts: [Size],
  retreat_limit: Int?,
  edit effort: Int,
) -> Places {
  var picks = List<Size>(), left = Map<Size, Slots>(), from: Size = 0, furthest = 0, retreats = 0
  while picks.size < order.size {
    effort += 1
    furthest = max(furthest, picks.size)
    machine = order[picks.size]
    need = puzzle.machines[machine].need
    found = hosts[from..].find_where(host => {
      spare.fits(puzzle, machine, host) and (not left.has(host) or holds(left[host], need))
    })

    if found is some(offset) {
      picks.push(from + offset)
      host = hosts[from + offset]
      if not left.has(host) { left[host] = spare.free[host] }
      edit room = left[host]
      for slot in 0..slot_count { room[slot] -= need[slot] }
      from = 0
    } else {
      if retreats == retreat_limit { return :stuck(order[furthest]) }
      retreats += 1
      last = picks.pop() else return :stuck(order[furthest])
      edit room = left[hosts[last]]
      for slot, amount in puzzle.machines[order[picks.size]].need { room[slot] += amount }
      from = last + 1
    }
  }

  :found(List.filled_by(order.size, at => (order[at], hosts[picks[at]])))
}

fn holds(room: Slots, need: Slots) -> Bool {
  for slot in 0..slot_count {
    if need[slot] > room[slot] { return false }
  }

  true
}
