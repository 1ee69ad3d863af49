// Looks for places to restart a failed host's machines. It uses no chance and no clock, so a fleet
// gets the same answer after a reload.
import ../rules/demand { max_amount }
import ../rules/inventory { HostId, Inventory, MachineId }
import ../rules/safety { strands_nothing }
import ./board { Amounts, Board, Puzzle, Slots, slot_count }

// In a fleet of up to this size, every way is tried.
const most_hosts_for_certain = 5
const most_machines_for_certain = 10

// Such a fleet has fewer choices than this to take back, at four other hosts for each machine.
const retreats_for_certain = (most_hosts_for_certain - 1).pow(most_machines_for_certain + 1)

// In a larger one, the search gives up once it has taken back this many choices.
const most_retreats = 200
const quick_rounds = 8

// Each machine with the host to restart it on, or else a machine for which there was no room.
pub type Places = found(List<(Size, Size)>) | stuck(Size)

// A fleet, and the room that it has to spare.
pub type Reserves { puzzle: Puzzle, spare: Board }
  claim @spare.is_for(@puzzle)

pub spec fn Reserves.has_host(self, id: HostId) -> Bool { @puzzle.has_host(id) }

pub fn Reserves.new(inventory: Inventory) -> Reserves {
  proved require strands_nothing(inventory)
  claim never panics
  claim every id, host in inventory.hosts { host.is_off or result.has_host(id) }

  puzzle = Puzzle.for_restarts(inventory)
  spare = Board(puzzle)
  Reserves { puzzle, spare }
}

// Where to restart the machines of a running host, apart from one that's moving.
pub fn Reserves.propose(self, failed: HostId) -> Map<MachineId, HostId>? {
  proved require @has_host(failed)
  claim never panics
  claim terminates

  is_open = List.filled(@puzzle.hosts.size, true)
  (:found(places), _) =
    find_places(@puzzle, @spare, is_open, @puzzle.position_of(failed)) else return none
  prove every pair in places {
    pair.0 < @puzzle.machines.size and pair.1 < @puzzle.hosts.size
  }

  Map.of(places, ((machine, host)) => (@puzzle.machines[machine].id, @puzzle.hosts[host].id))
}

// Places the largest machines first. If one is left with no room, it goes first in the next round,
// and only the last round takes choices back. It also returns how many tries it took.
pub fn find_places(puzzle: Puzzle, spare: Board, is_open: [Bool], failed: Size) -> (Places, Int) {
  require spare.is_for(puzzle) and is_open.size == puzzle.hosts.size and failed < is_open.size
  claim never panics
  claim is_within(puzzle, result.0)

  all_hosts = List.filled_by(is_open.size, host => Size(host))
  prove are_in(puzzle, spare.guests[failed], all_hosts)
  hosts = all_hosts.filter(host => is_open[host] and host != failed)
  displaced = spare.guests[failed].filter(guest => not puzzle.machines[guest].is_pinned)
  prove are_in(puzzle, displaced, hosts)
  var order = displaced
    .map(guest => (-largest_share(puzzle, guest, failed), guest))
    .sorted()
    .map(entry => entry.1)

  var effort = 0
  for _ in 0..quick_rounds {
    (places, tries) = first_fit(puzzle, spare, order, hosts, 0)
    effort += tries
    :stuck(machine) = places else return (places, effort)
    if machine == order[0] or not has_room_in_total(puzzle, spare, order, hosts) {
      return (places, effort)
    }

    order = [machine] + order.filter(other => other != machine)
  }

  is_small = hosts.size < most_hosts_for_certain
    and puzzle.machines.count(piece => not piece.is_pinned) <= most_machines_for_certain
  retreat_limit = if is_small { retreats_for_certain } else { most_retreats }
  (places, tries) = first_fit(puzzle, spare, order, hosts, retreat_limit)
  (places, effort + tries)
}

spec fn is_within(puzzle: Puzzle, places: Places) -> Bool {
  match places {
    :found(pairs) => every pair in pairs {
      pair.0 < puzzle.machines.size and pair.1 < puzzle.hosts.size
    }
    :stuck(machine) => machine < puzzle.machines.size
  }
}

spec fn are_in(puzzle: Puzzle, machines: [Size], hosts: [Size]) -> Bool {
  (every machine in machines { machine < puzzle.machines.size })
    and every host in hosts { host < puzzle.hosts.size }
}

fn largest_share(puzzle: Puzzle, machine: Size, host: Size) -> F64 {
  require machine < puzzle.machines.size and host < puzzle.hosts.size

  var largest = 0.0
  for slot, need in puzzle.machines[machine].need {
    largest = max(largest, F64(need) / F64(puzzle.hosts[host].capacity[slot]))
  }

  largest
}

// A float can't overflow, and is exact for totals up to 2^53. An i128 is slow in a browser.
fn has_room_in_total(puzzle: Puzzle, spare: Board, machines: [Size], hosts: [Size]) -> Bool {
  proved require spare.is_for(puzzle) and are_in(puzzle, machines, hosts)
  claim never panics

  for slot in 0..slot_count {
    needed = machines.sum(machine => F64(puzzle.machines[machine].need[slot]))
    if needed > hosts.sum(host => F64(spare.free[host][slot])) { return false }
  }

  true
}

// Gives each machine in turn the first host that has room. Where none has, the machine before it
// tries its next host. The machines have shared a host, so none of them backs up another.
fn first_fit(
  puzzle: Puzzle,
  spare: Board,
  order: [Size],
  hosts: [Size],
  retreat_limit: Int,
) -> (Places, Int) {
  proved require spare.is_for(puzzle) and are_in(puzzle, order, hosts)
  proved require 0 <= retreat_limit <= retreats_for_certain
  claim never panics
  claim terminates
  claim is_within(puzzle, result.0) and if order.is_empty() { result.0 is :found(_) }
  claim 0 <= result.1 <= order.size + 2 * retreat_limit + 1

  var picks = List<Size>(), left = Map<Size, Slots>(), from: Size = 0, furthest = 0, retreats = 0
  var tries = 0
  while picks.size < order.size {
    decreases (retreat_limit - retreats, order.size - picks.size)
    invariant retreats <= retreat_limit
      and from <= hosts.size
      and tries == picks.size + 2 * retreats
    invariant furthest < order.size or order.is_empty()
    invariant every pick in picks { pick < hosts.size and left.has(hosts[pick]) }
    invariant every _, room in left {
      every amount in room { amount <= (retreats + 1) * max_amount }
    }

    tries += 1
    furthest = max(furthest, picks.size)
    machine = order[picks.size]
    need = puzzle.machines[machine].need
    found = hosts[from..].find_where(host => {
      spare.fits(puzzle, machine, host) and (not left.has(host) or holds(left[host], need))
    })

    if found is some(offset) {
      picks.push(from + offset)
      host = hosts[from + offset]
      if not left.has(host) { left[host] = spare.free[host] }
      edit room = left[host]
      spec before = room
      prove every slot in 0..slot_count { need[slot] <= room[slot] }
      for slot in 0..slot_count {
        invariant every at in 0..slot_count {
          room[at] == before[at] - (if at < slot { need[at] } else { 0 })
        }

        room[slot] -= need[slot]
      }

      from = 0
    } else {
      if retreats == retreat_limit { return (:stuck(order[furthest]), tries) }
      retreats += 1
      last = picks.pop() else return (:stuck(order[furthest]), tries)
      edit room = left[hosts[last]]
      for slot, amount in puzzle.machines[order[picks.size]].need {
        invariant every at in 0..slot_count { room[at] <= (retreats + Int(at < slot)) * max_amount }

        room[slot] += amount
      }

      from = last + 1
    }
  }

  (:found(List.filled_by(order.size, at => (order[at], hosts[picks[at]]))), tries)
}

fn holds(room: Slots, need: Amounts) -> Bool {
  for slot in 0..slot_count {
    if need[slot] > room[slot] { return false }
  }

  true
}
