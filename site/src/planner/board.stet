// The search's working copy of a fleet. Hosts and machines are positions in lists here, and each
// host keeps a running total of its free room, so that trying a move is cheap.
import ../rules/demand { Amount, Resource, hours_in_day, max_amount, peak }
import ../rules/inventory { HostId, Inventory, MachineId, Wish }
import ../rules/safety { strands_nothing }

// A slot is one resource in one hour.
pub const slot_count = 2 * hours_in_day

pub type Slots = List<Int> where it.size == slot_count
pub type Amounts = List<Amount> where it.size == slot_count

// An inventory's Map holds fewer than 2^32 machines, and a moving one may be counted twice.
const most_pieces = 1 << 33

// What a host has left in one slot, and in each.
type Leftover = Int where -most_pieces * max_amount <= it <= max_amount
type Leftovers = List<Leftover> where it.size == slot_count

// A running host. Its room is what the fill limit allows.
pub data Bin { id: HostId, capacity: Amounts, room: Amounts, bulk: F64, wish: Wish }

// A machine. Its bulk is one number for its size, by which the search decides what to try first.
pub data Piece {
  id: MachineId,
  need: Amounts,
  bulk: F64,
  home: Size,
  backups: List<Size>,
  is_pinned: Bool,
  must_leave: Bool = false,
}

pub fn Piece.may_end_on(self, host: Size, is_open: [Bool]) -> Bool {
  is_open[host] and not (@must_leave and host == @home)
}

pub type Puzzle {
  pub readonly hosts: List<Bin>,
  pub readonly machines: List<Piece>,
  pub readonly needs_cover: Bool,
}
  claim @machines.size <= most_pieces
  claim every piece in @machines {
    piece.home < @hosts.size and every backup in piece.backups { backup < @machines.size }
  }

pub spec fn Puzzle.has_host(self, id: HostId) -> Bool {
  any bin in @hosts { bin.id == id }
}

// A machine that's moving is taken to have arrived.
pub fn Puzzle.new(inventory: Inventory) -> Puzzle {
  proved require strands_nothing(inventory)
  claim never panics
  claim result.machines.size == inventory.machines.size
  claim every id, host in inventory.hosts { host.is_off or result.has_host(id) }

  running = inventory.hosts.filter((_, host) => not host.is_off)
  all_memory = F64(running.values().sum(host => host.memory))
  all_processors = F64(running.values().sum(host => host.processors))

  hosts = running.map((id, host) => {
    capacity: Amounts =
      List.filled_by(slot_count, slot => Amount(host.capacity(Resource.all[slot / hours_in_day])))
    Bin {
      id,
      capacity,
      room: capacity.map(amount => Amount(amount * inventory.fill_limit / 100)),
      bulk: F64(host.memory) / all_memory + F64(host.processors) / all_processors,
      wish: host.wish,
    }
  })

  machines = inventory.machines.map((id, machine) => Piece {
    id,
    need: List.filled_by(
      slot_count,
      slot => machine.demand(Resource.all[slot / hours_in_day], slot % hours_in_day),
    ),
    bulk: F64(peak(machine.memory)) / all_memory + F64(peak(machine.processors)) / all_processors,
    home: running.position(machine.moving_to else machine.host)
      else panic("a fleet's machines are on running hosts"),
    backups: inventory.backups_of(id)
      .filter_map(backup => inventory.machines.position(backup).map(at => Size(at))),
    is_pinned: machine.is_pinned,
  })

  Puzzle { hosts, machines, needs_cover: inventory.needs_cover }
}

// The fleet as a restart finds it. The fill limit doesn't apply, and a moving machine has its room
// on both hosts already, so it counts as a pinned one on each.
pub fn Puzzle.for_restarts(inventory: Inventory) -> Puzzle {
  proved require strands_nothing(inventory)
  claim never panics
  claim every id, host in inventory.hosts { host.is_off or result.has_host(id) }

  settled = Puzzle(inventory)
  var machines = copy settled.machines
  for at, id in inventory.machines.keys() {
    machine = inventory.machines[id]
    if machine.moving_to is none { continue }
    machines[at].is_pinned = true
    twin = Piece { ..machines[at], home: settled.position_of(machine.host) }
    for backup in twin.backups { machines[backup].backups.push(machines.size) }
    machines.push(twin)
  }

  hosts = settled.hosts.map(bin => Bin { ..bin, room: bin.capacity })
  Puzzle { hosts, machines, needs_cover: settled.needs_cover }
}

pub fn Puzzle.position_of(self, host: HostId) -> Size {
  proved require @has_host(host)

  @hosts.find_where(bin => bin.id == host) else panic("the host is running")
}

pub fn Puzzle.set_must_leave(edit self, machine: Size, must_leave: Bool) {
  @machines[machine].must_leave = must_leave
}

// Where each machine is. One that has been lifted is on no host until it's placed again.
pub type Board {
  places: List<Size?>,
  pub readonly guests: List<List<Size>>,
  // This is negative where a host starts out above the fill limit.
  pub readonly free: List<Leftovers>,
}
  claim @free.size == @guests.size
  claim every list in @guests {
    every guest in list { guest < @places.size }
  }

// True if the board has a place for each of the puzzle's hosts and machines.
pub fn Board.is_for(self, puzzle: Puzzle) -> Bool {
  @places.size == puzzle.machines.size and @guests.size == puzzle.hosts.size
}

pub fn Board.new(puzzle: Puzzle) -> Board {
  claim never panics
  claim result.is_for(puzzle)

  var guests = List.filled(puzzle.hosts.size, List<Size>())
  var free: List<Leftovers> = puzzle.hosts.map(host => host.room.map(amount => Leftover(amount)))
  for machine, piece in puzzle.machines {
    // No machine takes more than the largest amount, so no total leaves its range.
    invariant every row in free {
      every left in row { left >= -machine * max_amount }
    }

    guests[piece.home].push(machine)
    edit row = free[piece.home]
    for slot, need in piece.need {
      invariant every at in 0..slot_count { row[at] >= -(machine + Int(at < slot)) * max_amount }

      row[slot] -= need
    }
  }

  Board { places: puzzle.machines.map(piece => some(piece.home)), guests, free }
}

// The same places, with all of each host's capacity to use, as when another host has failed.
pub fn Board.without_fill_limit(take self, puzzle: Puzzle) -> Board {
  for host, bin in puzzle.hosts {
    for slot in 0..slot_count { @free[host][slot] += bin.capacity[slot] - bin.room[slot] }
  }

  self
}

pub fn Board.host_of(self, machine: Size) -> Size {
  @places[machine] else panic("the machine has been lifted")
}

pub fn Board.must_run(self, puzzle: Puzzle, host: Size) -> Bool {
  puzzle.hosts[host].wish == :keep or @guests[host].any(guest => puzzle.machines[guest].is_pinned)
}

pub fn Board.fits(self, puzzle: Puzzle, machine: Size, host: Size) -> Bool {
  require @is_for(puzzle) and machine < puzzle.machines.size and host < puzzle.hosts.size

  need = puzzle.machines[machine].need
  free = @free[host]
  for slot in 0..slot_count {
    if need[slot] > free[slot] { return false }
  }

  not puzzle.machines[machine].backups.any(backup => @places[backup] == host)
}

pub fn Board.lift(edit self, puzzle: Puzzle, machine: Size) {
  host = @places[machine].take() else return
  @guests[host].retain(guest => guest != machine)
  for slot, need in puzzle.machines[machine].need { @free[host][slot] += need }
}

// Puts a machine on a host, whether or not it fits.
pub fn Board.place(edit self, puzzle: Puzzle, machine: Size, host: Size) {
  @lift(puzzle, machine)
  @places[machine] = host
  @guests[host].push(machine)
  for slot, need in puzzle.machines[machine].need { @free[host][slot] -= need }
}

// Chooses guests of `host` whose leaving would let `machine` in, keeping their total price low. A
// guest with no price can't leave, and the answer is none if that rules it out.
pub fn Board.in_the_way(
  self,
  puzzle: Puzzle,
  machine: Size,
  host: Size,
  price: fn(Size) -> F64?,
) -> List<Size>? {
  piece = puzzle.machines[machine]
  var lacking: Slots = List.filled_by(slot_count, slot => piece.need[slot] - @free[host][slot])
  var leaving = List<Size>()
  loop {
    staying = @guests[host].filter(guest => not leaving.has(guest))
    backup = staying.first_where(guest => piece.backups.has(guest))
    if backup is none and lacking.all(amount => amount <= 0) { return leaving }

    guest = backup else (try best_value(puzzle, staying, lacking, puzzle.hosts[host].room, price))
    _ = try price(guest)
    for slot, need in puzzle.machines[guest].need { lacking[slot] -= need }
    leaving.push(guest)
  }
}

// The guest that frees the most of what's lacking for its price.
fn best_value(
  puzzle: Puzzle,
  guests: [Size],
  lacking: Slots,
  room: Amounts,
  price: fn(Size) -> F64?,
) -> Size? {
  var best: Size? = none, best_ratio = 0.0
  for guest in guests {
    cost = price(guest) else continue
    var freed = 0.0
    for slot, need in puzzle.machines[guest].need {
      if lacking[slot] > 0 { freed += F64(min(need, lacking[slot])) / F64(room[slot] + 1) }
    }

    if freed / cost > best_ratio { (best, best_ratio) = (guest, freed / cost) }
  }

  best
}
