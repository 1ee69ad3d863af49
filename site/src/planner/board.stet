// The search's working copy of a fleet. Hosts and machines are positions in lists here, and each
// host keeps a running total of its free room, so that trying a move is cheap.
import ../rules/demand { Resource, hours_in_day, peak }
import ../rules/inventory { HostId, Inventory, MachineId, Wish }

// A slot is one resource in one hour.
pub const slot_count = 2 * hours_in_day

pub type Slots = List<Int> where it.size == slot_count

// A running host. Its room is what the fill limit allows.
pub data Bin { id: HostId, capacity: Slots, room: Slots, bulk: F64, wish: Wish }

// A machine. Its bulk is one number for its size, by which the search decides what to try first.
pub data Piece {
  id: MachineId,
  need: Slots,
  bulk: F64,
  home: Size,
  backups: List<Size>,
  is_pinned: Bool,
  must_leave: Bool = false,
}

pub fn Piece.may_end_on(self, host: Size, is_open: [Bool]) -> Bool {
  is_open[host] and not (@must_leave and host == @home)
}

pub data Puzzle { hosts: List<Bin>, machines: List<Piece>, needs_cover: Bool }

// A machine that's moving is taken to have arrived.
pub fn Puzzle.new(inventory: Inventory) -> Puzzle {
  running = inventory.hosts.filter((_, host) => not host.is_off)
  all_memory = F64(running.values().sum(host => host.memory))
  all_processors = F64(running.values().sum(host => host.processors))

  hosts = running.map((id, host) => {
    capacity: Slots =
      List.filled_by(slot_count, slot => Int(host.capacity(Resource.all[slot / hours_in_day])))
    Bin {
      id,
      capacity,
      room: capacity.map(amount => amount * inventory.fill_limit / 100),
      bulk: F64(host.memory) / all_memory + F64(host.processors) / all_processors,
      wish: host.wish,
    }
  })

  machines = inventory.machines.map((id, machine) => Piece {
    id,
    need: List.filled_by(
      slot_count,
      slot => Int(machine.demand(Resource.all[slot / hours_in_day], slot % hours_in_day)),
    ),
    bulk: F64(peak(machine.memory)) / all_memory + F64(peak(machine.processors)) / all_processors,
    home: running.position(machine.moving_to else machine.host)
      else panic("a fleet's machines are on running hosts"),
    backups: inventory.backups_of(id)
      .filter_map(backup => inventory.machines.position(backup).map(at => Size(at))),
    is_pinned: machine.is_pinned,
  })

  Puzzle { hosts, machines, needs_cover: inventory.needs_cover }
}

// Where each machine is. One that has been lifted is on no host until it's placed again.
pub type Board {
  places: List<Size?>,
  pub readonly guests: List<List<Size>>,
  // This is negative where a host starts out above the fill limit.
  pub readonly free: List<Slots>,
}

pub fn Board.new(puzzle: Puzzle) -> Board {
  var board = Board {
    places: List.filled(puzzle.machines.size, none),
    guests: List.filled(puzzle.hosts.size, List<Size>()),
    free: puzzle.hosts.map(host => host.room),
  }

  for machine, piece in puzzle.machines { board.place(puzzle, machine, piece.home) }
  board
}

// The same places, with all of each host's capacity to use, as when another host has failed.
pub fn Board.without_fill_limit(take self, puzzle: Puzzle) -> Board {
  for host, bin in puzzle.hosts {
    for slot in 0..slot_count { @free[host][slot] += bin.capacity[slot] - bin.room[slot] }
  }

  self
}

pub fn Board.host_of(self, machine: Size) -> Size {
  @places[machine] else panic("the machine has been lifted")
}

pub fn Board.must_run(self, puzzle: Puzzle, host: Size) -> Bool {
  puzzle.hosts[host].wish == :keep or @guests[host].any(guest => puzzle.machines[guest].is_pinned)
}

pub fn Board.fits(self, puzzle: Puzzle, machine: Size, host: Size) -> Bool {
  need = puzzle.machines[machine].need
  free = @free[host]
  for slot in 0..slot_count {
    if need[slot] > free[slot] { return false }
  }

  not puzzle.machines[machine].backups.any(backup => @places[backup] == host)
}

pub fn Board.lift(edit self, puzzle: Puzzle, machine: Size) {
  host = @places[machine].take() else return
  @guests[host].retain(guest => guest != machine)
  for slot, need in puzzle.machines[machine].need { @free[host][slot] += need }
}

// Puts a machine on a host, whether or not it fits.
pub fn Board.place(edit self, puzzle: Puzzle, machine: Size, host: Size) {
  @lift(puzzle, machine)
  @places[machine] = host
  @guests[host].push(machine)
  for slot, need in puzzle.machines[machine].need { @free[host][slot] -= need }
}

// Chooses guests of `host` whose leaving would let `machine` in, keeping their total price low. A
// guest with no price can't leave, and the answer is none if that rules it out.
pub fn Board.in_the_way(
  self,
  puzzle: Puzzle,
  machine: Size,
  host: Size,
  price: fn(Size) -> F64?,
) -> List<Size>? {
  piece = puzzle.machines[machine]
  var lacking: Slots = List.filled_by(slot_count, slot => piece.need[slot] - @free[host][slot])
  var leaving = List<Size>()
  loop {
    staying = @guests[host].filter(guest => not leaving.has(guest))
    backup = staying.first_where(guest => piece.backups.has(guest))
    if backup is none and lacking.all(amount => amount <= 0) { return leaving }

    guest = backup else (try best_value(puzzle, staying, lacking, puzzle.hosts[host].room, price))
    _ = try price(guest)
    for slot, need in puzzle.machines[guest].need { lacking[slot] -= need }
    leaving.push(guest)
  }
}

// The guest that frees the most of what's lacking for its price.
fn best_value(
  puzzle: Puzzle,
  guests: [Size],
  lacking: Slots,
  room: Slots,
  price: fn(Size) -> F64?,
) -> Size? {
  var best: Size? = none, best_ratio = 0.0
  for guest in guests {
    cost = price(guest) else continue
    var freed = 0.0
    for slot, need in puzzle.machines[guest].need {
      if lacking[slot] > 0 { freed += F64(min(need, lacking[slot])) / F64(room[slot] + 1) }
    }

    if freed / cost > best_ratio { (best, best_ratio) = (guest, freed / cost) }
  }

  best
}
