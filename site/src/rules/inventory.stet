// Hosts and machines as plain records. An Inventory may break the rules, and a Fleet can't.
import ./demand { Amount, Capacity, Day, Hour, Resource }
import ./safety

pub type HostId = distinct Int
pub type MachineId = distinct Int

// How full a move may leave the host that it goes to, in percent.
pub type FillLimit = Int where 50 <= it <= 100

// The limits that the page offers.
pub const fill_limits: List<FillLimit> = [100, 95, 90, 85, 80, 75, 70, 60, 50]

// What the administrator wants done with a host.
pub table Wish | label: Str {
  either       | "Let the planner choose"
  retire       | "Switch off first"
  keep         | "Keep running"
}

pub data Host {
  name: Text,
  memory: Capacity,
  processors: Capacity,
  wish: Wish = :either,
  is_off: Bool = false,
}

pub data Machine {
  name: Text,
  memory: Day,
  processors: Day,
  host: HostId,
  moving_to: HostId? = none,
  is_pinned: Bool = false,
}

pub data Inventory {
  hosts: Map<HostId, Host> = Map(),
  machines: Map<MachineId, Machine> = Map(),
  // The two machines of a pair back each other up, whichever comes first.
  backups: List<(MachineId, MachineId)> = [],
  fill_limit: FillLimit = 100,
  // The box "Survive the loss of any one host".
  needs_cover: Bool = false,
}

pub fn Host.capacity(self, resource: Resource) -> Capacity {
  match resource {
    :memory => @memory
    :processors => @processors
  }
}

pub fn Machine.demand(self, resource: Resource, hour: Hour) -> Amount {
  match resource {
    :memory => @memory[hour]
    :processors => @processors[hour]
  }
}

// A moving machine is on both hosts until its move is done.
pub fn Machine.is_on(self, host: HostId) -> Bool { @host == host or @moving_to == host }

// Where the machine will be once any move that's under way is done.
pub fn Machine.destination(self) -> HostId { @moving_to else @host }

pub fn Inventory.is_running(self, host: HostId) -> Bool { @hosts.get(host)?.is_off == false }

pub fn Inventory.running_count(self) -> Int { @hosts.count((_, host) => not host.is_off) }

pub fn Inventory.has_running_host(self) -> Bool { @hosts.any((_, host) => not host.is_off) }

pub fn Inventory.load(self, host: HostId, resource: Resource, hour: Hour) -> Int {
  claim result == safety.asked(self, host, resource, hour)

  var total = 0
  for _, machine in @machines {
    if machine.is_on(host) { total += machine.demand(resource, hour) }
  }

  total
}

pub fn Inventory.backups_of(self, id: MachineId) -> List<MachineId> {
  // The machine form saves this list again, so a partner that it left out would be lost.
  claim every other: MachineId {
    result.has(other) == (@backups.has((id, other)) or @backups.has((other, id)))
  }

  var partners = List<MachineId>()
  for (first, second) in @backups {
    if first == id { partners.push(second) } else if second == id { partners.push(first) }
  }

  partners
}

pub fn Inventory.guests(self, host: HostId) -> List<MachineId> {
  @machines.keys().filter(id => @machines[id].is_on(host))
}

pub fn Inventory.has_guests(self, host: HostId) -> Bool {
  @machines.any((_, machine) => machine.is_on(host))
}

pub fn Inventory.backup_names(self, id: MachineId) -> List<Text> {
  @backups_of(id).filter(backup => @machines.has(backup)).map(backup => @machines[backup].name)
}
