// What would become of a host's machines if it failed. A search proposes where to restart them, and
// the check here is proved to pass only what the rule allows.
import ../planner/restarts { Reserves }
import ./demand { Hour, Resource, hours_in_day }
import ./fleet { Fleet }
import ./inventory { Host, HostId, Inventory, MachineId }
import ./safety { asked }

// The host on which each machine restarts.
pub type RestartList = Map<MachineId, HostId>

pub spec fn is_restart_list(inventory: Inventory, failed: HostId, list: RestartList) -> Bool {
  places_the_machines(inventory, failed, list)
    and (every id, host in inventory.hosts { can_take(inventory, list, id, host) })
    and parts_the_backups(inventory, list)
}

// Just the host's unpinned machines restart, each on another running host. For one that's moving
// away, that's the host that it's moving to.
spec fn places_the_machines(inventory: Inventory, failed: HostId, list: RestartList) -> Bool {
  (every id, _ in list { inventory.machines.has(id) }) and every id, machine in inventory.machines {
    is_displaced = machine.host == failed and not machine.is_pinned
    match list.get(id) {
      none => not is_displaced
      some(to) => is_displaced
        and to != failed
        and inventory.hosts.get(to)?.is_off == false
        and (machine.moving_to is none or machine.moving_to == to)
    }
  }
}

spec fn can_take(inventory: Inventory, list: RestartList, id: HostId, host: Host) -> Bool {
  every hour in 0..24 {
    memory = asked(inventory, id, :memory, hour) + added(inventory, list, id, :memory, hour)
    processors =
      asked(inventory, id, :processors, hour) + added(inventory, list, id, :processors, hour)
    memory <= host.memory and processors <= host.processors
  }
}

// What the restarts ask of a host.
pub spec fn added(
  inventory: Inventory,
  list: RestartList,
  host: HostId,
  resource: Resource,
  hour: Hour,
) -> Int {
  arrivals(inventory, list, host).sum(id => inventory.machines[id].demand(resource, hour))
}

// A machine that's moving to the host counts against it already.
pub spec fn arrivals(inventory: Inventory, list: RestartList, host: HostId) -> [MachineId] {
  inventory.machines.keys()
    .filter(id => list.get(id) == host and inventory.machines.get(id)?.moving_to != host)
}

spec fn parts_the_backups(inventory: Inventory, list: RestartList) -> Bool {
  every pair in inventory.backups {
    avoids(inventory, list, pair.0, pair.1) and avoids(inventory, list, pair.1, pair.0)
  }
}

// The machine doesn't restart where its backup is, is moving to, or restarts.
spec fn avoids(inventory: Inventory, list: RestartList, id: MachineId, backup: MachineId) -> Bool {
  to = list.get(id) else return true
  other = inventory.machines.get(backup) else return true
  other.host != to and other.moving_to != to and list.get(backup) != to
}

// A fleet, with each host's load worked out once for all of the lists.
pub type Cover { pub readonly fleet: Fleet, loads: List<Load>, reserves: Reserves }
  claim @loads.size == @fleet.inventory.hosts.size
  claim every at, id in @fleet.inventory.hosts.keys() {
    @loads[at].host == id and is_load(@fleet.inventory, @loads[at])
  }
  claim every id, host in @fleet.inventory.hosts { host.is_off or @reserves.has_host(id) }

data Load { host: HostId, memory: List<Int>, processors: List<Int> }

spec fn is_load(inventory: Inventory, load: Load) -> Bool {
  load.memory.size == 24 and load.processors.size == 24 and every hour in 0..24 {
    load.memory[hour] == asked(inventory, load.host, :memory, hour)
      and load.processors[hour] == asked(inventory, load.host, :processors, hour)
  }
}

pub fn Cover.new(fleet: Fleet) -> Cover {
  claim identical(result.fleet, fleet)

  loads = fleet.inventory.hosts.keys().map(id => Load(fleet.inventory, id))
  Cover { fleet, loads, reserves: Reserves(fleet.inventory) }
}

fn Load.new(inventory: Inventory, host: HostId) -> Load {
  claim result.host == host and is_load(inventory, result)

  Load {
    host,
    memory: hourly_load(inventory, host, :memory),
    processors: hourly_load(inventory, host, :processors),
  }
}

fn hourly_load(inventory: Inventory, host: HostId, resource: Resource) -> List<Int> {
  claim result.size == 24
  claim every hour in 0..24 { result[hour] == asked(inventory, host, resource, hour) }

  var hourly = List.filled(hours_in_day, 0)
  for _, machine in inventory.machines {
    if not machine.is_on(host) { continue }
    for hour in 0..hours_in_day { hourly[hour] += machine.demand(resource, hour) }
  }

  hourly
}

// This is none for a host that isn't running, or if no list is found.
pub fn Cover.restart_list(self, failed: HostId) -> RestartList? {
  claim if result is some(list) { is_restart_list(@fleet.inventory, failed, list) }

  if not @fleet.inventory.is_running(failed) { return none }
  var list = try @reserves.propose(failed)
  for id, machine in @fleet.inventory.machines {
    if machine.host == failed and machine.moving_to is some(to) { list[id] = to }
  }

  if @allows(failed, list) { list } else { none }
}

// The running hosts for which no list is found.
pub fn Cover.gaps(self) -> List<HostId> {
  claim every id: HostId {
    result.has(id) == (@fleet.inventory.is_running(id) and @restart_list(id) is none)
  }

  @fleet.inventory.hosts.keys().filter(id => @is_gap(id))
}

// True if the page can show a list for every running host. It stops at the first that has none.
pub fn is_covered(fleet: Fleet) -> Bool {
  claim result == has_every_list(Cover(fleet))

  cover = Cover(fleet)
  not fleet.inventory.hosts.any((id, _) => cover.is_gap(id))
}

pub spec fn has_every_list(cover: Cover) -> Bool {
  every id, host in cover.fleet.inventory.hosts {
    host.is_off
      or (cover.restart_list(id) is some(list) and is_restart_list(cover.fleet.inventory, id, list))
  }
}

fn Cover.is_gap(self, host: HostId) -> Bool {
  @fleet.inventory.is_running(host) and @restart_list(host) is none
}

fn Cover.allows(self, failed: HostId, list: RestartList) -> Bool {
  claim if result { is_restart_list(@fleet.inventory, failed, list) }

  inventory = @fleet.inventory
  if not is_complete(inventory, failed, list) or joins_backups(inventory, list) { return false }
  restarted = inventory.machines.keys().filter(id => list.has(id))
  @loads.all(load => has_room(@fleet, load, list, restarted))
}

fn is_complete(inventory: Inventory, failed: HostId, list: RestartList) -> Bool {
  claim result == places_the_machines(inventory, failed, list)

  if list.any((id, _) => not inventory.machines.has(id)) { return false }
  inventory.machines.all((id, machine) => {
    if machine.host != failed or machine.is_pinned { return not list.has(id) }
    to = list.get(id) else return false
    to != failed and inventory.is_running(to) and (machine.moving_to else to) == to
  })
}

fn joins_backups(inventory: Inventory, list: RestartList) -> Bool {
  claim result == not parts_the_backups(inventory, list)

  inventory.backups.any(
    ((first, second)) => meets(inventory, list, first, second)
      or meets(inventory, list, second, first)
  )
}

fn meets(inventory: Inventory, list: RestartList, id: MachineId, backup: MachineId) -> Bool {
  list.get(id) is some(to)
    and inventory.machines.get(backup) is some(other)
    and (other.is_on(to) or list.get(backup) == to)
}

fn has_room(fleet: Fleet, load: Load, list: RestartList, restarted: [MachineId]) -> Bool {
  proved require fleet.inventory.hosts.has(load.host) and is_load(fleet.inventory, load)
  proved require identical(restarted, fleet.inventory.machines.keys().filter(id => list.has(id)))
  claim if result {
    can_take(fleet.inventory, list, load.host, fleet.inventory.hosts[load.host])
  }

  machines = fleet.inventory.machines
  arriving =
    restarted.filter(id => list.get(id) == load.host and machines.get(id)?.moving_to != load.host)
  proof filter_twice(
    machines.keys(),
    id => list.has(id),
    id => list.get(id) == load.host and machines.get(id)?.moving_to != load.host,
  )
  prove identical(arriving, arrivals(fleet.inventory, list, load.host))
  if arriving.is_empty() { return true }
  host = fleet.inventory.hosts[load.host]
  for hour in 0..hours_in_day {
    invariant every earlier in 0..hour {
      load.memory[earlier] + added(fleet.inventory, list, load.host, :memory, earlier)
          <= host.memory
        and load.processors[earlier] + added(fleet.inventory, list, load.host, :processors, earlier)
          <= host.processors
    }

    memory = arriving.sum(id => machines[id].demand(:memory, hour))
    processors = arriving.sum(id => machines[id].demand(:processors, hour))
    if load.memory[hour] + memory > host.memory { return false }
    if load.processors[hour] + processors > host.processors { return false }
  }

  true
}

proof fn filter_twice(
  ids: [MachineId],
  wide: fn(MachineId) -> Bool,
  narrow: fn(MachineId) -> Bool,
) {
  require every id in ids { wide(id) or not narrow(id) }
  claim identical(ids.filter(wide).filter(narrow), ids.filter(narrow))

  if ids.size > 0 { filter_twice(ids[..ids.size - 1], wide, narrow) }
}
