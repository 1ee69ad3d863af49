// The search can miss a better plan. This tells the page when it can't have.
import ../rules/cover { RestartList, added, arrivals, is_restart_list }
import ../rules/demand { Hour, Resource, hours_in_day }
import ../rules/fleet { Fleet, Step, harms_nothing }
import ../rules/headroom { ceiling, no_steps_overfill_a_host, settled_load, settled_share }
import ../rules/inventory { HostId, Inventory, Machine, MachineId }
import ../rules/plan { after_cancel, move_under_way, outcome }
import ../rules/safety { asked, is_safe, share }

part proofs/bound
part proofs/cover_bound

// What a host can give of one resource in one hour.
data Offer { host: HostId, room: Size, must_run: Bool }

// True if it's certain that no plan leaves fewer hosts running than this.
pub fn is_unbeatable(start: Fleet, running: Int) -> Bool {
  claim if result { needs_hosts(start, running) }

  if move_under_way(start) is some(:move(id, _))
      and not is_at_bound(after_cancel(start, id), running) {
    return false
  }

  is_at_bound(start, running)
}

fn is_at_bound(start: Fleet, running: Int) -> Bool {
  claim if result { steps_need_hosts(start, running) }

  // What holds of every possible ending holds of wherever the steps lead.
  fewest = fewest_hosts(start.inventory)
  prove every steps: List<Step> {
    if outcome(start, steps) is some(end) { fewest <= end.inventory.running_count() }
  } by {
    no_steps_beat_a_lower_bound(start, steps, fewest)
  }

  if running <= fewest or not start.inventory.needs_cover { return running <= fewest }

  // Steps that switch nothing off need no cover, so they may leave fewer hosts than cover takes.
  with_cover = fewest_covered_hosts(start.inventory)
  prove every steps: List<Step> {
    if outcome(start, steps) is some(end) and obeys_the_box(start, steps, end) {
      min(with_cover, start.inventory.running_count()) <= end.inventory.running_count()
    }
  } by {
    steps_end_within_the_rules(start, steps)
    moves_switch_nothing_off(start, steps)
  }

  running <= min(with_cover, start.inventory.running_count())
}

// At least this many hosts stay running, whether a move under way is finished or canceled.
pub spec fn needs_hosts(start: Fleet, count: Int) -> Bool {
  steps_need_hosts(start, count) and every id, machine in start.inventory.machines {
    if machine.moving_to is not none { steps_need_hosts(after_cancel(start, id), count) }
  }
}

// Any steps that the rules allow leave at least this many hosts running.
spec fn steps_need_hosts(start: Fleet, count: Int) -> Bool {
  every steps: List<Step> {
    if outcome(start, steps) is some(end) and obeys_the_box(start, steps, end) {
      count <= end.inventory.running_count()
    }
  }
}

// This asks only that there are restart lists, so the bound holds even where the page would miss
// one.
spec fn obeys_the_box(start: Fleet, steps: [Step], end: Fleet) -> Bool {
  not start.inventory.needs_cover
    or steps.all(step => step is :move(_, _))
    or has_cover(end.inventory)
}

spec fn has_cover(inventory: Inventory) -> Bool {
  every id, host in inventory.hosts {
    host.is_off or any list: RestartList { is_restart_list(inventory, id, list) }
  }
}

// No plan can leave fewer hosts running than this, though there may be none that leaves so few.
pub fn fewest_hosts(inventory: Inventory) -> Int {
  claim is_lower_bound(inventory, result)

  machines = inventory.machines.values()
  guests = inventory.hosts.keys().map(id => machines.filter(machine => machine.destination() == id))
  var fewest = 0
  for resource in Resource.all {
    invariant is_lower_bound(inventory, fewest)

    for hour in 0..hours_in_day {
      fewest = max(fewest, hosts_for_hour(inventory, guests, resource, hour))
    }
  }

  for id, _ in inventory.machines { fewest = max(fewest, backup_group_size(inventory, id)) }

  fewest
}

spec fn is_lower_bound(start: Inventory, count: Int) -> Bool {
  every end: Inventory {
    if could_end_as(start, end) { count <= end.running_count() }
  }
}

// All that the bound needs to know about where a plan ends.
spec fn could_end_as(start: Inventory, end: Inventory) -> Bool {
  is_safe(end) and harms_nothing(start, end) and every id, _ in start.hosts {
    every resource: Resource {
      every hour: Hour {
        settled_load(end, id, resource, hour) <= ceiling(start, id, resource, hour)
      }
    }
  }
}

fn hosts_for_hour(
  inventory: Inventory,
  guests: [List<Machine>],
  resource: Resource,
  hour: Hour,
) -> Int {
  proved require guests.size == inventory.hosts.size
  proved require every at, id in inventory.hosts.keys() { are_guests(inventory, id, guests[at]) }
  claim is_lower_bound(inventory, result)

  var offers = List<Offer>()
  for at, id in inventory.hosts.keys() {
    invariant offers.size == at

    offers.push(Offer(inventory, id, guests[at], resource, hour))
  }

  var needed = 0
  for _, machine in inventory.machines { needed += machine.demand(resource, hour) }
  prove needed == total_demand(inventory, resource, hour)
  prove every end: Inventory {
    if could_end_as(inventory, end) {
      covers(offers, needed, end) and taken(offers, end) == end.running_count()
    }
  } by {
    every_ending_covers_the_demand(inventory, end, offers, resource, hour)
  }

  fewest_offers(offers, needed)
}

fn Offer.new(
  inventory: Inventory,
  id: HostId,
  guests: [Machine],
  resource: Resource,
  hour: Hour,
) -> Offer {
  proved require are_guests(inventory, id, guests)
  claim result.host == id and is_offer(inventory, result, resource, hour)

  host = inventory.hosts[id]
  if host.is_off { return Offer { host: id, room: 0, must_run: false } }
  load = guests.sum(guest => guest.demand(resource, hour))
  prove load == settled_load(inventory, id, resource, hour)
  Offer {
    host: id,
    room: max(host.capacity(resource) * inventory.fill_limit / 100, load),
    must_run: host.wish == :keep or guests.any(guest => guest.is_pinned),
  }
}

// Counts the hosts that have to stay, and then the largest of the rest until all the demand fits.
fn fewest_offers(offers: [Offer], needed: Int) -> Int {
  claim every end: Inventory {
    if covers(offers, needed, end) { result <= taken(offers, end) }
  }

  ranked = offers.sorted_by(offer => (not offer.must_run, -offer.room))

  var room = 0
  for count, offer in ranked {
    // No plan can do with fewer hosts than have been counted so far.
    invariant every end: Inventory {
      if covers(ranked, needed, end) { count <= taken(ranked, end) }
    }

    if room >= needed and not offer.must_run { return count }
    prove every end: Inventory {
      if covers(ranked, needed, end) { count < taken(ranked, end) }
    } by {
      one_more_is_needed(ranked, needed, count, end)
    }

    room += offer.room
  }

  ranked.size
}

// Machines that all back each other up need a host each.
fn backup_group_size(inventory: Inventory, id: MachineId) -> Int {
  proved require inventory.machines.has(id)
  claim is_lower_bound(inventory, result)

  group = backup_group(inventory, id)
  prove every end: Inventory {
    if could_end_as(inventory, end) { group.size <= end.running_count() }
  } by {
    backups_need_a_host_each(inventory, end, group)
  }

  group.size
}

fn backup_group(inventory: Inventory, id: MachineId) -> List<MachineId> {
  proved require inventory.machines.has(id)
  claim is_backup_group(inventory, result) and result.first() == id

  var group: List<MachineId> = [id]
  for backup in inventory.backups_of(id) {
    if not inventory.machines.has(backup) { continue }
    partners = inventory.backups_of(backup)
    if group.all(member => partners.has(member)) { group.push(backup) }
  }

  group
}

// No plan that ends with every host covered can leave fewer hosts running than this.
pub fn fewest_covered_hosts(inventory: Inventory) -> Int {
  claim is_bound_with_cover(inventory, result)

  var fewest = 0
  for id, machine in inventory.machines {
    invariant is_bound_with_cover(inventory, fewest)

    if not machine.is_pinned { fewest = max(fewest, hosts_to_restart(inventory, id)) }
  }

  if inventory.machines.size == 0 { return fewest }
  pinned = inventory.machines.values().filter(machine => machine.is_pinned)
  for resource in Resource.all {
    for hour in 0..hours_in_day {
      fewest = max(fewest, covered_hosts_for_hour(inventory, pinned, resource, hour))
    }
  }

  fewest
}

spec fn is_bound_with_cover(start: Inventory, count: Int) -> Bool {
  every end: Inventory {
    if could_end_as(start, end) and has_cover(end) { count <= end.running_count() }
  }
}

// An unpinned machine needs a host to restart on that has neither it nor one of its backups.
fn hosts_to_restart(inventory: Inventory, id: MachineId) -> Int {
  proved require inventory.machines.get(id)?.is_pinned == false
  claim is_bound_with_cover(inventory, result)

  group = backup_group(inventory, id)
  prove every end: Inventory {
    if could_end_as(inventory, end) and has_cover(end) { group.size < end.running_count() }
  } by {
    a_restart_needs_another_host(inventory, end, group)
  }

  group.size + 1
}

// The unpinned machines have to fit without the largest host. If that one is switched off, another
// may fail instead, so it takes one host more than they fill.
fn covered_hosts_for_hour(
  inventory: Inventory,
  pinned: [Machine],
  resource: Resource,
  hour: Hour,
) -> Int {
  proved require inventory.machines.size > 0
  proved require pinned == inventory.machines.values().filter(machine => machine.is_pinned)
  claim is_bound_with_cover(inventory, result)

  var offers = List<Offer>()
  for at, id in inventory.hosts.keys() {
    invariant offers.size == at

    offers.push(restart_offer(inventory, id, pinned, resource, hour))
  }

  largest = offers.max_by(offer => offer.room)?.host else return 0
  rest = offers.map(offer => if offer.host == largest { Offer { ..offer, room: 0 } } else { offer })
  var needed = 0
  for _, machine in inventory.machines {
    if not machine.is_pinned { needed += machine.demand(resource, hour) }
  }

  prove needed == unpinned_demand(inventory, resource, hour)
  count = fewest_offers(rest, needed)
  prove every end: Inventory {
    if could_end_as(inventory, end) and has_cover(end) { count < end.running_count() }
  } by {
    a_failure_leaves_enough_room(inventory, end, rest, largest, count, resource, hour)
  }

  count + 1
}

// The fill limit doesn't apply to a restart, so a host offers all that its pinned machines leave.
fn restart_offer(
  inventory: Inventory,
  id: HostId,
  pinned: [Machine],
  resource: Resource,
  hour: Hour,
) -> Offer {
  proved require pinned == inventory.machines.values().filter(machine => machine.is_pinned)
  claim result.host == id and not result.must_run
  claim is_restart_offer(inventory, result, resource, hour)

  host = inventory.hosts[id]
  if host.is_off { return Offer { host: id, room: 0, must_run: false } }
  load = pinned.sum(machine => if machine.host == id { machine.demand(resource, hour) } else { 0 })
  Offer { host: id, room: max(host.capacity(resource) - load, 0), must_run: false }
}
