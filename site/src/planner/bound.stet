// The search can miss a better plan. This tells the page when it can't have.
import ../rules/demand { Hour, Resource, hours_in_day }
import ../rules/fleet { Fleet, Step, harms_nothing }
import ../rules/headroom { ceiling, no_steps_overfill_a_host, settled_load, settled_share }
import ../rules/inventory { HostId, Inventory, Machine, MachineId }
import ../rules/plan { after_cancel, move_under_way, outcome }
import ../rules/safety { is_safe }

part proofs/bound

// What a host can give of one resource in one hour.
data Offer { host: HostId, room: Size, must_run: Bool }

// True if it's certain that no plan leaves fewer hosts running than this.
pub fn is_unbeatable(start: Fleet, running: Int) -> Bool {
  claim if result { needs_hosts(start, running) }

  if move_under_way(start) is some(:move(id, _))
      and not is_at_bound(after_cancel(start, id), running) {
    return false
  }

  is_at_bound(start, running)
}

fn is_at_bound(start: Fleet, running: Int) -> Bool {
  claim if result { steps_need_hosts(start, running) }

  fewest = fewest_hosts(start.inventory)
  prove every steps: List<Step> {
    if outcome(start, steps) is some(end) { fewest <= end.inventory.running_count() }
  } by {
    no_steps_beat_a_lower_bound(start, steps, fewest)
  }

  running <= fewest
}

// At least this many hosts stay running, whether a move under way is finished or canceled.
pub spec fn needs_hosts(start: Fleet, count: Int) -> Bool {
  steps_need_hosts(start, count) and every id, machine in start.inventory.machines {
    if machine.moving_to is not none { steps_need_hosts(after_cancel(start, id), count) }
  }
}

// Any steps that the rules allow leave at least this many hosts running.
spec fn steps_need_hosts(start: Fleet, count: Int) -> Bool {
  every steps: List<Step> {
    if outcome(start, steps) is some(end) { count <= end.inventory.running_count() }
  }
}

// No plan can leave fewer hosts running than this, though there may be none that leaves so few.
pub fn fewest_hosts(inventory: Inventory) -> Int {
  claim is_lower_bound(inventory, result)

  machines = inventory.machines.values()
  guests = inventory.hosts.keys().map(id => machines.filter(machine => machine.destination() == id))
  var fewest = 0
  for resource in Resource.all {
    invariant is_lower_bound(inventory, fewest)

    for hour in 0..hours_in_day {
      invariant is_lower_bound(inventory, fewest)

      fewest = max(fewest, hosts_for_hour(inventory, guests, resource, hour))
    }
  }

  for id, _ in inventory.machines { fewest = max(fewest, backup_group_size(inventory, id)) }

  fewest
}

spec fn is_lower_bound(start: Inventory, count: Int) -> Bool {
  every end: Inventory {
    if could_end_as(start, end) { count <= end.running_count() }
  }
}

// All that the bound needs to know about where a plan ends.
spec fn could_end_as(start: Inventory, end: Inventory) -> Bool {
  is_safe(end) and harms_nothing(start, end) and every id, _ in start.hosts {
    every resource: Resource {
      every hour: Hour {
        settled_load(end, id, resource, hour) <= ceiling(start, id, resource, hour)
      }
    }
  }
}

fn hosts_for_hour(
  inventory: Inventory,
  guests: [List<Machine>],
  resource: Resource,
  hour: Hour,
) -> Int {
  proved require guests.size == inventory.hosts.size
  proved require every at, id in inventory.hosts.keys() { are_guests(inventory, id, guests[at]) }
  claim is_lower_bound(inventory, result)

  var offers = List<Offer>()
  for at, id in inventory.hosts.keys() {
    invariant offers.size == at

    offers.push(Offer(inventory, id, guests[at], resource, hour))
  }

  var needed = 0
  for _, machine in inventory.machines { needed += machine.demand(resource, hour) }
  prove needed == total_demand(inventory, resource, hour)
  prove every end: Inventory {
    if could_end_as(inventory, end) {
      covers(offers, needed, end) and taken(offers, end) == end.running_count()
    }
  } by {
    every_ending_covers_the_demand(inventory, end, offers, resource, hour)
  }

  fewest_offers(offers, needed)
}

fn Offer.new(
  inventory: Inventory,
  id: HostId,
  guests: [Machine],
  resource: Resource,
  hour: Hour,
) -> Offer {
  proved require are_guests(inventory, id, guests)
  claim result.host == id and is_offer(inventory, result, resource, hour)

  host = inventory.hosts[id]
  if host.is_off { return Offer { host: id, room: 0, must_run: false } }
  load = guests.sum(guest => guest.demand(resource, hour))
  prove load == settled_load(inventory, id, resource, hour)
  Offer {
    host: id,
    room: max(host.capacity(resource) * inventory.fill_limit / 100, load),
    must_run: host.wish == :keep or guests.any(guest => guest.is_pinned),
  }
}

// Counts the hosts that have to stay, and then the largest of the rest until all the demand fits.
fn fewest_offers(offers: [Offer], needed: Int) -> Int {
  claim every end: Inventory {
    if covers(offers, needed, end) { result <= taken(offers, end) }
  }

  ranked = offers.sorted_by(offer => (not offer.must_run, -offer.room))
  prove every end: Inventory {
    if covers(offers, needed, end) {
      covers(ranked, needed, end) and taken(ranked, end) == taken(offers, end)
    }
  }

  var room = 0
  for count, offer in ranked {
    // No plan can do with fewer hosts than have been counted so far.
    invariant every end: Inventory {
      if covers(ranked, needed, end) { count <= taken(ranked, end) }
    }

    if room >= needed and not offer.must_run { return count }
    prove every end: Inventory {
      if covers(ranked, needed, end) { count < taken(ranked, end) }
    } by {
      one_more_is_needed(ranked, needed, count, end)
    }

    room += offer.room
  }

  ranked.size
}

// Machines that all back each other up need a host each.
fn backup_group_size(inventory: Inventory, id: MachineId) -> Int {
  proved require inventory.machines.has(id)
  claim is_lower_bound(inventory, result)

  var group: List<MachineId> = [id]
  for backup in inventory.backups_of(id) {
    if not inventory.machines.has(backup) { continue }
    partners = inventory.backups_of(backup)
    if group.all(member => partners.has(member)) { group.push(backup) }
  }

  prove every end: Inventory {
    if could_end_as(inventory, end) { group.size <= end.running_count() }
  } by {
    backups_need_a_host_each(inventory, end, group)
  }

  group.size
}
