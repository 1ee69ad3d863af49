// Why the bound holds. However a plan ends, all of the demand is on the hosts that still run, none
// of them is above its ceiling, and no two backups are together.
part of bound

spec fn are_guests(inventory: Inventory, host: HostId, guests: [Machine]) -> Bool {
  guests == inventory.machines.values().filter(machine => machine.destination() == host)
}

spec fn total_demand(inventory: Inventory, resource: Resource, hour: Hour) -> Int {
  inventory.machines.values().sum(machine => machine.demand(resource, hour))
}

spec fn is_offer(inventory: Inventory, offer: Offer, resource: Resource, hour: Hour) -> Bool {
  host = inventory.hosts.get(offer.host) else return false
  if host.is_off { return not offer.must_run }
  is_held = any _, it in inventory.machines { it.is_pinned and it.destination() == offer.host }
  offer.room == ceiling(inventory, offer.host, resource, hour)
    and if offer.must_run { host.wish == :keep or is_held }
}

spec fn has_an_offer_each(inventory: Inventory, offers: [Offer]) -> Bool {
  offers.size == inventory.hosts.size
    and every at, offer in offers { offer.host == inventory.hosts.keys()[at] }
}

spec fn taken(offers: [Offer], end: Inventory) -> Int {
  offers.count(it => end.is_running(it.host))
}

spec fn room_taken(offers: [Offer], end: Inventory) -> Int {
  offers.sum(it => if end.is_running(it.host) { it.room } else { 0 })
}

// The hosts that still run include all that have to, and have enough room between them.
spec fn covers(offers: [Offer], needed: Int, end: Inventory) -> Bool {
  room_taken(offers, end) >= needed and every it in offers {
    if it.must_run { end.is_running(it.host) }
  }
}

spec fn is_backup_group(inventory: Inventory, group: [MachineId]) -> Bool {
  every at, member in group {
    inventory.machines.has(member) and every earlier in 0..at {
      inventory.backups.has((member, group[earlier]))
        or inventory.backups.has((group[earlier], member))
    }
  }
}

proof fn no_steps_beat_a_lower_bound(start: Fleet, steps: [Step], count: Int) {
  require is_lower_bound(start.inventory, count)
  claim if outcome(start, steps) is some(end) { count <= end.inventory.running_count() }

  steps_end_within_the_rules(start, steps)
}

proof fn steps_end_within_the_rules(start: Fleet, steps: [Step]) {
  claim if outcome(start, steps) is some(end) { could_end_as(start.inventory, end.inventory) }

  if outcome(start, steps) is some(end) {
    prove every id, _ in start.inventory.hosts {
      every resource: Resource {
        every hour: Hour {
          settled_load(end.inventory, id, resource, hour)
            <= ceiling(start.inventory, id, resource, hour)
        }
      }
    } by {
      no_steps_overfill_a_host(start, steps, id, resource, hour)
    }
  }
}

proof fn every_ending_covers_the_demand(
  start: Inventory,
  end: Inventory,
  offers: [Offer],
  resource: Resource,
  hour: Hour,
) {
  require could_end_as(start, end) and offers.size == start.hosts.size
  require every at, offer in offers {
    offer.host == start.hosts.keys()[at] and is_offer(start, offer, resource, hour)
  }

  claim covers(offers, total_demand(start, resource, hour), end)
  claim taken(offers, end) == end.running_count()

  steps_keep_the_demand(start, end, resource, hour)
  each_host_is_counted_once(end, offers)
  the_loads_add_up(end, offers, resource, hour)
  prove every offer in offers {
    if not end.is_running(offer.host) { settled_load(end, offer.host, resource, hour) == 0 }
  } by {
    sum_bounds(end.machines.values(), it => settled_share(it, offer.host, resource, hour), 0, 0)
  }

  sum_le(
    offers,
    it => settled_load(end, it.host, resource, hour),
    it => if end.is_running(it.host) { it.room } else { 0 },
  )
}

proof fn steps_keep_the_demand(start: Inventory, end: Inventory, resource: Resource, hour: Hour) {
  require harms_nothing(start, end)
  claim total_demand(end, resource, hour) == total_demand(start, resource, hour)
}

proof fn each_host_is_counted_once(end: Inventory, offers: [Offer]) {
  require has_an_offer_each(end, offers)
  claim taken(offers, end) == end.running_count()
}

proof fn the_loads_add_up(end: Inventory, offers: [Offer], resource: Resource, hour: Hour) {
  require is_safe(end) and has_an_offer_each(end, offers)
  claim total_demand(end, resource, hour)
    == offers.sum(it => settled_load(end, it.host, resource, hour))

  prove every machine in end.machines.values() {
    offers.sum(it => settled_share(machine, it.host, resource, hour))
      == machine.demand(resource, hour)
  } by {
    if end.hosts.position(machine.destination()) is some(at) {
      sum_differs_at(offers, at, it => settled_share(machine, it.host, resource, hour), _ => 0)
    }
  }

  sum_by_rows_or_columns(
    end.machines.values(),
    offers,
    (machine, it) => settled_share(machine, it.host, resource, hour),
    machine => machine.demand(resource, hour),
    it => settled_load(end, it.host, resource, hour),
  )
}

// Trading one of the first `count` hosts for a later one gains no room, since they're the largest.
proof fn one_more_is_needed(ranked: [Offer], needed: Int, count: Int, end: Inventory) {
  require 0 <= count < ranked.size and covers(ranked, needed, end)
  require every j in 0..ranked.size {
    every i in 0..j {
      ranked[i].must_run or (not ranked[j].must_run and ranked[i].room >= ranked[j].room)
    }
  }

  require ranked[count].must_run or ranked[..count].sum(it => it.room) < needed
  claim count < taken(ranked, end)

  (first, rest, least) = (ranked[..count], ranked[count..], ranked[count].room)
  if not ranked[count].must_run {
    room_lost(first, least, end)
    room_gained(rest, least, end)

    // The hosts that run have more room than the first ones, which takes more of them.
    prove least * (taken(ranked, end) - count) > 0
  }
}

proof fn room_lost(offers: [Offer], least: Int, end: Inventory) {
  require every it in offers { end.is_running(it.host) or it.room >= least }
  claim offers.sum(it => it.room) - room_taken(offers, end)
    >= least * (offers.size - taken(offers, end))

  if offers.size > 0 { room_lost(offers[1..], least, end) }
}

proof fn room_gained(offers: [Offer], most: Int, end: Inventory) {
  require every it in offers { it.room <= most }
  claim room_taken(offers, end) <= most * taken(offers, end)

  if offers.size > 0 { room_gained(offers[1..], most, end) }
}

proof fn backups_need_a_host_each(start: Inventory, end: Inventory, group: [MachineId]) {
  require is_safe(end) and harms_nothing(start, end) and is_backup_group(start, group)
  claim group.size <= end.running_count()

  pigeonhole(
    group,
    id => end.machines.get(id)?.host else HostId(0),
    end.hosts.keys().filter(id => end.is_running(id)),
  )
}
