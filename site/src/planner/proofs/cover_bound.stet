// Why the bound with cover holds. Whichever host fails, every unpinned machine has a place on one
// of the others, in the room that their pinned machines leave.
part of bound

spec fn unpinned_demand(inventory: Inventory, resource: Resource, hour: Hour) -> Int {
  inventory.machines.values().sum(it => if it.is_pinned { 0 } else { it.demand(resource, hour) })
}

spec fn pinned_load(inventory: Inventory, host: HostId, resource: Resource, hour: Hour) -> Int {
  inventory.machines.values()
    .sum(it => if it.is_pinned and it.host == host { it.demand(resource, hour) } else { 0 })
}

spec fn is_restart_offer(
  inventory: Inventory,
  offer: Offer,
  resource: Resource,
  hour: Hour,
) -> Bool {
  host = inventory.hosts.get(offer.host) else return false
  host.is_off
    or offer.room >= host.capacity(resource) - pinned_load(inventory, offer.host, resource, hour)
}

// What a machine that isn't pinned asks of a host once the restarts are made.
spec fn restarted_share(
  end: Inventory,
  list: RestartList,
  id: MachineId,
  host: HostId,
  resource: Resource,
  hour: Hour,
) -> Int {
  machine = end.machines.get(id) else return 0
  place = list.get(id) else machine.host
  if not machine.is_pinned and place == host { machine.demand(resource, hour) } else { 0 }
}

spec fn restarted_load(
  end: Inventory,
  list: RestartList,
  host: HostId,
  resource: Resource,
  hour: Hour,
) -> Int {
  end.machines.keys().sum(id => restarted_share(end, list, id, host, resource, hour))
}

// The host no longer counts as running. Unlike a shutdown, this leaves its machines on it.
fn with_host_down(take inventory: Inventory, host: HostId) -> Inventory {
  if inventory.hosts.has(host) { inventory.hosts[host].is_off = true }
  inventory
}

proof fn moves_switch_nothing_off(start: Fleet, steps: [Step]) {
  claim if outcome(start, steps) is some(end) and steps.all(step => step is :move(_, _)) {
    identical(end.inventory.hosts, start.inventory.hosts)
  }

  if outcome(start, steps) is not none and steps.size > 0 {
    moves_switch_nothing_off(start, steps[..steps.size - 1])
  }
}

proof fn a_restart_needs_another_host(start: Inventory, end: Inventory, group: [MachineId]) {
  require is_safe(end) and harms_nothing(start, end) and has_cover(end)
  require is_backup_group(start, group) and group.size > 0
  require start.machines.get(group[0])?.is_pinned == false
  claim group.size < end.running_count()

  failed = end.machines[group[0]].host
  prove every list: RestartList {
    if is_restart_list(end, failed, list) { group.size < end.running_count() }
  } by {
    if list.get(group[0]) is some(to) and is_restart_list(end, failed, list) {
      // It restarts neither where it was, nor with one of its backups.
      prove every member in group { end.machines.get(member)?.host != to }
      a_spare_host_is_one_more(start, end, group, to)
    }
  }
}

proof fn a_spare_host_is_one_more(
  start: Inventory,
  end: Inventory,
  group: [MachineId],
  spare: HostId,
) {
  require is_safe(end) and harms_nothing(start, end) and is_backup_group(start, group)
  require end.is_running(spare)
    and every member in group { end.machines.get(member)?.host != spare }
  claim group.size < end.running_count()

  running = end.hosts.keys().filter(id => end.is_running(id))
  prove running.has(spare) and running.size == end.running_count()
  pigeonhole(group, id => end.machines.get(id)?.host else HostId(0), running)
}

proof fn a_failure_leaves_enough_room(
  start: Inventory,
  end: Inventory,
  offers: [Offer],
  largest: HostId,
  count: Int,
  resource: Resource,
  hour: Hour,
) {
  require is_safe(end) and harms_nothing(start, end) and has_cover(end) and start.machines.size > 0
  require has_an_offer_each(start, offers)
  require every offer in offers {
    not offer.must_run and (offer.host == largest or is_restart_offer(start, offer, resource, hour))
  }

  require every after: Inventory {
    if covers(offers, unpinned_demand(start, resource, hour), after) {
      count <= taken(offers, after)
    }
  }

  claim count < end.running_count()

  failed = if end.is_running(largest) { largest } else { end.machines.values()[0].host }
  after = with_host_down(end, failed)
  steps_keep_the_unpinned_demand(start, end, resource, hour)
  prove every offer in offers {
    if after.is_running(offer.host) { is_restart_offer(end, offer, resource, hour) }
  } by {
    steps_keep_the_pinned_load(start, end, offer.host, resource, hour)
  }

  prove every list: RestartList {
    if is_restart_list(end, failed, list) {
      room_taken(offers, after) >= unpinned_demand(end, resource, hour)
    }
  } by {
    the_restarts_fit(end, after, failed, list, offers, resource, hour)
  }

  prove covers(offers, unpinned_demand(start, resource, hour), after)
  each_host_is_counted_once(after, offers)
  prove after.running_count() < end.running_count()
}

proof fn steps_keep_the_unpinned_demand(
  start: Inventory,
  end: Inventory,
  resource: Resource,
  hour: Hour,
) {
  require harms_nothing(start, end)
  claim unpinned_demand(end, resource, hour) == unpinned_demand(start, resource, hour)
}

proof fn steps_keep_the_pinned_load(
  start: Inventory,
  end: Inventory,
  host: HostId,
  resource: Resource,
  hour: Hour,
) {
  require harms_nothing(start, end)
  claim pinned_load(end, host, resource, hour) == pinned_load(start, host, resource, hour)
}

proof fn the_restarts_fit(
  end: Inventory,
  after: Inventory,
  failed: HostId,
  list: RestartList,
  offers: [Offer],
  resource: Resource,
  hour: Hour,
) {
  require is_safe(end) and is_restart_list(end, failed, list) and has_an_offer_each(end, offers)
  require every offer in offers {
    after.is_running(offer.host) == (end.is_running(offer.host) and offer.host != failed)
      and if after.is_running(offer.host) { is_restart_offer(end, offer, resource, hour) }
  }

  claim room_taken(offers, after) >= unpinned_demand(end, resource, hour)

  the_restarted_loads_add_up(end, failed, list, offers, resource, hour)
  prove every offer in offers {
    restarted_load(end, list, offer.host, resource, hour)
      <= (if after.is_running(offer.host) { offer.room } else { 0 })
  } by {
    a_restarted_load_fits(end, failed, list, offer.host, resource, hour)
  }
}

proof fn a_restarted_load_fits(
  end: Inventory,
  failed: HostId,
  list: RestartList,
  host: HostId,
  resource: Resource,
  hour: Hour,
) {
  require is_safe(end) and is_restart_list(end, failed, list) and end.hosts.has(host)

  spec load = restarted_load(end, list, host, resource, hour)
  claim if host == failed or not end.is_running(host) { load <= 0 }
  claim load + pinned_load(end, host, resource, hour) <= end.hosts[host].capacity(resource)

  if host == failed or not end.is_running(host) {
    sum_bounds(
      end.machines.keys(),
      id => restarted_share(end, list, id, host, resource, hour),
      0,
      0,
    )
  }

  prove load + pinned_load(end, host, resource, hour)
    <= asked(end, host, resource, hour) + added(end, list, host, resource, hour)
}

proof fn the_restarted_loads_add_up(
  end: Inventory,
  failed: HostId,
  list: RestartList,
  offers: [Offer],
  resource: Resource,
  hour: Hour,
) {
  require is_safe(end) and is_restart_list(end, failed, list) and has_an_offer_each(end, offers)
  claim unpinned_demand(end, resource, hour)
    == offers.sum(it => restarted_load(end, list, it.host, resource, hour))

  prove every id in end.machines.keys() {
    offers.sum(it => restarted_share(end, list, id, it.host, resource, hour))
      == unpinned_share(end, id, resource, hour)
  } by {
    if end.hosts.position(list.get(id) else end.machines[id].host) is some(at) {
      sum_differs_at(
        offers,
        at,
        it => restarted_share(end, list, id, it.host, resource, hour),
        _ => 0,
      )
    }
  }

  sum_by_rows_or_columns(
    end.machines.keys(),
    offers,
    (id, it) => restarted_share(end, list, id, it.host, resource, hour),
    id => unpinned_share(end, id, resource, hour),
    it => restarted_load(end, list, it.host, resource, hour),
  )
}

spec fn unpinned_share(end: Inventory, id: MachineId, resource: Resource, hour: Hour) -> Int {
  machine = end.machines.get(id) else return 0
  if machine.is_pinned { 0 } else { machine.demand(resource, hour) }
}
