// Whether an empty host can be switched off. The planner, the rack and the summary all ask here.
part of plan

// The fleet with this host off, if the rules allow that. With the box ticked, the hosts that are
// left have to be covered too.
pub fn after_shutdown(current: Fleet, host: HostId) -> Fleet? {
  // This saves copying the fleet for each host that's in use.
  if current.inventory.has_guests(host) { return none }
  after = try after_step(copy current, :shut_down(host))
  if after.inventory.needs_cover and not is_covered(after) { none } else { after }
}

// Switches off each of these hosts that can go when its turn comes, and returns those steps.
pub fn switch_off_idle(edit current: Fleet, hosts: [HostId]) -> List<Step> {
  claim every step in result { step is :shut_down(id) and hosts.has(id) }
  claim if result.is_empty() {
    identical(current, old current) and every id in hosts { after_shutdown(current, id) is none }
  }

  var steps = List<Step>()
  for id in hosts {
    current = after_shutdown(current, id) else continue
    steps.push(:shut_down(id))
  }

  steps
}

// The shutdowns that could follow the last step. Marked hosts go first, in case cover needs one of
// the idle hosts to stay.
pub fn Plan.last_shutdowns(self) -> List<Step> {
  claim every step in result { step is :shut_down(_) }
  claim every id, host in @fleet.inventory.hosts {
    if is_plan(@fleet, @steps + [Step.shut_down(id)]) {
      result.first() is some(:shut_down(first))
        and (host.wish != :retire or @fleet.inventory.hosts.get(first)?.wish == :retire)
    }
  }

  hosts = @fleet.inventory.hosts
  var end = @fleet_after(@steps.size)
  prove every id, _ in hosts {
    if is_plan(@fleet, @steps + [Step.shut_down(id)]) { after_shutdown(end, id) is not none }
  } by {
    takes_one_more_step(@fleet, @steps + [Step.shut_down(id)], @steps.size)
  }

  marked = hosts.keys().filter(id => hosts[id].wish == :retire)
  others = hosts.keys().filter(id => hosts[id].wish != :retire)
  prove every id, host in hosts {
    if host.wish == :retire { marked.has(id) } else { others.has(id) }
  }

  first = switch_off_idle(edit end, marked)
  prove if first.first() is some(step) { step is :shut_down(id) and hosts.get(id)?.wish == :retire }
  first + switch_off_idle(edit end, others)
}
