// What the rest of a job will achieve, in figures and in words.
import ./outages { Assurance }
import ./planner/bound { is_unbeatable, needs_hosts }
import ./rules/cover { Cover, has_every_list }
import ./rules/demand { Resource, hours_in_day }
import ./rules/fleet { Fleet, Step }
import ./rules/inventory { Inventory }
import ./rules/job { Job }
import ./rules/plan { Plan, outcome }
import ./standby { Standby, standby_of }

// A longer list of names is cut short.
const most_names = 6

// The page states these two as facts about every possible plan, so each has a claim.
const all_are_needed = "Every running host is needed"
const none_is_better = "No plan could switch off more."

pub data Figure { key label: Text, now: Text, after: Text }

pub data Outlook {
  headline: Text,
  detail: Text,
  figures: List<Figure>,
  assurance: Assurance? = none,
}

pub fn Outlook.new(job: Job) -> Outlook {
  claim if result.headline == all_are_needed {
    needs_hosts(job.plan.fleet, job.plan.fleet.inventory.running_count())
  }

  claim if result.assurance is some(said) {
    outcome(job.plan.fleet, job.plan.steps) is some(after)
      and (said.finding == "any one host can fail") == has_every_list(Cover(after))
  }

  now = job.plan.fleet.inventory
  last = job.plan.fleet_after(job.plan.steps.size)
  end = last.inventory

  var figures: List<Figure> = [
    Figure { label: "Hosts running", now: "{now.running_count()}", after: "{end.running_count()}" },
  ]
  for resource in Resource.all {
    figures.push(Figure {
      label: "{resource.label} used at peak",
      now: "{percent_used(now, resource)}%",
      after: "{percent_used(end, resource)}%",
    })
  }

  if job.needs_planning {
    return Outlook { headline: "Planning…", detail: "Looking for hosts to empty.", figures }
  }

  is_best = is_unbeatable(job.plan.fleet, end.running_count())
  left_on = standbys(last, [], :for_good)
  sentences = [
    proposal(job),
    waiting_for_cover(standbys(job.plan.fleet, job.plan.steps, :until_its_turn)),
    standing_by(left_on),
    missed_wishes(last),
    verdict(job, is_best),
  ]
  Outlook {
    headline: headline(job, end, is_best, not left_on.is_empty()),
    detail: sentences.filter(it => not it.is_empty()).join(" "),
    figures,
    assurance: Assurance(last, not job.plan.steps.is_empty()),
  }
}

fn headline(job: Job, end: Inventory, is_best: Bool, has_standby: Bool) -> Text {
  running_at_end = end.running_count()
  running_now = job.plan.fleet.inventory.running_count()
  off = job.plan.fleet.inventory.hosts.size - running_now
  if running_at_end < running_now {
    "Switch off {running_now - running_at_end} of {running_now.with_noun("host", "hosts")}"
  } else if off > 0 and has_switched_off(job) and job.plan.steps.is_empty() {
    "All done: {off.with_noun("host", "hosts")} switched off"
  } else if is_best {
    all_are_needed
  } else if has_standby {
    "No way was found to switch off a host"
  } else {
    "No way was found to empty a host"
  }
}

fn has_switched_off(job: Job) -> Bool { job.done.any(instruction => instruction is :shut_down(_)) }

fn proposal(job: Job) -> Text {
  var hosts = List<Text>(), moves = 0, stops = 0
  for instruction in job.remaining() {
    match instruction {
      :shut_down(host) => hosts.push(host)
      :move(trip) => {
        moves += 1
        if trip.is_temporary { stops += 1 }
      }
    }
  }

  if hosts.is_empty() { return clearing_stops(job) }
  if moves == 0 { return "Nothing is left on {listed(hosts)}." }
  with_stops = if stops == 0 {
    ""
  } else {
    ", with {stops.with_noun("temporary stop", "temporary stops")}"
  }

  // If the hosts are empty already, the moves are there for cover.
  now = job.plan.fleet.inventory
  is_for_cover = now.needs_cover
    and not job.plan.steps.any(step => step is :shut_down(id) and not now.guests(id).is_empty())
  verb = if is_for_cover { "Switching off" } else { "Emptying" }
  "{verb} {listed(hosts)} takes {moves.with_noun("move", "moves")}{with_stops}."
}

// Why there are steps to take, though they switch nothing off.
fn clearing_stops(job: Job) -> Text {
  stops = job.stops_to_clear()
  if stops.is_empty() { return "" }
  hosts = job.plan.fleet.inventory.hosts
    .filter((id, _) => stops.any(stop => stop.host == id))
    .map((_, host) => host.name)
  subject = if job.plan.steps.size == 1 { "This step is" } else { "These steps are" }
  noun = if stops.size == 1 { "stop" } else { "stops" }
  "{subject} there to clear the temporary {noun} on {listed(hosts)}."
}

// The names of the hosts that are this kind of standby.
fn standbys(fleet: Fleet, future: [Step], kind: Standby) -> List<Text> {
  fleet.inventory.hosts
    .filter((id, _) => standby_of(fleet, id, future) == kind)
    .map((_, host) => host.name)
}

fn waiting_for_cover(names: [Text]) -> Text {
  match names {
    [] => ""
    [name] => "{name} stays on for cover until its turn."
    else => "{listed(names)} stay on for cover until their turn."
  }
}

fn standing_by(names: [Text]) -> Text {
  match names {
    [] => ""
    [name] => "{name} stays on for cover, in case another host fails."
    else => "{listed(names)} stay on for cover, in case another host fails."
  }
}

fn missed_wishes(end: Fleet) -> Text {
  missed = end.inventory.hosts
    .filter(
      (id, host) => host.wish == :retire and not host.is_off and standby_of(end, id, []) is none
    )
    .values()
  if missed.is_empty() {
    ""
  } else {
    "The planner couldn't empty {listed(missed.map(host => host.name))}."
  }
}

fn verdict(job: Job, is_best: Bool) -> Text {
  proved require if is_best { switches_off_the_most(job.plan) }
  claim if result == none_is_better { switches_off_the_most(job.plan) }

  if job.plan.steps.is_empty() and not has_switched_off(job) {
    advice(job.plan.fleet.inventory)
  } else if is_best {
    none_is_better
  } else {
    "No way was found to switch off more."
  }
}

spec fn switches_off_the_most(planned: Plan) -> Bool {
  outcome(planned.fleet, planned.steps) is some(end)
    and needs_hosts(planned.fleet, end.inventory.running_count())
}

fn advice(inventory: Inventory) -> Text {
  var changes = List<Text>()
  if inventory.machines.any((_, machine) => machine.is_pinned) { changes.push("fewer pins") }
  if inventory.hosts.any((_, host) => host.wish == :keep and not host.is_off) {
    changes.push("fewer kept hosts")
  }

  if inventory.fill_limit < 100 { changes.push("a higher fill limit") }
  if inventory.needs_cover { changes.push(`unticking "Survive the loss of any one host"`) }
  if changes.is_empty() { return "" }
  choices = listed(changes, conjunction: "or")
  "{choices[..1].upper_ascii()}{choices[1..]} may make room."
}

// The whole fleet's demand in its busiest hour, as a share of what the running hosts have.
fn percent_used(inventory: Inventory, resource: Resource) -> Int {
  capacity =
    inventory.hosts.values().filter(host => not host.is_off).sum(host => host.capacity(resource))
  if capacity == 0 { return 0 }

  machines = inventory.machines.values()
  var peak = 0
  for hour in 0..hours_in_day {
    peak = max(peak, machines.sum(machine => machine.demand(resource, hour)))
  }

  (peak * 100).ceil_div(capacity)
}

pub fn listed(names: [Text], conjunction: Str = "and") -> Text {
  if names.size == 1 { return names[0] }
  if names.size > most_names {
    return "{names[..most_names].join(", ")} and {names.size - most_names} more"
  }

  "{names[..names.size - 1].join(", ")} {conjunction} {names[names.size - 1]}"
}

expect listed(["a", "b", "c"]) == "a, b and c"
expect listed(["a", "b", "c", "d", "e", "f", "g", "h"]) == "a, b, c, d, e, f and 2 more"
