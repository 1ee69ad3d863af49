// A consolidation in progress: the steps that have been ticked off, and the plan for the rest.
import ./cover { Cover, has_every_list }
import ./editing { approve }
import ./fleet { Fleet, Step, is_carried_out, is_placed, is_temporary_stop }
import ./inventory { HostId, Inventory, MachineId }
import ./plan {
  Plan, brought_forward, is_needless_return, is_plan, keeps_what_works, may_go_first,
  move_under_way, other_steps, outcome,
}
import ./safety

// A step in the administrator's terms. It has names and not ids, so that a finished step still
// reads properly after its machine or host has been removed.
pub type Instruction = move(Trip) | shut_down(host: Text)
pub data Trip { machine: Text, from: Text, to: Text, is_temporary: Bool }

// A machine, and a host that it was sent to as a temporary stop.
pub data Stop { machine: MachineId, host: HostId }

pub data Job {
  plan: Plan,
  done: List<Instruction> = [],
  needs_planning: Bool = true,
  // The stops that were in use when the plan last changed, since the new plan may not show them.
  stops: List<Stop> = [],
}

pub fn Job.new(take start: Fleet) -> Job { Job { plan: Plan.under_way(start) } }

// Takes a changed inventory. The remaining steps are kept if they still work, for the planner to
// improve on, and otherwise only a move that's under way is.
pub fn Job.revise(edit self, inventory: Inventory) {
  claim if fails { identical(self, old self) } else { identical(@plan.fleet.inventory, inventory) }
  claim succeeds == safety.is_safe(inventory)
  claim if succeeds { @needs_planning and keeps_what_works(old @plan.steps, @plan) }
  claim @done == old @done

  revised = approve(inventory)
  @stops = @stops_in(inventory)
  @plan = Plan.keeping(revised, @plan.steps)
  @needs_planning = true
}

// Replaces the remaining steps. Returns false, and keeps the old ones, if the new ones don't work.
pub fn Job.adopt(edit self, steps: [Step]) -> Bool {
  claim identical(@plan.fleet, old @plan.fleet) and @done == old @done and not @needs_planning
  claim result == is_plan(old @plan.fleet, steps)
  claim if result { @plan.steps == steps } else { @plan.steps == old @plan.steps }

  @needs_planning = false
  @stops = @stops_in(@plan.fleet.inventory)
  @plan = Plan.checked(copy @plan.fleet, steps) else return false
  true
}

// Takes a step to the top of those that are left. Returns false, and changes nothing, if they
// wouldn't work in that order.
pub fn Job.do_next(edit self, chosen: Size) -> Bool {
  require chosen < @plan.steps.size
  claim result == may_go_first(old @plan, chosen)
  claim if result {
    @plan.steps == brought_forward(old @plan.steps, chosen)
  } else {
    identical(self, old self)
  }

  // No step is added or dropped, and nothing is started, finished, pinned or planned again.
  claim is_permutation(@plan.steps, old @plan.steps)
  claim identical(@plan.fleet, old @plan.fleet)
  claim identical(self, Job { ..old self, plan: @plan })

  @plan = @plan.starting_with(chosen) else return false
  true
}

pub fn Job.tick_off(edit self) {
  claim if (old @plan.steps).is_empty() {
    identical(self, old self)
  } else {
    @done == old @done + [(old self).remaining()[0]]
      and @plan.steps == old @plan.steps[1..]
      and is_carried_out(old @plan.fleet.inventory, @plan.fleet.inventory, old @plan.steps[0])
      and @needs_planning == old @needs_planning
  }

  // With the box ticked, no host goes off unless there's then a list for each that still runs.
  spec was = old @plan.fleet.inventory
  claim if was.needs_cover and @plan.fleet.inventory.hosts != was.hosts {
    has_every_list(Cover(@plan.fleet))
  }

  // A printed list stays right, since no step's number or wording changes.
  claim @done + @remaining() == old @done + (old self).remaining()

  @done.push(@remaining().first() else return)
  var advanced = copy @plan
  advanced.advance() catch _ { panic("a plan's first step is never refused") }
  @stops = @stops_in(advanced.fleet.inventory)
  @plan = advanced
}

pub fn Job.start_move(edit self) {
  spec before = old @plan.fleet.inventory
  claim match (old @plan.steps).first() {
    some(:move(id, to)) =>
      is_placed(before, @plan.fleet.inventory, id, before.machines[id].host, to)
    else => identical(self, old self)
  }

  claim @plan.steps == old @plan.steps
    and @done == old @done
    and @needs_planning == old @needs_planning

  some(:move(machine, to)) = @plan.steps.first() else return
  var started = copy @plan.fleet
  started.start_move(machine, to) catch _ { return }
  @plan = Plan.proved(started, @plan.steps)
}

// The fleet may have been edited since the move began, so that it couldn't begin again.
pub fn Job.cancel_move(edit self) {
  spec before = old @plan.fleet.inventory
  claim match (old @plan.steps).first() {
    some(:move(id, _)) => is_placed(
      before,
      @plan.fleet.inventory,
      id,
      before.machines[id].host,
      none,
    ) and @needs_planning
    else => identical(self, old self)
  }

  // A needless return goes with the canceled move. Any other steps are kept if they still work.
  spec was = old @plan
  claim every back in 1..was.steps.size {
    if is_needless_return(was, back) { @plan.steps == other_steps(was, back) }
  }

  claim keeps_what_works(was.steps, @plan)
    or any back in 1..was.steps.size { is_needless_return(was, back) }

  claim not @is_moving() and @done == old @done

  some(:move(machine, _)) = @plan.steps.first() else return
  var canceled = copy @plan.fleet
  canceled.cancel_move(machine)
  @stops = @stops_in(canceled.inventory)
  @plan = @plan.without_round_trip() else Plan.keeping(canceled, @plan.steps)
  @needs_planning = true
}

pub fn Job.advice_to_cancel(self) -> Text? {
  claim (result is not none) == any back in 1..@plan.steps.size { is_needless_return(@plan, back) }

  some(:move(id, _)) = @plan.steps.first() else return none
  _ = try @plan.without_round_trip()
  "Canceling this move would save moving {@plan.fleet.inventory.machines[id].name} back."
}

pub fn Job.is_moving(self) -> Bool {
  claim result == any _, machine in @plan.fleet.inventory.machines { machine.moving_to is not none }

  move_under_way(@plan.fleet) is not none
}

// The machines that are only stopping on a retiring host, and that no pin holds there.
pub fn Job.must_leave(self) -> List<MachineId> {
  inventory = @plan.fleet.inventory
  stops = @stops_in(inventory)
  inventory.machines.keys().filter(id => {
    machine = inventory.machines[id]
    stops.has(Stop { machine: id, host: machine.destination() })
      and inventory.hosts[machine.destination()].wish == :retire
      and not machine.is_pinned
  })
}

// The stops on retiring hosts that are in use, and that the steps take their machines on from.
pub fn Job.stops_to_clear(self) -> List<Stop> {
  inventory = @plan.fleet.inventory
  @stops_in(inventory).filter(stop => {
    inventory.hosts[stop.host].wish == :retire
      and @plan.steps.any(step => step is :move(id, to) and id == stop.machine and to != stop.host)
  })
}

// Of the earlier stops and the next step's, those that are in use in this inventory.
fn Job.stops_in(self, inventory: Inventory) -> List<Stop> {
  var stops = copy @stops
  if @plan.steps.first() is some(:move(machine, host))
      and is_temporary_stop(@plan.steps, 0)
      and not stops.has(Stop { machine, host }) {
    stops.push(Stop { machine, host })
  }

  stops.filter(stop => inventory.machines.get(stop.machine)?.is_on(stop.host) == true)
}

pub fn last_trip(history: [Instruction], machine: Str) -> Trip? {
  for instruction in reverse history {
    if instruction is :move(trip) and trip.machine == machine { return trip }
  }

  none
}

pub fn Job.remaining(self) -> List<Instruction> {
  claim never panics
  claim result.size == @plan.steps.size
  claim every at, instruction in result { describes(instruction, @plan, at) }

  inventory = @plan.fleet.inventory
  var places = Map.of_pairs(inventory.machines.map((id, machine) => (id, machine.host)))
  var instructions = List<Instruction>()
  for at, step in @plan.steps {
    invariant instructions.size == at
    invariant every earlier in 0..at { describes(instructions[earlier], @plan, earlier) }
    invariant outcome(@plan.fleet, @plan.steps[..at]) is some(then)
      and every id, _ in inventory.machines {
        places.get(id) == then.inventory.machines.get(id)?.host
      }

    proof plan.takes_each_step_in_turn(@plan.fleet, @plan.steps, at)
    prove if step is :move(_, to) {
      outcome(@plan.fleet, @plan.steps[..at]) is some(then) and then.inventory.hosts.keys().has(to)
    }

    prove if step is :move(_, to) { inventory.hosts.has(to) }
    prove every id, _ in inventory.machines {
      places.get(id) is some(host) and inventory.hosts.has(host)
    }

    instructions.push(match step {
      :shut_down(host) => :shut_down(inventory.hosts[host].name)
      :move(machine, to) => :move(Trip {
        machine: inventory.machines[machine].name,
        from: inventory.hosts[replace(edit places[machine], to)].name,
        to: inventory.hosts[to].name,
        is_temporary: is_temporary_stop(@plan.steps, at),
      })
    })
  }

  instructions
}

// The instruction names the step's machine, the host that it's on when the step's turn comes, and
// the host that it goes to. That's a temporary stop just when the machine moves again.
spec fn describes(instruction: Instruction, planned: Plan, at: Int) -> Bool {
  step = planned.steps.get(at) else return false
  then = outcome(planned.fleet, planned.steps[..at])?.inventory else return false
  later = planned.steps[at + 1..]
  match (step, instruction) {
    (:shut_down(id), :shut_down(name)) => then.hosts.get(id)?.name == name
    (:move(id, to), :move(trip)) => then.machines.get(id) is some(machine)
      and machine.name == trip.machine
      and then.hosts.get(machine.host)?.name == trip.from
      and then.hosts.get(to)?.name == trip.to
      and trip.is_temporary == any next in later { next is :move(moved, _) and moved == id }
    else => false
  }
}

// Every step as plain text, for a ticket or a printout.
pub fn Job.checklist(self) -> Text {
  var text = ""
  for at, instruction in @done + @remaining() {
    tick = if at < @done.size { "x" } else { " " }
    note = if instruction is :move(trip) and trip.is_temporary { " (temporary stop)" } else { "" }
    text.add("{at + 1}. [{tick}] {instruction.sentence()}{note}\n")
  }

  text
}

pub fn Instruction.sentence(self) -> Text {
  match self {
    :move(trip) => "Move {trip.machine} from {trip.from} to {trip.to}"
    :shut_down(host) => "Switch off {host}"
  }
}
