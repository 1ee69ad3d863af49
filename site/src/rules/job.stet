// A consolidation in progress: the steps that have been ticked off, and the plan for the rest.
import ./editing { approve }
import ./fleet { Fleet, Step }
import ./inventory { Inventory, MachineId }
import ./plan { Plan, is_plan, keeps_what_works, move_under_way }
import ./safety

// A step in the administrator's terms. It has names and not ids, so that a finished step still
// reads properly after its machine or host has been removed.
pub type Instruction = move(Trip) | shut_down(host: Text)
pub data Trip { machine: Text, from: Text, to: Text, is_temporary: Bool }

pub data Job { plan: Plan, done: List<Instruction> = [], needs_planning: Bool = true }

pub fn Job.new(take start: Fleet) -> Job { Job { plan: Plan.under_way(start) } }

// Takes a changed inventory. The remaining steps are kept if they still work, for the planner to
// improve on, and otherwise only a move that's under way is.
pub fn Job.revise(edit self, inventory: Inventory) {
  claim if fails { identical(self, old self) } else { identical(@plan.fleet.inventory, inventory) }
  claim succeeds == safety.is_safe(inventory)
  claim if succeeds { @needs_planning and keeps_what_works(old @plan.steps, @plan) }
  claim @done == old @done

  revised = approve(inventory)
  @plan = Plan.checked(revised, @plan.steps) else Plan.under_way(revised)
  @needs_planning = true
}

// Replaces the remaining steps. Returns false, and keeps the old ones, if the new ones don't work.
pub fn Job.adopt(edit self, steps: [Step]) -> Bool {
  claim identical(@plan.fleet, old @plan.fleet) and @done == old @done and not @needs_planning
  claim result == is_plan(old @plan.fleet, steps)
  claim if result { @plan.steps == steps } else { @plan.steps == old @plan.steps }

  @needs_planning = false
  @plan = Plan.checked(copy @plan.fleet, steps) else return false
  true
}

pub fn Job.tick_off(edit self) {
  @done.push(@remaining().first() else return)
  @plan.advance() catch _ { panic("a plan's first step is never refused") }
}

pub fn Job.start_move(edit self) {
  some(:move(machine, to)) = @plan.steps.first() else return
  var started = copy @plan.fleet
  started.start_move(machine, to) catch _ { return }
  @plan = Plan.checked(started, @plan.steps) else panic("a started move can be finished")
}

// The fleet may have been edited since the move began, so that it couldn't begin again.
pub fn Job.cancel_move(edit self) {
  some(:move(machine, _)) = @plan.steps.first() else return
  var canceled = copy @plan.fleet
  canceled.cancel_move(machine)
  @plan = Plan.checked(canceled, @plan.steps) else Plan.under_way(canceled)
  @needs_planning = true
}

pub fn Job.is_moving(self) -> Bool {
  claim result == any _, machine in @plan.fleet.inventory.machines { machine.moving_to is not none }

  move_under_way(@plan.fleet) is not none
}

// The machines that this plan takes off a retiring host, and that may only be stopping there. A
// plan that left one behind would be shorter, so any plan that replaces this one has to move them
// too. Finished steps don't have ids, so after any temporary stop, every machine is in doubt.
pub fn Job.must_leave(self) -> List<MachineId> {
  inventory = @plan.fleet.inventory
  has_stopped = @done.any(it => it is :move(trip) and trip.is_temporary)
  inventory.machines.keys().filter(id => {
    machine = inventory.machines[id]
    place = machine.moving_to else machine.host
    inventory.hosts[place].wish == :retire
      and (has_stopped or machine.moving_to is not none)
      and @plan.steps.any(step => step.moves(id) and step != :move(id, place))
  })
}

pub fn Job.remaining(self) -> List<Instruction> {
  inventory = @plan.fleet.inventory
  var places = Map.of_pairs(inventory.machines.map((id, machine) => (id, machine.host)))
  var instructions = List<Instruction>()
  for at, step in @plan.steps {
    instructions.push(match step {
      :shut_down(host) => :shut_down(inventory.hosts[host].name)
      :move(machine, to) => :move(Trip {
        machine: inventory.machines[machine].name,
        from: inventory.hosts[replace(edit places[machine], to)].name,
        to: inventory.hosts[to].name,
        is_temporary: @plan.steps[at + 1..].any(later => later.moves(machine)),
      })
    })
  }

  instructions
}

// Every step as plain text, for a ticket or a printout.
pub fn Job.checklist(self) -> Text {
  var text = ""
  for at, instruction in @done + @remaining() {
    tick = if at < @done.size { "x" } else { " " }
    note = if instruction is :move(trip) and trip.is_temporary { " (temporary stop)" } else { "" }
    text.add("{at + 1}. [{tick}] {instruction.sentence()}{note}\n")
  }

  text
}

pub fn Instruction.sentence(self) -> Text {
  match self {
    :move(trip) => "Move {trip.machine} from {trip.from} to {trip.to}"
    :shut_down(host) => "Switch off {host}"
  }
}
