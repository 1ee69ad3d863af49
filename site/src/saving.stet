// A job as it's kept in the browser. It's checked against the rules again whenever it's read.
import json { Json }
import ./rules/fleet { Fleet, Step }
import ./rules/inventory { Inventory }
import ./rules/job { Instruction, Job, Stop, last_trip }
import ./rules/plan { Plan, is_plan, keeps_what_works, replay }

pub data Saved {
  inventory: Inventory,
  steps: List<Step>,
  done: List<Instruction>,
  needs_planning: Bool,
  stops: List<Stop>? = none,
  // Each change of hers has a higher one than the last. Earlier versions of the page saved none.
  revision: Int = 0,
}

pub Saved is Json

pub fn Saved.new(from: Job, revision: Int = 0) -> Saved {
  Saved {
    inventory: from.plan.fleet.inventory,
    steps: from.plan.steps,
    done: from.done,
    needs_planning: from.needs_planning,
    stops: from.stops,
    revision,
  }
}

pub fn Saved.restore(self) -> Job? {
  claim never panics
  claim terminates
  claim if result is some(job) {
    identical(job.plan.fleet.inventory, @inventory)
      and job.done == @done
      and keeps_what_works(@steps, job.plan)
      and job.needs_planning == (@needs_planning or not is_plan(job.plan.fleet, @steps))
  }

  start = Fleet(@inventory) catch _ { return none }
  kept = Plan.keeping(start, @steps)
  are_dropped = kept.steps != @steps

  // Steps that can't be taken mean a damaged save. Ones that just fill a retiring host, lose cover,
  // or put off the move that's under way, are planned again.
  if are_dropped and replay(kept.fleet, @steps) is none { return none }
  Job {
    plan: kept,
    done: @done,
    needs_planning: @needs_planning or are_dropped,
    stops: @stops else @stops_by_name(),
  }
}

// An earlier version of the page saved no stops, but its finished steps show them.
fn Saved.stops_by_name(self) -> List<Stop> {
  @inventory.machines
    .filter((_, machine) => last_trip(@done, machine.name)?.is_temporary == true)
    .map((id, machine) => Stop { machine: id, host: machine.host })
}

pub proof fn every_job_is_restored_as_it_was(job: Job) { claim Saved(job).restore() == job }

pub fn read_saved(text: Str) -> Saved? {
  saved = try json.try_decode<Saved>(text)
  _ = try saved.restore()
  saved
}
