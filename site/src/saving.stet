// A job as it's kept in the browser. It's checked against the rules again whenever it's read.
import json { Json }
import ./rules/fleet { Fleet, Step }
import ./rules/inventory { Inventory }
import ./rules/job { Instruction, Job }
import ./rules/plan { Plan, replay }

pub data Saved {
  inventory: Inventory,
  steps: List<Step>,
  done: List<Instruction>,
  needs_planning: Bool,
}

pub Saved is Json

pub fn Saved.new(from: Job) -> Saved {
  Saved {
    inventory: from.plan.fleet.inventory,
    steps: from.plan.steps,
    done: from.done,
    needs_planning: from.needs_planning,
  }
}

pub fn Saved.restore(self) -> Job? {
  start = Fleet(@inventory) catch _ { return none }
  if Plan.checked(start, @steps) is some(kept) {
    return Job { plan: kept, done: @done, needs_planning: @needs_planning }
  }

  // Steps that can't be taken mean a damaged save. Ones that just fill a retiring host are dropped.
  _ = try replay(start, @steps)
  Job { plan: Plan.under_way(start), done: @done, needs_planning: true }
}

pub fn read_saved(text: Str) -> Saved? {
  saved = try json.try_decode<Saved>(text)
  _ = try saved.restore()
  saved
}
