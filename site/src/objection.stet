// Why a step can't go to the top of the list, in the administrator's words.
import ./rules/fleet { Refusal }
import ./rules/job { Instruction, Job }
import ./rules/plan { move_under_way }

// For a step that `Job.do_next` has refused. Steps have the numbers that the list shows.
pub fn objection_to(job: Job, chosen: Size) -> Text {
  "Step {number(job, chosen)} can't be next: {reason(job, chosen)}."
}

fn number(job: Job, at: Int) -> Int { job.done.size + at + 1 }

fn reason(job: Job, chosen: Size) -> Text {
  if move_under_way(job.plan.fleet) is some(:move(id, _)) {
    return "{job.plan.fleet.inventory.machines[id].name} is moving. Finish or cancel its move first"
  }

  worded = job.remaining()
  if job.plan.earlier_move(chosen) is some(at) and worded[at] is :move(trip) {
    return "{trip.machine} has to move to {trip.to} first, in step {number(job, at)}"
  }

  var fleet = copy job.plan.fleet
  fleet.carry_out(job.plan.steps[chosen]) catch refusal { return obstacle(worded[chosen], refusal) }

  // Only a step that it passes can be spoiled, since the later ones find the fleet as they did.
  for at, step in job.plan.steps[..chosen] {
    fleet.carry_out(step) catch refusal {
      return "in step {number(job, at)}, {obstacle(worded[at], refusal)}"
    }
  }

  "after a shutdown in that order, no cover was found for a host that still runs"
}

fn obstacle(instruction: Instruction, refusal: Refusal) -> Text {
  match (instruction, refusal) {
    (:shut_down(host), :not_empty) => "{host} wouldn't be empty"
    (:move(trip), :no_room) => "{trip.to} would have no room for {trip.machine}"
    (:move(trip), :meets_backup) => "{trip.machine} would share {trip.to} with its backup"
    (:move(trip), :not_running) => "{trip.to} would be off before {trip.machine} moves there"
    else => panic("no other refusal depends on the order of the steps")
  }
}
