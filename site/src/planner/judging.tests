// What the tests of plans share. They judge a plan by where it ends, and not by the planner's
// score.
import ../rules/cover { can_fail }
import ../rules/fleet { Fleet }
import ../rules/inventory { Inventory }
import ../rules/job { Job }
import ../rules/plan { Plan }
import ./planner { propose }

// Plans the job as the page does, and expects the steps to pass their check.
pub fn plan_again(edit job: Job) {
  is_adopted = job.adopt(propose(job.plan, must_leave: job.must_leave()))
  expect is_adopted
}

// For comparing plans from one fleet: marked hosts that end up off, all that do, then fewer steps.
pub fn merit(planned: Plan) -> (Int, Int, Int) {
  off = planned.final_inventory().hosts.values().filter(host => host.is_off)
  (off.count(host => host.wish == :retire), off.size, -planned.steps.size)
}

pub fn has_newcomer_on_marked_host(start: Fleet, end: Fleet) -> Bool {
  end.inventory.machines.any((id, machine) => {
    was = start.inventory.machines[id]
    machine.host != (was.moving_to else was.host)
      and end.inventory.hosts[machine.host].wish == :retire
  })
}

pub fn survives(inventory: Inventory) -> Bool {
  inventory.hosts.all((id, host) => host.is_off or can_fail(inventory, id))
}
