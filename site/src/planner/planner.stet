// Proposes which hosts to empty, and the steps that empty them. This file chooses among the
// candidates, emptying.stet searches for one, and score.stet says which is better.
import ../rules/fleet { Step }
import ../rules/inventory { Inventory, MachineId }
import ../rules/plan { Plan, is_plan }
import ./emptying { search_from }
import ./score { Score, adds_shutdowns, is_better, is_sent_on }

// Returns the best steps that it finds from where the plan's fleet is now. Those are the plan's own
// unless others move more of the machines in `must_leave`, or save a host or a move, so that
// someone who's halfway through isn't sent another way for nothing.
pub fn propose(current: Plan, seed: Int = 0, must_leave: [MachineId] = []) -> List<Step> {
  claim result == current.steps
    or is_better(current.fleet.inventory, must_leave, result, current.steps)

  // Nor is it enough to beat them by a host that they leave idle, such as one that was just added.
  claim every id, _ in current.fleet.inventory.hosts {
    longer = current.steps + [Step.shut_down(id)]
    if is_plan(current.fleet, longer) {
      not is_better(current.fleet.inventory, must_leave, longer, result)
    }
  }

  // No host or move is saved by stranding a machine.
  claim if every id in must_leave { is_sent_on(current.fleet.inventory, current.steps, id) } {
    every id in must_leave { is_sent_on(current.fleet.inventory, result, id) }
  }

  // The search starts afresh, so it can miss that the old steps leave a host idle. That makes them
  // a candidate twice: as they are, and with such hosts switched off at the end.
  kept = current.steps
  found = search_from(current, seed, must_leave)
  extended = kept + current.last_shutdowns()
  proof no_single_shutdown_beats_the_last_ones(current, must_leave)

  // Ties go to the earliest of the three.
  start = current.fleet.inventory
  better_of(start, must_leave, better_of(start, must_leave, kept, found), extended)
}

// The challenger wins only if it's strictly better.
fn better_of(
  start: Inventory,
  must_leave: [MachineId],
  holder: [Step],
  challenger: [Step],
) -> List<Step> {
  claim result
    == (if is_better(start, must_leave, challenger, holder) { challenger } else { holder })

  is_beaten = Score(start, must_leave, challenger).beats(Score(start, must_leave, holder))
  if is_beaten { challenger } else { holder }
}

proof fn no_single_shutdown_beats_the_last_ones(current: Plan, must_leave: [MachineId]) {
  spec start = current.fleet.inventory
  claim every id, _ in start.hosts {
    longer = current.steps + [Step.shut_down(id)]
    if is_plan(current.fleet, longer) {
      not is_better(start, must_leave, longer, current.steps + current.last_shutdowns())
    }
  }

  adds_shutdowns(start, must_leave, current.steps, current.last_shutdowns())
  prove every id, _ in start.hosts {
    longer = current.steps + [Step.shut_down(id)]
    if is_plan(current.fleet, longer) {
      not is_better(start, must_leave, longer, current.steps + current.last_shutdowns())
    }
  } by {
    adds_shutdowns(start, must_leave, current.steps, [Step.shut_down(id)])
  }
}
