// What makes one plan better than another. The specs state that for the prover, and the code is
// proved to agree with them.
import ../rules/fleet { Step }
import ../rules/inventory { Inventory, MachineId }

pub data Score { machines_sent_on: Int, marked_shutdowns: Int, shutdowns: Int, moves: Int }

// `must_leave` has the machines that are at a temporary stop on a marked host.
pub fn Score.new(inventory: Inventory, must_leave: [MachineId], steps: [Step]) -> Score {
  claim result.machines_sent_on == count_sent_on(inventory, must_leave, steps)
  claim result.marked_shutdowns == count_marked_shutdowns(inventory, steps)
  claim result.shutdowns == count_shutdowns(steps)
  claim result.moves == steps.size - count_shutdowns(steps)

  var marked_shutdowns = 0, shutdowns = 0, moves = 0
  for step in steps {
    match step {
      :shut_down(host) => {
        shutdowns += 1
        if inventory.hosts[host].wish == :retire { marked_shutdowns += 1 }
      }
      :move(_, _) => moves += 1
    }
  }

  machines_sent_on = must_leave.count(id => has_onward_move(inventory, steps, id))
  Score { machines_sent_on, marked_shutdowns, shutdowns, moves }
}

// What matters most comes first. More is better, except of moves.
pub fn Score.beats(self, other: Score) -> Bool {
  (@machines_sent_on, @marked_shutdowns, @shutdowns, -@moves)
    > (other.machines_sent_on, other.marked_shutdowns, other.shutdowns, -other.moves)
}

// True if the steps take the machine away from where it is, or from where it's moving to.
fn has_onward_move(inventory: Inventory, steps: [Step], id: MachineId) -> Bool {
  claim result == is_sent_on(inventory, steps, id)

  machine = inventory.machines.get(id) else return false
  steps.any(step => step is :move(moved, to) and moved == id and to != machine.destination())
}

pub spec fn is_better(
  inventory: Inventory,
  must_leave: [MachineId],
  steps: [Step],
  other: [Step],
) -> Bool {
  more_sent =
    count_sent_on(inventory, must_leave, steps) - count_sent_on(inventory, must_leave, other)
  if more_sent != 0 { return more_sent > 0 }
  more_marked = count_marked_shutdowns(inventory, steps) - count_marked_shutdowns(inventory, other)
  if more_marked != 0 { return more_marked > 0 }
  if count_shutdowns(steps) != count_shutdowns(other) {
    return count_shutdowns(steps) > count_shutdowns(other)
  }

  steps.size < other.size
}

spec fn count_sent_on(inventory: Inventory, must_leave: [MachineId], steps: [Step]) -> Int {
  must_leave.count(id => is_sent_on(inventory, steps, id))
}

pub spec fn is_sent_on(inventory: Inventory, steps: [Step], id: MachineId) -> Bool {
  inventory.machines.get(id) is some(machine) and any step in steps {
    step is :move(moved, to) and moved == id and to != machine.destination()
  }
}

spec fn count_shutdowns(steps: [Step]) -> Int { steps.count(step => step is :shut_down(_)) }

spec fn count_marked_shutdowns(inventory: Inventory, steps: [Step]) -> Int {
  steps.count(step => step is :shut_down(host) and inventory.hosts.get(host)?.wish == :retire)
}

pub proof fn adds_shutdowns(
  inventory: Inventory,
  must_leave: [MachineId],
  steps: [Step],
  last: [Step],
) {
  require every step in last { step is :shut_down(_) }
  claim count_sent_on(inventory, must_leave, steps + last)
    == count_sent_on(inventory, must_leave, steps)
  claim count_shutdowns(steps + last) == count_shutdowns(steps) + last.size
  claim count_marked_shutdowns(inventory, steps + last)
    == count_marked_shutdowns(inventory, steps) + count_marked_shutdowns(inventory, last)
}
