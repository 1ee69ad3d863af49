// Lays out the picture of the rack at one moment of a plan. Each host is a shelf and each machine
// is a block on it. Positions and widths are percentages of the widest shelf.
import ./rules/cover { Cover, has_every_list }
import ./rules/demand { Resource }
import ./rules/fleet { Fleet, Step }
import ./rules/inventory { HostId, Inventory, MachineId }
import ./rules/job { Job, last_trip }
import ./rules/plan { Plan, outcome }
import ./standby { standby_of }
import ./usage { Usage }

// A host that's far smaller than the largest is drawn this wide, so that its machines can be seen.
const narrowest_shelf = 30.0

// A moment in a plan: how many of its steps are over, and whether the next one is under way.
pub data Frame { steps_done: Size = 0, is_moving: Bool = false }

pub table Status | label: Str {
  running        | "Stays on"
  kept           | "Kept running"
  pinned         | "Held by a pin"
  emptying       | "To be emptied"
  vacant         | "Empty"
  standby        | "Standby"
  needed         | "Needed as a stop"
  ready          | "Can switch off"
  off            | "Switched off"
}

pub table Role | label: Str {
  staying      | "Stays"
  leaving      | "To move"
  waiting      | "At a temporary stop"
  arrived      | "Moved"
}

pub data Shelf { key id: HostId, name: Text, status: Status, width: F64, usages: List<Usage> }

// A moving machine has two blocks, and the one on the host that it's going to `is_arriving`.
pub data Block {
  machine: MachineId,
  is_arriving: Bool,
  role: Role,
  row: Int,
  left: F64,
  width: F64,
  amount: Int,
}

pub data Scene { fleet: Fleet, shelves: List<Shelf>, blocks: List<Block> }

pub fn frames(plan: Plan) -> List<Frame> {
  var all: List<Frame> = [Frame {}]
  for at, step in plan.steps {
    if step is :move(_, _) { all.push(Frame { steps_done: at, is_moving: true }) }
    all.push(Frame { steps_done: at + 1 })
  }

  all
}

// Each shelf shows its host in the hour when `resource` is most used there.
pub fn Scene.new(job: Job, frame: Frame, resource: Resource) -> Scene {
  // If she switches off a host that's called ready, no later step sends a machine to it.
  claim every shelf in result.shelves {
    shelf.status != :ready or is_never_sent_to(job.plan.steps[frame.steps_done..], shelf.id)
  }

  fleet = fleet_at(job.plan, frame)
  inventory = fleet.inventory
  (past, future) = (job.plan.steps[..frame.steps_done], job.plan.steps[frame.steps_done..])
  history = job.done + job.remaining()[..frame.steps_done]
  largest = inventory.hosts.map((_, host) => host.capacity(resource)).max() else 1

  var shelves = List<Shelf>(), blocks = List<Block>()
  for id, host in inventory.hosts {
    usages = Resource.all.map(it => Usage(inventory, id, it))
    usage = usages[Int(resource)]
    shelf_width = max(100.0 * F64(usage.capacity) / F64(largest), narrowest_shelf)

    var left = 0.0
    for guest in guests_by_arrival(inventory, id, past) {
      machine = inventory.machines[guest]
      amount = machine.demand(resource, usage.busiest)
      width = shelf_width * F64(amount) / F64(usage.capacity)
      role = role_of(
        last_trip(history, machine.name)?.is_temporary,
        future.any(step => step.moves(guest)),
      )
      blocks.push(Block {
        machine: guest,
        is_arriving: machine.host != id,
        role,
        row: shelves.size,
        left,
        width,
        amount,
      })

      left += width
    }

    shelves.push(Shelf {
      id,
      name: host.name,
      status: status_of(fleet, id, future, job.needs_planning),
      width: shelf_width,
      usages,
    })
  }

  // A block slides to its new place only if it keeps its place in the document.
  blocks.sort_by(block => (Int(block.machine), block.is_arriving))
  Scene { fleet, shelves, blocks }
}

pub fn Scene.blocks_on(self, host: HostId) -> List<Block> {
  @blocks.filter(block => @shelves[block.row].id == host)
}

// The two blocks of the machine that's moving, if one is.
pub fn Scene.flight(self) -> (Block, Block)? {
  to = try @blocks.first_where(block => block.is_arriving)
  (try @blocks.first_where(block => block.machine == to.machine and not block.is_arriving), to)
}

fn fleet_at(plan: Plan, frame: Frame) -> Fleet {
  var fleet = plan.fleet_after(frame.steps_done)
  if frame.is_moving
      and plan.steps[frame.steps_done] is :move(machine, to)
      and fleet.inventory.machines[machine].moving_to is none {
    fleet.start_move(machine, to) catch _ { panic("a plan's moves can all be started") }
  }

  fleet
}

// Newcomers go at the end of a shelf, so that the others stay still.
fn guests_by_arrival(inventory: Inventory, host: HostId, past: [Step]) -> List<MachineId> {
  inventory.guests(host).sorted_by(
    id => (
      inventory.machines[id].host != host,
      past.find_last_where(step => step.moves(id)) else -1,
    )
  )
}

table role_of(was_last_move_temporary: Bool?, will_move: Bool) -> Role {
  some(true) | true  => :waiting
  _          | true  => :leaving
  some(_)    | false => :arrived
  none       | false => :staying
}

fn status_of(fleet: Fleet, id: HostId, future: [Step], is_planning: Bool) -> Status {
  // The picture never calls a host ready for shutdown while a machine is on it or on its way.
  claim if result == :ready {
    every _, machine in fleet.inventory.machines { machine.host != id and machine.moving_to != id }
  }

  // Nor while a later step needs it, and only then does it say so.
  claim if result == :ready { is_never_sent_to(future, id) }
  claim if result == :needed { not is_never_sent_to(future, id) }

  // With the box ticked, nor does it while the others couldn't do without that host.
  claim if result == :ready and fleet.inventory.needs_cover {
    outcome(fleet, [:shut_down(id)]) is some(after) and has_every_list(Cover(after))
  }

  inventory = fleet.inventory
  host = inventory.hosts[id]
  if host.is_off { return :off }
  if future.has(:shut_down(id)) {
    if inventory.has_guests(id) { return :emptying }
    if standby_of(fleet, id, future) is not none { return :standby }
    return if future.any(step => step is :move(_, to) and to == id) { :needed } else { :ready }
  }

  if host.wish == :keep { return :kept }
  if inventory.machines.any((_, machine) => machine.is_on(id) and machine.is_pinned) {
    return :pinned
  }

  if inventory.has_guests(id) { return :running }

  // While the page is planning, a shutdown may yet be found for it.
  if not is_planning and standby_of(fleet, id, future) is not none { :standby } else { :vacant }
}

spec fn is_never_sent_to(steps: [Step], host: HostId) -> Bool {
  every step in steps {
    if step is :move(_, to) { to != host }
  }
}
