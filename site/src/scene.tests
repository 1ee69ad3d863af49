import json
import ./examples { Example }
import ./planner/planner { propose }
import ./rules/editing { remove_machine, set_backups, set_pinned }
import ./rules/inventory { FillLimit, Wish }
import ./saving { Saved, read_saved }

// The example has three hosts and three machines.
type Pick = Int where 0 <= it <= 2

type Edit =
  | pin(Pick, Bool)
  | pair(Pick, Pick)
  | remove(Pick)
  | wish(Pick, Wish)
  | limit(FillLimit)
  | cover(Bool)

type Event = tick | start | cancel | revise(Edit)

fn edited(take inventory: Inventory, change: Edit) -> Inventory {
  match change {
    :pin(machine, is_pinned) => set_pinned(edit inventory, MachineId(machine), is_pinned)
    :pair(first, second) => set_backups(edit inventory, MachineId(first), [MachineId(second)])
    :remove(machine) => remove_machine(edit inventory, MachineId(machine))
    :wish(host, wish) => inventory.hosts[HostId(host)].wish = wish
    :limit(limit) => inventory.fill_limit = limit
    :cover(needs_cover) => inventory.needs_cover = needs_cover
  }

  inventory
}

test "whatever happens to a job, it can be planned, saved and drawn within its shelves" (
  events: [Event; 8],
) {
  set_time_limit(2m)
  var job = Example.tight_squeeze.job()
  _ = job.adopt(propose(job.plan))
  for event in events {
    match event {
      :tick => job.tick_off()
      :start => job.start_move()
      :cancel => job.cancel_move()
      :revise(change) => job.revise(edited(job.plan.fleet.inventory, change)) catch _ { continue }
    }

    is_planned = not job.needs_planning or job.adopt(propose(job.plan))
    expect is_planned and Saved(job).restore() == job
    expect read_saved(json.encode(Saved(job))) == Saved(job)
    for frame in frames(job.plan) {
      drawn = Scene(job, frame, :memory)
      expect drawn.blocks.all(
        block => block.left + block.width <= drawn.shelves[block.row].width + 0.000001
      )
      expect drawn.blocks.count(block => block.is_arriving) <= 1
    }
  }
}
