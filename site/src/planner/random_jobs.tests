// Works through random jobs, with replans, edits and reloads along the way.
import json
import random
import ../rules/cover { Cover }
import ../rules/editing { remove_machine, set_pinned }
import ../rules/fleet { Fleet }
import ../rules/inventory { Inventory, MachineId }
import ../rules/job { Job }
import ../rules/plan { Plan, replay }
import ../saving { Saved, read_saved }
import ./judging { has_newcomer_on_marked_host, plan_again, survives }
import ./random_fleets { asking_for_cover, with_marked_hosts }

// Each pin, removal, mark and fill limit that could spoil a plan. Every machine is renamed too.
fn edits_of(take inventory: Inventory) -> List<Inventory> {
  for id in inventory.machines.keys() { inventory.machines[id].name += " renamed" }
  var edits: List<Inventory> = [Inventory { ..inventory, fill_limit: 70 }]
  for id, _ in inventory.machines {
    var pinned = copy inventory, without = copy inventory
    set_pinned(edit pinned, id, true)
    remove_machine(edit without, id)
    edits.extend([pinned, without])
  }

  for id, _ in inventory.hosts {
    var kept = copy inventory
    kept.hosts[id].wish = :keep
    edits.push(kept)
  }

  edits
}

test "with the box ticked, each shutdown leaves cover, whatever was replanned or reloaded before it" {
  set_time_limit(5m)
  var rng = random.new(10), shutdowns = 0
  for _ in 0..100 {
    var job = Job(asking_for_cover(edit rng))
    loop {
      if rng.chance(0.2) {
        edits = edits_of(job.plan.fleet.inventory)
        job.revise(edits[rng.below(edits.size)])
      }

      if job.needs_planning or rng.chance(0.3) { plan_again(edit job) }
      expect read_saved(json.encode(Saved(job)))?.restore() == job
      step = copy (job.plan.steps.first() else break)
      if step is :shut_down(_) {
        job.tick_off()
        shutdowns += 1
        expect survives(job.plan.fleet.inventory) and Cover(job.plan.fleet).gaps() == []
      } else if not job.is_moving() {
        job.start_move()
      } else if rng.chance(0.2) {
        job.cancel_move()
      } else {
        job.tick_off()
      }
    }
  }

  expect shutdowns >= 50
}

test "a job that's planned again at every moment leaves no newcomer on a marked host" {
  set_time_limit(5m)
  var rng = random.new(4), stops = 0
  for _ in 0..1000 {
    start = Fleet(with_marked_hosts(edit rng))
    var job = Job(start)
    loop {
      plan_again(edit job)
      step = copy (job.plan.steps.first() else break)
      if step is :move(_, _) and not job.is_moving() { job.start_move() } else { job.tick_off() }
    }

    expect not has_newcomer_on_marked_host(start, job.plan.fleet)
    stops += job.done.count(it => it is :move(trip) and trip.is_temporary)
  }

  expect stops >= 20
}

// The machines that end on a marked host which they weren't on at the start, though an unmarked one
// could take them if it were left running.
fn stranded(start: Fleet, planned: Plan) -> List<MachineId> {
  end = replay(planned.fleet, planned.steps.filter(step => step is :move(_, _)))
    else panic("no move depends on a shutdown")
  hosts = end.inventory.hosts
  end.inventory.machines.keys().filter(id => {
    place = end.inventory.machines[id].host
    hosts[place].wish == :retire
      and place != start.inventory.machines[id].host
      and hosts.any((to, host) => host.wish != :retire and replay(end, [:move(id, to)]) is not none)
  })
}

test "no edit, at any moment of a job, strands a machine on a marked host" {
  set_time_limit(5m)
  var rng = random.new(6), tried = 0
  while tried < 15 {
    start = Fleet(with_marked_hosts(edit rng))
    var job = Job(start)
    plan_again(edit job)
    if not job.plan.steps.any(
      step => step is :move(_, to) and start.inventory.hosts[to].wish == :retire
    ) {
      continue
    }

    tried += 1
    while copy job.plan.steps.first() is some(step) {
      if step is :move(_, _) and not job.is_moving() { job.start_move() } else { job.tick_off() }
      for inventory in edits_of(job.plan.fleet.inventory) {
        var edited = copy job
        edited.revise(inventory)
        plan_again(edit edited)
        expect stranded(start, edited.plan) == []
      }
    }
  }
}
