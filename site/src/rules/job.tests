import ./editing { Problem, remove_machine, set_pinned }
import ./inventory { HostId, MachineId }
import ./samples { move, off, sample }

fn swap() -> Job {
  var job = Job(Fleet(sample([10, 10, 10], [(0, 6), (1, 6)])))
  _ = job.adopt([move(0, 2), move(1, 0), move(0, 1), off(2)])
  job
}

test "steps read the same before and after they're ticked off" {
  var job = swap()
  planned = job.remaining()
  expect planned.map(it => it.sentence())
    == ["Move m0 from h0 to h2", "Move m1 from h1 to h0", "Move m0 from h2 to h1", "Switch off h2"]
  expect planned.map(it => it is :move(trip) and trip.is_temporary) == [true, false, false, false]
  for _ in 0..5 { job.tick_off() }
  expect job.done == planned
}

test "unsafe steps aren't adopted, and an unsafe inventory isn't taken" {
  var job = swap()
  is_adopted = job.adopt([move(0, 1)])
  expect job.revise(sample([1], [(0, 2)])) fails Problem { .. }
  expect not is_adopted and job == swap()
}

test "a pin drops the steps that it spoils, but not a move that's under way" {
  var job = swap()
  job.start_move()
  var inventory = copy job.plan.fleet.inventory
  set_pinned(edit inventory, MachineId(1), true)
  job.revise(inventory)
  expect job.plan.steps == [move(0, 2)] and job.is_moving() and job.needs_planning
}

test "a canceled move stays in the plan" {
  var job = swap()
  job.start_move()
  job.cancel_move()
  expect job.plan == swap().plan
}

test "steps that put off a move under way, or leave it out, aren't adopted" {
  var job = Job(Fleet(sample([10, 10, 10], [(0, 6)])))
  _ = job.adopt([move(0, 1)])
  job.start_move()
  is_adopted = job.adopt([off(2), move(0, 1)][..each(0..3)])
  expect not is_adopted and job.plan.steps == [move(0, 1)]
}

test "a canceled move that couldn't begin again is dropped" {
  var job = swap()
  job.start_move()
  job.revise(Inventory { ..job.plan.fleet.inventory, fill_limit: 50 })
  expect job.plan.steps == [move(0, 2)]
  job.cancel_move()
  expect job.plan.steps == [] and not job.is_moving() and job.needs_planning
}

test "a stop is forgotten once its machine has left, turned back or been removed" {
  var job = swap()
  job.start_move()
  var inventory = copy job.plan.fleet.inventory
  job.revise(inventory)
  expect job.stops == [Stop { machine: MachineId(0), host: HostId(2) }]
  match each(0..3) {
    0 => for _ in 0..3 { job.tick_off() }
    1 => job.cancel_move()
    else => {
      remove_machine(edit inventory, MachineId(0))
      job.revise(inventory)
    }
  }

  expect job.stops == []
}

test "a chosen step goes first, and all else stays as it was" {
  var job = Job(Fleet(sample([10, 10, 10], [(1, 1), (1, 1), (2, 1), (2, 1)])))
  _ = job.adopt([move(0, 0), move(1, 0), off(1), move(2, 0), move(3, 0)])
  job.tick_off()
  before = copy job
  is_chosen = job.do_next(2)
  expect is_chosen
  expect job.plan.steps == [move(2, 0), move(1, 0), off(1), move(3, 0)]
  expect job.plan.fleet == before.plan.fleet and Job { ..job, plan: before.plan } == before
}

test "no step of a swap can jump the queue" {
  var job = swap()
  is_chosen = job.do_next(Size(each(1..4)))
  expect not is_chosen and job == swap()
}

test "a machine's second move can't go first, though the rules would allow that order" {
  var job = Job(Fleet(sample([10, 10, 10], [(0, 1)])))
  _ = job.adopt([move(0, 1), move(0, 2)])
  expect Plan.checked(job.plan.fleet, [move(0, 2), move(0, 1)]) is not none
  is_chosen = job.do_next(1)
  expect not is_chosen
}
