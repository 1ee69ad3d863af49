// What the page shows of canceling is tested in src/canceling.tests.
import random
import ../../planner/judging { merit, plan_again }
import ../../planner/random_fleets { partway_through, wander }
import ../samples { move, off, sample }

test "a round trip isn't needless if a shutdown's cover depends on it" {
  var inventory = sample([32, 32, 32, 32], [(0, 24), (1, 12), (2, 12)])
  inventory.machines[MachineId(1)].moving_to = HostId(2)
  inventory.needs_cover = each(false, true)
  steps = [move(1, 2), off(3), move(2, 1), move(1, 1)]
  plan = Plan.checked(Fleet(inventory), steps) else panic("it's covered")
  expect (plan.without_round_trip() is none) == inventory.needs_cover
}

test "canceling as advised gets to the same end in two moves fewer, and planning does no worse" {
  set_time_limit(5m)
  var rng = random.new(8), advised = 0
  for _ in 0..200 {
    var job = wander(partway_through(edit rng), edit rng)
    if job.advice_to_cancel() is none { continue }

    advised += 1
    long = copy job.plan
    job.cancel_move()
    short = copy job.plan
    expect short.final_inventory() == long.final_inventory()
    expect short.steps.size == long.steps.size - 2
    plan_again(edit job)
    expect job.plan == short or merit(job.plan) > merit(short)
  }

  expect advised >= 20
}
