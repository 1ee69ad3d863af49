// "Do this next" on random jobs. What the page shows is tested in src/do_this_next.tests.
import json
import random
import ../../objection { objection_to }
import ../../planner/judging { merit, plan_again, survives }
import ../../planner/random_fleets { asking_for_cover, wander, with_marked_hosts }
import ../../saving { Saved, read_saved }
import ../job { Job }

// The slow model of "Do this next", which takes the steps one by one in their new order.
fn could_go_first(planned: Plan, chosen: Size) -> Bool {
  start = planned.fleet.inventory
  if start.machines.any((_, machine) => machine.moving_to is not none) { return false }
  var others = copy planned.steps, now = copy planned.fleet
  first = others.remove(chosen)
  if first is :move(id, _) and others[..chosen].any(step => step.moves(id)) { return false }
  for step in [first] + others {
    now = replay(now, [step]) else return false
    if start.needs_cover and step is :shut_down(_) and not survives(now.inventory) { return false }
  }

  expect now.inventory == planned.final_inventory()
  true
}

test "a step goes first just when it safely can, and every step then reads as it did" {
  set_time_limit(5m)
  var rng = random.new(11), taken = 0, refused = 0
  for round in 0..300 {
    start = if round % 2 == 0 {
      asking_for_cover(edit rng)
    } else {
      Fleet(with_marked_hosts(edit rng))
    }

    var job = if round % 3 == 0 { wander(start, edit rng) } else { Job(start) }
    if job.needs_planning { plan_again(edit job) }
    for at in 1..job.plan.steps.size {
      before = copy job
      is_chosen = job.do_next(Size(at))
      expect is_chosen == could_go_first(before.plan, Size(at))
      if not is_chosen {
        refused += 1
        expect job == before
        expect not objection_to(job, Size(at)).contains("cover") or start.inventory.needs_cover
        continue
      }

      taken += 1
      var worded = before.remaining()
      chosen = worded.remove(at)
      expect job.remaining() == [chosen] + worded
      expect read_saved(json.encode(Saved(job)))?.restore() == job
      var replanned = copy job
      plan_again(edit replanned)
      expect replanned.plan == job.plan or merit(replanned.plan) > merit(job.plan)
    }
  }

  expect taken >= 100 and refused >= 100
}
