import ./rules/fleet { Fleet, Step }
import ./rules/inventory { Inventory }
import ./rules/samples { move, off, sample }

// Four steps are done already, so the first that's left is step 5.
fn job_with(inventory: Inventory, steps: [Step]) -> Job {
  var job = Job { ..Job(Fleet(inventory)), done: List.filled(4, :shut_down("gone")) }
  is_adopted = job.adopt(steps)
  expect is_adopted
  job
}

fn refusal_of(take job: Job, chosen: Size) -> Text {
  is_chosen = job.do_next(chosen)
  expect not is_chosen
  objection_to(job, chosen)
}

test "a step that has to wait says for what" {
  steps = [move(0, 2), move(1, 0), move(0, 1), off(2)]
  var job = job_with(sample([10, 10, 10], [(0, 6), (1, 6)]), steps)
  expect refusal_of(job, 1) == "Step 6 can't be next: h0 would have no room for m1."
  expect refusal_of(job, 2) == "Step 7 can't be next: m0 has to move to h2 first, in step 5."
  job.start_move()
  expect refusal_of(job, 3)
    == "Step 8 can't be next: m0 is moving. Finish or cancel its move first."
}

test "a host can't go off before it's empty, or before it has served as a stop" {
  job = job_with(sample([10, 10, 10], [(0, 6)]), [move(0, 2), off(0), move(0, 1), off(2)])
  expect refusal_of(job, 1) == "Step 6 can't be next: h0 wouldn't be empty."
  expect refusal_of(job, 3)
    == "Step 8 can't be next: in step 5, h2 would be off before m0 moves there."
}

test "a move can't pass the fill limit by going first" {
  inventory = Inventory { ..sample([10, 10, 10], [(0, 5), (1, 5)]), fill_limit: 90 }
  expect refusal_of(job_with(inventory, [move(0, 2), move(1, 0)]), 1)
    == "Step 6 can't be next: h0 would have no room for m1."
}

test "a move that fits now can't take the room of one that it passes" {
  job = job_with(sample([10, 10, 10, 10], [(0, 6), (1, 6)]), [move(0, 2), move(0, 3), move(1, 2)])
  expect refusal_of(job, 2) == "Step 7 can't be next: in step 5, h2 would have no room for m0."
}

test "a move can't bring backups together, at once or later" {
  inventory = sample([10, 10, 10, 10], [(0, 1), (1, 1)], backups: [(0, 1)])
  expect refusal_of(job_with(inventory, [move(0, 2), move(1, 0)]), 1)
    == "Step 6 can't be next: m1 would share h0 with its backup."
  expect refusal_of(job_with(inventory, [move(0, 2), move(0, 3), move(1, 2)]), 2)
    == "Step 7 can't be next: in step 5, m0 would share h2 with its backup."
}

test "with the box ticked, a shutdown can't lose its cover, whichever step is chosen" {
  // m0 can restart only on h3, or on a host that's empty.
  inventory = Inventory {
    ..sample([32, 32, 32, 32], [(0, 24), (1, 12), (2, 12)]),
    needs_cover: true,
  }

  reason = "after a shutdown in that order, no cover was found for a host that still runs."
  expect refusal_of(job_with(inventory, [move(1, 2), off(3)]), 1)
    == "Step 6 can't be next: {reason}"

  var job = job_with(inventory, [move(1, 2), off(3), move(2, 1), move(1, 1)])
  job.tick_off()
  expect refusal_of(job, 1) == "Step 7 can't be next: {reason}"
}
