import ./rules/inventory { HostId, MachineId }
import ./rules/samples { sample }

const finish = Step.move(MachineId(0), HostId(1))

fn saved_while_moving(steps: [Step]) -> Saved {
  var inventory = sample([10, 10, 10], [(0, 1), (0, 1)])
  inventory.machines[MachineId(0)].moving_to = HostId(1)
  Saved { inventory, steps, done: [:shut_down("spare")], needs_planning: false }
}

test "saved steps that put off a move under way are planned again" {
  job = saved_while_moving([:shut_down(HostId(2)), finish]).restore() else panic("it's safe")
  expect job.plan.steps == [finish] and job.needs_planning and job.done.size == 1
}

test "a save with two moves under way isn't read" {
  var saved = saved_while_moving([finish, :move(MachineId(1), HostId(1))])
  expect read_saved(json.encode(saved)) == saved
  saved.inventory.machines[MachineId(1)].moving_to = HostId(1)
  expect read_saved(json.encode(saved)) is none
}

test "a save from before stops were kept gets them from its finished steps" {
  var job = Job(Fleet(sample([10, 10, 10], [(0, 1), (0, 1)])))
  _ = job.adopt([finish, :move(MachineId(1), HostId(1)), :move(MachineId(0), HostId(2))])
  for _ in 0..2 { job.tick_off() }
  expect job.stops == [Stop { machine: MachineId(0), host: HostId(1) }]
  (earlier, _) = json.encode(Saved(job)).cut_text(`,"stops"`)
  expect read_saved(earlier + `}`)?.restore() == job
}

test "the box is unticked in a save from before there was one" {
  saved = saved_while_moving([finish])
  earlier = json.encode(saved).replace(`,"needs_cover":false`, "")
  expect not earlier.contains("cover") and read_saved(earlier) == saved
}

test "saved steps that would lose the cover that's asked for are planned again" {
  var saved = saved_while_moving([finish, :move(MachineId(1), HostId(1))])
  saved.steps.extend([Step.shut_down(HostId(0)), :shut_down(HostId(2))])
  saved.inventory.needs_cover = true
  job = saved.restore() else panic("it's safe")
  expect job.plan.steps == [finish] and job.needs_planning
}

test "a job with the largest figures and a backup on the move is restored, ticked or not" {
  most = 1_000_000
  var inventory = sample(List.filled(5, most), [(0, most), (2, most)], backups: [(0, 1)])
  inventory.machines[MachineId(0)].moving_to = HostId(1)
  inventory.needs_cover = each(false, true)
  var job = Job(Fleet(inventory))
  is_adopted = job.adopt([finish, :shut_down(HostId(0)), :shut_down(HostId(3))])
  expect is_adopted and read_saved(json.encode(Saved(job)))?.restore() == job
}
