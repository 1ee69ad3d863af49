import test_tabs { css }
import ./examples { Example }
import ./helpers { go_to, open_rows, open_squeeze, open_with, settle, steps_left }
import ./planner/judging { plan_again }
import ./rules/editing { set_pinned }
import ./rules/fleet { Fleet, Step }
import ./rules/inventory { HostId, MachineId }
import ./rules/job { Instruction, Stop }
import ./rules/samples { sample }

with test_tabs

test "the summary follows the job to its end" {
  tab = open_squeeze()
  expect tab.texts(css("h1, .detail")) == [
    "Switch off 1 of 3 hosts",
    "Emptying relic takes 4 moves, with 1 temporary stop. No plan could switch off more.",
  ]

  // The machines need 144 GB all day, and 1.6 + 2.4 + 12 cores at 01:00.
  expect tab.texts(css("dd")) == ["3 → 2", "60% → 100%", "34% → 50%"]
  for _ in 0..4 { tab.click("Mark done") }
  expect tab.has_text(css(".detail"), "Nothing is left on relic.")
  tab.click("Mark done")
  expect tab.texts(css("h1, dd")) == ["All done: 1 host switched off", "2", "100%", "50%"]
}

test "the summary names six of the hosts to empty, and counts the rest" {
  rows = List.filled_by(8, at => "host,h{at + 1},32,16,,,\nmachine,m{at + 1},4,1,h{at + 1},,")
  tab = open_rows(["host,a,32,16,,,keep", rows.join("\n")])
  expect tab.texts(css(".detail"))
    == ["Emptying h1, h2, h3, h4, h5, h6 and 2 more takes 8 moves. No plan could switch off more."]
}

test "a lower fill limit can rule a plan out" {
  tab = open_squeeze()
  tab.type("Fill hosts up to", "95%")
  settle()
  expect tab.texts(css("h1")) == ["Every running host is needed"]
  expect tab.has_text(css(".detail"), "The planner couldn't empty relic.")
}

test "the page doesn't say that every host is needed unless it knows" {
  tab = open_with(Job(Fleet(sample([10, 10, 10], [(0, 6), (1, 6), (2, 6)]))))
  expect tab.texts(css("h1")) == ["No way was found to empty a host"]
}

test "a host isn't called needed just because a move to it is under way" {
  // m0 can't be sent back past the limit, but canceling its move would leave h1 empty.
  var moving = Inventory { ..sample([10, 10], [(0, 4), (0, 6)]), fill_limit: 90 }
  moving.machines[MachineId(0)].moving_to = HostId(1)
  moving.machines[MachineId(1)].is_pinned = true
  tab = open_with(Job(Fleet(moving)))
  expect tab.texts(css("h1")) == ["No way was found to empty a host"]
  tab.click("Cancel move")
  settle()
  expect tab.texts(css("h1")) == ["Switch off 1 of 2 hosts"]
}

test "there's no advice until there's something to change" {
  tab = open_rows([
    "host,a,16.009,4,,,", "machine,x,8.0000000000000000000001,1,a,,",
    "host,b,16.009,4,,,", "machine,y,8,1,b,,",
  ])

  expect tab.texts(css("h1, .detail")) == ["Every running host is needed", ""]
  go_to(tab, "Machines")
  tab.click("Pin x")
  go_to(tab, "Plan")
  expect tab.texts(css(".detail")) == ["Fewer pins may make room."]
}

test "the advice names just what applies, for every mix of pins, kept hosts and fill limit" {
  (is_pinned, is_kept, fill_limit, expected) = each(
    (false, false, 100, ""),
    (true, false, 100, "Fewer pins may make room."),
    (false, true, 100, "Fewer kept hosts may make room."),
    (false, false, 95, "A higher fill limit may make room."),
    (true, true, 100, "Fewer pins or fewer kept hosts may make room."),
    (true, false, 95, "Fewer pins or a higher fill limit may make room."),
    (false, true, 95, "Fewer kept hosts or a higher fill limit may make room."),
    (true, true, 95, "Fewer pins, fewer kept hosts or a higher fill limit may make room."),
  )

  var full = Inventory { ..sample([10, 10, 10], [(0, 6), (1, 6)]), fill_limit }
  full.machines[MachineId(1)].is_pinned = is_pinned
  if is_kept { full.hosts[HostId(1)].wish = :keep }

  // A host that's off isn't being kept running, whatever its mark.
  full.hosts[HostId(2)].wish = :keep
  full.hosts[HostId(2)].is_off = true
  expect open_with(Job(Fleet(full))).texts(css(".detail")).join("") == expected
}

test "the last headline counts the hosts that are off, however often each has been switched" (
  hosts: [(Bool, Bool); 3],
) {
  var inventory = sample([10, 10, 10], []), done = List<Instruction>()
  for at, (was_off_before, is_off) in hosts {
    inventory.hosts[HostId(at)].is_off = is_off
    for _ in 0..Int(was_off_before) + Int(is_off) { done.push(:shut_down("h{at}")) }
  }

  said = Outlook(Job { ..Job(Fleet(inventory)), done, needs_planning: false }).headline
  match hosts.count(((_, is_off)) => is_off) {
    0 => expect not said.contains("switched off")
    off => expect said == "All done: {off.with_noun("host", "hosts")} switched off"
  }
}

test "the summary says why there's a step, when it only clears a temporary stop" {
  tab = open_squeeze()
  tab.click("Mark done")
  tab.click("Can't move")
  settle()
  expect steps_left(tab) == ["Move shop from relic to south"]
  for button in ["Mark started", "Mark done"] {
    expect tab.has_text(css(".detail"), "This step is there to clear the temporary stop on relic.")
    expect tab.count(css(".advice")) == 0
    tab.click(button)
  }

  expect not tab.has_text(css(".detail"), "temporary stop")
}

// Each job that's one tick, start, cancel or pin away, once it has been planned.
fn jobs_after(job: Job) -> List<Job> {
  var jobs = List.filled(3, job)
  jobs[0].tick_off()
  jobs[1].start_move()
  jobs[2].cancel_move()
  for id, machine in job.plan.fleet.inventory.machines {
    var pinned = copy job, inventory = copy job.plan.fleet.inventory
    set_pinned(edit inventory, id, not machine.is_pinned)
    pinned.revise(inventory)
    jobs.push(pinned)
  }

  for edit next in jobs {
    if next.needs_planning { plan_again(edit next) }
  }

  jobs
}

test "wherever the tight squeeze gets to, the summary says so just when steps only clear a stop" {
  var first = Example.tight_squeeze.job()
  plan_again(edit first)
  var waiting: List<Job> = [first], seen = List<Plan>(), clearing = 0
  while waiting.pop() is some(job) {
    if seen.has(job.plan) { continue }
    seen.push(job.plan)
    waiting.append(jobs_after(job))

    // Only batch begins on relic, so any other machine is just stopping there.
    (steps, end, relic) = (job.plan.steps, job.plan.final_inventory(), HostId(2))
    is_cleared = job.plan.fleet.inventory.guests(relic)
      .any(id => end.machines[id].name != "batch" and end.machines[id].host != relic)
    detail = Outlook(job).detail
    if is_cleared and steps.all(step => step is :move(_, _)) {
      clearing += 1
      subject = if steps.size == 1 { "This step is" } else { "These steps are" }
      expect detail.starts_with("{subject} there to clear the temporary stop on relic.")
    } else {
      expect not detail.contains("to clear")
    }
  }

  expect clearing >= 6
}

test "only the marked hosts whose stops are cleared are named, and each just once" {
  var inventory = sample([9, 9, 9, 9, 9], [(0, 1), (0, 1), (1, 1), (2, 1), (3, 1)])
  for marked in 0..3 { inventory.hosts[HostId(marked)].wish = :retire }
  var job = Job(Fleet(inventory))
  job.stops = inventory.machines.map((id, machine) => Stop { machine: id, host: machine.host })
  _ = job.adopt([0, 1, 2, 4].map(id => Step.move(MachineId(id), HostId(4))))
  expect Outlook(job).detail
    .starts_with("These steps are there to clear the temporary stops on h0 and h1.")
}
