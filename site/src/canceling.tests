// When the page advises canceling a move that's under way, and what canceling then leaves.
import test_tabs { BrowserTab, css }
import ./helpers { open_rows, open_squeeze, open_with, settle, steps_left }
import ./rules/fleet { Fleet, Step }
import ./rules/inventory { HostId, MachineId }
import ./rules/job { Job }
import ./rules/samples { sample }

with test_tabs

fn advice(tab: BrowserTab) -> List<Text> { tab.texts(css(".next .advice")) }

test "canceling is advised once a pin means that the moving machine would go straight back" {
  tab = open_squeeze()
  tab.click("Mark started")
  expect advice(tab) == []
  tab.click("Pin ledger, on north")
  settle()
  expect steps_left(tab)
    == ["Move shop from south to relic temporary stop", "Move shop from relic to south"]
  expect advice(tab) == ["Canceling this move would save moving shop back."]

  tab.click("Cancel move")
  settle()
  expect tab.is_visible("Pin shop, on south") and tab.is_visible("There are no steps to take.")
}

test "canceling as advised leaves the rest of the plan" {
  tab = open_rows([
    "host,a,32,16,,,keep",
    "host,b,32,16,,,",
    "machine,x,8,1,a; moving to b,,",
    "machine,y,4,1,b,,",
  ])

  expect tab.has_text(css(".detail"), "Emptying b takes 3 moves")
  expect advice(tab) == ["Canceling this move would save moving x back."]
  tab.click("Cancel move")
  settle()
  expect steps_left(tab) == ["Move y from b to a", "Switch off b"] and advice(tab) == []
}

test "canceling isn't advised if another machine needs the room before the return" {
  // m1 passes through h0 while m0 is away. Both fit there only if it has 12 GB.
  room = each(11, 12)
  var job = Job(Fleet(sample([room, 6, 6, 6], [(0, 6), (2, 6)])))
  moves = [(0, 1), (1, 0), (1, 3), (0, 0)]
  is_adopted = job.adopt(moves.map(((id, to)) => Step.move(MachineId(id), HostId(to))))
  tab = open_with(job)
  expect is_adopted and advice(tab) == []
  tab.click("Mark started")
  expect advice(tab).size == Int(room == 12)
}
