// What the page does with a host that's marked "Switch off first".
import test_tabs { BrowserTab, css }
import ./helpers {
  go_to, open_rows, open_saved, open_squeeze, settle, sheet_of, steps_done, steps_left,
}
import ./rules/inventory { HostId, MachineId }
import ./saving { Saved }
import ./spreadsheet { read_fleet }

with test_tabs

const marked: List<Str> = [
  "host,old,16,4,,,retire", "machine,x,4,1,old,,pinned",
  "host,new,16,4,,,", "machine,y,4,1,new,,",
]

const onto_old: List<Text> = ["Move y from new to old", "Switch off new"]

fn open_unmarked() -> BrowserTab { open_rows(["host,old,16,4,,,"] + marked[1..]) }

fn mark_old(tab: BrowserTab) {
  go_to(tab, "Hosts")
  tab.click("Edit old")
  tab.type(css("dialog select"), "Switch off first")
  tab.click("Save")
  go_to(tab, "Plan")
}

// A job as an earlier version of the page could have saved it, with a plan that leaves y on old.
fn saved_earlier() -> Saved {
  Saved {
    inventory: read_fleet(sheet_of(marked)).inventory,
    steps: [:move(MachineId(1), HostId(0)), :shut_down(HostId(1))],
    done: [:shut_down("spare")],
    needs_planning: false,
  }
}

test "a marked host that can't be emptied is named, and isn't filled" {
  tab = open_rows(marked)
  expect tab.is_visible("There are no steps to take.")
  expect tab.has_text(css(".detail"), "The planner couldn't empty old.")
}

test "a machine passes over a marked host, though it's the tightest fit" {
  tab = open_rows([
    "host,old,16,4,,,retire", "machine,x,8,1,old,,pinned",
    "host,b,16,4,,,keep", "machine,y,4,1,b,,",
    "host,c,16,4,,,", "machine,z,4,1,c,,",
  ])

  expect steps_left(tab) == ["Move z from c to b", "Switch off c"]
  expect tab.has_text(css(".detail"), "The planner couldn't empty old.")
}

test "marking a host drops the plan that fills it, and Undo brings that back" {
  tab = open_unmarked()
  expect steps_left(tab) == onto_old
  mark_old(tab)
  expect tab.is_visible("There are no steps to take.")
  tab.click("Undo")
  expect steps_left(tab) == onto_old
}

test "a move that's under way when its host is marked can be finished" {
  tab = open_unmarked()
  tab.click("Mark started")
  mark_old(tab)
  expect steps_left(tab) == onto_old
  tab.click("Mark done")
  expect steps_done(tab) == onto_old[..1] and steps_left(tab) == onto_old[1..]
}

test "a move to a marked host isn't offered again once it's canceled" {
  tab = open_unmarked()
  tab.click("Mark started")
  mark_old(tab)
  tab.click("Cancel move")
  settle()
  expect tab.is_visible("There are no steps to take.")
}

test "a saved plan that fills a marked host is replaced, and the rest of the job is kept" {
  var saved = saved_earlier()
  saved.inventory.machines[MachineId(0)].is_pinned = false
  tab = open_saved(saved)
  if each(false, true) { tab.reload() }
  settle()
  expect steps_done(tab) == ["Switch off spare"]
  expect steps_left(tab) == ["Move x from old to new", "Switch off old"]
}

test "a saved plan that's replaced keeps its move that's under way" {
  var saved = saved_earlier()
  saved.inventory = read_fleet(sheet_of(marked + ["machine,z,4,1,new,,"])).inventory
  saved.inventory.machines[MachineId(1)].moving_to = HostId(0)
  saved.steps.insert(1, :move(MachineId(2), HostId(0)))
  tab = open_saved(saved)
  expect steps_left(tab) == onto_old[..1] and tab.is_visible("Cancel move")
}

test "a temporary stop on a marked host isn't made a stay, though that would save a move" {
  tab = open_rows([
    "host,north,80,16,,,keep", "machine,ledger,64,1,north,,",
    "host,south,64,16,,,keep", "machine,shop,48,1,south,,",
    "host,small,32,16,,,", "machine,batch,32,1,small,,",
    "host,old,52,16,,,retire", "machine,x,4,1,old,,pinned",
  ])

  planned = steps_left(tab)
  expect planned[0] == "Move shop from south to old temporary stop"
  tab.click(each("Mark started", "Mark done"))
  tab.click("Replan from here")
  settle()
  expect steps_done(tab) + steps_left(tab) == planned
}

test "a machine leaves its temporary stop on a marked host, though a pin has spoiled the plan" {
  tab = open_squeeze()
  tab.click(each("Mark started", "Mark done"))
  tab.click("Pin ledger, on north")
  if each(false, true) { tab.reload() }
  settle()
  expect steps_done(tab) + steps_left(tab)
    == ["Move shop from south to relic temporary stop", "Move shop from relic to south"]
}

test "a machine that couldn't leave its temporary stop does so once it's unpinned" {
  tab = open_squeeze()
  tab.click("Mark done")
  for pin in ["Pin shop, on relic", "Pin ledger, on north"] { tab.click(pin) }
  settle()
  expect steps_left(tab) == []
  tab.click("Pin shop, on relic")
  settle()
  expect steps_left(tab) == ["Move shop from relic to south"]
}
