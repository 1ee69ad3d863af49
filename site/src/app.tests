import test_tabs { css, open_tab, wait }
import ./helpers {
  go_to, import_text, one_machine, open_squeeze, settle, sheet_of, squeeze_steps, steps_done,
  steps_left,
}

with test_tabs

test "the first visit has a plan with a temporary stop in it" {
  tab = open_tab("/")
  settle()
  expect tab.count(css(".shutdown")) == 3 and tab.count(css(".stop")) == 1
}

test "steps are ticked off in order, keep their numbers, and outlast a reload" {
  tab = open_squeeze()
  expect steps_left(tab) == squeeze_steps
  tab.click("Mark done")
  tab.click("Mark done")
  tab.reload()
  expect steps_done(tab) == squeeze_steps[..2] and steps_left(tab) == squeeze_steps[2..]
  expect tab.texts(css(".marker")) == ["1", "2", "3", "4", "5"]
  expect tab.texts(css(".tally")) == ["2 of 5 done"]
}

test "older finished steps fold away, and keep their numbers" {
  tab = open_squeeze()
  for _ in 0..4 { tab.click("Mark done") }
  expect tab.texts(css(".marker")) == ["2", "3", "4", "5"]
  tab.click("Show 1 earlier step")
  expect steps_done(tab) == squeeze_steps[..4]
}

test "a double click ticks off only one step" {
  tab = open_squeeze()
  tab.double_click("Mark done")
  expect steps_done(tab).size == 1
}

test "a tick can be undone and redone" {
  tab = open_squeeze()
  tab.click("Mark done")
  tab.click("Undo")
  expect steps_left(tab) == squeeze_steps and tab.is_disabled("Undo")
  tab.click("Redo")
  expect steps_left(tab) == squeeze_steps[1..]
}

test "Undo goes back a hundred changes, and no further" {
  set_time_limit(3m)
  tab = open_tab("/")
  import_text(tab, sheet_of(one_machine + ["setting,fill_limit,,,,,100%"]))
  for count in 0..101 {
    tab.type("Fill hosts up to", if count % 2 == 0 { "95" } else { "100" })
  }

  for _ in 0..100 {
    expect tab.is_enabled("Undo")
    tab.click("Undo")
  }

  expect tab.is_disabled("Undo") and tab.value("Fill hosts up to") == "95"
}

test "replanning halfway through a move keeps the finished steps, and a plan that's still best" {
  tab = open_squeeze()
  tab.click("Mark done")
  tab.click("Mark started")
  tab.click("Replan from here")
  settle()
  expect tab.is_visible("No better plan was found.") and tab.is_visible("Cancel move")
  expect steps_done(tab) + steps_left(tab) == squeeze_steps
}

test "a move that fails pins its machine, and the steps that needed it go" {
  tab = open_squeeze()
  tab.click("Mark done")
  tab.click("Mark started")
  tab.click("Can't move")
  expect steps_left(tab) == []
  settle()
  expect steps_done(tab) == squeeze_steps[..1]
  expect steps_left(tab) == ["Move shop from relic to south"]
}

test "undoing a pin while the planner is at work brings back the old plan" {
  tab = open_squeeze()
  tab.click("Can't move")
  tab.click("Undo")
  settle()
  expect steps_left(tab) == squeeze_steps
}

test "the keys look ahead and undo" {
  tab = open_squeeze()
  for key in ["k", "j", "j", "j", "k"] { tab.press(key) }
  expect tab.texts(css(".caption")) == ["After step 1: Move shop from south to relic"]
  tab.click("Mark done")
  tab.press("control+z")
  expect steps_left(tab) == squeeze_steps
}

test "a plan that a pin has made worse isn't called better" {
  tab = open_squeeze()
  for _ in 0..2 { tab.click("Pin batch, on relic") }
  tab.press("r")
  settle()
  tab.click("Mark done")
  tab.click("Can't move")
  settle()
  expect tab.count(css(".shutdown")) == 0 and not tab.is_visible("Found a better plan.")
}

test "the key for replanning answers just when its button can be pressed, and only once" {
  tab = open_squeeze()
  tab.click("Mark started")
  tab.click(each("Mark done", "Cancel move", "Can't move", "Pin batch, on relic"))
  can_replan = not tab.is_disabled("Replan from here")
  tab.press("r")
  settle()
  expect tab.screen().contains("better plan") == can_replan
  wait(1m)
  tab.click("Pin ledger, on north")
  settle()
  expect not tab.screen().contains("better plan")
}

test "nothing that's pressed at random breaks the page" {
  set_time_limit(5m)
  tab = open_squeeze()
  tab.run_random_steps(120)
}

test "each screen fits a phone" {
  tab = open_tab("/")
  tab.resize(360, 740)
  for screen in ["Plan", "Hosts", "Machines"] {
    go_to(tab, screen)
    expect not tab.overflows_horizontally(css("html"))
  }

  tab.click("Edit db-1")
  expect not tab.overflows_horizontally(css("dialog"))
}
