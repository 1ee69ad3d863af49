import test_tabs { css, open_tab }
import ./helpers { add_host, go_to, open_rows, open_squeeze, problem, squeeze_steps, steps_left }

with test_tabs

test "the table has each host's busiest hour" {
  tab = open_squeeze()
  go_to(tab, "Hosts")
  expect tab.texts(css(".with-chart")) == [
    "64 of 80 GB all day", "8 of 16 cores at 10:00",
    "48 of 64 GB all day", "8 of 16 cores at 19:00",
    "32 of 96 GB all day", "12 of 16 cores at 01:00",
  ]
}

test "more memory in a host makes the plan shorter" {
  tab = open_squeeze()
  go_to(tab, "Hosts")
  tab.click("Edit south")
  tab.type("Memory (GB)", "80")
  tab.click("Save")
  go_to(tab, "Plan")
  expect steps_left(tab) == ["Move batch from relic to south", "Switch off relic"]
}

test "a mistake is explained, and changes nothing" {
  tab = open_squeeze()
  go_to(tab, "Hosts")
  tab.click("Edit south")
  (field, typed, expected) = each(
    ("Name", " ", "Give it a name."),
    ("Name", "North", "The name North is taken."),
    ("Memory (GB)", "0", "For memory, 0 is too small. The least is 0.01."),
    ("Memory (GB)", "0.004", "For memory, 0.004 is too small. The least is 0.01."),
    ("Memory (GB)", "1000001", "For memory, 1000001 is too large. The most is 1000000."),
    ("Memory (GB)", "47.999", "south would need 48 GB at 00:00, and has only 47.99 GB."),
    ("Processors (cores)", "-4", "For processors, -4 is negative."),
    ("Processors (cores)", " ", "For processors, a blank is not a number."),
    ("Processors (cores)", "7.5", "south would need 8 cores at 19:00, and has only 7.5 cores."),
  )

  tab.type(field, typed)
  tab.click("Save")
  expect problem(tab) == expected
  tab.click("Remove")
  expect problem(tab) == "south can't be removed while it has 1 machine."
  tab.click("Cancel")
  go_to(tab, "Plan")
  expect steps_left(tab) == squeeze_steps and tab.is_disabled("Undo")
}

test "a host can be added and removed" {
  tab = open_squeeze()
  go_to(tab, "Hosts")
  tab.click("Add host")
  tab.type("Name", "west")
  tab.type("Memory (GB)", "32")
  tab.type("Processors (cores)", "4")
  tab.click("Save")
  expect tab.texts(css(".with-chart"))[6..] == ["0 of 32 GB all day", "0 of 4 cores all day"]
  tab.click("Edit west")
  tab.click("Remove")
  expect tab.count(css(".with-chart")) == 6
}

test "adding a host that's too small to use doesn't leave more hosts running" {
  set_time_limit(2m)
  memory = [
    19, 29, 19, 27, 18, 25, 17, 24, 22, 20, 18, 17, 20, 19, 23, 20, 19, 25, 27, 18, 25, 19, 18, 24,
  ]
  hosts = List.filled_by(12, at => "host,h{at + 1},64,32,,,")
  machines = List.filled_by(24, at => "machine,m{at + 1},{memory[at]},1,h{at / 2 + 1},,")
  tab = open_rows([hosts.join("\n"), machines.join("\n")])
  before = steps_left(tab)
  expect tab.texts(css("h1")) == ["Switch off 4 of 12 hosts"] and before.size == 4 + 8

  add_host(tab, "spare", "16", "8")
  expect tab.texts(css("h1")) == ["Switch off 5 of 13 hosts"]
  expect steps_left(tab).size <= 5 + 8 and steps_left(tab).has("Switch off spare")
  expect tab.texts(css("dd"))[0] == "13 → 8"

  tab.click("Undo")
  expect tab.count(css(".shelf")) == 12 and steps_left(tab) == before
}

test "a host stays off through an edit, until it's said to be back on" {
  tab = open_squeeze()
  for _ in 0..5 { tab.click("Mark done") }
  go_to(tab, "Hosts")
  tab.click("Edit relic")
  tab.click("Save")
  tab.click("Edit relic")
  tab.click("It has been switched back on")
  tab.click("Save")
  go_to(tab, "Plan")
  expect steps_left(tab) == ["Switch off relic"]
  tab.click("Mark done")
  expect tab.texts(css("h1")) == ["All done: 1 host switched off"]
}

test "a host that's kept running leaves the plan" {
  tab = open_squeeze()
  go_to(tab, "Hosts")
  tab.click("Edit relic")
  tab.type(css("dialog select"), "Keep running")
  tab.click("Save")
  go_to(tab, "Plan")
  expect tab.texts(css("h1")) == ["Every running host is needed"]
}

test "a form that was left open doesn't drop a mark that another tab has made" {
  tab = open_squeeze()
  other = open_tab("/")
  for it in [tab, other] {
    go_to(it, "Hosts")
    it.click("Edit relic")
  }

  other.type(css("dialog select"), "Keep running")
  other.click("Save")
  tab.click(each("Save", "Remove"))
  expect problem(tab) == "relic has changed since this form was opened. Cancel, and open it again."
  go_to(other, "Plan")
  expect steps_left(other) == []
}

test "a form that was left open doesn't switch on a host that another tab has switched off" {
  tab = open_squeeze()
  go_to(tab, "Hosts")
  tab.click("Edit relic")
  other = open_tab("/")
  for _ in 0..5 { other.click("Mark done") }
  tab.type("Name", "attic")
  tab.click("Save")
  expect tab.has_text(css("tbody tr:last-child"), "attic") and tab.is_visible("Switched off")
}
