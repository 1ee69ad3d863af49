import test_tabs { BrowserTab, css, open_tab, role }
import ./helpers {
  go_to, open_rows, open_squeeze, problem, settle, squeeze_steps, steps_done, steps_left,
}
import ./rules/demand { Shape }

with test_tabs

fn open_form(machine: Str) -> BrowserTab {
  tab = open_squeeze()
  go_to(tab, "Machines")
  tab.click("Edit {machine}")
  tab
}

fn cells(tab: BrowserTab, column: Int) -> List<Text> {
  tab.texts(css("tbody tr > :nth-child({column})"))
}

fn add_backup(tab: BrowserTab, name: Str) {
  tab.type(css("#backups"), name)
  tab.click(role(:option, name))
}

test "the table says where each machine is, where it ends up, and its peaks" {
  tab = open_squeeze()
  go_to(tab, "Machines")
  expect cells(tab, 2) == ["north", "south", "relic"]
  expect cells(tab, 3) == ["south", "north", "north"]
  expect cells(tab, 4) == ["64 GB", "48 GB", "32 GB"]
  expect cells(tab, 5) == ["8 cores", "8 cores", "12 cores"]
}

test "backups are mutual, and rule out a plan that would put them together" {
  tab = open_form("shop")
  add_backup(tab, "batch")
  tab.click("Save")
  settle()
  expect cells(tab, 6) == ["", "batch", "shop"] and cells(tab, 3) == ["", "", ""]

  tab.click("Edit batch")
  tab.click(css(".chip-remove"))
  tab.click("Save")
  go_to(tab, "Plan")
  expect steps_left(tab) == squeeze_steps
}

test "a new machine can't overload its host or join its backup" {
  tab = open_squeeze()
  go_to(tab, "Machines")
  tab.click("Add machine")
  tab.type("Name", "spare")
  tab.type("Memory (GB)", "1 2 3")
  tab.click("Save")
  expect problem(tab)
    == "For memory, 3 is the wrong count of hours. Give one number, or 24 with spaces between."

  tab.type("Memory (GB)", "17")
  tab.click("Memory: Evening")
  tab.click("Save")
  expect problem(tab) == "north would need 81 GB at 19:00, and has only 80 GB."

  tab.type("Runs on", "relic")
  add_backup(tab, "batch")
  tab.click("Save")
  expect problem(tab) == "spare and batch back each other up, so they can't both be on relic."

  tab.click(css(".chip-remove"))
  tab.click("Save")
  expect cells(tab, 2) == ["north", "south", "relic", "relic"]
}

test "a shape button rounds a peak up, and leaves text that it can't read" {
  tab = open_form("shop")
  for (typed, expected) in [
    ("12.125", "12.13 office"), ("lots", "lots"), ("6 ofice", "6 ofice"), ("1 2 3", "1 2 3"),
    ("-1", "-1"), ("1000001", "1000001"), ("", "1 office"), (" ", "1 office"),
  ] {
    tab.type("Memory (GB)", typed)
    tab.click("Memory: Office hours")
    expect tab.value("Memory (GB)") == expected
  }
}

test "the form says what's wrong with a demand, and rounds up one that's right" {
  tab = open_form("shop")
  for (typed, reason) in [
    ("6 ofice", `"ofice" is an unknown shape. Use one of steady, office, evening, night.`),
    (
      "1 ".repeat(23),
      "23 is the wrong count of hours. Give one number, or 24 with spaces between.",
    ),
  ] {
    tab.type("Processors (cores)", typed)
    tab.click("Save")
    expect problem(tab) == "For processors, {reason}"
  }

  tab.type("Memory (GB)", "0.121")
  tab.type("Processors (cores)", "0.3333 ".repeat(23) + "2.0001")
  tab.click("Save")
  expect cells(tab, 4)[1] == "0.13 GB" and cells(tab, 5)[1] == "2.01 cores"
}

test "an edit halfway through plans again from there, and the numbers go on" {
  tab = open_squeeze()
  tab.click("Mark done")
  go_to(tab, "Machines")
  tab.click("Edit batch")
  tab.click("Remove")
  go_to(tab, "Plan")
  expect steps_done(tab) == squeeze_steps[..1]
  expect steps_left(tab) == ["Move shop from relic to south", "Switch off relic"]
  expect tab.texts(css(".marker")) == ["1", "2", "3"]
}

test "a form that was left open doesn't put back a machine that another tab has moved" {
  tab = open_form("shop")
  open_tab("/").click("Mark done")
  tab.type("Name", "store")
  tab.click("Save")
  expect cells(tab, 1)[1] == "store" and cells(tab, 2)[1] == "relic"
}

test "a form that was left open doesn't drop a pin, a backup or a demand from another tab" {
  tab = open_form("shop")
  other = open_tab("/")
  go_to(other, "Machines")
  match each(0..3) {
    0 => other.click("Pin shop")
    1 => {
      other.click("Edit batch")
      add_backup(other, "shop")
      other.click("Save")
    }
    else => {
      other.click("Edit shop")
      other.type("Memory (GB)", "60")
      other.click("Save")
    }
  }

  settle()
  saved = other.stored(:local, "job")
  tab.type("Name", "store")
  tab.click(each("Save", "Remove"))
  settle()
  expect problem(tab) == "shop has changed since this form was opened. Cancel, and open it again."
  expect tab.stored(:local, "job") == saved
}

test "a canceled form is forgotten" {
  tab = open_form("shop")
  tab.type("Processors (cores)", "1")
  tab.press("escape")
  tab.click("Edit shop")
  expect tab.value("Processors (cores)") == "8 evening"
}

test "a stroke on the chart sets each hour that it crosses, and ends when it's let go" {
  tab = open_form("shop")
  tab.type("Processors (cores)", "8")
  pad = css(".sketch-processors")
  tab.point_at(pad, 0.5, 50)
  tab.pointer_down()
  tab.point_at(pad, 2.5, -20)
  tab.pointer_up()
  tab.point_at(pad, 12, 50)
  expect tab.value("Processors (cores)") == "5 7.5 10" + " 8".repeat(21)
}

test "a click on the chart leaves a day that's one number short" {
  tab = open_form("shop")
  tab.type("Processors (cores)", "3 ".repeat(23))
  tab.click(css(".sketch-processors"))
  expect tab.value("Processors (cores)") == "3 ".repeat(23)
}

test "no control of a demand field rewrites text that can't be read, and each fills a blank" {
  set_time_limit(2m)
  tab = open_form("shop")
  controls = Shape.all.map(shape => "Memory: {shape.label}") + [css(".sketch-memory")]
  expect tab.count(css(`[aria-label="Memory by hour"] :is(button, svg)`)) == controls.size
  for control in controls {
    for typed in ["lots", "-1", "1000001", "6 ofice", "1 2 3", " "] {
      tab.type("Memory (GB)", typed)
      tab.click(control)
      expect (tab.value("Memory (GB)") != typed) == typed.is_blank()
    }
  }
}

test "a backup that's typed but not picked isn't silently dropped" {
  tab = open_form("shop")
  tab.type(css("#backups"), "batch")
  tab.click("Save")
  expect problem(tab) == "Pick the backup from the list, or clear that field."
}

test "the table's switch pins a machine, unless it's moving" {
  tab = open_squeeze()
  tab.click("Mark started")
  go_to(tab, "Machines")
  tab.click("Pin shop")
  tab.click("Pin ledger")
  settle()
  expect not tab.is_checked("Pin shop") and tab.is_checked("Pin ledger")
  expect cells(tab, 3) == ["", "", ""]
  go_to(tab, "Plan")
  expect steps_left(tab) == [squeeze_steps[0], "Move shop from relic to south"]
}

test "the form pins a machine, and a later edit leaves it pinned" {
  tab = open_form("shop")
  tab.click("Pinned, so it can't move")
  tab.click("Save")
  tab.click("Edit shop")
  tab.click("Save")
  expect tab.is_checked("Pin shop")
}

test "a form changes only what was typed, and keeps every pin, backup and mark" {
  rows = [
    "host,east,64,16,,,keep",
    "host,west,48.5,12,,,retire",
    "host,attic,32,8,,,off",
    `"machine","db","8.25 office","2 night","east","mail; web","pinned"`,
    "machine,mail,4,1 evening,west,db,pinned",
    "machine,web,2,1,west,db,",
  ]

  (screen, name) =
    each(("Machines", "db"), ("Machines", "web"), ("Hosts", "east"), ("Hosts", "west"))
  tab = open_rows(rows)
  go_to(tab, screen)
  tab.click("Edit {name}")
  tab.type("Name", "renamed")
  tab.click("Save")
  tab.click("Fleet")
  tab.click("Export as a spreadsheet")
  settle()
  expect tab.downloads()[0].text().lines()[1..].join("\n")
    == rows.join("\n").replace(name, "renamed")
      + "\nsetting,survive_host_loss,,,,,no\nsetting,fill_limit,,,,,100%"
}

test "the refusal of a long figure fits a phone" {
  tab = open_form("shop")
  tab.resize(360, 740)
  figure = "-8.{"0".repeat(80)}1"
  tab.type("Memory (GB)", figure)
  tab.click("Save")
  expect problem(tab) == "For memory, {figure} is negative."
  expect not tab.overflows_horizontally(css("dialog"))
}
