import test_tabs { BrowserTab, css, open_tab }
import ./examples { Example }
import ./helpers {
  box, change, go_to, import_text, open_rows, open_squeeze, open_ticked, problem, settle, sheet_of,
  squeeze_steps, steps_done, steps_left, use_menu, with_standby,
}

with test_tabs

test "someone enters her own fleet from nothing, and gets a plan" {
  tab = open_tab("/")
  tab.click("Enter your own")
  tab.click("Enter hosts")
  for (name, memory) in [("old", "16"), ("new", "64")] {
    tab.click("Add host")
    tab.type("Name", name)
    tab.type("Memory (GB)", memory)
    tab.type("Processors (cores)", "8")
    tab.press("enter")
  }

  go_to(tab, "Machines")
  for (name, host) in [("mail", "old"), ("web", "new")] {
    tab.click("Add machine")
    tab.type("Name", name)
    tab.type("Runs on", host)
    tab.type("Memory (GB)", "12")
    tab.click("Save")
  }

  go_to(tab, "Plan")
  expect steps_left(tab) == ["Move mail from old to new", "Switch off old"]
}

test "an imported fleet is planned" {
  tab = open_squeeze()
  import_text(tab, Example.tight_squeeze.sheet.replace("south,64", "south,80"))
  expect steps_left(tab) == ["Move batch from relic to south", "Switch off relic"]
}

test "measured figures are imported, with demand rounded up and capacity down" {
  tab = open_squeeze()
  import_text(tab, sheet_of([
    "host,esx1,255.875,32,,,", "machine,dns,0.125,0.333,esx1,,",
    "host,esx2,255.875,32,,,", "machine,db,64,8,esx2,,pinned",
  ]))

  expect steps_left(tab) == ["Move dns from esx1 to esx2", "Switch off esx1"]
  use_menu(tab, "Export as a spreadsheet")
  expect tab.downloads()[0].text().lines()[1..] == [
    "host,esx1,255.87,32,,,", "host,esx2,255.87,32,,,",
    "machine,dns,0.13,0.34,esx1,,", "machine,db,64,8,esx2,,pinned",
    "setting,survive_host_loss,,,,,no",
    "setting,fill_limit,,,,,100%",
  ]
}

test "the last of many decimals can keep two machines apart" {
  tab = open_squeeze()
  import_text(tab, sheet_of([
    "host,a,16.009,4,,,", "machine,x,8.0000000000000000000001,1,a,,",
    "host,b,16.009,4,,,", "machine,y,8,1,b,,",
  ]))

  expect tab.is_visible("There are no steps to take.")
}

test "a file that breaks a rule is refused" {
  tab = open_squeeze()
  import_text(tab, Example.tight_squeeze.sheet.replace("south,64", "south,40"))
  expect problem(tab) == "south would need 48 GB at 00:00, and has only 40 GB."
  tab.click("Cancel")
  expect steps_left(tab) == squeeze_steps
}

test "an unknown kind, a semicolon in a name and a machine that backs itself up are refused" {
  (rows, expected) = each(
    ("server,a,32,16,,,", "Line 2: The kind has to be host, machine or setting."),
    (`host,"a;b",32,16,,,`, "Line 2: A name can't have a semicolon in it."),
    ("host,a,32,16,,,\nmachine,x,4,1,a,x,", "Line 3: A machine can't be its own backup."),
  )

  tab = open_squeeze()
  import_text(tab, sheet_of([rows]))
  expect problem(tab) == expected
}

test "a file of hosts alone is taken, and the page asks for machines" {
  tab = open_squeeze()
  import_text(tab, sheet_of(["host,a,32,16,,,"]))
  expect tab.texts(css("h1")) == ["Now add your machines"]
}

test "work is replaced only after a yes, and even then can be brought back" {
  tab = open_squeeze()
  tab.click("Mark done")
  import_text(tab, Example.server_room.sheet)
  tab.click("Cancel")
  expect steps_done(tab).size == 1
  use_menu(tab, "Start empty")
  tab.click("Replace")
  expect tab.texts(css("h1")) == ["Start with your hosts"]
  tab.click("Undo")
  expect steps_left(tab) == squeeze_steps[1..]
}

test "the downloads show how far the job has got" {
  tab = open_squeeze()
  tab.click("Mark done")
  use_menu(tab, "Download the steps")
  use_menu(tab, "Export as a spreadsheet")
  files = tab.downloads().map(file => file.text())
  expect files[0].lines() == [
    "1. [x] Move shop from south to relic (temporary stop)",
    "2. [ ] Move ledger from north to south",
    "3. [ ] Move shop from relic to north",
    "4. [ ] Move batch from relic to north",
    "5. [ ] Switch off relic",
    "",
    "If north fails after this plan:",
    "No cover was found",
    "",
    "If south fails after this plan:",
    "No cover was found",
  ]
  expect files[1].contains("machine,shop,48,8 evening,relic,,")
}

test "a move that's under way outlasts an export and an import" {
  tab = open_squeeze()
  tab.click("Mark started")
  use_menu(tab, "Export as a spreadsheet")
  other = open_tab("/", browser: "colleague")
  import_text(other, tab.downloads()[0].text())
  expect other.texts(css(".peak-memory")) == ["80%", "75%", "84%"]
  expect other.is_visible("Cancel move")
}

// With no wish for a, it's the host to empty.
const after_host_a: List<Str> = [
  "host,b,64,16,,,", "machine,x,4,1,a,,", "machine,y,4,1,b,,", "machine,z,4,1,b,,",
]

test "a host's wish is refused if it's in the wrong cell, or contradicted" {
  (row, expected) = each(
    ("host,a,32,16,,keep,", `Line 2: A host's backups cell has to be empty, but it has "keep".`),
    ("host,a,32,16,,,keep retire", "Line 2: A host can't have both keep and retire."),
  )

  tab = open_squeeze()
  saved = tab.stored(:local, "job")
  import_text(tab, sheet_of([row] + after_host_a))
  expect problem(tab) == expected
  tab.click("Cancel")
  expect steps_left(tab) == squeeze_steps
  expect tab.stored(:local, "job") == saved and tab.is_disabled("Undo")

  import_text(tab, sheet_of(["host,a,32,16,,,keep"] + after_host_a))
  expect steps_left(tab) == ["Move y from b to a", "Move z from b to a", "Switch off b"]
}

const with_extra_column = """
  kind,name,memory_gb,cores,host,backups,flags,
  host,a,32,16,,,,
  host,b,64,16,,,,
  machine,x,4,1,a,,,pinned
  """

test "a column with no heading has to be empty, but one with her own heading is ignored" {
  tab = open_squeeze()
  import_text(tab, with_extra_column)
  expect problem(tab) == `Line 4: Column 8 has no heading, but it has "pinned".`
  tab.click("Cancel")

  (wrong, right) = each(("pinned", ""), ("flags,", "flags,notes"))
  import_text(tab, with_extra_column.replace(wrong, right))
  expect tab.attribute("Pin x, on a", "aria-pressed") == "false"
}

// The two machines fit on one host at 85%, but not at 80%.
const near_limit: List<Str> = [
  "host,Zürich,100,16,,,", "host,b,100,16,,,", "machine,x,40,1,Zürich,,", "machine,y,45,1,b,,",
]

fn open_at_80() -> BrowserTab {
  tab = open_squeeze()
  tab.type("Fill hosts up to", "80%")
  settle()
  tab
}

fn replace_with(tab: BrowserTab, rows: [Str]) {
  import_text(tab, sheet_of(rows))
  tab.click("Replace")
  settle()
}

test "an export brings its fill limit to a new browser, and one Undo takes it away" {
  tab = open_at_80()
  replace_with(tab, near_limit)
  expect tab.value("Fill hosts up to") == "80" and tab.is_visible("There are no steps to take.")
  use_menu(tab, "Export as a spreadsheet")
  exported = tab.downloads()[0].text()

  other = open_tab("/", browser: "colleague")
  import_text(other, exported)
  expect other.value("Fill hosts up to") == "80"
  expect other.is_visible("Pin x, on Zürich") and other.is_visible("There are no steps to take.")
  expect exported.lines().last() == "setting,fill_limit,,,,,80%"
  other.click("Undo")
  expect other.value("Fill hosts up to") == "90" and other.is_visible("Enter your own")
}

test "the import dialog gives the limit that a file without one would take" {
  tab = open_squeeze()
  limit = each("100%", "75%")
  tab.type("Fill hosts up to", limit)
  use_menu(tab, "Import a spreadsheet…")
  expect tab.has_text(css("dialog"), "A file without one takes the page's limit, which is {limit}.")
}

test "a file's limit replaces the page's, unless the file is refused" {
  set_time_limit(2m)
  tab = open_at_80()
  saved = tab.stored(:local, "job")
  setting = "setting,fill_limit,,,,,85"
  for (wrong, line) in [(setting.replace("85", "83"), 2), ("{setting}\n{setting}", 3)] {
    import_text(tab, sheet_of([wrong[..]] + near_limit))
    expect problem(tab).starts_with("Line {line}: ")
    tab.click("Cancel")
    expect tab.value("Fill hosts up to") == "80" and tab.stored(:local, "job") == saved
  }

  replace_with(tab, [setting] + near_limit)
  expect tab.value("Fill hosts up to") == "85"
  expect steps_left(tab) == ["Move x from Zürich to b", "Switch off Zürich"]
}

test "an export begins with a byte-order mark, and leaves its names alone" {
  tab = open_rows(["host,Zürich,8,2,,,", "machine,007,1,1,Zürich,,"])
  use_menu(tab, "Export as a spreadsheet")
  exported = tab.downloads()[0].body
  expect exported[..3] == [0xef, 0xbb, 0xbf]
  expect exported[3..].utf8_lossy().lines() == [
    "kind,name,memory_gb,cores,host,backups,flags",
    "host,Zürich,8,2,,,",
    "machine,007,1,1,Zürich,,",
    "setting,survive_host_loss,,,,,no",
    "setting,fill_limit,,,,,100%",
  ]
}

test "an export brings the box to a new browser, and one Undo takes it away" {
  set_time_limit(2m)
  tab = open_ticked(with_standby)
  use_menu(tab, "Export as a spreadsheet")
  exported = tab.downloads()[0].text()
  expect exported.lines()[8..]
    == ["setting,survive_host_loss,,,,,yes", "setting,fill_limit,,,,,100%"]

  other = open_tab("/", browser: "colleague")
  for (wrong, line) in [("maybe", 9), ("yes\nsetting,survive_host_loss,,,,,yes", 10)] {
    import_text(other, exported.replace("yes", wrong))
    expect problem(other).starts_with("Line {line}: ")
    other.click("Cancel")
  }

  import_text(other, exported)
  expect other.is_checked(box) and other.is_visible("There are no steps to take.")
  other.click("Undo")
  expect not other.is_checked(box) and other.value("Fill hosts up to") == "90"
  expect other.is_visible("Enter your own")
}

test "a file without the box's row leaves the box as the import dialog said" {
  set_time_limit(2m)
  tab = open_rows(near_limit)
  is_ticked = each(false, true)
  if is_ticked { change(tab, box) }
  use_menu(tab, "Import a spreadsheet…")
  expect tab.has_text(
    css("dialog"),
    "as it is, which is {if is_ticked { "ticked" } else { "unticked" }}.",
  )
  tab.click("Cancel")
  replace_with(tab, with_standby)
  expect tab.is_checked(box) == is_ticked and steps_left(tab).size == Int(not is_ticked)
}
