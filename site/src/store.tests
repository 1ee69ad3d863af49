// What becomes of one tab's saved job when something goes wrong in the browser. Two tabs are in
// two_tabs.tests, and what a save holds is in saving.tests.
import json
import random
import test_tabs { BrowserTab, css, open_blank_tab, open_tab, role, wait }
import ./helpers {
  four_hosts, go_to, import_text, open_rows, open_squeeze, settle, sheet_of, squeeze_steps,
  steps_left, storage_areas, tally, unsaved_warning, use_menu,
}
import ./examples { Example }
import ./saving { Saved }

with test_tabs

test "a save that breaks a rule isn't used" {
  tab = open_squeeze()
  saved = tab.stored(:local, "job") else panic("it's saved")
  tab.store(:local, "job", saved.replace(`"memory":8000`, `"memory":100`))
  tab.reload()
  settle()
  expect tab.has_text(role(:alert), "couldn't be read")
}

test "a save that can't be read is still there, and still reported, after a reload" {
  tab = open_squeeze()
  tab.click("Mark done")
  newer = (tab.stored(:local, "job") else panic("it's saved")).replace("retire", "drain")
  tab.store(:local, "job", newer)
  for _ in 0..2 {
    tab.reload()
    settle()
    expect tab.has_text(role(:alert), "couldn't be read") and tab.stored(:local, "job") == newer
  }
}

test "only a change of hers replaces a save, whatever is wrong with it" {
  planned = open_squeeze()
  for control in ["Mark done", "Undo"] { planned.click(control) }
  good = planned.stored(:local, "job") else panic("it's saved")
  bad: Text = each(
    good.first_bytes(good.size / 2),
    good.replace("retire", "drain"),
    good.replace(`"memory":8000`, `"memory":100`),
    good.replace(`"is_pinned":false`, `"is_pinned":true`),
  )

  tab = open_blank_tab(browser: "other")
  tab.store(:local, "job", bad)
  tab.visit("/")
  settle()
  for control in ["Replan from here", "Play the plan", "atlas", "Close"] { tab.click(control) }
  for screen in ["Hosts", "Machines"] { go_to(tab, screen) }
  expect tab.stored(:local, "job") == bad and tab.count(role(:alert)) == 1
  tab.click("Enter your own")
  expect tab.stored(:local, "job") != bad and tab.count(role(:alert)) == 0
}

// A browser that's killed loses its latest writes. Those to :unsent come back after the page opens.
fn crash_after(tab: BrowserTab, work: fn()) {
  on_disk = storage_areas.filter_map(area => tab.stored(area, "job").map(text => (area, text)))
  work()
  settle()
  recovered = tab.stored(:unsent, "job")
  for (area, text) in on_disk { tab.store(area, "job", text) }
  tab.reload()
  if recovered is some(text) { tab.store(:unsent, "job", text) }
  settle()
}

test "a tick outlasts a crash of the browser" {
  tab = open_squeeze()
  crash_after(tab, () => tab.click("Mark done"))
  if each(false, true) { tab.reload() }
  expect steps_left(tab) == squeeze_steps[1..]
}

test "so does one that was saved by a version of the page that had no revisions" {
  tab = open_squeeze()
  tab.click("Mark done")
  ticked = tab.stored(:local, "job") else panic("it's saved")
  tab.store(:unsent, "job", none)
  tab.store(:local, "job", json.encode(Saved(Example.tight_squeeze.job())))
  tab.reload()
  settle()
  tab.store(:unsent, "job", ticked.cut_text(`,"revision"`).0 + `}`)
  if each(false, true) { tab.reload() }
  expect steps_left(tab) == squeeze_steps[1..]
}

test "while storage is full, every screen warns, and the work can be taken away" {
  tab = open_rows(four_hosts)
  tab.set_storage_full(true)
  expect not tab.is_visible(unsaved_warning)
  for _ in 0..3 {
    tab.click("Mark done")
    expect tab.texts(role(:alert)) == [unsaved_warning]
  }

  wait(1m)
  for screen in ["Hosts", "Machines", "Plan"] {
    go_to(tab, screen)
    expect tab.is_visible(unsaved_warning)
  }

  expect tally(tab) == "3 of 6 done"
  for item in ["Download the steps", "Export as a spreadsheet"] { use_menu(tab, item) }
  expect tab.downloads()[0].text().lines().count(line => line.contains("[x]")) == 3
  expect tab.downloads()[1].text().lines()[5..8]
    == ["machine,x,4,1,a,,", "machine,y,4,1,a,,", "machine,z,4,1,d,,"]

  tab.set_storage_full(false)
  tab.click("Mark done")
  expect not tab.is_visible(unsaved_warning)
  tab.reload()
  expect tally(tab) == "4 of 6 done"
}

test "if nothing can ever be saved, a fleet can still be imported and worked through" {
  tab = open_blank_tab()
  tab.set_storage_full(true)
  tab.visit("/")
  settle()
  expect not tab.is_visible(unsaved_warning)
  import_text(tab, sheet_of(four_hosts))
  expect steps_left(tab).size == 6 and tab.is_visible(unsaved_warning)
  tab.click("Mark done")
  expect tally(tab) == "1 of 6 done"
  tab.click("Undo")
  expect tally(tab) == "0 of 6 done" and tab.is_visible(unsaved_warning)
}

test "the warning is in sight from the button that she pressed" {
  tab = open_tab("/")
  tab.resize(each(390, 1280), 700)
  settle()
  tab.set_storage_full(true)
  tab.click("Mark done")
  shown = tab.bounding_box(role(:alert))
  expect shown.y >= 0.0 and shown.y + shown.height <= 700.0
}

fn job_on_show(tab: BrowserTab) -> (Text, List<Text>, Text, Int) {
  (tally(tab), steps_left(tab), tab.value("Fill hosts up to"), tab.count(css(".arriving")))
}

test "whatever she does as storage fills and empties, she's warned just while it isn't saved" {
  set_time_limit(3m)
  var rng = random.new(each(0..6))
  tab = open_rows(four_hosts)
  for _ in 0..12 {
    is_full = rng.chance(0.5)
    tab.set_storage_full(is_full)
    before = job_on_show(tab)
    control = ["Mark done", "Mark started", "Can't move", "Undo", "Redo", "limit"][rng.below(6)]
    if control == "limit" {
      tab.type("Fill hosts up to", if before.2 == "100" { "95" } else { "100" })
    } else if tab.is_visible(control) and tab.is_enabled(control) {
      tab.click(control)
    }

    settle()
    tab.set_storage_full(false)
    reopened = open_tab("/")
    settle()
    expect tab.is_visible(unsaved_warning) or job_on_show(reopened) == job_on_show(tab)
    if job_on_show(tab) != before and not is_full { expect not tab.is_visible(unsaved_warning) }
    reopened.close()
  }
}
