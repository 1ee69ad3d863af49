// The job that README.md walks a newcomer through, on a first visit.
import test_tabs { BrowserTab, css, open_tab, wait }
import ./helpers {
  blocks_colored, go_to, import_text, settle, squeeze_steps, statuses, steps_left, tally,
}

with test_tabs

const sheet = """
  kind,name,memory_gb,cores,host,backups,flags
  host,north,80,16,,,keep
  host,south,64,16,,,keep
  host,relic,96,16,,,retire
  machine,ledger,64,8 office,north,,
  machine,shop,48,8 evening,south,,
  machine,batch,32,12 night,relic,,
  setting,fill_limit,,,,,100%
  """

fn import_on_first_visit() -> BrowserTab {
  tab = open_tab("/")
  settle()
  import_text(tab, sheet)
  tab
}

fn caption(tab: BrowserTab) -> Text { tab.texts(css(".caption")).join("") }

test "the file is planned as shown, and each block has the legend's color for its part" {
  set_time_limit(2m)
  tab = import_on_first_visit()
  expect tab.texts(css("h1")) == ["Switch off 1 of 3 hosts"] and steps_left(tab) == squeeze_steps
  expect tab.texts(blocks_colored(tab, "To move")) == ["ledger", "shop", "batch"]

  for _ in 0..2 { tab.click("Mark done") }
  expect tab.texts(blocks_colored(tab, "Moved")) == ["ledger"]
  expect tab.texts(blocks_colored(tab, "At a temporary stop")) == ["shop"]
  expect tab.texts(blocks_colored(tab, "To move")) == ["batch"]

  for _ in 0..2 { tab.click("Mark done") }
  expect statuses(tab)[2] == "Can switch off"
  tab.click("Mark done")
  expect tab.texts(css("h1")) == ["All done: 1 host switched off"]
}

test "the keys undo on every screen, but play, look ahead and replan only on the Plan screen" {
  set_time_limit(2m)
  tab = import_on_first_visit()
  for _ in 0..2 { tab.click("Mark done") }
  tab.press("control+z")
  expect tally(tab) == "1 of 5 done"
  tab.press("control+shift+z")
  expect tally(tab) == "2 of 5 done"

  tab.press("p")
  expect tab.is_visible("Pause")
  tab.press("p")
  wait(1m)
  expect tab.is_visible("Play the plan")
  expect caption(tab) == "During step 3: Move shop from relic to north"
  tab.click("Back to now")

  go_to(tab, "Hosts")
  tab.press(each("p", "j", "r"))
  settle()
  expect tab.count(css(".toast")) == 0
  go_to(tab, "Plan")
  expect caption(tab) == "The hosts as they are now" and tab.is_visible("Play the plan")

  go_to(tab, "Hosts")
  tab.press("control+z")
  go_to(tab, "Plan")
  expect tally(tab) == "1 of 5 done"
}
