// Two windows on one job, where one hears late of what the other has saved. Each has a browser of
// its own here, so that the test can choose when a save crosses over.
import test_tabs { BrowserTab, TabStorageArea, css, open_tab, wait }
import ./helpers { open_squeeze, open_ticked, settle, tally }

with test_tabs

const areas: List<TabStorageArea> = [:local, :unsent]

// What the browser holds in each of those areas.
type Saves = List<Text?>

fn saves_of(tab: BrowserTab) -> Saves { areas.map(area => tab.stored(area, "job")) }

fn deliver(tab: BrowserTab, saves: Saves, is_heard: Bool = true) {
  for at, area in areas { tab.store(area, "job", saves[at], is_heard: is_heard) }
}

fn open_behind(saves: Saves) -> BrowserTab {
  tab = open_tab("/", browser: "behind")
  deliver(tab, saves, is_heard: false)
  tab.reload()
  settle()
  tab
}

test "a window that hears of one tick's copy after the next tick doesn't take that tick back" {
  first = open_squeeze()
  idle = open_behind(saves_of(first))
  first.click("Mark done")
  older = saves_of(first)
  first.click("Mark done")
  newer = saves_of(first)

  idle.store(:local, "job", newer[0])
  idle.store(:unsent, "job", older[1])
  expect tally(idle) == "2 of 5 done"
  expect idle.stored(:local, "job") == newer[0]
}

test "a window that's still planning for an edit doesn't take back a later tick" {
  first = open_squeeze()
  idle = open_behind(saves_of(first))
  first.click("Mark started")
  first.click("Cancel move")
  unplanned = saves_of(first)
  settle()
  first.click("Mark done")

  deliver(idle, unplanned)
  deliver(idle, saves_of(first), is_heard: false)
  settle()
  idle.reload()
  settle()
  expect tally(idle) == "1 of 5 done"
}

test "forty ticks all last, and can be undone, with a second window open" {
  set_time_limit(2m)
  hosts = List.filled_by(8, at => "host,h{at},512,64,,,")
  machines = List.filled_by(80, at => {
    "machine,m{at},8,1,h{at % 8},{if at % 2 == 1 { "m{at - 1}" } else { "" }},"
  })

  first = open_ticked([hosts.join("\n"), machines.join("\n")], fill_limit: 90)
  idle = open_tab("/")
  settle()
  for done in 1..=40 {
    first.click(css(".next .primary"))
    wait(500ms)
    expect tally(first) == "{done} of 55 done" and tally(idle) == tally(first)
  }

  idle.reload()
  expect tally(idle) == "40 of 55 done"
  for _ in 0..40 { first.press("control+z") }
  expect tally(first) == "0 of 55 done"
}
