// What the page does when "Survive the loss of any one host" is ticked.
import test_tabs { BrowserTab, css }
import ./helpers {
  add_host, box, change, cover_note, go_to, if_it_fails, open_rows, open_ticked, settle, statuses,
  steps_left, use_menu, warehouse, with_standby,
}

with test_tabs

const abc: List<Str> = ["host,a,32,16,,,", "host,b,32,16,,,", "host,c,32,16,,,"]
const covered_after = "After this plan, any one host can fail."

fn summary(tab: BrowserTab) -> List<Text> { tab.texts(css("h1, .detail")) }

// How many of each are left.
fn moves_and_shutdowns(tab: BrowserTab) -> (Int, Int) {
  steps = steps_left(tab)
  (steps.count(it => it.starts_with("Move")), steps.count(it => it.starts_with("Switch off")))
}

test "a tick keeps a second host, can be undone, and switches no host back on" {
  tab = open_rows(
    abc + [
      "host,d,32,16,,,", "machine,w,8,1,a,,", "machine,x,8,1,b,,", "machine,y,8,1,c,,",
      "machine,z,8,1,d,,",
    ]
  )

  first = steps_left(tab)
  left =
    ["a", "b", "c", "d"].first_where(it => not first.has("Switch off {it}")) else panic("one runs")
  expect moves_and_shutdowns(tab) == (3, 3)
    and cover_note(tab) == ["After this plan, no cover was found for {left}."]
  change(tab, box)
  expect moves_and_shutdowns(tab) == (2, 2) and cover_note(tab) == [covered_after]
  expect summary(tab)[1].ends_with("No plan could switch off more.")
  tab.click("Undo")
  expect steps_left(tab) == first and not tab.is_checked(box)

  for _ in first { tab.click("Mark done") }
  change(tab, box)
  expect steps_left(tab) == [] and statuses(tab).count(it => it == "Switched off") == 3
  expect cover_note(tab) == ["Now, no cover was found for {left}."]
}

test "a restart may pass the fill limit, but not the capacity in any hour" {
  tab = open_ticked(abc + ["machine,x,16,12 office,a,,", "machine,y,16,12 night,b,,"], 50)
  expect steps_left(tab) == ["Switch off c"] and statuses(tab)[2] == "Can switch off"
  use_menu(tab, "Download the steps")
  expect tab.downloads()[0].text().lines()[2..] == [
    "If a fails after this plan:",
    "Restart x on b",
    "",
    "If b fails after this plan:",
    "Restart y on a",
  ]

  go_to(tab, "Machines")
  tab.click("Edit y")
  (field, typed) = each(("Memory (GB)", "16.01"), ("Processors (cores)", "12 office"))
  tab.type(field, typed)
  tab.click("Save")
  go_to(tab, "Plan")
  expect steps_left(tab) == [] and statuses(tab)[2] == "Standby"
}

test "a marked host stays on as a standby, though the others have enough room between them" {
  tab = open_ticked(with_standby)
  expect steps_left(tab) == [] and statuses(tab)[3] == "Standby"
  expect ["a", "b", "c"].flat_map(host => if_it_fails(tab, host))
    == ["Restart x on d", "Restart y on d", "Restart z on d"]
  expect summary(tab) == [
    "No way was found to switch off a host",
    `d stays on for cover, in case another host fails. Unticking "Survive the loss of any one host" may make room.`,
  ]

  change(tab, box)
  expect steps_left(tab) == ["Switch off d"]
  expect cover_note(tab) == ["After this plan, no cover was found for a, b and c."]
}

test "backups need a third host, unless both are pinned" {
  tab = open_ticked(abc + ["machine,x,4,1,a,y,", "machine,y,4,1,b,,"])
  expect steps_left(tab) == [] and if_it_fails(tab, "a") == ["Restart x on c"]
  expect summary(tab)[0] == "Every running host is needed"
  change(tab, "Pin x, on a")
  expect steps_left(tab) == []
  expect tab.has_text(
    css(".detail"),
    `Fewer pins or unticking "Survive the loss of any one host" may`,
  )
  change(tab, "Pin y, on b")
  expect steps_left(tab) == ["Switch off c"]
  expect if_it_fails(tab, "a") == ["x is pinned, and stays down"]
  tab.click("Pin y, on b")
  expect steps_left(tab) == []
  settle()
  expect steps_left(tab) == [] and statuses(tab)[2] == "Standby"
}

const needs_a_move: List<Str> = [
  "host,a,32,16,,,keep", "host,b,32,16,,,keep", "host,c,32,16,,,keep", "host,d,32,16,,,",
  "machine,x,24,1,a,,", "machine,y,12,1,b,,", "machine,z,12,1,c,,pinned",
]

test "a shutdown waits for the move that gives cover, which outlasts a reload" {
  expect steps_left(open_rows(needs_a_move)) == ["Switch off d"]
  tab = open_ticked(needs_a_move)
  expect steps_left(tab) == ["Move y from b to c", "Switch off d"]
  for button in ["Mark started", "Mark done"] {
    expect statuses(tab)[3] == "Standby"
    expect summary(tab)[1]
      == "Switching off d takes 1 move. d stays on for cover until its turn. No plan could switch off more."
    tab.click(button)
  }

  expect statuses(tab)[1..] == ["Kept running", "Kept running", "Can switch off"]
  tab.click("Mark done")
  tab.reload()
  expect tab.is_checked(box) and if_it_fails(tab, "a") == ["Restart x on b"]
}

test "a shutdown goes if the move that it waits for fails" {
  tab = open_ticked(needs_a_move)
  change(tab, "Can't move")
  expect steps_left(tab) == [] and statuses(tab)[3] == "Standby"
}

test "a move under way is finished, and the host that it empties becomes a standby" {
  tab = open_ticked(abc + ["machine,x,20,1,a; moving to b,,", "machine,y,20,1,c,,"])
  expect if_it_fails(tab, "a") == ["Restart x on b"]
  expect if_it_fails(tab, "c") == ["No cover was found"]
  expect steps_left(tab) == ["Move x from a to b"] and cover_note(tab) == [covered_after]
  tab.click("Mark done")
  expect if_it_fails(tab, "c") == ["Restart y on a"] and statuses(tab)[0] == "Standby"
}

test "an empty host that's to be filled isn't a standby" {
  tab = open_ticked([
    "host,a,32,16,,,retire", "host,b,32,16,,,retire", "host,c,32,16,,,", "host,d,32,16,,,",
    "machine,x,4,1,a,y,pinned", "machine,y,4,1,b,,",
  ])

  expect moves_and_shutdowns(tab) == (1, 1) and statuses(tab)[2..].sorted() == ["Empty", "Standby"]
  expect tab.has_text(css(".detail"), "The planner couldn't empty a.")
}

test "two standbys are named together, and stay on when a host that's no use as cover is added" {
  tab = open_ticked([
    "host,a,32,4,,,keep", "host,b,8,16,,,keep", "host,c,32,4,,,", "host,d,8,16,,,",
    "machine,x,30,1,a,,", "machine,y,1,14,b,,",
  ])

  sentence = "c and d stay on for cover, in case another host fails."
  expect steps_left(tab) == [] and statuses(tab)[2..] == ["Standby", "Standby"]
  expect tab.has_text(css(".detail"), sentence)

  add_host(tab, "e", "4", "2")
  expect steps_left(tab) == ["Switch off e"]
  expect statuses(tab)[2..] == ["Standby", "Standby", "Can switch off"]
  expect tab.has_text(css(".detail"), sentence)
}

test "cover costs a room of ten hosts one shutdown" {
  set_time_limit(2m)
  tab = open_ticked([warehouse()], 90)
  expect moves_and_shutdowns(tab) == (28, 4) and cover_note(tab) == [covered_after]
  expect summary(tab)[1].ends_with("No plan could switch off more.")
  change(tab, box)
  expect moves_and_shutdowns(tab) == (35, 5)
  steps = steps_left(tab)
  left = List.filled_by(10, at => "rack-{at + 1}").filter(it => not steps.has("Switch off {it}"))
  expect cover_note(tab)
    == ["After this plan, no cover was found for {left[..4].join(", ")} and {left[4]}."]
}

test "the keys undo a tick while the box has the focus" {
  tab = open_rows(needs_a_move)
  change(tab, box)
  tab.press("control+z")
  expect not tab.is_checked(box) and steps_left(tab) == ["Switch off d"]
}
