// What "Do this next" does on the page.
import test_tabs { BrowserTab, css, open_blank_tab, open_tab }
import ./helpers {
  box, change, cover_note, four_hosts, go_to, open_rows, open_squeeze, open_with, settle, sheet_of,
  squeeze_steps, statuses, steps_done, steps_left, use_menu, warehouse,
}
import ./rules/job { Job }
import ./spreadsheet { read_fleet }

with test_tabs

const without_z: List<Str> = four_hosts.filter(row => not row.starts_with("machine,z"))

const move_x = "Move x from b to a"
pub const move_y = "Move y from c to a"
pub const move_z = "Move z from d to a"

const first_order: List<Text> = [
  move_x,
  "Switch off b",
  move_y,
  "Switch off c",
  move_z,
  "Switch off d",
]

pub const z_first: List<Text> = [
  move_z,
  move_x,
  "Switch off b",
  move_y,
  "Switch off c",
  "Switch off d",
]

pub fn button_on(step: Str) -> Text { "Do this next: {step}" }

test "a chosen step goes to the top, and nothing else changes" {
  tab = open_rows(four_hosts)
  summary = tab.texts(css(".summary"))
  expect steps_left(tab) == first_order
  expect tab.texts(css(".choose")) == List.filled(5, "Do this next")
  expect tab.count(css(".next .choose")) == 0

  tab.click(button_on(move_z))
  expect steps_left(tab) == z_first and tab.texts(css(".summary")) == summary
  expect tab.texts(css(".marker")) == ["1", "2", "3", "4", "5", "6"]
  expect tab.texts(css(".next .actions button")) == ["Mark done", "Mark started", "Can't move"]
  expect tab.is_visible("Pin z, on d") and tab.texts(css(".tally")) == ["0 of 6 done"]

  tab.click("Undo")
  expect steps_left(tab) == first_order and tab.is_disabled("Undo")
  tab.click("Redo")
  expect steps_left(tab) == z_first
}

test "the order is downloaded, and outlasts a reload, an edit and a replan" {
  tab = open_rows(four_hosts)
  other = open_tab("/")
  for control in [button_on(move_z), "Mark done", button_on(move_y)] { tab.click(control) }
  use_menu(tab, "Download the steps")
  expect tab.downloads()[0].text().lines()[..6] == [
    "1. [x] Move z from d to a",
    "2. [ ] Move y from c to a",
    "3. [ ] Move x from b to a",
    "4. [ ] Switch off b",
    "5. [ ] Switch off c",
    "6. [ ] Switch off d",
  ]

  left: List<Text> = [move_y, move_x, "Switch off b", "Switch off c", "Switch off d"]
  expect steps_done(other) == [move_z] and steps_left(other) == left
  tab.reload()
  settle()
  expect steps_done(tab) == [move_z] and steps_left(tab) == left

  go_to(tab, "Machines")
  tab.click("Edit x")
  tab.type("Memory (GB)", "5")
  tab.click("Save")
  go_to(tab, "Plan")
  expect steps_done(tab) == [move_z] and steps_left(tab) == left

  change(tab, "Replan from here")
  expect tab.is_visible("No better plan was found.")
  expect steps_done(tab) == [move_z] and steps_left(tab) == left and steps_left(other) == left
}

test "a shutdown can be chosen once its host is empty, and the host runs until it's marked done" {
  tab = open_rows(without_z)
  expect steps_left(tab) == ["Switch off d", move_x, "Switch off b", move_y, "Switch off c"]
  for control in [button_on(move_y), "Mark done", button_on("Switch off c")] { tab.click(control) }
  expect steps_left(tab) == ["Switch off c", "Switch off d", move_x, "Switch off b"]
  expect tab.texts(css(".to-do .marker")) == ["2", "3", "4", "5"]
  expect statuses(tab)[2] == "Can switch off"
  tab.click("Mark done")
  expect statuses(tab)[2] == "Switched off"
}

test "an empty host can still be switched off when its shutdown is put behind a move elsewhere" {
  tab = open_rows(without_z)
  expect steps_left(tab)[0] == "Switch off d" and statuses(tab)[3] == "Can switch off"
  tab.click(button_on(move_x))
  expect steps_left(tab)[0] == move_x and statuses(tab)[3] == "Can switch off"
}

test "a double click counts once, and the chosen move can then fail" {
  tab = open_rows(four_hosts)
  tab.double_click(button_on(move_z))
  expect steps_left(tab) == z_first and steps_done(tab) == [] and tab.is_visible("Mark started")
  expect tab.count(css(".toast")) == 0
  tab.click("Undo")
  expect steps_left(tab) == first_order and tab.is_disabled("Undo")

  tab.click(button_on(move_z))
  change(tab, "Can't move")
  expect tab.attribute("Pin z, on d", "aria-pressed") == "true"
  expect not steps_left(tab).has("Switch off d") and steps_left(tab).has("Switch off b")
}

test "a step can be chosen with the box ticked" {
  tab = open_rows(four_hosts + ["host,e,32,16,,,keep"])
  change(tab, box)
  var others = steps_left(tab)
  chosen = others.remove(others.find_where(it => it.starts_with("Move z")) else panic("z moves"))
  tab.click(button_on(chosen))
  expect steps_left(tab) == [chosen] + others and others.size == 5
  expect cover_note(tab) == ["After this plan, any one host can fail."]
}

test "the rack goes back to now, and plays the new order" {
  tab = open_tab("/")
  settle()
  before = steps_left(tab)
  tab.click(css(".to-do:nth-child(9) .plain"))
  expect tab.has_text(css(".caption"), "step 9")
  if each(false, true) { tab.click("Play the plan") }

  tab.click(button_on("Move wiki from ember to cedar"))
  expect tab.texts(css(".caption")) == ["The hosts as they are now"]
  after = steps_left(tab)
  expect after[..3].map(it => Text(it.words().list()[1])) == ["wiki", "web-2", "search"]
  expect after[3] == "Switch off ember" and after[4..] == before[4..] and after.size == 12
  tab.click("Play the plan")
  expect tab.texts(css(".caption")) == ["During step 1: Move wiki from ember to cedar"]
}

test "no step can be chosen while the page is planning" {
  tab = open_rows(four_hosts)
  tab.click("Replan from here")
  expect tab.is_disabled(button_on(move_z))
  settle()
  expect not tab.is_disabled(button_on(move_z))
}

test "a step that can't be next is refused with a reason, and leaves nothing to save or undo" {
  tab = open_squeeze()
  saved = tab.stored(:local, "job")
  tab.double_click(button_on("Move ledger from north to south"))
  expect tab.count(css(".toast")) == 1
  expect tab.is_visible("Step 2 can't be next: south would have no room for ledger.")
  expect steps_left(tab) == squeeze_steps and tab.is_disabled("Undo")
  expect tab.stored(:local, "job") == saved
}

test "a move that's under way stays first, until it's canceled" {
  tab = open_rows(four_hosts)
  for control in ["Mark started", button_on(move_z)] { tab.click(control) }
  expect tab.is_visible("Step 5 can't be next: x is moving. Finish or cancel its move first.")
  expect steps_left(tab) == first_order
  change(tab, "Cancel move")
  tab.click(button_on(move_z))
  expect steps_left(tab) == z_first
}

test "a chosen order gives way once it no longer works" {
  tab = open_rows(four_hosts)
  tab.click(button_on(move_z))
  change(tab, "Pin y, on c")
  expect not steps_left(tab).has(move_y) and not steps_left(tab).has("Switch off c")
}

fn open_warehouse(width: Int) -> BrowserTab {
  tab = open_with(Job(read_fleet(sheet_of([warehouse()]), 90)))
  tab.resize(width, 800)
  tab
}

fn last_move(steps: [Text]) -> Text {
  steps.last_where(it => it.starts_with("Move")) else panic("there are moves")
}

// Both the window and the list can scroll.
fn is_in_view(tab: BrowserTab, target: Str) -> Bool {
  (it, list) = (tab.bounding_box(target), tab.bounding_box(css(".steps ol")))
  max(list.y, 0.0) <= it.y and it.y + it.height <= min(list.y + list.height, 800.0)
}

test "the last move of a long list is chosen by keyboard, and comes into view" {
  set_time_limit(3m)
  tab = open_warehouse(each(1280, 390))
  chosen = last_move(steps_left(tab))
  tab.click(chosen)
  tab.press("tab")
  expect tab.is_focused(button_on(chosen)) and not is_in_view(tab, "Mark done")

  // A second press mustn't say that the step is done.
  key = each("enter", "space")
  tab.press(key)
  expect is_in_view(tab, css(".next")) and is_in_view(tab, "Mark done")
  tab.press(key)
  expect steps_left(tab)[0] == chosen and tab.texts(css(".next .marker")) == ["1"]
  expect tab.texts(css(".tally")) == ["0 of 40 done"]
  expect not tab.overflows_horizontally(css("html"))
  for _ in 0..2 { tab.press("tab") }
  expect tab.is_focused("Mark done")
}

test "a double click presses nothing that scrolls under the pointer" {
  set_time_limit(3m)
  tab = open_warehouse(each(1280, 390))
  before = steps_left(tab)
  chosen = last_move(before)
  tab.double_click(button_on(chosen))
  expect steps_left(tab) == [chosen] + before.filter(it => it != chosen)
  expect is_in_view(tab, "Mark done")
  expect tab.texts(css(".caption")) == ["The hosts as they are now"]
  tab.click("Undo")
  expect steps_left(tab) == before and tab.is_disabled("Undo")
}

test "a step can be chosen by touch, and a double tap counts once" {
  open_rows(four_hosts).close()
  tab = open_blank_tab()
  tab.add_touch_screen()
  tab.resize(390, 1200)
  tab.visit("/")

  // The list doesn't scroll, so the second tap lands on the button of the step that's fifth by
  // then.
  for _ in 0..each(1, 2) { tab.tap(css(".to-do:nth-child(5) .choose")) }
  expect steps_left(tab) == z_first and tab.count(css(".toast")) == 0
}
