// Two tabs or windows on one job. A form that another tab has overtaken is tested with the other
// forms, in hosts.tests and machines.tests.
import random
import test_tabs { BrowserTab, css, open_tab, wait }
import ./do_this_next { button_on, move_y, move_z, z_first }
import ./helpers {
  box, change, cover_note, four_hosts, one_machine, open_rows, open_saved, open_squeeze,
  open_ticked, settle, sheet_of, squeeze_steps, steps_left, storage_areas, tally, unsaved_warning,
}
import ./rules/inventory { HostId, MachineId }
import ./saving { Saved }
import ./spreadsheet { read_fleet }

with test_tabs

test "two tabs share the job, and one can't undo the other's work" {
  first = open_squeeze()
  second = open_tab("/")
  first.click("Mark done")
  first.click("Replan from here")
  second.click("Mark done")
  settle()
  expect steps_left(first) == squeeze_steps[2..] and steps_left(second) == squeeze_steps[2..]
  expect first.is_disabled("Undo")
}

test "the box is unticked on a first visit, and another tab follows a tick" {
  set_time_limit(2m)
  tab = open_tab("/")
  other = open_tab("/")
  expect not tab.is_checked(box)
  change(tab, box)
  expect other.is_checked(box) and cover_note(other)[0] == "After this plan, any one host can fail."
}

test "a better plan from a replan is saved, so another window and a reload show it" {
  (x, a, b, c) = (MachineId(0), HostId(0), HostId(1), HostId(2))
  first = open_saved(Saved {
    inventory: read_fleet(sheet_of(one_machine)).inventory,
    steps: [:move(x, c), :shut_down(b), :move(x, a), :shut_down(c)],
    done: [],
    needs_planning: false,
  })

  expect steps_left(first)
    == ["Move x from b to c temporary stop", "Switch off b", "Move x from c to a", "Switch off c"]
  second = open_tab("/")
  change(first, "Replan from here")
  better: List<Text> = ["Switch off c", "Move x from b to a", "Switch off b"]
  expect first.is_visible("Found a better plan.")
  expect steps_left(first) == better and steps_left(second) == better
  first.reload()
  settle()
  expect steps_left(first) == better
}

test "one tab's Undo can't erase the order that another has chosen" {
  first = open_rows(four_hosts)
  second = open_tab("/")
  first.type("Fill hosts up to", "90")
  settle()
  second.click("Replan from here")
  settle()
  expect not first.is_disabled("Undo")

  second.click(button_on(move_z))
  settle()
  expect steps_left(first) == z_first and first.is_disabled("Undo")
  first.click(button_on(move_y))
  settle()
  expect steps_left(second)[..2] == [move_y, move_z] and second.is_disabled("Undo")
  first.click("Undo")
  settle()
  expect steps_left(second) == z_first
}

test "a step that's chosen while another tab is planning stays first" {
  first = open_rows(four_hosts)
  second = open_tab("/")
  first.click("Replan from here")
  second.click(button_on(move_z))
  settle()
  expect steps_left(first) == z_first and steps_left(second) == z_first
}

test "a tab with unsaved work keeps it, and doesn't replace the ticks that another has saved" {
  tab = open_rows(four_hosts)
  other = open_tab("/")
  settle()
  tab.set_storage_full(true)
  tab.click("Mark done")
  tab.set_storage_full(false)
  for _ in 0..3 { other.click("Mark done") }
  tab.click("Mark done")
  expect tally(tab) == "2 of 6 done" and tab.is_visible(unsaved_warning)
  tab.reload()
  expect tally(tab) == "3 of 6 done"
    and not tab.is_visible(unsaved_warning)
    and other.is_enabled("Undo")
}

test "forty ticks all last, and can be undone, with a second window open" {
  set_time_limit(2m)
  hosts = List.filled_by(8, at => "host,h{at},512,64,,,")
  machines = List.filled_by(80, at => {
    "machine,m{at},8,1,h{at % 8},{if at % 2 == 1 { "m{at - 1}" } else { "" }},"
  })

  first = open_ticked([hosts.join("\n"), machines.join("\n")], fill_limit: 90)
  idle = open_tab("/")
  settle()
  for done in 1..=40 {
    first.click(css(".next .primary"))
    wait(500ms)
    expect tally(first) == "{done} of 55 done" and tally(idle) == tally(first)
  }

  idle.reload()
  expect tally(idle) == "40 of 55 done"
  for _ in 0..40 { first.press("control+z") }
  expect tally(first) == "0 of 55 done"
}

// From here on, one window hears late of what the other has saved. Each has a browser of its own,
// so that the test can choose when a save crosses over.

// What the browser holds in each of the storage areas.
type Saves = List<Text?>

fn saves_of(tab: BrowserTab) -> Saves { storage_areas.map(area => tab.stored(area, "job")) }

fn deliver(tab: BrowserTab, saves: Saves, is_heard: Bool = true) {
  for at, area in storage_areas { tab.store(area, "job", saves[at], is_heard: is_heard) }
}

fn open_behind(saves: Saves) -> BrowserTab {
  tab = open_tab("/", browser: "behind")
  deliver(tab, saves, is_heard: false)
  tab.reload()
  settle()
  tab
}

test "a window that hears of one tick's copy after the next tick doesn't take that tick back" {
  first = open_squeeze()
  idle = open_behind(saves_of(first))
  first.click("Mark done")
  older = saves_of(first)
  first.click("Mark done")
  newer = saves_of(first)

  idle.store(:local, "job", newer[0])
  idle.store(:unsent, "job", older[1])
  expect tally(idle) == "2 of 5 done"
  expect idle.stored(:local, "job") == newer[0]
}

test "a window that's still planning for an edit doesn't take back a later tick" {
  first = open_squeeze()
  idle = open_behind(saves_of(first))
  first.click("Mark started")
  first.click("Cancel move")
  unplanned = saves_of(first)
  settle()
  first.click("Mark done")

  deliver(idle, unplanned)
  deliver(idle, saves_of(first), is_heard: false)
  settle()
  idle.reload()
  settle()
  expect tally(idle) == "1 of 5 done"
}

test "a plan that's found for an edit doesn't take back what she has since done in another window" {
  first = open_squeeze()
  second = open_behind(saves_of(first))
  first.click("Mark started")
  first.click("Cancel move")
  deliver(second, saves_of(first))
  settle()
  second.click("Mark done")

  // The first window saved its plan before it could see the tick, and that write arrives last.
  second.store(:local, "job", first.stored(:local, "job"))
  expect tally(second) == "1 of 5 done" and second.is_enabled("Undo")
  second.reload()
  expect tally(second) == "1 of 5 done"
}

test "a window that's behind catches up, and refuses a change that would erase newer ticks" {
  first = open_squeeze()
  first.click("Mark done")
  behind = open_behind(saves_of(first))
  behind.click("Mark started")
  deliver(first, saves_of(behind))
  for _ in 0..2 { first.click("Mark done") }
  deliver(behind, saves_of(first), is_heard: false)

  behind.click(each("Mark done", "Undo", "Pin batch, on relic"))
  expect behind.texts(css(".toast"))
    == ["Another tab had changed the job, so this wasn't done. Try again. ×"]
  expect tally(behind) == "3 of 5 done" and saves_of(behind) == saves_of(first)
  behind.click("Mark done")
  expect tally(behind) == "4 of 5 done"
}

test "a window that's left alone saves nothing, however far behind it is, and then catches up" {
  set_time_limit(3m)
  var rng = random.new(each(0..10))
  first = open_squeeze()
  var saves: List<Saves> = [saves_of(first)], reached = [0, 0]
  idle = open_behind(saves[0])
  for _ in 0..24 {
    match rng.below(10) {
      0 | 1 => if can_tick(first) { first.click("Mark done") }
      2 => first.type("Fill hosts up to", if rng.chance(0.5) { "100" } else { "95" })
      3 => if rng.chance(0.5) {
        first.press("control+z")
      } else {
        first.click(css(".block:first-child"))
      }
      4 => settle()
      5 => idle.reload()
      else => {
        // The next save to one area reaches the idle window, which may not hear of it.
        at = rng.below(2)
        reached[at] = min(reached[at] + 1, saves.size - 1)
        idle.store(storage_areas[at], "job", saves[reached[at]][at], is_heard: rng.chance(0.75))
      }
    }

    if saves_of(first) != saves[saves.size - 1] { saves.push(saves_of(first)) }
    expect saves_of(idle) == [saves[reached[0]][0], saves[reached[1]][1]]
  }

  settle()
  deliver(idle, saves_of(first))
  settle()
  expect (tally(idle), steps_left(idle)) == (tally(first), steps_left(first))
  expect saves_of(idle) == saves_of(first)
}

fn can_tick(tab: BrowserTab) -> Bool { tab.is_visible("Mark done") and tab.is_enabled("Mark done") }
