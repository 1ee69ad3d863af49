// How the rack's shelves are laid out in a real browser, whatever the hosts are called.
import random
import test_tabs { BoundingBox, BrowserTab, css, wait }
import unicode
import ./helpers { blocks_colored, open_rows, open_with, sheet_of }
import ./rules/job { Job }
import ./spreadsheet { read_fleet }

with test_tabs

// Each host has 256 GB, and this many machines of 16 GB.
fn open_hosts(names: [Text], machines_each: Int) -> BrowserTab {
  var rows = names.map(name => "host,{name},256,32,,,")
  for at in 0..names.size * machines_each {
    rows.push("machine,vm-{at},16,1,{names[at / machines_each]},,")
  }

  open_with(Job(read_fleet(sheet_of([rows.join("\n")]), 90)))
}

// The browser's positions are rounded, and a tray's outline is outside it.
fn is_inside(inner: BoundingBox, outer: BoundingBox) -> Bool {
  inner.x >= outer.x - 1.0
    and inner.y >= outer.y - 1.0
    and inner.x + inner.width <= outer.x + outer.width + 1.0
    and inner.y + inner.height <= outer.y + outer.height + 1.0
}

fn expect_legible(tab: BrowserTab) {
  expect not tab.overflows_horizontally(css("html"))
  expect not tab.overflows_horizontally(css(".host > *"))
  names = tab.bounding_boxes(css(".host button"))
  statuses = tab.bounding_boxes(css(".host small"))
  machines = tab.bounding_boxes(css(".tray, .names"))
  for at, shelf in tab.bounding_boxes(css(".shelf")) {
    expect [names[at], statuses[at], machines[at]].all(part => is_inside(part, shelf))
    expect not names[at].overlaps(statuses[at])
    expect not names[at].overlaps(machines[at]) and not statuses[at].overlaps(machines[at])
  }
}

fn expect_blocks_to_scale(tab: BrowserTab, machines_each: Int) {
  trays = tab.bounding_boxes(css(".tray"))
  for at, block in tab.bounding_boxes(css(".block")) {
    tray = trays[at / machines_each]
    expect is_inside(block, tray) and (block.width - tray.width / 16.0).abs() < 0.5
  }
}

test "hosts with ordinary names can be told apart, on a phone or a desk" {
  set_time_limit(5m)
  domain = each("", ".datacenter.corp.example")
  names = List.filled_by(10, at => "esxi-prod-lon-{(at + 1).zero_pad(2)}{domain}")
  tab = open_hosts(names, 7)
  expect tab.texts(css(".host button")) == names
  for width in [390, 1280, 1920] {
    tab.resize(width, 900)
    expect_legible(tab)
    expect_blocks_to_scale(tab, 7)
  }

  tab.click("Play the plan")
  for width in [390, 1280, 1920] {
    tab.resize(width, 900)
    wait(700ms)
    expect_legible(tab)
  }
}

test "a name loses its middle at 65 characters, and a small host's tray is still wide enough" {
  (start, end) = ("a".repeat(32), "b".repeat(32))
  tab = open_rows([
    "host,{start}{end},512,16,,,keep",
    "host,{start}x{end},16,16,,,keep",
    "machine,vm,8,1,{start}x{end},,",
  ])

  expect tab.texts(css(".host button")) == ["{start}{end}", "{start}…{end}"]
  trays = tab.bounding_boxes(css(".tray"))
  expect (trays[1].width - trays[0].width * 0.3).abs() < 0.5
  expect (tab.bounding_box(css(".block")).width - trays[1].width / 2.0).abs() < 0.5
  expect tab.texts(blocks_colored(tab, "Stays")) == ["vm"]
}

// Wide letters, narrow ones, ones with places to break a line, and ones of several code points.
const alphabets: List<List<Text>> = [
  ["W", "M"],
  ["i", "l", "1"],
  ["a", "b", "7", "-", "."],
  ["ab cd", "e"],
  ["東", "京"],
  ["e\u{301}", "👩‍💻"],
]

test "any name shows in full, or by its two ends if it's long, at any width" {
  set_time_limit(5m)
  kind = each(0..alphabets.size)
  letters = alphabets[kind]
  var rng = random.new(kind)
  var names = List<Text>()
  for at, length in [1 + rng.below(39), 40, 41 + rng.below(24), 65 + rng.below(200)] {
    drawn = List.filled_by(length, _ => letters[rng.below(letters.size)]).join("")
    names.push("{unicode.first_graphemes(drawn, length - 1)}{at}")
  }

  tab = open_hosts(names, 2)
  for at, shown in tab.texts(css(".host button")) {
    if shown == names[at] { continue }
    (start, end) = shown.cut_text("…")
    expect unicode.grapheme_count(names[at]) > 40
    expect names[at].starts_with(start) and unicode.grapheme_count(start) >= 15
    expect end is some(rest) and names[at].ends_with(rest) and unicode.grapheme_count(rest) >= 15
  }

  for shows_names in [false, true] {
    if shows_names { tab.click("Show names") }
    for width in [390, 391 + rng.below(633), 1024, 1025 + rng.below(900)] {
      tab.resize(width, 900)
      expect_legible(tab)
      if not shows_names { expect_blocks_to_scale(tab, 2) }
    }
  }
}
