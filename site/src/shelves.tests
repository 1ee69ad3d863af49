// How the rack's shelves are laid out in a real browser, whatever the hosts are called.
import test_tabs { BoundingBox, BrowserTab, css, wait }
import ./helpers { open_with, sheet_of }
import ./rules/job { Job }
import ./spreadsheet { read_fleet }

with test_tabs

// Each host has 256 GB, and this many machines of 16 GB.
fn open_hosts(names: [Text], machines_each: Int) -> BrowserTab {
  var rows = names.map(name => "host,{name},256,32,,,")
  for at in 0..names.size * machines_each {
    rows.push("machine,vm-{at},16,1,{names[at / machines_each]},,")
  }

  open_with(Job(read_fleet(sheet_of([rows.join("\n")]), 90)))
}

// The browser's positions are rounded, and a tray's outline is outside it.
fn is_inside(inner: BoundingBox, outer: BoundingBox) -> Bool {
  inner.x >= outer.x - 1.0
    and inner.y >= outer.y - 1.0
    and inner.x + inner.width <= outer.x + outer.width + 1.0
    and inner.y + inner.height <= outer.y + outer.height + 1.0
}

fn expect_legible(tab: BrowserTab) {
  expect not tab.overflows_horizontally(css("html"))
  expect not tab.overflows_horizontally(css(".host > *"))
  names = tab.bounding_boxes(css(".host button"))
  statuses = tab.bounding_boxes(css(".host small"))
  machines = tab.bounding_boxes(css(".tray, .names"))
  for at, shelf in tab.bounding_boxes(css(".shelf")) {
    expect [names[at], statuses[at], machines[at]].all(part => is_inside(part, shelf))
    expect not names[at].overlaps(statuses[at])
    expect not names[at].overlaps(machines[at]) and not statuses[at].overlaps(machines[at])
  }
}

fn expect_blocks_to_scale(tab: BrowserTab, machines_each: Int) {
  trays = tab.bounding_boxes(css(".tray"))
  for at, block in tab.bounding_boxes(css(".block")) {
    tray = trays[at / machines_each]
    expect is_inside(block, tray) and (block.width - tray.width / 16.0).abs() < 0.5
  }
}

test "hosts with ordinary names can be told apart, on a phone or a desk" {
  set_time_limit(5m)
  domain = each("", ".datacenter.corp.example")
  names = List.filled_by(10, at => "esxi-prod-lon-{(at + 1).zero_pad(2)}{domain}")
  tab = open_hosts(names, 7)
  expect tab.texts(css(".host button")) == names
  for width in [390, 1280, 1920] {
    tab.resize(width, 900)
    expect_legible(tab)
    expect_blocks_to_scale(tab, 7)
  }

  tab.click("Play the plan")
  for width in [390, 1280, 1920] {
    tab.resize(width, 900)
    wait(700ms)
    expect_legible(tab)
  }
}
