import test_tabs { css, open_tab }
import ./helpers {
  change, open_rows, open_squeeze, settle, squeeze_steps, statuses, steps_left, warehouse,
}

with test_tabs

test "each host shows its peaks" {
  tab = open_squeeze()
  expect tab.texts(css(".peak-memory")) == ["80%", "75%", "34%"]
  expect tab.texts(css(".peak-processors")) == ["50%", "50%", "75%"]
  expect tab.texts(css(".size")) == ["80 GB", "64 GB", "96 GB"]
}

test "a block is as wide as its machine's demand in the host's busiest hour" {
  tab = open_squeeze()
  tab.click("Mark done")
  expect (tab.attribute("Pin shop, on relic", "style") else "").contains("width: 50%")
  expect (tab.attribute("Pin batch, on relic", "style") else "").contains("left: 50%")

  // The host is busiest at 01:00, when shop needs three tenths of its 8 cores.
  tab.click("Processors")
  expect tab.attribute("Pin shop, on relic", "data-tip") == "shop: 2.4 cores."
  expect (tab.attribute("Pin shop, on relic", "style") else "").contains("width: 15%")
}

test "a moving machine counts against both hosts until it's done or canceled" {
  tab = open_squeeze()
  tab.click("Mark started")
  expect tab.texts(css(".peak-memory")) == ["80%", "75%", "84%"]
  expect tab.is_visible("Pin shop, on south") and tab.is_visible("Pin shop, arriving on relic")
  (button, south, relic) = each(("Mark done", "0%", "84%"), ("Cancel move", "75%", "34%"))
  tab.click(button)
  expect tab.texts(css(".peak-memory")) == ["80%", south, relic]
}

test "a host is marked for shutdown only once its last machine has left" {
  tab = open_squeeze()
  for _ in 0..3 { tab.click("Mark done") }
  tab.click("Mark started")
  expect tab.texts(css(".host small")) == ["Kept running", "Kept running", "To be emptied"]
  tab.click("Mark done")
  expect tab.texts(css(".host small"))[2] == "Can switch off"
  tab.click("Mark done")
  expect tab.texts(css(".host small"))[2] == "Switched off"
}

test "an empty host that the plan still needs as a stop isn't called ready until it has served" {
  tab = open_rows([
    "host,north,80,16,,,keep",
    "host,south,64,16,,,keep",
    "host,relic,32,16,,,",
    "host,spare,64,16,,,{each("", "retire")}",
    "machine,ledger,64,8,north,,",
    "machine,shop,48,4,south,,",
    "machine,batch,32,4,relic,,",
  ])

  expect steps_left(tab) == [
    "Move shop from south to spare temporary stop",
    "Move ledger from north to south",
    "Move batch from relic to north",
    "Switch off relic",
    "Move shop from spare to north",
    "Switch off spare",
  ]

  expect statuses(tab)[2..] == ["To be emptied", "Needed as a stop"]
  is_looking_ahead = each(false, true)
  for (moments, relic, spare) in [
    (2, "To be emptied", "To be emptied"), (2, "To be emptied", "To be emptied"),
    (2, "Can switch off", "To be emptied"), (1, "Switched off", "To be emptied"),
    (2, "Switched off", "Can switch off"), (1, "Switched off", "Switched off"),
  ] {
    if is_looking_ahead {
      for _ in 0..moments { tab.press("j") }
    } else {
      tab.click("Mark done")
    }

    expect statuses(tab) == ["Kept running", "Kept running", relic, spare]
  }
}

test "a click pins a machine and plans again, and another frees it" {
  tab = open_squeeze()
  tab.click("Pin batch, on relic")
  settle()
  expect steps_left(tab) == [] and tab.texts(css(".host small"))[2] == "Held by a pin"
  tab.click("Pin batch, on relic")
  settle()
  expect steps_left(tab) == squeeze_steps
}

test "a stray click doesn't call off a move that's under way" {
  tab = open_squeeze()
  tab.click("Mark started")
  tab.click("Pin shop, on south")
  expect tab.is_visible("shop is moving. Finish or cancel its move first.")
  expect tab.is_visible("Pin shop, arriving on relic")
}

test "a host's day stacks its machines, at the moment that's being looked at" {
  tab = open_squeeze()
  tab.click("Switch off relic")
  tab.click("north")
  expect tab.texts(css(".key li")) == ["shop", "batch"]
  expect tab.texts(css("figcaption"))
    == ["Memory 80 of 80 GB all day", "Processors 14.4 of 16 cores at 01:00"]
  slab = css(`rect[data-tip="batch: 12 cores at 01:00"]`)
  expect tab.attribute(slab, "y") == "10" and tab.attribute(slab, "height") == "75"
}

test "the keyboard can find what a machine needs in one hour" {
  tab = open_squeeze()
  tab.press_in("relic", "enter")
  for _ in 0..6 { tab.press("right") }
  expect tab.has_text(css("dialog"), "batch: 7.2 cores at 06:00")
}

test "the keyboard can reach all that the tips say" {
  tab = open_squeeze()
  tab.press_in("Move shop from south to relic temporary stop", "enter")

  // A button shows its tip when it has the focus, and a small chart's is a caption in the dialog.
  unreachable = tab.texts(css("[data-tip]:not(button, .usage)"))
  tab.press_in("relic", "enter")
  var readings = Set<Text>()
  for _ in 0..24 {
    for reading in tab.texts(css(".readings li")) { _ = readings.add(reading) }
    tab.press("right")
  }

  reached = readings.keys().sum(reading => tab.count(css(`[data-tip="` + reading + `"]`)))
  expect (reached, unreachable) == (tab.count(css("dialog [data-tip]")), [])
}

test "a host's small chart is drawn against its capacity" {
  tab = open_squeeze()
  chart = css(`[data-tip="48 of 64 GB all day"] path`)
  expect tab.attribute(chart, "d") == "M0 100{"V25h1".repeat(24)}V100z"
}

test "the line of a move runs between the machine's two blocks" {
  tab = open_squeeze()
  tab.click("Mark started")

  // The widest shelf is 96 GB. shop's middle is 24 GB along the second shelf, and 56 along the
  // third.
  line = tab.attribute(css(".flight path"), "d") else ""
  expect line.starts_with("M25 1.77C") and line.contains(" 58.33") and line.ends_with(" 2.23")
}

test "the example's spare tenth is marked, and pointing at a machine outlines its backup" {
  tab = open_tab("/")
  expect (tab.attribute(css(".shelf:first-child .reserve"), "style") else "").contains("width: 10%")
  tab.hover("Pin db-1, on atlas")
  expect tab.texts(css(".partner")) == ["db-2"]
}

test "the names follow the moment on show, and a moving machine is under both hosts" {
  tab = open_squeeze()
  tab.click("Show names")
  expect tab.texts(css(".names .block")) == ["ledger", "shop", "batch"]
  tab.click("Move shop from south to relic temporary stop")
  expect tab.texts(css(".shelf:nth-child(2) .block")) == ["shop"]
  expect tab.texts(css(".shelf:nth-child(3) .block")) == ["shop", "batch"]
}

test "each host's machines can be read in full and pinned, on a desk or a phone" {
  set_time_limit(3m)
  long = "a-name-that-is-far-too-long-for-one-line-".repeat(3)
  tab = open_rows([warehouse(), "machine,{long},0,0,rack-10,,"])
  tab.resize(each(1280, 390), 800)
  tab.click("Show names")
  expect tab.texts(css(".shelf:nth-child(2) .block"))
    == List.filled_by(7, at => "warehouse-app-{(at + 8).zero_pad(2)}")
  change(tab, "Pin warehouse-app-14, on rack-2")
  expect tab.attribute("Pin warehouse-app-14, on rack-2", "aria-pressed") == "true"
  for name in ["warehouse-app-08", "warehouse-app-14", long] {
    expect not tab.overflows_horizontally(css(".block span", text: name))
  }

  expect not tab.overflows_horizontally(css("html"))
}
