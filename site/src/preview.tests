import test_tabs { css, wait }
import ./helpers { open_squeeze, squeeze_steps, steps_left }

with test_tabs

test "each moment of the plan shows the loads that were worked out by hand" {
  tab = open_squeeze()
  expected = [
    "80% 75% 34%", "80% 75% 84%", "80% 0% 84%", "80% 100% 84%", "0% 100% 84%",
    "60% 100% 84%", "60% 100% 34%", "100% 100% 34%", "100% 100% 0%",
  ]

  for at, peaks in expected {
    tab.type("Look ahead", "{at}")
    expect tab.texts(css(".peak-memory")).join(" ") == peaks
  }

  expect steps_left(tab) == squeeze_steps
}

test "a click on a step shows it under way, with the number that it has in the list" {
  tab = open_squeeze()
  tab.click("Mark done")
  tab.click("Move ledger from north to south")
  expect tab.texts(css(".caption")) == ["During step 2: Move ledger from north to south"]
  expect tab.is_visible("Pin ledger, arriving on south")
  expect tab.texts(css(".block.is-waiting")) == ["shop"]
  tab.click("Back to now")
  expect not tab.is_visible("Pin ledger, arriving on south")
}

test "the plan plays to its end, and can be paused and played again" {
  tab = open_squeeze()
  tab.click("Play the plan")
  wait(1m)
  expect tab.texts(css(".caption")) == ["After step 5: Switch off relic"]
  tab.click("Play the plan")
  tab.click("Pause")
  wait(1m)
  expect tab.texts(css(".caption")) == ["During step 1: Move shop from south to relic"]
}

test "a change to the plan stops the playing, and goes back to now" {
  tab = open_squeeze()
  tab.click("Play the plan")
  wait(6s)
  tab.click(each("Mark done", "Can't move"))
  wait(5s)
  expect tab.texts(css(".caption")) == ["The hosts as they are now"]
}
