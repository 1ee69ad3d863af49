// What the page says about a host's failure.
import test_tabs
import ./helpers { cover_note, if_it_fails, open_rows, settle, steps_left, use_menu, with_standby }

with test_tabs

const three_kept: List<Str> = ["host,a,32,16,,,keep", "host,b,32,16,,,keep", "host,c,32,16,,,keep"]

test "the summary names the hosts that the plan leaves with no cover" {
  tab = open_rows(with_standby)
  expect steps_left(tab) == ["Switch off d"]
  expect cover_note(tab) == ["After this plan, no cover was found for a, b and c."]
  tab.click("Mark done")
  expect cover_note(tab) == ["Now, no cover was found for a, b and c."]
}

test "a host's chart has its list for the moment on show, unless it's off" {
  tab = open_rows(["host,a,32,16,,,keep", "host,b,32,16,,,", "machine,x,20,1,a,,"])
  expect if_it_fails(tab, "a") == ["Restart x on b"]
  expect if_it_fails(tab, "b") == ["There's nothing to restart"]
  tab.click("Switch off b")
  expect if_it_fails(tab, "a") == ["No cover was found"] and if_it_fails(tab, "b") == []
}

test "pinned machines stay down, and the summary warns of them" {
  tab = open_rows(three_kept + ["machine,x,20,1,a,,", "machine,y,4,1,a,,", "machine,z,20,1,b,,"])
  expect cover_note(tab) == ["Now, any one host can fail."]
  tab.click("Pin y, on a")
  settle()
  expect cover_note(tab)
    == ["Now, any one host can fail.", "y is pinned, and would stay down if its host failed."]
  expect if_it_fails(tab, "a") == ["Restart x on c", "y is pinned, and stays down"]
  tab.click("Pin z, on b")
  settle()
  expect cover_note(tab)[1] == "y and z are pinned, and each would stay down if its host failed."
}

test "a moving machine restarts where it's going, and leaves no room on either host" {
  tab = open_rows(three_kept + ["machine,x,20,1,a; moving to b,,", "machine,y,20,1,c,,"])
  expect if_it_fails(tab, "a") == ["Restart x on b"]
  expect if_it_fails(tab, "b") == ["x keeps running on a"]
  expect if_it_fails(tab, "c") == ["No cover was found"]
  expect cover_note(tab) == ["After this plan, any one host can fail."]
}

test "the download ends with a list for each host that the plan leaves running" {
  tab = open_rows(
    three_kept[..2] + [
      "host,c,32,16,,,", "machine,x,8,1,a,,pinned", "machine,y,8,1,c,x,",
      "host,d,8,1,,,keep",
    ]
  )

  use_menu(tab, "Download the steps")
  expect tab.downloads()[0].text().lines() == [
    "1. [ ] Move y from c to d", "2. [ ] Switch off c", "",
    "If a fails after this plan:", "x is pinned, and stays down", "",
    "If b fails after this plan:", "There's nothing to restart", "",
    "If d fails after this plan:", "Restart y on b",
  ]
}
