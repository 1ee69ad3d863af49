// What becomes of the saved job when something goes wrong in the browser.
import test_tabs { open_tab, role }
import ./helpers { open_squeeze, settle }

with test_tabs

test "a save that can't be read is still there, and still reported, after a reload" {
  tab = open_squeeze()
  tab.click("Mark done")
  newer = (tab.stored(:local, "job") else panic("it's saved")).replace("retire", "drain")
  tab.store(:local, "job", newer)
  for _ in 0..2 {
    tab.reload()
    settle()
    expect tab.has_text(role(:alert), "couldn't be read") and tab.stored(:local, "job") == newer
  }
}
