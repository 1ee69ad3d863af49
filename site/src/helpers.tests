// What the page tests share.
import json
import test_tabs { BrowserTab, css, open_blank_tab, role, wait }
import ./examples { Example }
import ./rules/job { Job }
import ./saving { Saved }
import ./spreadsheet { read_fleet }

// Waits for the planner's worker.
pub fn settle() { wait(100ms) }

pub fn open_saved(saved: Saved) -> BrowserTab {
  tab = open_blank_tab()
  tab.store(:local, "job", json.encode(saved))
  tab.visit("/")
  settle()
  tab
}

pub fn open_with(start: Job) -> BrowserTab { open_saved(Saved(start)) }

pub fn sheet_of(rows: [Str]) -> Text {
  "kind,name,memory_gb,cores,host,backups,flags\n{rows.join("\n")}"
}

pub fn open_rows(rows: [Str]) -> BrowserTab { open_with(Job(read_fleet(sheet_of(rows)))) }

// This example has only one shortest plan, which was worked out by hand.
pub fn open_squeeze() -> BrowserTab { open_with(Example.tight_squeeze.job()) }

pub const squeeze_steps: List<Text> = [
  "Move shop from south to relic temporary stop",
  "Move ledger from north to south",
  "Move shop from relic to north",
  "Move batch from relic to north",
  "Switch off relic",
]

pub fn steps_left(tab: BrowserTab) -> List<Text> { tab.texts(css(".to-do .wording")) }
pub fn steps_done(tab: BrowserTab) -> List<Text> { tab.texts(css(".done .wording")) }

pub fn go_to(tab: BrowserTab, screen: Str) {
  tab.click(role(:tab, screen))
  settle()
}

pub fn problem(tab: BrowserTab) -> Text { tab.texts(css("dialog .alert")).join("") }
