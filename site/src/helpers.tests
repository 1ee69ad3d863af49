// What the page tests share.
import json
import test_tabs { BrowserTab, TabStorageArea, css, open_blank_tab, role, wait }
import ./examples { Example }
import ./rules/fleet { Fleet }
import ./rules/inventory { FillLimit, Inventory }
import ./rules/job { Job }
import ./saving { Saved }
import ./spreadsheet { read_fleet }

// Waits for the planner's worker.
pub fn settle() { wait(100ms) }

pub fn open_saved(saved: Saved) -> BrowserTab {
  tab = open_blank_tab()
  tab.store(:local, "job", json.encode(saved))
  tab.visit("/")
  settle()
  tab
}

pub fn open_with(start: Job) -> BrowserTab { open_saved(Saved(start)) }

pub fn sheet_of(rows: [Str]) -> Text {
  "kind,name,memory_gb,cores,host,backups,flags\n{rows.join("\n")}"
}

pub fn open_rows(rows: [Str]) -> BrowserTab { open_with(Job(read_fleet(sheet_of(rows)))) }

// This example has only one shortest plan, which was worked out by hand.
pub fn open_squeeze() -> BrowserTab { open_with(Example.tight_squeeze.job()) }

pub const squeeze_steps: List<Text> = [
  "Move shop from south to relic temporary stop",
  "Move ledger from north to south",
  "Move shop from relic to north",
  "Move batch from relic to north",
  "Switch off relic",
]

// One machine, x, has to leave b for a, and c is empty.
pub const one_machine: List<Str> = [
  "host,a,32,16,,,keep", "host,b,32,16,,,", "host,c,32,16,,,", "machine,x,4,1,b,,",
]

// Each of b, c and d sends its one machine to a, and is switched off.
pub const four_hosts: List<Str> = [
  "host,a,32,16,,,keep", "host,b,32,16,,,", "host,c,32,16,,,", "host,d,32,16,,,",
  "machine,x,4,1,b,,", "machine,y,4,1,c,,", "machine,z,4,1,d,,",
]

// No two machines fit on one host, so only d, which is empty and marked, can cover the others.
pub const with_standby: List<Str> = [
  "host,a,32,16,,,", "host,b,32,16,,,", "host,c,32,16,,,", "host,d,32,16,,,retire",
  "machine,x,20,1,a,,", "machine,y,20,1,b,,", "machine,z,20,1,c,,",
]

pub fn steps_left(tab: BrowserTab) -> List<Text> { tab.texts(css(".to-do .wording")) }
pub fn steps_done(tab: BrowserTab) -> List<Text> { tab.texts(css(".done .wording")) }
pub fn tally(tab: BrowserTab) -> Text { tab.texts(css(".tally")).join("") }

pub fn go_to(tab: BrowserTab, screen: Str) {
  tab.click(role(:tab, screen))
  settle()
}

// Fills in the form for a new host, and comes back to the plan.
pub fn add_host(tab: BrowserTab, name: Str, memory: Str, cores: Str) {
  go_to(tab, "Hosts")
  tab.click("Add host")
  tab.type("Name", name)
  tab.type("Memory (GB)", memory)
  tab.type("Processors (cores)", cores)
  tab.click("Save")
  go_to(tab, "Plan")
}

pub fn problem(tab: BrowserTab) -> Text { tab.texts(css("dialog .alert")).join("") }

// Picks an item from the Fleet menu.
pub fn use_menu(tab: BrowserTab, item: Str) {
  tab.click("Fleet")
  tab.click(item)
  settle()
}

pub fn import_text(tab: BrowserTab, text: Str) {
  use_menu(tab, "Import a spreadsheet…")
  tab.add_file("fleet.csv", "text/csv", text.bytes)
  tab.drop_files(css(".drop-zone"), ["fleet.csv"])
  settle()
}

pub fn cover_note(tab: BrowserTab) -> List<Text> { tab.texts(css(".cover p")) }

// What a host's chart says would happen if it failed.
pub fn if_it_fails(tab: BrowserTab, host: Str) -> List<Text> {
  tab.click(css(".host button", text: host))
  lines = tab.texts(css(".outage li"))
  tab.click("Close")
  lines
}

pub const box = "Survive the loss of any one host"

pub fn open_ticked(rows: [Str], fill_limit: FillLimit = 100) -> BrowserTab {
  inventory = read_fleet(sheet_of(rows), fill_limit).inventory
  open_with(Job(Fleet(Inventory { ..inventory, needs_cover: true })))
}

pub fn statuses(tab: BrowserTab) -> List<Text> { tab.texts(css(".host small")) }

// The blocks that have the class which colors the legend's swatch with this label.
pub fn blocks_colored(tab: BrowserTab, label: Str) -> Text {
  at = tab.texts(css(".legend li")).find(label) else panic("the legend has that label")
  classes = tab.attribute(css(".legend li:nth-child({at + 1}) .swatch"), "class") else ""
  color = classes.words().list().first_where(it => it.starts_with("is-")) else panic("it has one")
  css(".block.{color}")
}

// Presses a control that makes the page plan again.
pub fn change(tab: BrowserTab, control: Str) {
  tab.click(control)
  settle()
}

// Ten hosts with seven machines each.
pub fn warehouse() -> Text {
  var rows = List.filled_by(10, at => "host,rack-{at + 1},256,32,,,")
  for at in 0..70 {
    rows.push("machine,warehouse-app-{(at + 1).zero_pad(2)},16,1,rack-{at / 7 + 1},,")
  }

  rows.join("\n")
}

// Where the browser keeps the job's main copy, and its crash copy.
pub const storage_areas: List<TabStorageArea> = [:local, :unsent]

pub const unsaved_warning =
  "Your latest changes aren't saved in this browser, and a reload will lose them. "
    + "Use the Fleet menu to export the fleet and download the steps."
