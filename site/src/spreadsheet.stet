// Reads and writes an inventory as CSV, with a row for each host, each machine and each setting.
import csv
import unicode
import ./rules/demand { amount_text, day_text, read_capacity, read_day }
import ./rules/editing { Problem, approve, name_key, put_host, put_machine, refuse }
import ./rules/fleet { Fleet }
import ./rules/inventory {
  FillLimit, Host, HostId, Inventory, Machine, MachineId, Wish, fill_limits,
}

const columns: List<Text> = ["kind", "name", "memory_gb", "cores", "host", "backups", "flags"]

// This goes between a moving machine's two hosts. No name has a semicolon in it.
const move_separator = "; moving to "

type Setting = fill_limit | survive_host_loss

data Row { line: Int, cells: Map<Text, Text> }

fn Row.cell(self, column: Str) -> Text { @cells.get(column) else "" }
fn Row.kind(self) -> Text { @cell("kind").lower_ascii() }

// The fleet takes each of the page's settings, unless the file has its own.
pub fn read_fleet(text: Str, page_limit: FillLimit = 100, page_needs_cover: Bool = false) -> Fleet {
  rows = read_rows(text) catch csv.ParseError(e) { refuse("That isn't a CSV file: {e}") }
  if rows.all(row => row.kind() == "setting") {
    refuse("That file has no hosts or machines in it.")
  }

  // Hosts are read first and backups last, so a row may name one that comes after it.
  var inventory = Inventory { fill_limit: page_limit, needs_cover: page_needs_cover }
  var machine_rows = List<(MachineId, Row)>(), given = Set<Setting>()
  for row in rows.sorted_by(it => it.kind() != "host") {
    on_line(row, () => match row.kind() {
      "host" => put_host(edit inventory, none, read_host(row))
      "machine" => {
        machine = read_machine(row, inventory)
        id = put_machine(edit inventory, none, machine)

        // Adding a machine never starts a move.
        inventory.machines[id].moving_to = machine.moving_to
        machine_rows.push((id, row))
      }
      "setting" => {
        setting = read_setting(row)
        match setting {
          :fill_limit => inventory.fill_limit = read_fill_limit(row.cell("flags"))
          :survive_host_loss => inventory.needs_cover = read_yes_or_no(row.cell("flags"))
        }

        if not given.add(setting) { refuse("The setting {setting.name} is given twice.") }
      }
      else => refuse("The kind has to be host, machine or setting.")
    })
  }

  for (id, row) in machine_rows { on_line(row, () => read_backups(row, id, edit inventory)) }
  approve(inventory)
}

pub fn write(inventory: Inventory) -> Text {
  var out = csv.Writer.for_people(',')
  out.write_row(columns)
  for _, host in inventory.hosts {
    wish = if host.wish == :either { "" } else { host.wish.name }
    flags = if host.is_off { "off {wish}" } else { "{wish}" }
    out.write_row([
      "host",
      host.name,
      amount_text(host.memory),
      amount_text(host.processors),
      "",
      "",
      flags.trim(),
    ])
  }

  for id, machine in inventory.machines {
    var place = copy inventory.hosts[machine.host].name
    if machine.moving_to is some(to) { place += "{move_separator}{inventory.hosts[to].name}" }
    out.write_row([
      "machine",
      machine.name,
      day_text(machine.memory),
      day_text(machine.processors),
      place,
      inventory.backup_names(id).join("; "),
      if machine.is_pinned { "pinned" } else { "" },
    ])
  }

  answer = if inventory.needs_cover { "yes" } else { "no" }
  out.write_row(["setting", "survive_host_loss", "", "", "", "", answer])
  out.write_row(["setting", "fill_limit", "", "", "", "", "{inventory.fill_limit}%"])

  // The byte-order mark tells a spreadsheet program how the accents are written.
  "\u{feff}{out.take_text()}"
}

fn read_rows(text: Str) -> List<Row> {
  // The other rows could mislead the guess, since a name may have tabs or commas in it.
  (header, _) = text.trim().cut('\n')
  separator = csv.guess_separator(header)
  tidied = clear_blank_headings(text, separator)
  var reader = csv.named_reader(tidied, separator), rows = List<Row>()
  reader.rename_columns(name => name.trim().lower_ascii())

  // Every column is needed, since a misspelled one would lose the backups or the pins without a
  // word.
  if columns.first_where(name => not reader.names.has(name)) is some(missing) {
    refuse("The first row has no column named {missing}.")
  }

  while reader.next() {
    for at, cell in reader.row {
      if reader.names[at].is_empty() and not cell.is_blank() {
        refuse("Line {reader.line}: Column {at + 1} has no heading, but it has \"{cell.trim()}\".")
      }
    }

    cells = Map.of(columns, name => (name, read_cell(reader.get(name) else "")))
    if cells.any((_, cell) => not cell.is_empty()) { rows.push(Row { line: reader.line, cells }) }
  }

  rows
}

// The reader would take two headings of only spaces for the same name.
fn clear_blank_headings(text: Str, separator: csv.Separator) -> Text {
  var reader = csv.reader(text, separator), changes = List<csv.Change>()
  if not reader.next() { return text }
  for at, heading in reader.row {
    if heading.is_blank() { changes.push(:set(reader.row_number, at, "")) }
  }

  csv.with_changes(text, csv.Writer.for_programs(separator), changes) catch csv.MissingRow(_) {
    panic("that row was just read")
  }
}

fn read_cell(cell: Str) -> Text {
  if cell.is_blank() { "" } else { csv.unescape_formula(cell.trim()) }
}

fn on_line(row: Row, work: fn() fails Problem) {
  work() catch problem { refuse("Line {row.line}: {problem.sentence}") }
}

// What's in a cell that its row has no use for may be a wish that was meant for another.
fn check_empty(row: Row, unused: [Str]) {
  column = unused.first_where(it => not row.cell(it).is_empty()) else return
  refuse("A {row.kind()}'s {column} cell has to be empty, but it has \"{row.cell(column)}\".")
}

fn read_host(row: Row) -> Host {
  check_empty(row, ["host", "backups"])
  flags = read_flags(row, ["keep", "retire", "off"])
  if flags.has("keep") and flags.has("retire") { refuse("A host can't have both keep and retire.") }
  Host {
    name: row.cell("name"),
    memory: read_capacity(row.cell("memory_gb")) catch flaw { refuse(flaw.sentence("memory_gb")) },
    processors: read_capacity(row.cell("cores")) catch flaw { refuse(flaw.sentence("cores")) },
    wish: if flags.has("keep") {
      Wish.keep
    } else if flags.has("retire") {
      :retire
    } else {
      :either
    },
    is_off: flags.has("off"),
  }
}

fn read_machine(row: Row, inventory: Inventory) -> Machine {
  (from, to) = row.cell("host").cut_text(move_separator)
  host = find_host(inventory, from)
  moving_to = to.map(name => find_host(inventory, name))
  if moving_to == host {
    refuse("A machine can't be moving to the host that it's on.")
  }

  Machine {
    name: row.cell("name"),
    memory: read_day(row.cell("memory_gb")) catch flaw { refuse(flaw.sentence("memory_gb")) },
    processors: read_day(row.cell("cores")) catch flaw { refuse(flaw.sentence("cores")) },
    host,
    moving_to,
    is_pinned: read_flags(row, ["pinned"]).has("pinned"),
  }
}

fn read_setting(row: Row) -> Setting {
  name = row.cell("name")
  setting = Setting.from_name(name.lower_ascii())
    else refuse("\"{name}\" isn't a setting. Use {Setting.all.map(it => it.name).join(" or ")}.")
  check_empty(row, ["memory_gb", "cores", "host", "backups"])
  setting
}

fn read_yes_or_no(value: Str) -> Bool {
  match value.lower_ascii() {
    "yes" => true
    "no" => false
    else => refuse("\"{value}\" isn't a value for survive_host_loss. Use yes or no.")
  }
}

fn read_fill_limit(value: Str) -> FillLimit {
  choices = fill_limits.map(limit => "{limit}%").join(", ")

  // A spreadsheet program may write 80% as "80.00%" or "80 %".
  (digits, decimals) = unicode.trim(value.strip_suffix("%") else value).cut('.')
  is_whole = decimals is none or decimals?.parse_digits(10) == 0
  fill_limits.first_where(limit => is_whole and digits == "{limit}")
    else refuse("\"{value}\" isn't a fill limit. Use one of {choices}.")
}

fn find_host(inventory: Inventory, name: Str) -> HostId {
  wanted = name_key(name)
  inventory.hosts.keys().first_where(id => name_key(inventory.hosts[id].name) == wanted)
    else refuse("No host is named \"{name}\".")
}

// A misspelled flag is refused, since skipping it could move a machine that was meant to be pinned.
fn read_flags(row: Row, allowed: [Text]) -> List<Text> {
  var flags = List<Text>()
  for flag in row.cell("flags").lower_ascii().words() {
    if not allowed.has(flag) {
      refuse("\"{flag}\" isn't a flag. Use {allowed.join(" or ")}.")
    }

    flags.push(flag)
  }

  flags
}

fn read_backups(row: Row, id: MachineId, edit inventory: Inventory) {
  for name in row.cell("backups").split(';') {
    if name.is_blank() { continue }
    wanted = name_key(name)
    backup = inventory.machines.keys()
        .first_where(other => name_key(inventory.machines[other].name) == wanted)
      else refuse("No machine is named \"{name.trim()}\".")
    if backup == id { refuse("A machine can't be its own backup.") }
    if not inventory.backups_of(id).has(backup) { inventory.backups.push((id, backup)) }
  }
}
