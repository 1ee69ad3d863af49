import ./helpers { sheet_of }
import ./rules/demand { Amount, Day, Shape, max_amount, peak, steady }
import ./rules/inventory { HostId }
import ./rules/samples { sample }

const sheet = """
  kind,name,memory_gb,cores,host,backups,flags
  machine,=db,1.5,4 night,east,web,pinned
  host,east,64,16,,,keep
  host,west,32,8,,,
  host,old,8,2,,,off retire
  machine,web,2,1,West,=db,
  """

test "rows may come in any order, and a pair may be named from both ends" {
  found = read_fleet(sheet).inventory
  expect found.hosts[HostId(0)]
    == Host { name: "east", memory: 6400, processors: 1600, wish: :keep }
  expect found.hosts[HostId(2)].is_off
  expect found.machines[MachineId(0)] == Machine {
    name: "=db",
    memory: steady(150),
    processors: Shape.night.day(400),
    host: HostId(0),
    is_pinned: true,
  }

  expect found.backups == [(MachineId(0), MachineId(1))]
}

test "an export reads back, and has no formulas" {
  found = read_fleet(sheet).inventory
  expect read_fleet(write(found)).inventory == found
  expect not write(found).contains(",=db")
}

test "the first row settles the separator, whatever is in the cells" {
  separator = each(",", ";", "\t", "|")
  name = "a{each("\t\n", "|\n", ",\n").repeat(9)}a"
  text = each("", "\u{feff}", "\r\n") + sheet_of([`host,"NAME",8,2,,,`]).replace(",", separator)
  expect read_fleet(text.replace("NAME", name)).inventory.hosts[HostId(0)].name == name
}

const offered: List<FillLimit> = [100, 95, 90, 85, 80, 75, 70, 60, 50]

type Offer = Int where 0 <= it <= 8
type Place = Int where 0 <= it <= 2

test "any fleet reads back from its export, whatever settings the page has" (
  names: [Text; 6],
  hosts: [(Wish, Bool); 3],
  machines: [(Place, [u8; 24], Bool); 3],
  pair: (Place, Place),
  move: (Place, Place),
  offer: Offer,
  page_limit: FillLimit,
  needs_cover: Bool,
  page_needs_cover: Bool,
) {
  var drawn = sample([99, 99, 99], machines.map(it => (Int(it.0), 1)))
  drawn.fill_limit = offered[offer]
  drawn.needs_cover = needs_cover
  if machines[pair.0].0 != machines[pair.1].0 {
    drawn.backups.push((MachineId(min(pair.0, pair.1)), MachineId(max(pair.0, pair.1))))
  }

  for at, (wish, is_off) in hosts {
    id = HostId(at)
    host = Host { ..drawn.hosts[id], wish, is_off: is_off and drawn.guests(id).is_empty() }
    put_host(edit drawn, id, Host { ..host, name: names[at].trim() }) catch _ {
      drawn.hosts[id] = host
    }
  }

  for at, (_, hourly, is_pinned) in machines {
    id = MachineId(at)
    processors: Day = List.filled_by(24, hour => Amount(hourly[hour]))
    machine = Machine { ..drawn.machines[id], processors, is_pinned }
    _ = put_machine(edit drawn, id, Machine { ..machine, name: names[3 + at].trim() }) catch _ {
      drawn.machines[id] = machine
    }
  }

  var fleet = Fleet(drawn)
  fleet.start_move(MachineId(move.0), HostId(move.1)) catch _ {}
  expect read_fleet(write(fleet.inventory), page_limit, page_needs_cover) == fleet
}

test "a limit is taken from any row, just when the page offers it" {
  (at, sign) = (each(0..3), each("", "%", ".00%", " %", ".0\u{a0}%"))
  for limit in 0..=110 {
    var rows: List<Text> = ["host,a,9,9,,,", "machine,x,1,1,a,,"]
    rows.insert(at, "setting,fill_limit,,,,,{limit}{sign}")
    found = read_fleet(sheet_of([rows.join("\n")]), 90) catch problem {
      expect not offered.any(it => it == limit) and problem.sentence.starts_with("Line {at + 2}: ")
      continue
    }

    expect offered.any(it => it == limit) and found.inventory.fill_limit == limit
  }
}

test "a mistake is reported with its line" {
  (right, wrong, expected) = each(
    ("backups", "backup", "The first row has no column named backups."),
    ("pinned", "pined", "Line 2: \"pined\" isn't a flag. Use pinned."),
    ("east,web", "east,www", "Line 2: No machine is named \"www\"."),
    ("64", "0", "Line 3: For memory_gb, 0 is too small. The least is 0.01."),
    ("64", "0.004", "Line 3: For memory_gb, 0.004 is too small. The least is 0.01."),
    ("64", "1000001", "Line 3: For memory_gb, 1000001 is too large. The most is 1000000."),
    ("16", "lots", `Line 3: For cores, "lots" is not a number.`),
    ("1.5", "-0.001", "Line 2: For memory_gb, -0.001 is negative."),
    (
      "4 night",
      "6 ofice",
      `Line 2: For cores, "ofice" is an unknown shape. Use one of steady, office, evening, night.`,
    ),
    (
      "4 night",
      "1 ".repeat(23),
      "Line 2: For cores, 23 is the wrong count of hours. Give one number, or 24 with spaces between.",
    ),
    ("old", "east", "Line 5: The name east is taken."),
    ("old", "east\u{a0}", "Line 5: The name east\u{a0} is taken."),
    ("West", "north", "Line 6: No host is named \"north\"."),
    ("West", "West; moving to west", "Line 6: A machine can't be moving to the host that it's on."),
    (
      "West",
      "West; moving to east",
      "=db and web back each other up, so they can't both be on east.",
    ),
    ("West", "old", "web has to be on a host that's running."),
    ("4 night", "17 night", "east would need 17 cores at 01:00, and has only 16 cores."),
  )

  _ = read_fleet(sheet.replace(right, wrong)) catch problem {
    expect problem.sentence == expected
    return
  }

  panic("the file was accepted")
}

fn refusal(rows: [Str]) -> Text {
  _ = read_fleet(sheet_of(rows)) catch problem { return problem.sentence }
  panic("the file was accepted")
}

test "a mistake in a setting is reported with its line" {
  (host, setting) = ("host,a,9,9,,,", "setting,fill_limit,,,,,85")
  for value in [
    "83", "0.8", "", "%", "80%%", "80 85", "80.5%", "80.001%", "80.%", "80.0.0", "8 0%",
  ] {
    expect refusal([host, "setting,fill_limit,,,,,{value}"])
      == "Line 3: \"{value}\" isn't a fill limit. Use one of 100%, 95%, 90%, 85%, 80%, 75%, 70%, 60%, 50%."
  }

  expect refusal(["setting,fil_limit,,,,,85", host])
    == `Line 2: "fil_limit" isn't a setting. Use fill_limit or survive_host_loss.`
  expect refusal([setting, host, setting]) == "Line 4: The setting fill_limit is given twice."
  expect refusal([host, "setting,fill_limit,85,,,,"])
    == `Line 3: A setting's memory_gb cell has to be empty, but it has "85".`
}

test "the box's row has to say yes or no, once, and nothing else" {
  (host, setting) = ("host,a,9,9,,,", "setting,survive_host_loss,,,,,")
  for value in ["maybe", "", "true", "1", "yes no", "80%"] {
    expect refusal([host, "{setting}{value}"])
      == "Line 3: \"{value}\" isn't a value for survive_host_loss. Use yes or no."
  }

  expect refusal(["{setting}yes", host, "{setting}{each("yes", "no")}"])
    == "Line 4: The setting survive_host_loss is given twice."
  expect refusal([host, "setting,survive_host_loss,,,yes,,no"])
    == `Line 3: A setting's host cell has to be empty, but it has "yes".`
}

expect refusal([]) == "That file has no hosts or machines in it."
expect refusal(["setting,fill_limit,,,,,85"]) == "That file has no hosts or machines in it."

type Hundredths = Int where 1 <= it < max_amount
type Digit = Int where 0 <= it <= 9

test "any figure is read, as the hundredth above for demand and the one below for capacity" (
  hundredths: Hundredths,
  zeros: u8,
  last_digits: List<Digit>,
) {
  extra = "0".repeat(zeros) + last_digits.map(digit => "{digit}").join("")
  above = hundredths + (if last_digits.any(digit => digit > 0) { 1 } else { 0 })
  for figure in [
    "{hundredths / 100}.{(hundredths % 100).zero_pad(2)}{extra}",
    "{hundredths}{extra}e-{extra.size + 2}",
    "+.{hundredths.zero_pad(9)}{extra}E7",
  ] {
    for day in [figure, "{figure} night", "0, ".repeat(23) + figure] {
      found = read_fleet(sheet_of(["host,a,{figure},1000000,,,", "machine,x,0,\"{day}\",a,,"]))
      expect found.inventory.hosts[HostId(0)].memory == hundredths
      expect peak(found.inventory.machines[MachineId(0)].processors) == above
    }
  }
}

// Each is "Büro Süd" to a reader of the page, which shows a run of spaces as one.
const spellings: List<Str> = [
  "Büro Süd", "BÜRO SÜD", "Bu\u{308}ro Su\u{308}d", "Büro  Süd", "Büro\tSüd", "Büro\u{a0}Süd",
  "Büro Süd\u{a0}", "\u{feff}Büro Süd",
]

test "every spelling of a name means the same host or machine, and no other name does" {
  (a, b) = (spellings[each(0..spellings.size)], spellings[each(0..spellings.size)])
  (host, machine) = ("host,{a},9,9,,,", "machine,{a},1,1,{a},,")
  expect read_fleet(sheet_of([host, "host,{b},9,9,,,"])) fails Problem { .. }
  expect read_fleet(sheet_of([host, machine, "machine,{b},1,1,{a},,"])) fails Problem { .. }

  found = read_fleet(sheet_of([
    "host,Buro Sud,9,9,,,",
    "machine,BüroSüd,1,1,Buro Sud,{b},",
    host,
    "machine,{a},1,1,{b},,",
  ])).inventory
  expect found.machines[MachineId(1)].host == HostId(1)
  expect found.backups == [(MachineId(0), MachineId(1))]
}

// The first and last columns have no heading, and one row is empty.
const grid: List<Str> = [
  ",kind,name,memory_gb,cores,host,backups,flags,notes,",
  ",host,a,32,16,,,,,",
  ",host,b,32,16,,,keep,,",
  ",host,c,32,16,,,retire,,",
  ",host,d,32,16,,,off,,",
  ",,,,,,,,,",
  ",machine,x,4,1,a,,,,",
  ",Setting,Fill_Limit,,,,,80%,,",
  ",Setting,Survive_Host_Loss,,,,,Yes,,",
]

const name_column = 2
const notes_column = 8

fn grid_with(added: fn(Int, Int) -> Text) -> Text {
  var lines = List<Text>()
  for row, line in grid {
    cells = line.split(',').list()
    lines.push(List.filled_by(cells.size, at => "{cells[at]}{added(row, at)}").join(","))
  }

  lines.join("\n")
}

fn has_flag(inventory: Inventory, name: Str, flag: Str) -> Bool {
  inventory.machines.any((_, it) => it.name == name and flag == "pinned" and it.is_pinned)
    or inventory.hosts.any(
      (_, it) => it.name == name and (flag == it.wish.name or (flag == "off" and it.is_off))
    )
}

test "a flag in any cell is obeyed, or refused with its line, unless it's in a name or a note" {
  (row, column) = (each(1..grid.size), each(0..10))
  if column == name_column { return }
  for flag in ["keep", "retire", "off", "pinned"] {
    text = grid_with((r, c) => if (r, c) == (row, column) { " {flag}" } else { "" })
    found = read_fleet(text).inventory catch problem {
      if text.contains("host,a,32,16,,, off") {
        expect problem.sentence == "x has to be on a host that's running."
      } else {
        expect column != notes_column and problem.sentence.starts_with("Line {row + 1}: ")
      }

      continue
    }

    if column == notes_column {
      expect found == read_fleet(grid.join("\n")).inventory
    } else {
      cells = grid[row].split(',').list()
      for wish in "{flag} {cells[column]}".words() {
        expect has_flag(found, cells[name_column], wish)
      }
    }
  }
}

test "cells and headings of only spaces are empty" {
  spaces = each(" ", "   ", "\u{a0}")
  text =
    grid_with((row, column) => if grid[row].split(',').list()[column] == "" { spaces } else { "" })
  expect read_fleet(text) == read_fleet(grid.join("\n"))
  expect read_fleet("{text}pinned") fails Problem { .. }
}

test "off goes with either wish, but not with both" {
  wish = each(Wish.keep, Wish.retire)
  host = read_fleet(sheet_of(["host,a,1,1,,,off {wish.name}"])).inventory.hosts[HostId(0)]
  expect host.is_off and host.wish == wish
  expect read_fleet(sheet_of(["host,a,1,1,,,Retire off KEEP"])) fails Problem { .. }
}
