// Fleets to try the page on.
import ./rules/inventory { FillLimit, Inventory }
import ./rules/job { Job }
import ./spreadsheet

const server_room_sheet: Str = embed "examples/server-room.csv"
const tight_squeeze_sheet: Str = embed "examples/tight-squeeze.csv"

pub table Example | label: Str                 | sheet: Str          | fill_limit: FillLimit {
  server_room     | "a half-empty server room" | server_room_sheet   | 90
  tight_squeeze   | "a tight squeeze"          | tight_squeeze_sheet | 100
}

pub const inventories: List<Inventory> =
  Example.all.map(example => example.job().plan.fleet.inventory)

pub fn Example.job(self) -> Job {
  Job(spreadsheet.read_fleet(@sheet, @fill_limit)) catch _ { panic("the examples keep the rules") }
}
