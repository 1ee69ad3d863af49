// Fleets to try the page on.
import ./rules/inventory { FillLimit, Inventory }
import ./rules/editing { approve }
import ./rules/job { Job }
import ./spreadsheet

const server_room_sheet: Str = embed "examples/server-room.csv"
const tight_squeeze_sheet: Str = embed "examples/tight-squeeze.csv"

pub table Example | label: Str                 | sheet: Str          | fill_limit: FillLimit {
  server_room     | "A half-empty server room" | server_room_sheet   | 90
  tight_squeeze   | "A tight squeeze"          | tight_squeeze_sheet | 100
}

pub fn Example.job(self) -> Job {
  Job(approve(Inventory {
    ..spreadsheet.read_fleet(@sheet).inventory,
    fill_limit: @fill_limit,
  })) catch _ {
    panic("the examples keep the rules")
  }
}
