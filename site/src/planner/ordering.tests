import ../rules/inventory { Inventory }
import ../rules/samples { sample }

// Each move is given as a machine and the host that it goes to.
fn moves(start: Inventory, places: [Size]) -> List<(Size, Size)>? {
  puzzle = Puzzle(start)
  var goal = Board(puzzle)
  for machine, host in places { goal.place(puzzle, machine, host) }
  (try order_moves(puzzle, goal)).map(hop => (hop.machine, hop.to))
}

test "a machine waits for the one whose place it takes" {
  expect moves(sample([10, 10, 10], [(0, 6), (1, 6)]), [1, 2]) == [(1, 2), (0, 1)]
}

test "of two machines that need each other's place, the smaller makes a stop" {
  expect moves(sample([10, 10, 10], [(0, 7), (1, 6)]), [1, 0]) == [(1, 2), (0, 1), (1, 0)]
}

test "backups need a stop to trade places, however small they are" {
  pair = sample([10, 10, 10], [(0, 1), (1, 2)], backups: [(0, 1)])
  expect moves(pair, [1, 0]) == [(0, 2), (1, 0), (0, 1)]
}

test "two machines pass each other before a third takes the spare room" {
  expect moves(sample([10, 6, 4], [(2, 4), (0, 4), (1, 6)]), [0, 1, 0]) == [(2, 0), (1, 1), (0, 0)]
}

test "there's no order if there's nowhere to stop" {
  expect moves(sample([10, 10, 5], [(0, 7), (1, 6)]), [1, 0]) is none
}

test "one host is emptied before the next is begun" {
  mixed = sample([10, 10, 10], [(0, 1), (1, 1), (0, 1), (1, 1)])
  expect moves(mixed, [2, 2, 2, 2]) == [(0, 2), (2, 2), (1, 2), (3, 2)]
}
