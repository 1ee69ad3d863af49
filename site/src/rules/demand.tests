expect read_amount(" 1.5 ") == 150
expect read_amount("0.05") == 5
expect read_amount(each("", "-1", "1,5", "0.125", "lots", "1000000.01")) is none
expect read_capacity("0") is none
expect [0, 5, 150, 1225, 6400].map(amount_text) == ["0", "0.05", "1.5", "12.25", "64"]

test "a day is one number, or one for each hour" {
  expect read_day("2") == steady(200)
  expect read_day("1{each(" ", ", ", "\t", "\n")}".repeat(23) + "3").map(peak) == 300
  expect read_day("1 ".repeat(each(0, 2, 23, 25))) is none
}

test "a day reads back as it was written" (amounts: [Amount; 24]) {
  day: Day = amounts.map(amount => amount)
  expect read_day(day_text(day)) == day
}

test "a shape reaches its peak at its own time of day" {
  office = read_day("6 office") else panic("that's a day")
  expect (office[3], office[10], office[18]) == (120, 600, 240)
  expect day_text(office) == "6 office"
  expect read_day("6 lunchtime") is none
}

test "a shaped day reads back as it was written" (shape: Shape, highest: Amount) {
  expect peak(shape.day(highest)) == highest
  expect read_day(day_text(shape.day(highest))) == shape.day(highest)
}
