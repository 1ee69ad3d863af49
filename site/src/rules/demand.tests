expect read_amount(" 1.5 ") == 150
expect read_amount("0.05") == 5
expect read_amount("0.125") == 13
expect read_amount(each("-0", "-0.000", "0e99999999999999999999")) == 0
expect read_amount(each("1e-99999999999999999999", "0.{"0".repeat(100_000)}1")) == 1
expect read_amount(each("1e6", "999999.991", "1000000.000")) == max_amount
expect read_amount("") fails Flaw.blank
expect read_amount(each("-1", "-0.001", "-1e99")) fails Flaw.negative(_)
expect read_amount(each("1,5", "lots", "inf", "NaN", ".", "1e", "1.2.3")) fails Flaw.not_a_number(_)

expect read_amount(
  each("1000000.01", "1000000.001", "1e99999999999999999999", "9".repeat(99))
) fails Flaw.too_large(_)

expect read_capacity("1000000.009") == max_amount
expect read_capacity("1000000.01") fails Flaw.too_large(_)
expect read_capacity(each("0", "-0", "0.00999")) fails Flaw.too_small(_)
expect read_capacity("-0.001") fails Flaw.negative(_)
expect [0, 5, 150, 1225, 6400].map(amount_text) == ["0", "0.05", "1.5", "12.25", "64"]

test "a day is one number, or one for each hour" {
  expect read_day("2") == steady(200)
  expect peak(read_day("1{each(" ", ", ", "\t", "\n")}".repeat(23) + "3")) == 300
  expect read_day("1 ".repeat(each(2, 23, 25))) fails Flaw.wrong_count(_)
  expect read_day("") fails Flaw.blank
}

test "a day is refused for the word that's at fault" {
  expect read_day("lots office") fails Flaw.not_a_number("lots")
  expect read_day("-6 office") fails Flaw.negative("-6")
  expect read_day("6 office hours") fails Flaw.unknown_shape("office hours")
  expect read_day("6 1,5") fails Flaw.not_a_number("1,5")
  expect read_day("1 , 2") fails Flaw.not_a_number(",")
  expect read_day("1 ".repeat(23) + "n/a") fails Flaw.not_a_number("n/a")
  expect read_day("2e6, " + "1, ".repeat(23)) fails Flaw.too_large("2e6")
}

type Hundredths = Decimal(2)

// Tries every way to add up to `more` symbols to the text.
fn compare_with_std(text: Str, more: Int) {
  // Zeros keep the spelling, and a float can't hold a number such as 1e777.
  spelling = text.replace("1", "0").replace("7", "0")
  expect (Numeral.read(text) is none) == (spelling.to_float() is none)
  if Hundredths.read(text) is some(exact) and 0 <= exact.units <= max_amount {
    expect read_amount(text) == exact.units
    if exact.units > 0 { expect read_capacity(text) == exact.units }
  }

  if more == 0 { return }
  for symbol in ["0", "1", "7", ".", "e", "+", "-"] { compare_with_std(text + symbol, more - 1) }
}

test "a number is spelled as std spells one, and one that needs no rounding keeps its value" {
  compare_with_std("", 6)
}

test "a day reads back as it was written" (amounts: [Amount; 24]) {
  day: Day = amounts.map(amount => amount)
  expect read_day(day_text(day)) == day
}

test "a shape reaches its peak at its own time of day" {
  office = read_day("6 office")
  expect (office[3], office[10], office[18]) == (120, 600, 240)
  expect day_text(office) == "6 office"
  expect read_day("6 lunchtime") fails Flaw.unknown_shape("lunchtime")
}

test "a shaped day reads back as it was written" (shape: Shape, highest: Amount) {
  expect peak(shape.day(highest)) == highest
  expect read_day(day_text(shape.day(highest))) == shape.day(highest)
}
