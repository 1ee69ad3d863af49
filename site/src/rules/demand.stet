// Amounts of memory and processors, and how much of them a machine needs through a day.
import ./numeral { Numeral }

pub const hours_in_day = 24

// An Amount counts hundredths of a gigabyte or of a core, so that sums are exact.
pub const whole = 100
pub const max_amount = 1_000_000 * whole

pub type Amount = Int where 0 <= it <= max_amount
pub type Capacity = Int where 1 <= it <= max_amount
pub type Hour = Int where 0 <= it < hours_in_day

// The demand in each hour, starting at midnight.
pub type Day = List<Amount> where it.size == hours_in_day

pub table Resource | label: Str   | unit: Str {
  memory           | "Memory"     | "GB"
  processors       | "Processors" | "cores"
}

// The usual ways in which demand rises and falls, for someone who has a peak but not 24 numbers.
pub table Shape | label: Str {
  steady        | "Steady"
  office        | "Office hours"
  evening       | "Evening"
  night         | "Night"
}

// Each digit is an hour's demand, from 0 for a tenth of the peak to 9 for all of it.
table outline(shape: Shape) -> Str {
  :steady  => "999999999999999999999999"
  :office  => "111111247899789875322111"
  :evening => "421100122334444567899975"
  :night   => "799998520000000000001135"
}

// Why a figure is refused.
pub type Flaw =
  | blank
  | not_a_number(Text)
  | negative(Text)
  | too_small(Text)
  | too_large(Text)
  | unknown_shape(Text)
  | wrong_count(Int)

pub fn steady(amount: Amount) -> Day { List.filled(hours_in_day, amount) }

pub fn Shape.day(self, highest: Amount) -> Day {
  List.filled_by(
    hours_in_day,
    hour => Amount((highest * (Int(outline(self)[hour] - '0') + 1)).ceil_div(10)),
  )
}

pub fn shape_of(day: Day) -> Shape? { Shape.all.first_where(shape => shape.day(peak(day)) == day) }

pub fn peak(day: Day) -> Amount { day.max() else panic("a day has hours") }

// Demand is rounded up, so that a machine never looks smaller than it was entered.
pub fn read_amount(text: Str) -> Amount {
  claim if succeeds {
    Numeral.read(text) is some(entered)
      and (result - 1) * entered.denominator() < entered.numerator()
      and entered.numerator() <= result * entered.denominator()
  }

  read_figure(text).rounded_up() else fail Flaw.too_large(text.trim())
}

// Capacity is rounded down, so that a host never looks larger than it was entered.
pub fn read_capacity(text: Str) -> Capacity {
  claim if succeeds {
    Numeral.read(text) is some(entered)
      and not entered.is_negative()
      and result * entered.denominator() <= entered.numerator()
      and entered.numerator() < (result + 1) * entered.denominator()
  }

  amount = read_figure(text).rounded_down() else fail Flaw.too_large(text.trim())
  Capacity.of(amount) else fail Flaw.too_small(text.trim())
}

// Reads one number for the whole day, a peak and a shape such as "6 office", or a number for each
// hour. It takes white space to separate those, since "1,5" could be one number or two.
pub fn read_day(text: Str) -> Day {
  words = text.words().list()
  if words.is_empty() { fail Flaw.blank }

  // What follows the first number is meant as a shape if it has no digit in it.
  name = words[1..].join(" ")
  if words.size > 1 and not name.bytes.any(byte => byte.is_digit()) {
    highest = read_amount(words[0])
    shape = Shape.from_name(name.lower_ascii()) else fail Flaw.unknown_shape(name)
    return shape.day(highest)
  }

  var amounts = List<Amount>()
  for word in words {
    amounts.push(read_amount(if word == "," { word } else { word.strip_suffix(",") else word }))
  }

  if amounts.size == 1 { return steady(amounts[0]) }
  Day.of(amounts) else fail Flaw.wrong_count(words.size)
}

fn read_figure(text: Str) -> Numeral {
  if text.is_blank() { fail Flaw.blank }
  figure = Numeral.read(text) else fail Flaw.not_a_number(text.trim())
  if figure.is_negative() { fail Flaw.negative(text.trim()) }
  figure
}

pub fn Flaw.sentence(self, field: Str) -> Text {
  reason: Text = match self {
    :blank => "a blank is not a number."
    :not_a_number(text) => "\"{text}\" is not a number."
    :negative(text) => "{text} is negative."
    :too_small(text) => "{text} is too small. The least is {amount_text(1)}."
    :too_large(text) => "{text} is too large. The most is {amount_text(max_amount)}."
    :unknown_shape(name) =>
      "\"{name}\" is an unknown shape. Use one of {Shape.all.map(it => it.name).join(", ")}."
    :wrong_count(count) =>
      "{count} is the wrong count of hours. Give one number, or 24 with spaces between."
  }

  "For {field}, {reason}"
}

// Writes an amount exactly, with no zeros after its last decimal.
pub fn amount_text(amount: Int) -> Text {
  (units, fraction) = (amount / whole, amount % whole)
  if fraction == 0 { return "{units}" }
  if fraction % 10 == 0 { "{units}.{fraction / 10}" } else { "{units}.{fraction.zero_pad(2)}" }
}

pub fn day_text(day: Day) -> Text {
  match shape_of(day) {
    some(:steady) => amount_text(peak(day))
    some(shape) => "{amount_text(peak(day))} {shape.name}"
    none => day.map(amount => amount_text(amount)).join(" ")
  }
}

pub fn Resource.quantity(self, amount: Int) -> Text {
  if self == :processors and amount == whole { "1 core" } else { "{amount_text(amount)} {@unit}" }
}

pub fn hour_text(hour: Int) -> Text { "{hour.zero_pad(2)}:00" }
