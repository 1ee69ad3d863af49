// Amounts of memory and processors, and how much of them a machine needs through a day.

pub const hours_in_day = 24

// An Amount counts hundredths of a gigabyte or of a core, so that sums are exact.
pub const whole = 100
pub const max_amount = 1_000_000 * whole

pub type Amount = Int where 0 <= it <= max_amount
pub type Capacity = Int where 1 <= it <= max_amount
pub type Hour = Int where 0 <= it < hours_in_day

// The demand in each hour, starting at midnight.
pub type Day = List<Amount> where it.size == hours_in_day

pub table Resource | label: Str   | unit: Str {
  memory           | "Memory"     | "GB"
  processors       | "Processors" | "cores"
}

// The usual ways in which demand rises and falls, for someone who has a peak but not 24 numbers.
pub table Shape | label: Str {
  steady        | "Steady"
  office        | "Office hours"
  evening       | "Evening"
  night         | "Night"
}

// Each digit is an hour's demand, from 0 for a tenth of the peak to 9 for all of it.
table outline(shape: Shape) -> Str {
  :steady  => "999999999999999999999999"
  :office  => "111111247899789875322111"
  :evening => "421100122334444567899975"
  :night   => "799998520000000000001135"
}

type Hundredths = Decimal(2)

pub fn steady(amount: Amount) -> Day { List.filled(hours_in_day, amount) }

pub fn Shape.day(self, highest: Amount) -> Day {
  List.filled_by(
    hours_in_day,
    hour => Amount((highest * (Int(outline(self)[hour] - '0') + 1)).ceil_div(10)),
  )
}

pub fn shape_of(day: Day) -> Shape? { Shape.all.first_where(shape => shape.day(peak(day)) == day) }

pub fn peak(day: Day) -> Amount { day.max() else panic("a day has hours") }

pub fn read_amount(text: Str) -> Amount? {
  number = try Hundredths.read(text.trim())
  Amount.of(number.units)
}

pub fn read_capacity(text: Str) -> Capacity? { Capacity.of(try read_amount(text)) }

// Reads one number for the whole day, a peak and a shape such as "6 office", or a number for each
// hour. It takes white space to separate those, since "1,5" could be one number or two.
pub fn read_day(text: Str) -> Day? {
  if text.words().list() is [number, name] and Shape.from_name(name.lower_ascii()) is some(shape) {
    return shape.day(try read_amount(number))
  }

  var amounts = List<Amount>()
  for word in text.words() {
    amounts.push(try read_amount(word.strip_suffix(",") else word))
  }

  if amounts.size == 1 { steady(amounts[0]) } else { Day.of(amounts) }
}

// Writes an amount exactly, with no zeros after its last decimal.
pub fn amount_text(amount: Int) -> Text {
  (units, fraction) = (amount / whole, amount % whole)
  if fraction == 0 { return "{units}" }
  if fraction % 10 == 0 { "{units}.{fraction / 10}" } else { "{units}.{fraction.zero_pad(2)}" }
}

pub fn day_text(day: Day) -> Text {
  match shape_of(day) {
    some(:steady) => amount_text(peak(day))
    some(shape) => "{amount_text(peak(day))} {shape.name}"
    none => day.map(amount => amount_text(amount)).join(" ")
  }
}

pub fn Resource.quantity(self, amount: Int) -> Text {
  if self == :processors and amount == whole { "1 core" } else { "{amount_text(amount)} {@unit}" }
}

pub fn hour_text(hour: Int) -> Text { "{hour.zero_pad(2)}:00" }
