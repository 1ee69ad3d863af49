// Amounts of memory and processors, and how much of them a machine needs through a day.

pub const hours_in_day = 24

// An Amount counts hundredths of a gigabyte or of a core, so that sums are exact.
pub const whole = 100
pub const max_amount = 1_000_000 * whole

pub type Amount = Int where 0 <= it <= max_amount
pub type Capacity = Int where 1 <= it <= max_amount
pub type Hour = Int where 0 <= it < hours_in_day

// The demand in each hour, starting at midnight.
pub type Day = List<Amount> where it.size == hours_in_day

pub table Resource | label: Str   | unit: Str {
  memory           | "Memory"     | "GB"
  processors       | "Processors" | "cores"
}

type Hundredths = Decimal(2)

pub fn steady(amount: Amount) -> Day { List.filled(hours_in_day, amount) }

pub fn peak(day: Day) -> Amount { day.max() else panic("a day has hours") }

pub fn read_amount(text: Str) -> Amount? {
  number = try Hundredths.read(text.trim())
  Amount.of(number.units)
}

pub fn read_capacity(text: Str) -> Capacity? { Capacity.of(try read_amount(text)) }

// Reads one number for the whole day, or one for each hour. Only white space separates them, since
// "1,5" could be one number or two.
pub fn read_day(text: Str) -> Day? {
  var amounts = List<Amount>()
  for word in text.words() {
    amounts.push(try read_amount(word.strip_suffix(",") else word))
  }

  if amounts.size == 1 { steady(amounts[0]) } else { Day.of(amounts) }
}

// Writes an amount exactly, with no zeros after its last decimal.
pub fn amount_text(amount: Int) -> Text {
  (units, fraction) = (amount / whole, amount % whole)
  if fraction == 0 { return "{units}" }
  if fraction % 10 == 0 { "{units}.{fraction / 10}" } else { "{units}.{fraction.zero_pad(2)}" }
}

pub fn day_text(day: Day) -> Text {
  if day.all(amount => amount == day[0]) { return amount_text(day[0]) }
  day.map(amount => amount_text(amount)).join(" ")
}

pub fn Resource.quantity(self, amount: Int) -> Text {
  if self == :processors and amount == whole { "1 core" } else { "{amount_text(amount)} {@unit}" }
}

pub fn hour_text(hour: Int) -> Text { "{hour.zero_pad(2)}:00" }
