// A number exactly as it was written, and the Amounts on either side of it. A Decimal would refuse
// its last digits, and a float would lose them.
import ./demand { Amount, max_amount }

type Digits = List<u8> where it.all(byte => byte.is_digit())

// Apart from its sign, it's `digits` times ten to the `exponent`, counted in hundredths.
pub type Numeral { has_minus: Bool, digits: Digits, exponent: Int }

// Its exact size in hundredths, as a fraction.
pub spec fn Numeral.numerator(self) -> Int {
  value_of_digits(@digits, 10) * Int(10).power(max(@exponent, 0))
}

pub spec fn Numeral.denominator(self) -> Int { Int(10).power(max(-@exponent, 0)) }

// Reads a number such as "12", "+.5", "3." or "1.25E-3".
pub fn Numeral.read(text: Str) -> Numeral? {
  lowered = text.trim().lower_ascii()
  (mantissa, power) = lowered.cut('e')
  (has_minus, unsigned) = split_sign(mantissa)
  (units, after_point) = unsigned.cut('.')
  decimals = after_point else ""
  digits = try Digits.of(concat([units, decimals]))
  if digits.is_empty() { return none }
  Numeral { has_minus, digits, exponent: (try read_exponent(power else "0")) + 2 - decimals.size }
}

pub fn Numeral.is_negative(self) -> Bool { @has_minus and @digits.any(digit => digit != '0') }

// This is none if it's too large for an Amount.
pub fn Numeral.rounded_down(self) -> Amount? {
  claim match result {
    some(amount) => amount * @denominator() <= @numerator() < (amount + 1) * @denominator()
    none => @numerator() >= (max_amount + 1) * @denominator()
  }

  proof split_digits(@digits, @point())
  proof power_grows_with_exponent(10, @digits.size - @point(), max(-@exponent, 0))
  var amount: Amount = 0
  if @point() > 0 {
    amount = try Amount.of(@digits[..@point()].parse_size_clamped() else panic("they're digits"))
  }

  if amount == 0 { return 0 }
  for zeros in 0..max(@exponent, 0) {
    invariant amount == value_of_digits(@digits[..@point()], 10) * Int(10).power(zeros)

    proof power_grows_with_exponent(10, zeros + 1, @exponent)
    amount = try Amount.of(amount * 10)
  }

  amount
}

// This is none if it's too large for an Amount.
pub fn Numeral.rounded_up(self) -> Amount? {
  claim match result {
    some(amount) => (amount - 1) * @denominator() < @numerator() <= amount * @denominator()
    none => @numerator() > max_amount * @denominator()
  }

  // Rounding down loses nothing just when the digits that it drops are all zeros.
  proof split_digits(@digits, @point())
  below = try @rounded_down()
  if @digits[@point()..].all(digit => digit == '0') { below } else { Amount.of(below + 1) }
}

// The digits from here on are worth less than a hundredth.
fn Numeral.point(self) -> Size { (@digits.size + min(@exponent, 0)).clamp(0, @digits.size) }

fn split_sign(text: Str) -> (Bool, Str) {
  if text.strip_prefix("-") is some(rest) {
    (true, rest)
  } else {
    (false, text.strip_prefix("+") else text)
  }
}

// An exponent that's beyond a Size rounds just as the largest Size does.
fn read_exponent(text: Str) -> Int? {
  (has_minus, unsigned) = split_sign(text)
  size: Int = try unsigned.bytes.parse_size_clamped()
  if has_minus { -size } else { size }
}

// The digits from `at` on add less than one to those before it, and nothing if they're all zeros.
proof fn split_digits(digits: [u8], at: Int) {
  require 0 <= at <= digits.size and every digit in digits { '0' <= digit <= '9' }

  spec scale = Int(10).power(digits.size - at)
  spec rest = value_of_digits(digits, 10) - value_of_digits(digits[..at], 10) * scale
  claim 0 <= rest < scale
  claim (rest == 0) == digits[at..].all(digit => digit == '0')

  if at < digits.size { split_digits(digits[..digits.size - 1], at) }
}
