// Converting weights and lengths. The arithmetic is exact until the one rounding at the end.
import big { Nat }
import json { Json }

pub type Quantity = weight | length

// `size` is in nanograms or micrometers, which every unit is a whole number of. `spellings` has
// what senders write for a unit besides its name, including its UN/ECE code.
pub table Unit | quantity: Quantity | size: u64             | spellings: Str {
  g            | :weight            | 1_000_000_000         | "gram grams grm"
  kg           | :weight            | 1_000_000_000_000     | "kgs kilogram kilograms kgm"
  t            | :weight            | 1_000_000_000_000_000 | "tonne tonnes tne"
  oz           | :weight            | 28_349_523_125        | "ounce ounces onz"
  lb           | :weight            | 453_592_370_000       | "lbs pound pounds lbr"
  mm           | :length            | 1_000                 | "millimeter millimeters millimetre millimetres mmt"
  cm           | :length            | 10_000                | "centimeter centimeters centimetre centimetres cmt"
  m            | :length            | 1_000_000             | "meter meters metre metres mtr"
  inch         | :length            | 25_400                | "in inches inh"
  ft           | :length            | 304_800               | "foot feet fot"
}

pub Unit is Json

const by_spelling: Map<Text, Unit> = Map.of_pairs(
  Unit.all.flat_map(unit => "{unit.name} {unit.spellings}".words().map(word => (copy word, unit)))
)

pub fn spelled(written: Str) -> Unit? { by_spelling.get(written.trim().lower_ascii()) }

pub type Places = Int where 0 <= it <= 9

pub type Inconvertible = not_a_number | out_of_range | rounds_to_zero

// These keep the arithmetic quick, and are far beyond any real measurement.
const max_digits = 100
const max_exponent = 400

// A number's size is `digits` times ten to the power of `exponent`.
data Written { is_negative: Bool, digits: Nat, exponent: Int }

fn is_digits(text: Str) -> Bool {
  not text.is_empty() and text.bytes.all(byte => byte.is_digit())
}

// Reads a number as JSON writes it, or with leading zeros. A comma is refused, since "1,200" means
// different things to different senders.
fn read(number: Str) -> Written {
  lowered = number.lower_ascii()
  (mantissa, power) = lowered.trim_prefix("-").cut('e')
  (whole, after_point) = mantissa.cut('.')
  if not (is_digits(whole) and is_digits(after_point else "0")) { fail Inconvertible.not_a_number }

  fraction = after_point else ""
  exponent = (power else "0").to_int() else fail Inconvertible.not_a_number
  if not -max_exponent <= exponent <= max_exponent { fail Inconvertible.out_of_range }
  digits = Nat.parse_decimal("{whole}{fraction}", max_digits) else fail Inconvertible.out_of_range
  Written { is_negative: number.starts_with("-"), digits, exponent: exponent - fraction.size }
}

// Rounds to the nearest, and a half away from zero. Fails rather than turn a measurement into 0.
pub fn convert(number: Str, from: Unit, to: Unit, places: Places) -> Text {
  require from.quantity == to.quantity

  written = read(number)
  if written.digits.is_zero() { return "0" }

  shift = written.exponent + places
  ten = Nat.from_u64(10)
  numerator = written.digits.mul(Nat.from_u64(from.size)).mul(ten.pow(max(shift, 0)))
  denominator = Nat.from_u64(to.size).mul(ten.pow(max(-shift, 0)))
  rounded = numerator.add(denominator.shr(1)).div_rem(denominator) else panic("no unit is empty")
  if rounded.quotient.is_zero() { fail Inconvertible.rounds_to_zero }

  sign = if written.is_negative { "-" } else { "" }
  "{sign}{with_point(rounded.quotient, places)}"
}

// Writes `scaled` divided by ten to the power of `places`, with no trailing zeros.
fn with_point(scaled: Nat, places: Places) -> Text {
  var digits = scaled.decimal().pad_start(places + 1, '0')
  point = digits.size - places
  while digits.size > point and digits.ends_with("0") { _ = digits.pop() }
  if digits.size > point { digits.insert(point, ".") }
  digits
}
