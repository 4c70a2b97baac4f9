// Heights, as people write them on a doorframe and as we show them.

// In micrometers, so that both 0.1 cm and 1/8 inch are whole numbers. The top of the range, 1 km,
// is far above anyone's head, so that a height with its decimal point left out can still be read
// and then explained.
pub type Height = Int where 0 <= it <= 1_000_000_000

pub const millimeter = 1_000
pub const centimeter = 10_000
const meter = 1_000_000
const inch = 25_400
const foot = 12 * inch

pub table Units | length: Int {
  cm            | centimeter
  inches        | inch
}

// An ending comes before any shorter one that it ends with.
const endings: [(Str, Int); 6] = [
  ("cm", centimeter),
  ("mm", millimeter),
  ("m", meter),
  ("inches", inch),
  ("in", inch),
  ("\"", inch),
]

pub type Refusal = unreadable | doubtful_feet

// Reads a height such as 104.5, 104.5 cm, 1.04 m, 41 1/8 in, 3 ft 5 in or 3'5". A number alone is
// in `units`.
pub fn parse(text: Str, units: Units) -> Height {
  plain = text.lower_ascii().replace("’", "'").replace("”", "\"").replace("''", "\"")
  match plain.replace("feet", "'").replace("ft", "'").cut('\'') {
    (feet, some(inches)) => parse_feet_and_inches(feet, inches)
    (length, none) => {
      (number, unit) = cut_unit(length, units)
      count = parse_number(number) else fail Refusal.unreadable
      to_height(count * F64(unit))
    }
  }
}

// 4.4 ft may be meant as 4 ft 4 in, and 3 ft 12 in as 3 ft 1/2 in, so both are refused. A height
// that can't be read at all is refused for that first.
fn parse_feet_and_inches(feet: Str, rest: Str) -> Height {
  // The dot in 4 ft.2 in or 4'.2" may only end the feet, or be a decimal point.
  if rest.starts_with(".") { fail Refusal.unreadable }
  (inches, unit) = cut_unit(if rest.is_blank() { "0" } else { rest }, :inches)
  if unit != inch { fail Refusal.unreadable }
  foot_count = parse_decimal(feet.trim()) else fail Refusal.unreadable
  inch_count = parse_number(inches) else fail Refusal.unreadable
  height = to_height(foot_count * F64(foot) + inch_count * F64(inch))
  if feet.has('.') or inch_count >= 12.0 { fail Refusal.doubtful_feet }
  height
}

fn to_height(micrometers: F64) -> Height {
  rounded = micrometers.round().to_int() else fail Refusal.unreadable
  Height.of(rounded) else fail Refusal.unreadable
}

// The text before the unit's name, and the unit's length.
fn cut_unit(text: Str, units: Units) -> (Str, Int) {
  for (ending, length) in endings {
    if text.trim().strip_suffix(ending) is some(number) { return (number, length) }
  }

  (text, units.length)
}

fn parse_number(text: Str) -> F64? {
  match text.words().list() {
    [number] => parse_decimal(number) else parse_fraction(number)
    [whole, fraction] => (try parse_decimal(whole)) + (try parse_fraction(fraction))
    else => none
  }
}

// A fraction has to be below 1, since 411/2 is more likely 41 1/2 than 205.5.
fn parse_fraction(text: Str) -> F64? {
  (above, some(below)) = text.cut('/') else return none
  numerator = try parse_decimal(above)
  denominator = try parse_decimal(below)
  if numerator < denominator { numerator / denominator } else { none }
}

// Unlike `to_float`, this refuses signs, exponents and words such as "nan".
fn parse_decimal(text: Str) -> F64? {
  if text.bytes.all(byte => byte.is_digit() or byte == '.') { text.to_float() } else { none }
}

pub fn meters(height: Height) -> F64 { F64(height) / F64(meter) }

// As in "104.5 cm" or "41.1 in".
pub fn show(height: Height, units: Units) -> Text {
  tenths = (height * 10 + units.length / 2) / units.length
  "{tenths / 10}.{tenths % 10} {if units is :cm { "cm" } else { "in" }}"
}
