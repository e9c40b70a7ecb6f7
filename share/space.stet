// How much room a folder takes, as people type it and as they read it.

// Sizes are whole megabytes, so that they add up exactly. The limit is 100 petabytes.
pub type Megabytes = Int where 0 <= it <= 100_000_000_000

// A size in a form or a spreadsheet, such as "820 GB" or "1.5T".
pub data Space { megabytes: Megabytes }

pub Space is Shown {
  fn text(self) -> Text { "{exact(@megabytes)}" }
}

pub Space is FromText {
  misfit = "must be a size with its unit, such as 820 GB or 1.5T, of up to 100 PB"

  fn read(text: Str) -> Space? { Space { megabytes: try parse(text) } }
}

type UnitSize = Int where 1 <= it <= 1 << 50

// A letter by itself counts in 1,024s, since that's what `du -h` means by it.
table bytes_in(unit: Str) -> UnitSize? {
  "b"          => 1
  "kb"         => 1_000
  "mb"         => 1_000_000
  "gb"         => 1_000_000_000
  "tb"         => 1_000_000_000_000
  "pb"         => 1_000_000_000_000_000
  "k" or "kib" => 1 << 10
  "m" or "mib" => 1 << 20
  "g" or "gib" => 1 << 30
  "t" or "tib" => 1 << 40
  "p" or "pib" => 1 << 50
  else         => none
}

// Only 0 may leave out its unit, since a guess could be far out.
fn parse(text: Str) -> Megabytes? {
  typed = text.trim().lower_ascii()
  if typed == "0" { return 0 }
  unit_start = try typed.bytes.find_where(byte => byte is 'a'..='z')
  number = typed[..unit_start].trim()
  (whole, fraction) = (number.strip_prefix("+") else number).cut('.')
  to_megabytes(whole, fraction else "", try bytes_in(typed[unit_start..]))
}

// `whole` and `fraction` are the digits before and after the point. Either may be empty.
fn to_megabytes(whole: [u8], fraction: [u8], unit: UnitSize) -> Megabytes? {
  // The exact size, in megabytes, is `exact_size / scale`.
  spec shift = Int(10).power(fraction.size)
  spec exact_size = (value_of_digits(whole, 10) * shift + value_of_digits(fraction, 10)) * unit
  spec scale = shift * 1_000_000

  // Every number up to 100 PB is read, however many digits it has, and nothing else is.
  claim (result is not none)
    == (whole.size + fraction.size > 0
      and are_digits(whole)
      and are_digits(fraction)
      and exact_size <= 100_000_000_000 * scale)

  // It's rounded up to a megabyte, so a size is never understated.
  claim if result is some(megabytes) { (megabytes - 1) * scale < exact_size <= megabytes * scale }

  if whole.is_empty() and fraction.is_empty() { return none }
  units = if whole.is_empty() { 0 } else { try whole.parse_digits(10) }
  bytes = try (try units.checked_mul(unit)).checked_add(try fraction_of(unit, fraction))
  Megabytes.of(bytes.ceil_div(1_000_000))
}

// Returns the bytes in that fraction of a unit, rounded up. This is long multiplication from the
// last digit, so the carry is never more than a unit.
fn fraction_of(unit: UnitSize, digits: [u8]) -> Int? {
  claim (result is not none) == are_digits(digits)
  claim if result is some(bytes) { 0 <= bytes <= unit and is_fraction_of(unit, digits, bytes) }

  var carry = 0
  for at, digit in reverse digits {
    invariant 0 <= carry <= unit and are_digits(digits[at..])
    invariant is_fraction_of(unit, digits[at..], carry)

    if not digit.is_digit() { return none }
    proof carries(unit, digits[at..], carry)
    carry = (Int(digit - '0') * unit + carry).ceil_div(10)
  }

  carry
}

spec fn are_digits(text: [u8]) -> Bool {
  every byte in text { '0' <= byte <= '9' }
}

spec fn is_fraction_of(unit: Int, digits: [u8], bytes: Int) -> Bool {
  shift = Int(10).power(digits.size)
  (bytes - 1) * shift < value_of_digits(digits, 10) * unit <= bytes * shift
}

// One step of the multiplication, which takes in the first of these digits.
proof fn carries(unit: Int, digits: [u8], carry: Int) {
  require digits.size > 0 and is_fraction_of(unit, digits[1..], carry)
  claim every next: Int {
    if (next - 1) * 10 < digit_of(digits[0]) * unit + carry <= next * 10 {
      is_fraction_of(unit, digits, next)
    }
  }

  first_digit_counts_most(digits)
}

proof fn first_digit_counts_most(digits: [u8]) {
  require digits.size > 0
  claim value_of_digits(digits, 10)
    == digit_of(digits[0]) * Int(10).power(digits.size - 1) + value_of_digits(digits[1..], 10)

  if digits.size > 1 { first_digit_counts_most(digits[..digits.size - 1]) }
}

table Unit | symbol: Str | megabytes: Int {
  megabyte | "MB"        | 1
  gigabyte | "GB"        | 1_000
  terabyte | "TB"        | 1_000_000
  petabyte | "PB"        | 1_000_000_000
}

fn unit_for(megabytes: Int) -> Unit {
  Unit.all.last_where(unit => unit.megabytes <= megabytes) else :megabyte
}

// Keeps every digit, as in "1.649268 TB", so that saving a form doesn't change a size.
fn exact(megabytes: Int) -> Text {
  unit = unit_for(megabytes)
  var fraction = (megabytes % unit.megabytes * (1_000_000_000 / unit.megabytes)).zero_pad(9)
  while fraction.ends_with("0") { fraction.truncate(fraction.size - 1) }
  point = if fraction.is_empty() { "" } else { "." }
  "{megabytes / unit.megabytes}{point}{fraction} {unit.symbol}"
}

// Rounds to three digits, as in "1.65 TB" or "820 GB".
pub fn rounded(megabytes: Int) -> Text {
  var step = 1
  while megabytes / step >= 1_000 { step *= 10 }
  exact((megabytes + step / 2) / step * step)
}
