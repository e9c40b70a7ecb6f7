// How much room a folder takes, as people type it and as they read it.

// Sizes are whole megabytes, so that they add up exactly. The limit is 100 petabytes.
pub type Megabytes = Int where 0 <= it <= 100_000_000_000

// A size in a form or a spreadsheet, such as "820 GB" or "1.5T".
pub data Space { megabytes: Megabytes }

pub Space is Shown {
  fn text(self) -> Text { "{exact(@megabytes)}" }
}

pub Space is FromText {
  misfit = "must be a size with its unit, such as 820 GB or 1.5T"

  fn read(text: Str) -> Space? { Space { megabytes: try parse(text) } }
}

// A letter by itself counts in 1,024s, since that's what `du -h` means by it.
table bytes_in(unit: Str) -> Int? {
  "b"          => 1
  "kb"         => 1_000
  "mb"         => 1_000_000
  "gb"         => 1_000_000_000
  "tb"         => 1_000_000_000_000
  "pb"         => 1_000_000_000_000_000
  "k" or "kib" => 1 << 10
  "m" or "mib" => 1 << 20
  "g" or "gib" => 1 << 30
  "t" or "tib" => 1 << 40
  "p" or "pib" => 1 << 50
  else         => none
}

type Amount = Decimal(9)

// Rounds up to a megabyte. Only 0 may leave out its unit, since a guess could be far out.
fn parse(text: Str) -> Megabytes? {
  typed = text.trim().lower_ascii()
  if typed == "0" { return 0 }
  unit_start = try typed.bytes.find_where(byte => byte is 'a'..='z')
  amount = try Amount.read(typed[..unit_start].trim())
  if amount.units < 0 { return none }

  billionths_of_a_byte = i128(amount.units) * i128(try bytes_in(typed[unit_start..]))
  in_a_megabyte: i128 = 1_000_000_000_000_000
  Megabytes.of(try Int.of((billionths_of_a_byte + in_a_megabyte - 1) / in_a_megabyte))
}

table Unit | symbol: Str | megabytes: Int {
  megabyte | "MB"        | 1
  gigabyte | "GB"        | 1_000
  terabyte | "TB"        | 1_000_000
  petabyte | "PB"        | 1_000_000_000
}

fn unit_for(megabytes: Int) -> Unit {
  Unit.all.last_where(unit => unit.megabytes <= megabytes) else :megabyte
}

// Keeps every digit, as in "1.649268 TB", so that saving a form doesn't change a size.
fn exact(megabytes: Int) -> Text {
  unit = unit_for(megabytes)
  var fraction = (megabytes % unit.megabytes * (1_000_000_000 / unit.megabytes)).zero_pad(9)
  while fraction.ends_with("0") { fraction.truncate(fraction.size - 1) }
  point = if fraction.is_empty() { "" } else { "." }
  "{megabytes / unit.megabytes}{point}{fraction} {unit.symbol}"
}

// Rounds to three digits, as in "1.65 TB" or "820 GB".
pub fn rounded(megabytes: Int) -> Text {
  var step = 1
  while megabytes / step >= 1_000 { step *= 10 }
  exact((megabytes + step / 2) / step * step)
}
