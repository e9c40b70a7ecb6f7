expect parse("820 GB") == 820_000
expect parse(" 1.5tb ") == 1_500_000
expect parse("1.5T") == 1_649_268
expect parse("2 GiB") == 2_148
expect parse("4.0K") == 1
expect parse("0") == 0
expect parse("100 PB") == 100_000_000_000

test "a large count of a small unit is read, as `du -b` and `du -k` give it" {
  expect parse("9223372036 B") == 9_224
  expect parse("12000000000 B") == 12_000
  expect parse("10737418240K") == 10_995_117
}

test "a fraction is read to its last digit, as a spreadsheet gives it" {
  expect parse("0.333333333333333 TB") == 333_334
  expect parse("1.{"0".repeat(40)} GB") == 1_000
  expect parse("1.{"0".repeat(40)}1 GB") == 1_001
  expect parse(each(".5 GB", "+0.5 GB", "500. MB", "000500 MB")) == 500
}

test "the limit is 100 PB in every unit" {
  (largest, too_large) = each(
    ("100000000000000000 B", "100000000000000001 B"),
    ("100000000000000 KB", "100000000000000.001 KB"),
    ("97656250000000K", "97656250000001K"),
    ("100000000000 MB", "100000000001 MB"),
    ("100000 TB", "100000.000001 TB"),
    ("100 PB", "100.0000000000000000001 PB"),
    ("88.817841970012 PiB", "88.817841970013 PiB"),
  )
  expect parse(largest) == 100_000_000_000 and parse(too_large) is none
}

type Prefix = kilo | mega | giga | tera | peta

// The proof takes a unit's size as given, so this works each one out from its letter.
test "any count of any unit is its size, rounded up" (count: u64, shift: u8, prefix: Prefix) {
  (suffix, base) = each(("B", 1_000), ("", 1_024), ("iB", 1_024))
  thousandths = i128(count >> (shift % 64))
  typed = "{thousandths / 1_000}.{Int(thousandths % 1_000).zero_pad(3)}"
  in_a_megabyte: i128 = 1_000_000_000
  expected =
    (thousandths * i128(Int(base).pow(Int(prefix) + 1)) + in_a_megabyte - 1) / in_a_megabyte
  expect parse("{typed} {prefix.name[..1]}{suffix}").map(size => i128(size))
    == (if expected <= 100_000_000_000 { some(expected) } else { none })
}

test "a size is refused if its number isn't a plain one" {
  expect parse(
    each(". GB", "+ GB", "1.2.3 GB", "1.-5 GB", "1 000 GB", "1e3 GB", "{"9".repeat(30)} B")
  ) is none
}

test "a size is refused if it has no unit, is negative or is too large" {
  expect parse(each("", "820", "GB", "-1 GB", "1,5 TB", "5 cows", "101 PB", "9000000000 PiB"))
    is none
}

test "a size reads back as it was written" (megabytes: Megabytes) {
  expect Space.read("{Space { megabytes }}") == Space { megabytes }
}

expect rounded(0) == "0 MB"
expect rounded(999) == "999 MB"
expect rounded(820_000) == "820 GB"
expect rounded(1_649_268) == "1.65 TB"
expect rounded(12_040_000) == "12 TB"
expect rounded(999_600) == "1 TB"
expect rounded(99_950_000_000) == "100 PB"
expect rounded(1_234_000_000_000) == "1230 PB"  // A total can be over one folder's limit.

test "a size is shown to three digits, within half of the last" (megabytes: Megabytes) {
  shown = parse(rounded(megabytes)) else panic("it can't be read back")
  step = Int(10).pow(max("{megabytes}".size - 3, 0))
  expect shown % step == 0 and (shown - megabytes).abs() * 2 <= step
}
