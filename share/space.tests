expect parse("820 GB") == 820_000
expect parse(" 1.5tb ") == 1_500_000
expect parse("1.5T") == 1_649_268
expect parse("2 GiB") == 2_148
expect parse("4.0K") == 1
expect parse("0") == 0
expect parse("100 PB") == 100_000_000_000

test "a size is refused if it has no unit, is negative or is too large" {
  expect parse(each("", "820", "GB", "-1 GB", "1,5 TB", "5 cows", "101 PB", "9000000000 PiB"))
    is none
}

test "a size reads back as it was written" (megabytes: Megabytes) {
  expect Space.read("{Space { megabytes }}") == Space { megabytes }
}

expect rounded(0) == "0 MB"
expect rounded(999) == "999 MB"
expect rounded(820_000) == "820 GB"
expect rounded(1_649_268) == "1.65 TB"
expect rounded(12_040_000) == "12 TB"
expect rounded(999_600) == "1 TB"
