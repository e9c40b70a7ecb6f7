fn are_same(one: Str, other: Str) -> Bool {
  is_same(Email.read(one) else never, Email.read(other) else never)
}

test "a tag on either address, or on both, is ignored" {
  spellings = ["di@uni.example", "Di+x@UNI.example", "di+@uni.example", "di+a+b@uni.example"]
  expect are_same(spellings[each(0..4)], spellings[each(0..4)])
}

test "nothing else is ignored" {
  other =
    each("d@uni.example", "did@uni.example", "d.i@uni.example", "x+di@uni.example", "di+x@b.org")
  expect not are_same(each("di@uni.example", "di+x@uni.example"), other)
}
