test "a block of one bit finds that bit first" (index: BitIndex) {
  expect only(index).first() == index
}

test "the first bit is the lowest" {
  expect only(200).xor(only(33)).xor(only(70)).first() == 33
  expect zero.first() is none
}

test "anyone who holds one block can undo its blend with another" (a: Bits, b: Bits) {
  expect a.xor(b).xor(a) == b
}
