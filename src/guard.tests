test "a guard reads its own bits, at both ends of the word" {
  guard = Guard.both(:signal(63), :negated(:signal(0)))
  expect guard.named_bits() == 0x8000_0000_0000_0001
  expect guard.evaluate(0x8000_0000_0000_0000) and guard.evaluate(0xffff_ffff_ffff_fffe)
  expect not guard.evaluate(0x8000_0000_0000_0001) and not guard.evaluate(0x7fff_ffff_ffff_fffe)
}

test "either side of an or is enough" {
  guard = Guard.either(:signal(0), :signal(1))
  expect [0, 1, 2, 3].map(word => guard.evaluate(u64(word))) == [false, true, true, true]
}

test "noise on the other bits changes nothing" (guard: Guard, word: u64, noise: u64) {
  expect guard.evaluate(word) == guard.evaluate(word ^ (noise & ~guard.named_bits()))
}
