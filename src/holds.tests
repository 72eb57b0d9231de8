test "bits are held and let go one at a time, at both ends of the word" {
  holds = Holds.new().with_level(63, :high).with_level(0, :low)
  expect holds.bits() == [0, 63]
  expect holds.level_of(0) == :low and holds.level_of(63) == :high and holds.level_of(1) is none
  expect holds.with_level(63, none) == Holds.new().with_level(0, :low)
}

test "only the held bits of a word change" {
  holds = Holds.new().with_level(63, :high).with_level(0, :low)
  expect holds.applied_to(each(0x6, 0x7, 0x8000_0000_0000_0007)) == 0x8000_0000_0000_0006
}

test "a guard is blocked once no allowed word makes it true, however it's spelled" {
  first_low = Holds.new().with_level(0, :low)
  either = Guard.either(:signal(0), :signal(63))
  expect first_low.are_blocking(:signal(0)) and not first_low.are_blocking(:negated(:signal(0)))
  expect not first_low.are_blocking(either) and first_low.with_level(63, :low).are_blocking(either)
  expect first_low.are_blocking(:both(either, :negated(:signal(63))))
  expect not first_low.are_blocking(each(Guard.constant(true), :signal(1)))
}

test "a guard is forced if the holds make it always true, and it wasn't already" {
  first_low = Holds.new().with_level(0, :low)
  neither = Guard.negated(:either(:signal(0), :signal(63)))
  expect first_low.are_forcing(:negated(:signal(0))) and not first_low.are_forcing(:signal(0))
  expect not first_low.are_forcing(neither) and first_low.with_level(63, :low).are_forcing(neither)
  expect first_low.are_forcing(:either(neither, :signal(63)))
  expect not first_low.are_forcing(
    each(Guard.constant(true), :either(:signal(0), :negated(:signal(0))))
  )
}
