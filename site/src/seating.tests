import random

test "each family starts in a pen of its own" {
  seating = Seating.by_family()
  expect seating.companions_of(4) == [3, 5]
  expect seating.pen_of(11) == 3 and seating.perch_of(11) == 2
}

test "two hens trade perches, and so trade companions" {
  var seating = Seating.by_family()
  seating.swap(0, 7)
  expect seating.companions_of(0) == [6, 8]
  expect seating.companions_of(7) == [1, 2]
  expect seating.hen_at(2, 1) == 0
}

test "a shuffle leaves every hen with two companions" (seed: u32) {
  var rng = random.new(seed)
  seating = Seating.shuffled(edit rng)
  expect all_hens().all(hen => seating.companions_of(hen).size == 2)
}
