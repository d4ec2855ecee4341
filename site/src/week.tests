import ./genes { founders }

test "a swap changes the two pens that it touches, and no other" {
  var seating = Seating.by_family()
  before = run_week(founders, seating, 7)
  seating.swap(0, 10)
  after = run_week(founders, seating, 7)
  expect after.pens[1] == before.pens[1] and after.pens[2] == before.pens[2]
  expect after.pens[0] != before.pens[0] and after.pens[3] != before.pens[3]
}

test "the notebook credits a moved hen with the eggs from her new nest" (seed: u64) {
  var seating = Seating.by_family()
  seating.swap(0, 10)
  week = run_week(founders, seating, seed)
  expect week.entry().eggs[0] == week.scene(3, none).eggs.nests[1]
  expect week.entry().eggs.sum() == week.total()
}
