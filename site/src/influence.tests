import ./helpers { basil_and_clove_traded, rotation, tidy_entry }
import ./seating { Seating }

fn measure(readings: [Reading], hen: HenId) -> Measure {
  :measured(found) = readings[hen] else panic("hen {hen} has no estimate")
  found
}

test "with no weeks there's nothing to say" { expect read_flock([]).all(it => it == :unwatched) }

test "however long a pen stays together, nobody in it gets a figure" {
  readings = read_flock(List.filled(each(1..9), tidy_entry(rotation[0])))
  expect readings[0] == :tangled([1, 2], none)
  expect readings.all(it => it is :tangled(_, none))
}

test "a pair that's never parted shares one figure" {
  readings = read_flock([tidy_entry(rotation[0]), tidy_entry(basil_and_clove_traded)])
  :tangled(others, together) = readings[4] else panic("hen 4 should be tangled")
  expect others == [5] and together is not none
  expect readings[5] == :tangled([4], together)
  expect readings[6] == :tangled([7, 8], none)
}

// Worked by hand. Hens 0 and 3 each trade one pair for the other, and lay 2 more beside hens 4 and
// 5. With a weight of 1 / 1.1, each of those two gets (4 / 1.1) / (2 + 8 / 1.1) = 0.39 eggs. The
// variance of their sum is 1 / (2 + 8 / 1.1) + 1 / 2 - 1 / 6 = 0.44, which gives a margin of 1.09.
test "a pair's figure and margin are for the two hens together" {
  readings = read_flock([tidy_entry(rotation[0]), tidy_entry(basil_and_clove_traded)])
  expect readings[4] == :tangled([5], Estimate { tenths: 8, margin: 11 })
  expect readings[1] == :tangled([2], Estimate { tenths: -8, margin: 11 })
}

test "one swap shows which hen is the better company, but not whether she soothes or the other steals" {
  readings = read_flock([tidy_entry(rotation[0]), tidy_entry(basil_and_clove_traded)])
  (worse, better) = (measure(readings, 0).influence, measure(readings, 3).influence)
  expect worse.tenths < 0 and better.tenths == -worse.tenths
  expect worse.verdict() == :unclear
}

test "a full rotation finds the thief and the soother, and accuses nobody else" {
  readings = read_flock(rotation.map(order => tidy_entry(order)))
  (thief, soother) = (measure(readings, 0), measure(readings, 5))
  expect -20 <= thief.influence.tenths <= -17 and 17 <= soother.influence.tenths <= 20

  // The thief lays 2.75 more than the average of 4.25, and still costs her pen eggs.
  expect 25 <= thief.own <= 30 and thief.worth() < 0
  expect all_hens().count(hen => measure(readings, hen).influence.verdict() == :unclear) == 10
}

test "a hen's own steady laying says nothing about anyone's influence" (hen: HenId, extra: u8) {
  var entries = rotation.map(order => tidy_entry(order))
  before = read_flock(entries)
  for edit entry in entries { entry.eggs[hen] += extra }
  after = read_flock(entries)
  expect all_hens().all(it => measure(after, it).influence == measure(before, it).influence)
}

test "eggs laid in unchanging company move no estimate" (eggs: [u8; 6]) {
  var entries = [tidy_entry(rotation[0]), tidy_entry(basil_and_clove_traded)]
  before = read_flock(entries)
  for at, count in eggs { entries[1].eggs[6 + at] = count }
  after = read_flock(entries)
  expect measure(after, 0).influence == measure(before, 0).influence
  expect after[4..] == before[4..]
}

test "margins narrow as the flock is regrouped" {
  entries = rotation.map(order => tidy_entry(order))
  margins = [2, 3, 4].map(weeks => measure(read_flock(entries[..weeks]), 0).influence.margin)
  expect margins[0] > margins[1] > margins[2]
}
