import ./helpers { basil_and_clove_traded, rotation, tidy_entry }
import ./influence { read_flock }

test half {
  9   => 5
  8   => 4
  1   => 1
  0   => 0
  -1  => -1
  -8  => -4
  -15 => -8
}

// Hens 1 and 2 are a pair, 4 and 5 are another, and 6, 7 and 8 have kept a pen. 0 and 3 are parted.
test "a forecast takes two figures of their own, or the one that those very two share" {
  readings = read_flock([tidy_entry(rotation[0]), tidy_entry(basil_and_clove_traded)])
  expect forecast(readings, 0, 3) == :expected(0)
  expect forecast(readings, 4, 5) == :expected(4) and forecast(readings, 2, 1) == :expected(-4)

  (second, fourth) = (Unparted { hen: 2, others: [1] }, Unparted { hen: 4, others: [5] })
  expect forecast(readings, 0, 4) == :unknown([fourth])
  expect forecast(readings, 4, 0) == :unknown([fourth])
  expect forecast(readings, 2, 4) == :unknown([second, fourth])
  expect forecast(readings, 6, 7)
    == :unknown([Unparted { hen: 6, others: [7, 8] }, Unparted { hen: 7, others: [6, 8] }])
}
