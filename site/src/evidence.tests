import ./helpers { basil_and_clove_traded, rotation, tidy_entry }

test "weeks in the same company are never compared" {
  expect comparisons([]).is_empty()
  expect comparisons([tidy_entry(rotation[0]), tidy_entry(rotation[0])]).is_empty()
}

test "a new perch or a new pen isn't new company" {
  moved: [HenId; 12] = [5, 3, 4, 2, 1, 0, 6, 7, 8, 9, 10, 11]
  entries = [tidy_entry(rotation[0]), tidy_entry(moved)]
  expect comparisons(entries).is_empty()
  expect never_parted_from(entries, 0) == [1, 2]
}

test "one swap makes witnesses of the six hens in those two pens" {
  found = comparisons([tidy_entry(rotation[0]), tidy_entry(basil_and_clove_traded)])
  expect found.map(it => it.pair.witness) == [0, 1, 2, 3, 4, 5]
  expect found[1].change == 2
  expect [found[1].arrival_of(0), found[1].arrival_of(2), found[1].arrival_of(3)] == [-1, 0, 1]
}

test "a week is compared with every earlier one in other company, and not just the last" {
  entries = [rotation[0], basil_and_clove_traded, basil_and_clove_traded, rotation[0]].map(
    order => tidy_entry(order)
  )
  found = comparisons(entries).filter(it => it.pair.witness == 1)
  expect found.map(it => (Int(it.pair.earlier), Int(it.pair.later), it.change))
    == [(0, 1, 2), (0, 2, 2), (1, 3, -2), (2, 3, -2)]
}

test "one week apart is enough to part two hens for good" {
  entries = [tidy_entry(rotation[0]), tidy_entry(basil_and_clove_traded), tidy_entry(rotation[0])]
  expect never_parted_from(entries, 0).is_empty()
  expect never_parted_from(entries, 1) == [2]
  expect have_met(entries, 0, 4) and not have_met(entries, 0, 3)
}
