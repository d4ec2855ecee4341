import ./influence { Measure }

// Each hen is listed with her figure and margin. The rest share a pair's figure that beats them
// all.
fn notebook_with(figures: [(HenId, Int, Int)]) -> List<Reading> {
  var readings = all_hens().map(hen => {
    Reading.tangled([11 - hen], Estimate { tenths: if hen < 6 { 99 } else { -99 }, margin: 1 })
  })

  for (hen, tenths, margin) in figures {
    readings[hen] = :measured(Measure { influence: Estimate { tenths, margin }, own: -3 * tenths })
  }

  readings
}

test "the highest and lowest figures stand out, with all who tie, and no pair does" {
  readings = notebook_with([(0, 7, 1), (2, 8, 4), (5, -9, 4), (7, 8, 7), (9, -8, 1), (11, 8, 2)])
  expect standouts_of(readings) == Standouts {
    among: 6,
    highest: Standout { tenths: 8, hens: [2, 7, 11], in_doubt: [] },
    lowest: Standout { tenths: -9, hens: [5], in_doubt: [] },
  }
}

test "a hen whose margin reaches zero is in doubt, even if she ties with one who isn't" {
  readings = notebook_with([(1, 5, 5), (3, -4, 4), (4, -3, 1), (8, 5, 4)])
  expect standouts_of(readings) == Standouts {
    among: 4,
    highest: Standout { tenths: 5, hens: [1, 8], in_doubt: [1] },
    lowest: Standout { tenths: -4, hens: [3], in_doubt: [3] },
  }
}

test "the least of two thieves isn't a soother" {
  found = standouts_of(notebook_with([(0, -9, 2), (1, -6, 2)]))
  expect found?.highest == Standout { tenths: -6, hens: [1], in_doubt: [1] }
}

test "nobody stands out if no hen has a figure of her own" {
  expect standouts_of(notebook_with([])) is none
  expect standouts_of(List.filled(12, Reading.unwatched)) is none
}
