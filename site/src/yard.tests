import test_tabs { css, open_tab }
import ./game { replay }
import ./page_helpers { names_in, open_after, rotated_weeks, test_seed }

with test_tabs

test "a new game has a family in each pen, and empty nests" {
  tab = open_tab("/")
  expect names_in(tab, 0) == ["Basil", "Sage", "Thyme"]
  expect names_in(tab, 3) == ["Fig", "Plum", "Quince"]
  expect tab.count(css(".yard .egg")) == 0
}

test "each gate adds up its hens' eggs, and that many are drawn" {
  tab = open_after(rotated_weeks(2))
  eggs = replay(test_seed, rotated_weeks(2)).now.mine.entries()[1].eggs
  for pen, (a, b, c) in [(0, 3, 6), (1, 4, 9), (2, 7, 10), (5, 8, 11)] {
    total = eggs[a] + eggs[b] + eggs[c]
    expect tab.texts(css(".tally"))[pen] == "{eggs[a]} + {eggs[b]} + {eggs[c]} = {total} eggs"
    expect tab.count(css("[data-pen='{pen}'] .egg")) == total
  }
}
