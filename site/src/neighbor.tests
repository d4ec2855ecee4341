import test_tabs { css }
import ./game { replay }
import ./page_helpers { open_after, rotated_weeks, test_seed }

test "the neighbor's pens show his own hens' eggs, and add up" with test_tabs {
  tab = open_after(rotated_weeks(2))
  week = replay(test_seed, rotated_weeks(2)).now.neighbor.weeks[1]
  for pen in 0..4 {
    eggs = week.seating.hens_in(pen).map(hen => week.eggs_of(hen))
    expect tab.texts(css(".hen-eggs"))[3 * pen..3 * pen + 3] == eggs.map(it => "{it}")
    expect tab.texts(css(".pen-eggs"))[pen] == "{eggs.sum()} eggs"
  }
}
