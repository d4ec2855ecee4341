import test_tabs { css }
import ./game { Turn, replay }
import ./page_helpers { open_after, rotated_weeks, test_seed }

with test_tabs

test "the chart starts empty" {
  expect open_after([]).has_text(css(".race"), "Watch a week, and the race begins.")
}

test "each flock has a point for every week of every season" {
  turns = rotated_weeks(4) + [Turn.breed([0, 1, 2, 3])] + rotated_weeks(1)
  tab = open_after(turns)
  game = replay(test_seed, turns)
  for (line, weeks) in [
    ("mine", game.past[0].mine.weeks + game.now.mine.weeks),
    ("his", game.past[0].neighbor.weeks + game.now.neighbor.weeks),
  ] {
    eggs = weeks.map(week => week.entry().eggs.sum())
    points = List.filled_by(5, at => "{41 + 27 * at},{228.0 - 2.5 * F64(eggs[at])}")
    expect tab.attribute(css(".race .{line} polyline"), "points") == points.join(" ")
    expect tab.texts(css(".race .{line} .latest")) == ["{eggs[4]}"]
  }
}
