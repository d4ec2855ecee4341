import test_tabs { BrowserTab, css }
import ./game { replay }
import ./page_helpers { number_at, open_after }
import ./sample_game { rotated_weeks, start_of_season, test_seed, whole_game }

with test_tabs

test "the chart starts empty" {
  expect open_after([]).has_text(css(".race"), "Watch a week, and the race begins.")
}

test "each flock has a point for every week of every season" {
  turns = start_of_season(2) + rotated_weeks(1)
  tab = open_after(turns)
  game = replay(test_seed, turns)
  for (line, weeks) in [
    ("mine", game.past[0].mine.weeks + game.now.mine.weeks),
    ("his", game.past[0].neighbor.weeks + game.now.neighbor.weeks),
  ] {
    eggs = weeks.map(week => week.entry().eggs.sum())
    points = List.filled_by(5, at => "{41 + 27 * at},{228.0 - 2.5 * F64(eggs[at])}")
    expect tab.attribute(css(".race .{line} polyline"), "points") == points.join(" ")
    expect tab.texts(css(".race .{line} .latest")) == ["{eggs[4]}"]
  }
}

// The height of a level line, whose path is like "M28 93H486".
fn height_of(tab: BrowserTab, selector: Str) -> F64 {
  path = tab.attribute(css(selector), "d") else ""
  path.strip_prefix("M28 ")?.strip_suffix("H486")?.to_float() else panic("{path} isn't level")
}

// Reads a height as a player would, against the lines that are labeled 0 and 80.
fn eggs_at(tab: BrowserTab, y: F64) -> F64 {
  (bottom, top) = (height_of(tab, ".grid:nth-of-type(1)"), height_of(tab, ".grid:nth-of-type(5)"))
  80.0 * (bottom - y) / (bottom - top)
}

test "the grid and the medals' lines are at the eggs that their labels say" {
  tab = open_after([])
  for line, eggs in [0, 20, 40, 60, 80] {
    y = height_of(tab, ".grid:nth-of-type({line + 1})")
    label = ".grid:nth-of-type({line + 1}) + text"
    expect tab.texts(css(label)) == ["{eggs}"] and number_at(tab, label, "y") == y + 4.0
    expect eggs_at(tab, y) == F64(eggs)
  }

  for at, (name, eggs) in [("Bronze", 54), ("Silver", 62), ("Gold", 70)] {
    standard = ".standard:nth-of-type({at + 1})"
    y = height_of(tab, "{standard} path")
    expect tab.texts(css("{standard} text")) == ["{name} {eggs}"]
    expect eggs_at(tab, y) == F64(eggs) and number_at(tab, "{standard} text", "y") == y - 4.0
  }
}

test "each dot is at its week's eggs, in its own season" {
  turns = whole_game()
  tab = open_after(turns)
  seasons = replay(test_seed, turns).seasons()
  (my_weeks, his_weeks) =
    (seasons.flat_map(it => it.mine.entries()), seasons.flat_map(it => it.neighbor.entries()))
  for (line, entries) in [("mine", my_weeks), ("his", his_weeks)] {
    expect tab.count(css(".race .{line} circle")) == 17
    for week, entry in entries {
      dot = ".race .{line} circle:nth-of-type({week + 1})"
      expect eggs_at(tab, number_at(tab, dot, "cy")) == F64(entry.eggs.sum())
      expect number_at(tab, dot, "cx") == F64(41 + 27 * week)
    }
  }

  for season in 0..4 {
    band = ".season:nth-of-type({season + 1})"
    expect number_at(tab, band, "x") == F64(29 + 108 * season)
      and number_at(tab, band, "width") == 106.0
    expect tab.texts(css("{band} + text")) == ["Season {season + 1}"]
  }

  expect tab.attribute(css(".race svg"), "aria-label")
    == "In the latest week, your flock laid {my_weeks[16].eggs.sum()} and Mr. Tally’s laid {his_weeks[16].eggs.sum()}."
}
