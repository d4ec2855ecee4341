import test_tabs { css, wait }
import ./flock { Parents }
import ./game { Turn, replay }
import ./helpers { seated }
import ./influence { read_flock }
import ./page_helpers { open_after, play_again }
import ./sample_game {
  end_of_season, rotated_weeks, sample_hatching, season_by_family, start_of_season, test_seed,
  up_to_the_fair,
}

with test_tabs

test "a hen's page compares each companion's weeks with her and without" {
  tab = open_after(rotated_weeks(2))
  tab.click("Basil")
  [first, second] = replay(test_seed, rotated_weeks(2)).now.mine.entries() else panic("two weeks")
  expect tab.texts(css("dialog li b")) == ["Sage", "Thyme", "Clove", "Opal"]
  averages = tab.texts(css(".average"))
  expect averages[0..2] == ["{first.eggs[1]}.0 with her", "{second.eggs[1]}.0 without"]
  expect averages[4..6] == ["{second.eggs[3]}.0 with her", "{first.eggs[3]}.0 without"]
  tab.click("Close")
  expect tab.count(css("dialog")) == 0
}

test "a hen who has never left her sisters has no figure" {
  hatching = Turn.hatch(Parents { mothers: [9, 0, 5, 7], mates: [0, 5, 7, 9] })
  tab = open_after(rotated_weeks(4) + [hatching] + rotated_weeks(1))
  tab.click("Misty")
  expect tab.has_text(css("dialog"), "Daughter of Mace and Pearl’s twin ·")
  expect tab.texts(css(".finding")) == [
    "She has never been parted from Rain and Snow, so their influence is impossible to tell apart.",
  ]
  expect tab.texts(css(".average"))[1] == "no week without yet"
}

test "a hen's page has the same figure, margin and verdict as her row" {
  (name, figure, verdict, sentence, eggs, family) = each(
    ("Thyme", "−1.3", "steals", "She steals.", 19, 0),
    ("Quince", "+1.0", "soothes", "She soothes.", 12, 3),
    ("Basil", "0.0", "unclear", "It’s unclear what she’s like to live with.", 16, 0),
    ("Sage", "+0.4", "unclear", "It’s unclear what she’s like to live with.", 15, 0),
  )
  tab = open_after(rotated_weeks(4))
  expect tab.has_text(css("tbody tr", showing: name), "{figure} {verdict}")
  tab.click(name)
  expect tab.texts(css("dialog h2")) == [name] and tab.count(css(".title .plumage-{family}")) == 1
  expect tab.texts(css(".title .note")) == ["One of your first hens · {eggs} eggs so far"]
  expect tab.texts(css(".finding")) == [
    "Her influence on each companion is {figure} eggs a week, give or take 0.4, next to an average hen. {sentence}",
  ]
}

test "both hens of a pair show the figure that they share" {
  turns = rotated_weeks(1) + [Turn.week(seated([0, 5, 2, 3, 4, 1, 6, 7, 8, 9, 10, 11]))]
  :tangled(_, some(shared)) =
    read_flock(replay(test_seed, turns).now.mine.entries())[4] else panic("hens 3 and 4 are a pair")
  expect shared.tenths != 0 and shared.margin == 11

  (name, other) = each(("Clove", "Ginger"), ("Ginger", "Clove"))
  tab = open_after(turns)
  tab.click(name)
  expect tab.texts(css(".finding")) == [
    "She has never been parted from {other}, so their influence is impossible to tell apart. Between them, it comes to {signed_tenths(shared.tenths)} eggs a week, give or take 1.1, next to two average hens.",
  ]
}

// Opal laid 4, 4, 5 and 1, and was with Basil in the second week. Ruby laid 5, 5, 4 and 4, and was
// with her in the last.
test "a companion's weeks are averaged, and drawn to scale" {
  tab = open_after(rotated_weeks(4))
  tab.click("Basil")
  expect tab.texts(css("dialog li b"))
    == ["Sage", "Thyme", "Clove", "Ginger", "Opal", "Pearl", "Ruby", "Fig"]
  expect tab.texts(css("dialog li:nth-child(5) .average")) == ["4.0 with her", "3.3 without"]
  expect tab.texts(css("dialog li:nth-child(7) .average")) == ["4.0 with her", "4.7 without"]
  expect tab.count(css("dialog li:nth-child(5) .plumage-2")) == 1

  // Seven eggs would fill 65% of the row.
  for (kind, eggs) in [(".beside", 4.0), (":not(.beside)", 10.0 / 3.0)] {
    row = "dialog li:nth-child(5) .average{kind}"
    share = tab.bounding_box(css("{row} .bar")).width / tab.bounding_box(css(row)).width
    expect (7.0 * share / 0.65 - eggs).abs() < 0.01
  }
}

test "a hen's page that's open when the fair ends doesn't come back in the next game" {
  tab = open_after(up_to_the_fair())
  tab.click("Watch the week")
  tab.click("Acorn")
  expect tab.texts(css("dialog h2")) == ["Acorn"]
  wait(10s)
  play_again(tab)
  expect tab.count(css("dialog")) == 0
}

test "a daughter's page names both parents and gives their forecast, watched or not" {
  tab = open_after(each(start_of_season(2), end_of_season(2)))
  (name, parents, figure) =
    each(("Daisy", "Sage and Ginger’s twin", "+0.5"), ("Rye", "Quince and Sage’s twin", "+0.7"))
  tab.click(name)
  expect tab.has_text(css(".title .note"), "Daughter of {parents} ·")
  expect tab.texts(css(".forecast")) == ["Forecast {figure}"]
  expect tab.has_text(css("dialog"), "average hen of the parents’ flock. Sisters will differ.")
}

test "a daughter's page says why her family has no forecast" {
  tab = open_after(season_by_family() + sample_hatching())
  tab.click("Cocoa")
  expect tab.texts(css(".forecast")) == [
    "No forecast. Ginger can’t be told apart from Clove and Mace. Ruby can’t be told apart from Opal and Pearl.",
  ]
}
