import json
import random
import test_tabs { BrowserTab, css, wait }
import ./game { Turn }
import ./helpers { rotation, seated }
import ./page_helpers { open_after, open_book_at, pair_up, pass_week, save_after }
import ./play { Save }
import ./sample_game {
  end_of_season, rotated_weeks, sample_couples, sample_hatching, season_by_family,
  season_with_a_pair, test_seed, weeks_around_a_trade, whole_game,
}
import ./seating { Seating, all_hens }

with test_tabs

const first_season = "Quince soothes the most (+1.0). Thyme steals the most (−1.3)."
const third_season = "Hazel and Rust soothe the most (+0.6). Rowan steals the most (−1.1)."

fn in_notebook(tab: BrowserTab) -> List<Text> { tab.texts(css(".farm .headline")) }

fn in_book(tab: BrowserTab, page: Str) -> List<Text> {
  open_book_at(tab, page)
  found = tab.texts(css(".stud-book .headline"))
  tab.click("Close")
  found
}

test "there's no headline until the fourth week has been watched" {
  tab = open_after(rotated_weeks(3))
  expect in_notebook(tab) == [] and in_book(tab, "Season 1") == []

  // The fourth week's pens are set out, as if by hand.
  waiting = Save { seed: test_seed, turns: rotated_weeks(3), seating: seated(rotation[3]) }
  tab.store(:local, "quail", json.encode(waiting))
  tab.click("Watch the week")
  tab.click("Stud book")
  wait(9s)
  expect tab.count(css(".headline")) == 0
  wait(1s)
  expect in_notebook(tab) == [first_season]
  expect tab.texts(css(".stud-book .headline")) == [first_season]
}

test "the notebook keeps its headline until the chicks hatch, and the stud book for good" {
  tab = open_after(rotated_weeks(4))
  pair_up(tab, sample_couples)
  expect in_notebook(tab) == [first_season]
  tab.reload()
  expect in_notebook(tab) == [first_season] and in_book(tab, "Season 1") == [first_season]
  for target in ["Hatch their chicks", "Raise them"] { tab.click(target) }
  expect in_notebook(tab) == [] and in_book(tab, "Season 1") == [first_season]
  pass_week(tab)
  expect in_notebook(tab) == [] and in_book(tab, "Season 2") == []
}

test "hens who tie are named in the flock's order, however the notebook is sorted" {
  tab = open_after(end_of_season(3))
  expect in_notebook(tab) == [third_season]
  for direction in ["ascending", "descending"] {
    tab.click(css("th button", text: "Eggs"))
    expect tab.attribute(css("th:nth-child(3)"), "aria-sort") == direction
    expect in_notebook(tab) == [third_season]
  }
}

test "after the fair, every season has its headline, and the fair has none" {
  tab = open_after(whole_game())
  expect tab.texts(css(".entrant h3")) == ["Your flock: 61 eggs", "Mr. Tally’s: 40 eggs"]
  expect in_book(tab, "Season 4")
    == ["Rumba and Delta soothe the most (+1.0). Waffle steals the most (−0.8)."]
  expect in_book(tab, "Season 1") == [first_season] and in_book(tab, "Season 3") == [third_season]
  expect in_book(tab, "Fair") == [] and tab.count(css(".headline")) == 0
}

test "thieves can tie too, and each sentence has its verdict's color" {
  tab = open_after(rotated_weeks(4), seed: 11)
  expect in_notebook(tab)
    == ["Pearl soothes the most (+0.9). Basil and Thyme steal the most (−0.8)."]
  expect tab.texts(css(".headline .soothes")) == ["Pearl soothes the most (+0.9)."]
  expect tab.texts(css(".headline .steals")) == ["Basil and Thyme steal the most (−0.8)."]
}

test "a hen whom the notebook calls unclear is named, but isn't said to soothe or steal" {
  tab = open_after(end_of_season(2))
  expect [1, 5, 6].map(hen => tab.texts(css(".verdict"))[hen])
    == ["−0.4 unclear", "+0.4 unclear", "−0.4 unclear"]
  expect tab.texts(css(".headline .unclear")) == [
    "Toffee has the highest influence (+0.4), but the evidence is thin.",
    "Iris and Misty have the lowest influence (−0.4), but the evidence is thin.",
  ]
  expect in_book(tab, "Season 2") == in_notebook(tab)
}

test "doubt about some of a tie names them, and leaves the other sentence alone" {
  tab = open_after(season_with_a_pair(), seed: 350)
  expect [1, 8, 9].map(hen => tab.texts(css(".influence"))[hen])
    == ["+0.5 unclear", "+0.5 unclear", "+0.5 soothes"]
  expect tab.texts(css(".headline .unclear")) == [
    "Sage, Ruby and Fig have the highest influence (+0.5), but the evidence is thin for Sage and Ruby.",
  ]
  expect tab.texts(css(".headline .steals")) == ["Thyme and Pearl steal the most (−0.9)."]
}

test "a flock that was never regrouped has no headline" {
  tab = open_after(season_by_family())
  expect tab.is_visible("Choose four mothers")
  expect in_notebook(tab) == [] and in_book(tab, "Season 1") == []
}

test "a headline that leaves out a pair says so, in both places and after the chicks hatch" {
  tab = open_after(season_with_a_pair(), seed: 5)
  headline = "Of the 10 hens who can be told apart: Fig soothes the most (+1.1). Sage steals the most (−0.6)."
  expect in_notebook(tab) == [headline] and in_book(tab, "Season 1") == [headline]
  expect tab.texts(css(".headline .soothes, .headline .steals"))
    == ["Fig soothes the most (+1.1).", "Sage steals the most (−0.6)."]

  pair_up(tab, sample_couples)
  for target in ["Hatch their chicks", "Raise them"] { tab.click(target) }
  tab.reload()
  expect in_book(tab, "Season 1") == [headline]
}

// The higher the seed, the more trades there are between weeks, and so the more hens are parted.
fn drawn_season(seed: Int) -> List<Seating> {
  var rng = random.new(u32(seed)), seating = Seating.by_family(), weeks = List<Seating>()
  for _ in 0..4 {
    weeks.push(seating)
    for _ in 0..rng.below(2 + seed / 3) { seating.swap(rng.below(12), rng.below(12)) }
  }

  weeks
}

fn count_told_apart(weeks: [Seating]) -> Int {
  all_hens().count(hen => {
    all_hens().all(other => other == hen or weeks.any(it => it.pen_of(hen) != it.pen_of(other)))
  })
}

const drawn_seasons = 24

test "the drawn seasons tell apart no hens, some and all" {
  counts = List.filled_by(drawn_seasons, seed => count_told_apart(drawn_season(seed)))
  expect counts.has(0) and counts.has(12) and Set.of(counts).size >= 6
}

test "whatever the pens, a headline is about all twelve hens or begins with how many" {
  set_time_limit(120s)
  weeks = drawn_season(each(0..drawn_seasons))
  told_apart = count_told_apart(weeks)
  turns = weeks.map(it => Turn.week(it))
  tab = open_after(turns)
  shown = in_notebook(tab)
  if told_apart == 0 {
    expect shown == []
  } else {
    sentences = tab.texts(css(".headline :is(.soothes, .steals, .unclear)")).join(" ")
    scope = if told_apart == 12 { "" } else { "Of the {told_apart} hens who can be told apart: " }
    expect shown == [scope + sentences]
  }

  expect in_book(tab, "Season 1") == shown
  tab.store(:local, "quail", save_after(turns + sample_hatching() + rotated_weeks(1)))
  expect in_book(tab, "Season 1") == shown
}

// Whether the headline is within a phone's width, and just above what follows it.
fn fits_above(tab: BrowserTab, place: Str, next: Str) -> Bool {
  (headline, below) = (tab.bounding_box(css("{place} .headline")), tab.bounding_box(css(next)))
  headline.x >= 0.0
    and headline.x + headline.width <= 360.0
    and 0.0 <= below.y - (headline.y + headline.height) <= 20.0
    and ["html", place, "{place} .headline"].all(part => not tab.overflows_horizontally(css(part)))
}

test "a long headline fits a phone, above the notebook's table and the book's first week" {
  tab = open_after(rotated_weeks(4), seed: 26)
  tab.resize(360, 740)
  expect fits_above(tab, ".farm", ".notebook")
  tab.click("Stud book")
  expect fits_above(tab, ".stud-book", ".stud-book h3:first-of-type")
  expect tab.texts(css(".headline"))
    == List.filled(2, "Basil, Clove and Mace soothe the most (+0.8). Pearl steals the most (−1.6).")
}

test "a headline about just two hens says so, and fits a phone" {
  tab = open_after(weeks_around_a_trade(3))
  tab.resize(360, 740)
  expect fits_above(tab, ".farm", ".notebook")
  tab.click("Stud book")
  expect fits_above(tab, ".stud-book", ".stud-book h3:first-of-type")
  expect tab.texts(css(".headline")) == List.filled(
    2,
    "Of the 2 hens who can be told apart: Clove has the highest influence (+0.2), but the evidence is thin. Basil has the lowest influence (−0.2), but the evidence is thin.",
  )
}
