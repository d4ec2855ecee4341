import test_tabs { BrowserTab, css, open_tab, role, wait }
import ./game { Turn, replay }
import ./page_helpers { hen_button, open_after, open_book_at, pair_up }
import ./sample_game {
  end_of_season, rotated_weeks, sample_hatching, season_by_family, season_with_a_pair,
  start_of_season, test_seed, up_to_the_fair, whole_game,
}
import ./seating { HenId }

with test_tabs

const nothing_yet = "Nothing has been recorded yet. Each week is written down as it ends."

fn row_in(tab: BrowserTab, hen: HenId) -> List<Text> {
  tab.texts(css(".hens tr:nth-child({hen + 1}) td"))
}

test "the book opens on the current season, and has a page for each so far" {
  (turns, pages) = each(
    (start_of_season(1), 1),
    (end_of_season(1), 1),
    (start_of_season(2), 2),
    (start_of_season(3) + rotated_weeks(2), 3),
    (up_to_the_fair(), 5),
    (whole_game(), 5),
  )
  tab = open_after(turns)
  titles: List<Text> = ["Season 1", "Season 2", "Season 3", "Season 4", "Fair"]
  open_book_at(tab, "Season 1")
  tab.click("Close")
  tab.click("Stud book")
  expect tab.texts(role(:tab)) == titles[..pages]
  expect tab.texts(css("[role=tab][aria-selected=true]")) == [titles[pages - 1]]
}

test "a flock that has just hatched has a page that points to its parents" {
  tab = open_after(start_of_season(2))
  tab.click("Stud book")
  expect tab.texts(role(:tabpanel))
    == ["This flock hasn’t finished a week yet. Its parents are on the page before."]
}

test "the fair's page has just its one week and its hens" {
  tab = open_after(whole_game())
  tab.click("Stud book")
  expect tab.texts(css(".stud-book h3")) == ["The fair’s week", "The hens"]
  expect tab.texts(css(".pens h4"))
    == ["Orchard 19 eggs", "Pond 17 eggs", "Bramble 14 eggs", "Meadow 11 eggs"]
}

test "in season 3, the first page has season 1's pens, hens and matings" {
  tab = open_after(start_of_season(3) + rotated_weeks(2))
  open_book_at(tab, "Season 1")
  expect tab.texts(css("[data-week='2'] h4"))[0] == "Orchard 12 eggs"
  expect tab.texts(css("[data-week='2'] li"))[..3] == ["Basil 5", "Clove 3", "Opal 4"]
  expect row_in(tab, 2) == ["Thyme", "19", "−1.3 give or take 0.4, steals", "−1.7"]
  expect tab.texts(css(".matings li")) == [
    "Sage and Ginger’s twin Forecast +0.5 Daughters: Daisy, Iris and Poppy",
    "Ginger and Ruby’s twin Forecast +0.2 Daughters: Cocoa, Mocha and Toffee",
    "Ruby and Quince’s twin Forecast +0.4 Daughters: Misty, Rain and Snow",
    "Quince and Sage’s twin Forecast +0.7 Daughters: Barley, Oat and Rye",
  ]
  expect tab.count(css(".matings li:last-child .cockerel.plumage-0")) == 1
}

test "every page has each week's pens as they were, and their totals add up" {
  tab = open_after(whole_game())
  tab.click("Stud book")
  for generation, season in replay(test_seed, whole_game()).seasons() {
    tab.click(role(:tab, season_title(generation)))
    var hens = List<Text>(), totals = List<Text>()
    for entry in season.mine.entries() {
      for pen, name in ["Orchard", "Pond", "Bramble", "Meadow"] {
        penned = entry.seating.hens_in(pen)
        hens.append(penned.map(hen => "{hen_name(generation, hen)} {entry.eggs[hen]}"))
        totals.push("{name} {penned.sum(hen => entry.eggs[hen])} eggs")
      }
    }

    expect tab.texts(css(".pens li")) == hens and tab.texts(css(".pens h4")) == totals
    expect tab.count(css(".matings li")) == if generation < 4 { 4 } else { 0 }
  }
}

test "every hen's row is as the notebook last had it" {
  season = each(0..4)
  notebook = open_after(end_of_season(season + 1))
  (names, eggs) = (notebook.texts(css(".who button")), notebook.texts(css(".egg-count")))
  (verdicts, worths) = (notebook.texts(css(".verdict")), notebook.texts(css(".worth")))
  margins = List.filled_by(12, hen => {
    notebook.attribute(css("tr:nth-child({hen + 1}) .interval"), "aria-label") else ""
  })

  tab = open_after(up_to_the_fair())
  open_book_at(tab, "Season {season + 1}")
  for hen in 0..12 {
    influence = verdicts[hen].replace(" ", " {margins[hen].lower_ascii()}, ")
    expect row_in(tab, hen) == [names[hen], eggs[hen], influence, worths[hen]]
  }
}

// The first season leaves a pair unparted, and the second every family. Both have hatched.
fn two_tangled_seasons() -> List<Turn> {
  season_with_a_pair() + sample_hatching() + season_by_family() + sample_hatching()
}

test "hens who weren't parted are named by their own season's names, and have no forecast" {
  tab = open_after(two_tangled_seasons())
  open_book_at(tab, "Season 1")
  expect row_in(tab, 0)[2..]
    == ["Can’t tell apart from Clove. Together, +0.2 give or take 0.6", "?"]
  tab.click(role(:tab, "Season 2"))
  expect row_in(tab, 0)[2..] == ["Can’t tell apart from Iris and Poppy", "?"]
  expect tab.texts(css(".matings .forecast"))[0]
    == "No forecast. Iris can’t be told apart from Daisy and Poppy. Mocha can’t be told apart from Cocoa and Toffee."
}

test "a week isn't in the book until it has been watched" {
  weeks = each(0, 1)
  tab = open_after(rotated_weeks(weeks))
  tab.click("Stud book")
  before = tab.texts(role(:tabpanel))
  tab.click("Close")
  tab.click("Watch the week")
  tab.click("Stud book")
  wait(9s)
  expect tab.texts(role(:tabpanel)) == before and tab.count(css(".pens")) == weeks
  expect tab.is_visible(nothing_yet) == (weeks == 0)
  wait(1s)
  expect tab.count(css(".pens")) == weeks + 1 and not tab.is_visible(nothing_yet)
}

test "matings aren't in the book until they've hatched" {
  tab = open_after(rotated_weeks(4))
  pair_up(tab, [("Sage", "Pearl"), ("Ginger", "Thyme"), ("Ruby", "Thyme"), ("Quince", "Pearl")])
  tab.click("Stud book")
  expect tab.count(css(".pens")) == 4 and tab.count(css(".matings")) == 0
  for target in ["Close", "Hatch their chicks", "Raise them"] { tab.click(target) }
  open_book_at(tab, "Season 1")
  expect tab.texts(css(".matings h4"))[2] == "Ruby and Thyme’s twin"
  expect tab.texts(css(".matings .forecast"))[2] == "Forecast −0.8"
}

fn shows_a_nature(tab: BrowserTab) -> Bool {
  ["Stole", "Soothed", "Made little", "ature"].any(word => tab.has_text(css("body"), word))
}

test "no real nature is anywhere on the page until the fair has been watched" {
  tab = open_after(each(start_of_season(3) + rotated_weeks(2), up_to_the_fair()))
  is_fair = tab.is_visible("The county fair")
  tab.click("Watch the week")
  tab.click("Stud book")
  for page in tab.texts(role(:tab)).reversed() {
    tab.click(role(:tab, page))
    expect not shows_a_nature(tab)
  }

  // The book stays open at season 1 as the week ends.
  wait(10s)
  expect shows_a_nature(tab) == is_fair
    and tab.count(css(".nature")) == if is_fair { 12 } else { 0 }
}

test "after the fair, each hen's real nature is beside her estimate" {
  tab = open_after(whole_game())
  open_book_at(tab, "Season 1")
  expect row_in(tab, 2) == ["Thyme", "19", "−1.3 give or take 0.4, steals", "Stole a lot", "−1.7"]
  tab.click(role(:tab, "Season 2"))
  expect row_in(tab, 1)[2].starts_with("−0.4 give") and row_in(tab, 1)[3] == "Soothed"
  expect tab.has_text(
    role(:tabpanel),
    "of her own flock. Natures use one scale for all generations",
  )
  for generation, season in replay(test_seed, whole_game()).seasons() {
    tab.click(role(:tab, season_title(generation)))
    expect tab.texts(css(".nature")) == season.mine.genes.map(it => "{nature_of(it.sway).label}")
  }
}

test "the book can be read by the keyboard, and changes nothing, not even the hen in hand" {
  tab = open_after(start_of_season(2) + rotated_weeks(2))
  tab.click(hen_button(0))
  tab.focus("Stud book")
  (saved, screen) = (tab.stored(:local, "quail"), tab.screen())
  for key in ["enter", "tab", "left"] { tab.press(key) }
  expect row_in(tab, 0)[0] == "Basil"
  tab.press("escape")
  expect tab.is_focused("Stud book")
  expect tab.stored(:local, "quail") == saved and tab.screen() == screen
}

test "starting over empties the book, in every tab" {
  (tab, other) = (open_after(start_of_season(3) + rotated_weeks(2)), open_tab("/"))
  other.click("Stud book")
  for target in ["Start over", "Get a new flock"] { tab.click(target) }
  for it in [tab, other] {
    it.click("Stud book")
    expect it.is_visible(nothing_yet) and it.texts(role(:tab)) == ["Season 1"]
  }
}

test "the book fits a phone at its fullest" {
  tab = open_after(two_tangled_seasons() + whole_game()[start_of_season(3).size..])
  tab.resize(each(360, 621), 740)
  tab.click("Stud book")
  for generation in 0..5 {
    tab.click(role(:tab, season_title(generation)))
    for part in ["html", ".stud-book", ".seasons", ".hens"] {
      expect not tab.overflows_horizontally(css(part))
    }
  }
}

test "on a phone, there's a clear gap between every hen's influence and her real nature" {
  tab = open_after(whole_game())
  tab.resize(360, 740)
  tab.click("Stud book")
  for generation in 0..5 {
    tab.click(role(:tab, season_title(generation)))
    findings = tab.bounding_boxes(css(".hens td:nth-child(3) > span"))
    natures = tab.bounding_boxes(css(".nature"))
    expect findings.size == 12 and natures.size == 12
    for hen, finding in findings { expect natures[hen].x - (finding.x + finding.width) >= 10.0 }
    expect not tab.overflows_horizontally(css(".hens"))
  }
}
