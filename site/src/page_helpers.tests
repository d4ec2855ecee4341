import json
import test_tabs { BrowserTab, css, open_blank_tab, role }
import ./flock { Parents }
import ./game { Turn }
import ./helpers { rotation, seated }
import ./play { Save }
import ./seating { Seating }

pub const test_seed: u32 = 3

// The first weeks of a season in which no two hens meet twice.
pub fn rotated_weeks(count: Int) -> List<Turn> {
  rotation[..count].map(order => Turn.week(seated(order)))
}

// The same season, but Clove takes a place beside Basil in every week.
pub fn season_with_a_pair() -> List<Turn> {
  List.filled_by(4, week => {
    var seating = seated(rotation[week])
    seating.swap(3, [1, 3, 4, 8][week])
    Turn.week(seating)
  })
}

pub fn season_by_family() -> List<Turn> { List.filled(4, Turn.week(Seating.by_family())) }

pub fn up_to_the_fair() -> List<Turn> {
  season = rotated_weeks(4) + [Turn.hatch(Parents { mothers: [1, 4, 8, 11], mates: [4, 8, 11, 1] })]
  season + season + season + season
}

// The first turns of a whole game. It takes 20 to reach the fair, and one more to end it.
pub fn turns_so_far(count: Int) -> List<Turn> { (up_to_the_fair() + rotated_weeks(1))[..count] }

pub fn save_after(turns: List<Turn>, seed: u32 = test_seed) -> Text {
  seating = if turns.last() is some(:week(last)) { last } else { Seating.by_family() }
  json.encode(Save { seed, turns, seating })
}

// Opens the page with this text as the saved game. The `window` is a width and a height.
pub fn open_on(save: Str?, window: (Int, Int)? = none, has_touch: Bool = false) -> BrowserTab {
  tab = open_blank_tab()
  if has_touch { tab.add_touch_screen() }
  if window is some((width, height)) { tab.resize(width, height) }
  tab.store(:local, "quail", save)
  tab.visit("/")
  tab
}

// Opens the page on a saved game that has had these turns.
pub fn open_after(turns: List<Turn>, seed: u32 = test_seed) -> BrowserTab {
  open_on(save_after(turns, seed: seed))
}

pub fn names_in(tab: BrowserTab, pen: Int) -> List<Text> {
  tab.texts(css(".hen.pen-{pen} .name-tag"))
}

pub fn hen_button(id: Int) -> Text { css("#hen-{id}") }

pub fn pass_week(tab: BrowserTab) {
  tab.click("Watch the week")
  tab.click("Skip")
}

pub fn open_book_at(tab: BrowserTab, page: Str) {
  tab.click("Stud book")
  tab.click(role(:tab, page))
}

pub fn play_again(tab: BrowserTab) {
  tab.click("Play again with a new flock")
  tab.click("Get a new flock")
}

pub fn go_to_mates(tab: BrowserTab, mothers: [Text]) {
  for name in mothers { tab.click("Breed from {name}") }
  tab.click("Choose their mates")
}

pub fn cockerel(twin: Str) -> Text { css("[role=option]", showing: "{twin}’s twin") }

pub fn give(tab: BrowserTab, mother: Str, twin: Str) {
  tab.click("Mate for {mother}")
  tab.click(cockerel(twin))
}

// Chooses each mother, and gives her the twin of the hen that she's listed with.
pub fn pair_up(tab: BrowserTab, couples: [(Text, Text)]) {
  go_to_mates(tab, couples.map(it => it.0))
  for (mother, twin) in couples { give(tab, mother, twin) }
}

pub fn number_at(tab: BrowserTab, selector: Str, attribute: Str) -> F64 {
  tab.attribute(css(selector), attribute)?.to_float() else panic("{selector} has no {attribute}")
}
