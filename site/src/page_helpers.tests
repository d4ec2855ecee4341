// Steps that the page tests share.
import json
import test_tabs { BrowserTab, css, open_blank_tab, role }
import ./game { Turn }
import ./play { Save }
import ./sample_game { test_seed }
import ./seating { Seating }

pub fn save_after(turns: List<Turn>, seed: u32 = test_seed) -> Text {
  seating = if turns.last() is some(:week(last)) { last } else { Seating.by_family() }
  json.encode(Save { seed, turns, seating })
}

// Opens the page with this text as the saved game. The `window` is a width and a height.
pub fn open_on(save: Str?, window: (Int, Int)? = none, has_touch: Bool = false) -> BrowserTab {
  tab = open_blank_tab()
  if has_touch { tab.add_touch_screen() }
  if window is some((width, height)) { tab.resize(width, height) }
  tab.store(:local, "quail", save)
  tab.visit("/")
  tab
}

// Opens the page on a saved game that has had these turns.
pub fn open_after(turns: List<Turn>, seed: u32 = test_seed) -> BrowserTab {
  open_on(save_after(turns, seed: seed))
}

pub fn name_tags(tab: BrowserTab, pen: Int) -> List<Text> {
  tab.texts(css(".hen.pen-{pen} .name-tag"))
}

pub fn hen_button(id: Int) -> Text { css("#hen-{id}") }

pub fn pass_week(tab: BrowserTab) {
  tab.click("Watch the week")
  tab.click("Skip")
}

pub fn open_book_at(tab: BrowserTab, page: Str) {
  tab.click("Stud book")
  tab.click(role(:tab, page))
}

pub fn play_again(tab: BrowserTab) {
  tab.click("Play again with a new flock")
  tab.click("Get a new flock")
}

pub fn go_to_mates(tab: BrowserTab, mothers: [Text]) {
  for name in mothers { tab.click("Breed from {name}") }
  tab.click("Choose their mates")
}

pub fn cockerel(twin: Str) -> Text { css("[role=option]", showing: "{twin}’s twin") }

pub fn give(tab: BrowserTab, mother: Str, twin: Str) {
  tab.click("Mate for {mother}")
  tab.click(cockerel(twin))
}

// Chooses each mother, and gives her the twin of the hen that she's listed with.
pub fn pair_up(tab: BrowserTab, couples: [(Text, Text)]) {
  go_to_mates(tab, couples.map(it => it.0))
  for (mother, twin) in couples { give(tab, mother, twin) }
}

pub fn number_at(tab: BrowserTab, selector: Str, attribute: Str) -> F64 {
  tab.attribute(css(selector), attribute)?.to_float() else panic("{selector} has no {attribute}")
}
