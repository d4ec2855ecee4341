// Where a dragged hen lands, in a window too small to show every pen.
import test_tabs { BrowserTab, css, open_blank_tab, wait }
import ./page_helpers { hen_button, names_in, rotated_weeks, save_after }

with test_tabs

const by_family: List<Text> = [
  "Basil Sage Thyme", "Clove Ginger Mace", "Opal Pearl Ruby", "Fig Plum Quince",
]

const basil = 0
const clove = 3
const fig = 9

fn pens(tab: BrowserTab) -> List<Text> { List.filled_by(4, pen => names_in(tab, pen).join(" ")) }

fn lit_up(tab: BrowserTab) -> List<Text> {
  tab.texts(css(".hen:is(.target, [aria-pressed='true']) .name-tag"))
}

fn week_two(width: Int, height: Int, has_touch: Bool = false) -> BrowserTab {
  tab = open_blank_tab()
  if has_touch { tab.add_touch_screen() }
  tab.resize(width, height)
  tab.store(:local, "quail", save_after(rotated_weeks(1)))
  tab.visit("/")
  tab
}

// Presses the mouse on a hen, and moves it far enough to lift her.
fn lift(tab: BrowserTab, hen: Int) {
  tab.point_at(hen_button(hen), 40.0, 40.0)
  tab.pointer_down()
  tab.point_at(hen_button(hen), 50.0, 40.0)
}

// Moves the mouse to a point of the window.
fn move_to(tab: BrowserTab, x: F64, y: F64) {
  yard = tab.bounding_box(css(".yard"))
  tab.point_at(css(".yard"), x - yard.x, y - yard.y)
}

test "a hen who's dropped on a phone's buttons trades with nobody, and presses nothing" {
  tab = week_two(360, 640, has_touch: true)
  hidden = tab.bounding_box(hen_button(clove))
  expect hidden.y < 630.0 < hidden.y + hidden.height
  tab.finger_down(hen_button(basil), 40.0, 40.0)
  wait(1s)
  tab.finger_move(css(".yard"), 55.0, 630.0 - tab.bounding_box(css(".yard")).y)
  wait(2s)
  expect tab.texts(css(".carried")) == ["Basil"] and lit_up(tab) == []
  tab.finger_up()
  expect pens(tab) == by_family
  tab.reload()
  expect pens(tab) == by_family
}

test "a hen who's half under the prompt takes a drop only on the half that shows" {
  tab = week_two(1024, 600)
  tab.scroll_by(css(".yard"), 0.0, 250.0)
  (bar, hen) = (tab.bounding_box(css(".prompt")), tab.bounding_box(hen_button(clove)))
  (middle, edge) = (hen.x + hen.width / 2.0, bar.y + bar.height)
  expect hen.y < edge - 10.0

  lift(tab, fig)
  move_to(tab, middle, edge - 10.0)
  expect lit_up(tab) == []
  tab.pointer_up()
  expect pens(tab) == by_family

  wait(1s)
  lift(tab, fig)
  tab.point_at(css("#hen-{clove} .name-tag"), 20.0, 10.0)
  expect lit_up(tab) == ["Clove"]
  tab.pointer_up()
  expect pens(tab)
    == ["Basil Sage Thyme", "Ginger Mace Fig", "Opal Pearl Ruby", "Clove Plum Quince"]
}

test "a dragged hen stays with the mouse as the page scrolls, and trades with who's there then" {
  tab = week_two(1024, 600)
  lift(tab, basil)
  tab.hover(hen_button(clove))
  before = tab.bounding_box(hen_button(basil))
  expect lit_up(tab) == ["Clove"]

  tab.scroll_by(hen_button(clove), 0.0, 360.0)
  wait(100ms)
  after = tab.bounding_box(hen_button(basil))
  expect (after.x - before.x).abs() < 1.0 and (after.y - before.y).abs() < 1.0
  expect lit_up(tab) == ["Fig"]
  tab.pointer_up()
  expect pens(tab)
    == ["Sage Thyme Fig", "Clove Ginger Mace", "Opal Pearl Ruby", "Basil Plum Quince"]
}

test "a hen who was picked up by a click isn't left lit up while another is dragged" {
  tab = week_two(1024, 600)
  tab.click(hen_button(1))
  expect lit_up(tab) == ["Sage"]
  lift(tab, basil)
  tab.hover(hen_button(clove))
  expect lit_up(tab) == ["Clove"]
}

test "nobody is lit up once a week starts in the middle of a drag, since nobody can trade" {
  tab = week_two(1024, 600)
  lift(tab, basil)
  tab.hover(hen_button(clove))
  tab.press_in("Watch the week", "enter")
  wait(100ms)
  expect tab.is_visible("Skip") and lit_up(tab) == []
  tab.pointer_up()
  expect pens(tab) == by_family
}
