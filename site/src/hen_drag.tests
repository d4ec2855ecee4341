// Where a dragged hen lands. Most of these are in a window too small to show every pen.
import random
import test_tabs { BoundingBox, BrowserTab, css, open_tab, wait }
import ./page_helpers { hen_button, name_tags, open_on, save_after }
import ./sample_game { rotated_weeks }

with test_tabs

const by_family: List<Text> = [
  "Basil Sage Thyme", "Clove Ginger Mace", "Opal Pearl Ruby", "Fig Plum Quince",
]

const basil = 0
const clove = 3
const ginger = 4
const fig = 9

fn pens(tab: BrowserTab) -> List<Text> { List.filled_by(4, pen => name_tags(tab, pen).join(" ")) }

fn lit_up(tab: BrowserTab) -> List<Text> {
  tab.texts(css(".hen:is(.target, [aria-pressed='true']) .name-tag"))
}

fn week_two(width: Int, height: Int, has_touch: Bool = false) -> BrowserTab {
  open_on(save_after(rotated_weeks(1)), window: (width, height), has_touch: has_touch)
}

// Presses the mouse on a hen, and moves it far enough to lift her.
fn lift(tab: BrowserTab, hen: Str) {
  tab.point_at(hen, 40.0, 40.0)
  tab.pointer_down()
  tab.point_at(hen, 50.0, 40.0)
}

// Moves the mouse to a point of the window.
fn move_to(tab: BrowserTab, x: F64, y: F64) {
  yard = tab.bounding_box(css(".yard"))
  tab.point_at(css(".yard"), x - yard.x, y - yard.y)
}

test "a hen who's dragged onto another trades with her, and isn't left picked up" {
  tab = open_tab("/")
  tab.drag(hen_button(basil), hen_button(ginger))
  expect name_tags(tab, 0) == ["Sage", "Thyme", "Ginger"]
  expect tab.count(css(".hen[aria-pressed='true'], .carried")) == 0
}

test "a drag that misses, or is called off, moves nobody" {
  tab = open_tab("/")
  tab.point_at(hen_button(basil), 40.0, 40.0)
  tab.pointer_down()
  for x in [30.0, 40.0] { tab.point_at(hen_button(ginger), x, 40.0) }
  expect tab.count(css(".carried")) == 1 and tab.texts(css(".target")) == ["Ginger"]
  if each(true, false) { tab.press("escape") } else { tab.point_at(css("h1"), 5.0, 5.0) }
  tab.pointer_up()
  expect name_tags(tab, 0) == ["Basil", "Sage", "Thyme"] and tab.count(css(".carried")) == 0
}

test "no hen can be dragged in the middle of a week" {
  tab = open_tab("/")
  tab.click("Watch the week")
  tab.drag(hen_button(basil), hen_button(ginger))
  expect pens(tab) == by_family
}

test "a finger that rests on a hen lifts her, and trades her with the hen that it leaves" {
  tab = week_two(360, 900, has_touch: true)
  tab.finger_down(hen_button(basil), 40.0, 40.0)
  wait(1s)
  tab.finger_move(hen_button(ginger), 40.0, 40.0)
  tab.finger_up()
  traded: List<Text> = ["Sage Thyme Ginger", "Basil Clove Mace"]
  expect pens(tab)[..2] == traded
  tab.reload()
  expect pens(tab)[..2] == traded
}

test "a hen who's dropped on a phone's buttons trades with nobody, and presses nothing" {
  tab = week_two(360, 640, has_touch: true)
  hidden = tab.bounding_box(hen_button(clove))
  expect hidden.y < 630.0 < hidden.y + hidden.height
  tab.finger_down(hen_button(basil), 40.0, 40.0)
  wait(1s)
  tab.finger_move(css(".yard"), 55.0, 630.0 - tab.bounding_box(css(".yard")).y)
  wait(2s)
  expect tab.texts(css(".carried")) == ["Basil"] and lit_up(tab) == []
  tab.finger_up()
  expect pens(tab) == by_family
  tab.reload()
  expect pens(tab) == by_family
}

test "a hen who's half under the prompt takes a drop only on the half that shows" {
  tab = week_two(1024, 600)
  tab.scroll_by(css(".yard"), 0.0, 250.0)
  (bar, hen) = (tab.bounding_box(css(".prompt")), tab.bounding_box(hen_button(clove)))
  (middle, edge) = (hen.x + hen.width / 2.0, bar.y + bar.height)
  expect hen.y < edge - 10.0

  lift(tab, hen_button(fig))
  move_to(tab, middle, edge - 10.0)
  expect lit_up(tab) == []
  tab.pointer_up()
  expect pens(tab) == by_family

  wait(1s)
  lift(tab, hen_button(fig))
  tab.point_at(css("#hen-{clove} .name-tag"), 20.0, 10.0)
  expect lit_up(tab) == ["Clove"]
  tab.pointer_up()
  expect pens(tab)
    == ["Basil Sage Thyme", "Ginger Mace Fig", "Opal Pearl Ruby", "Clove Plum Quince"]
}

test "a dragged hen stays with the mouse as the page scrolls, and trades with who's there then" {
  tab = week_two(1024, 600)
  lift(tab, hen_button(basil))
  tab.hover(hen_button(clove))
  before = tab.bounding_box(hen_button(basil))
  expect lit_up(tab) == ["Clove"]

  tab.scroll_by(hen_button(clove), 0.0, 360.0)
  wait(100ms)
  after = tab.bounding_box(hen_button(basil))
  expect (after.x - before.x).abs() < 1.0 and (after.y - before.y).abs() < 1.0
  expect lit_up(tab) == ["Fig"]
  tab.pointer_up()
  expect pens(tab)
    == ["Sage Thyme Fig", "Clove Ginger Mace", "Opal Pearl Ruby", "Basil Plum Quince"]
}

test "a hen who was picked up by a click isn't left lit up while another is dragged" {
  tab = week_two(1024, 600)
  tab.click(hen_button(1))
  expect lit_up(tab) == ["Sage"]
  lift(tab, hen_button(basil))
  tab.hover(hen_button(clove))
  expect lit_up(tab) == ["Clove"]
}

test "nobody is lit up once a week starts in the middle of a drag, since nobody can trade" {
  tab = week_two(1024, 600)
  lift(tab, hen_button(basil))
  tab.hover(hen_button(clove))
  tab.press_in("Watch the week", "enter")
  wait(100ms)
  expect tab.is_visible("Skip") and lit_up(tab) == []
  tab.pointer_up()
  expect pens(tab) == by_family
}

// The hen whose box has this point, unless the prompt, its buttons or a notice is in front of her.
fn showing_at(tab: BrowserTab, x: F64, y: F64) -> List<Text> {
  point = BoundingBox { x, y, width: 0.01, height: 0.01 }
  covers = tab.bounding_boxes(css(".prompt, .prompt .buttons, .notices"))
  if covers.any(it => it.overlaps(point)) { return [] }
  others = css(".hen:not(.carried)")
  at = tab.bounding_boxes(others).find_where(it => it.overlaps(point)) else return []
  [tab.texts(others)[at]]
}

// Each hen's name, perch by perch.
fn seats(tab: BrowserTab) -> List<Text> {
  List.filled_by(12, seat => tab.texts(css(".hen.pen-{seat / 3}.perch-{seat % 3}"))[0])
}

test "wherever the pointer goes and the page scrolls, the hen who shows there is lit, and trades" {
  set_time_limit(180s)
  (width, height) = each((360, 640), (700, 450), (1024, 500), (1280, 450))
  tab = week_two(width, height)
  var rng = random.new(u32(width)), trades = 0

  // The first trade can't be saved, which brings up a notice.
  tab.set_storage_full(true)
  for _ in 0..6 {
    before = seats(tab)
    columns = tab.bounding_boxes(css(".hen")).map(it => it.x + it.width / 2.0)
    lift(tab, css(".pen-0.perch-0"))
    for _ in 0..4 {
      (x, y) = (columns[rng.below(12)], F64(20 + rng.below(height - 30)))
      move_to(tab, x, y)
      tab.scroll_by(css(".yard"), 0.0, F64(rng.below(240) - 80))
      wait(50ms)
      carried = tab.bounding_box(css(".carried"))
      expect (carried.x + 40.0 - x).abs() < 1.0 and (carried.y + 40.0 - y).abs() < 1.0

      // The browser rounds a point that's on an edge.
      expect [y - 1.0, y + 1.0].any(it => lit_up(tab) == showing_at(tab, x, it))
    }

    var expected = copy before
    if lit_up(tab) is [name] {
      expected.swap(0, before.find(name) else panic("every hen has a seat"))
      trades += 1
    }

    tab.pointer_up()
    expect seats(tab) == expected
    tab.press("home")
    wait(1s)
  }

  expect 0 < trades < 6
}

test "a hen who's carried to the window's corner doesn't make the page any larger" {
  tab = week_two(1024, 600)
  lift(tab, hen_button(basil))
  move_to(tab, 1000.0, 590.0)
  for _ in 0..3 {
    tab.scroll_by(css(".yard"), 0.0, 3000.0)
    wait(100ms)
  }

  whole = tab.bounding_box(css(".page"))
  expect whole.y < -500.0 and whole.y + whole.height > 599.0
  expect not tab.overflows_horizontally(css("html"))
}

test "a drag that's called off over the hen's own perch doesn't pick her up" {
  tab = week_two(1024, 600)
  lift(tab, hen_button(basil))
  tab.press("escape")
  wait(1s)
  tab.pointer_up()
  expect lit_up(tab) == [] and pens(tab) == by_family
}
