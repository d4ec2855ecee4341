import test_tabs { css, wait }
import ./page_helpers { hen_button, open_on, save_after }
import ./sample_game { rotated_weeks, start_of_season }

with test_tabs

const notice = "Your saved game couldn't be read, so this is a new one."
const cut_short = `{"seed":3,"tur`

test "a save that was cut short is announced until the first move, and is kept" {
  tab = open_on(cut_short)
  tab.resize(360, 740)
  expect tab.is_visible("Week 1 of 4") and tab.is_visible(notice)
  expect not tab.bounding_box(css(".lost-save")).overlaps(tab.bounding_box("Watch the week"))
  tab.click("Watch the week")
  expect not tab.is_visible(notice)
  tab.reload()
  expect tab.is_visible("Week 2 of 4") and not tab.is_visible(notice)
  expect tab.stored(:local, "quail.unread") == cut_short
}

test "there's a notice exactly when there's a save that can't be read" {
  good = save_after(start_of_season(2))
  (text, is_unreadable): (Text?, Bool) = each(
    (none, false),
    (good, false),
    (save_after([]), false),
    ("", true),
    ("null", true),
    (good.first_bytes(good.size - 1), true),
    (good.replace("hatch", "sell"), true),
    (good.replace("[4,8,11,1]", "[4,8,4,1]"), false),
    (good.replace("[4,8,11,1]", "[2,8,11,1]"), true),
    (good.replace("[4,8,11,1]", "[4,1,1,1]"), true),
    (good.replace("[4,8,11,1]", "[4,8,11]"), true),
    (good.replace("[1,4,8,11]", "[1,1,8,11]"), true),
    (good.replace("[0,1,2,", "[0,0,2,"), true),
  )
  expect open_on(text).is_visible(notice) == is_unreadable
}

test "the notice stays while the player only looks around" {
  tab = open_on(cut_short)
  for target in [
    "How to play", "Back to the pens", "Basil", "Close", hen_button(0), hen_button(0),
  ] {
    tab.press_in(target, "space")
  }

  wait(1m)
  expect tab.is_visible(notice) and tab.stored(:local, "quail") == cut_short
}

fn ways_to_go_on() -> List<List<Text>> {
  [
    ["Dismiss"],
    ["Watch the week"],
    ["Shuffle"],
    [hen_button(0), hen_button(4)],
    ["Start over", "Get a new flock"],
  ]
}

test "dismissing the notice or making any move ends it for good, and the old text is kept" {
  tab = open_on(cut_short)
  expect tab.is_visible(notice)
  for target in each(ways_to_go_on()) { tab.press_in(target, "space") }
  expect not tab.is_visible(notice)
  tab.reload()
  expect not tab.is_visible(notice) and tab.stored(:local, "quail.unread") == cut_short
}

test "the notice goes even if the new game can't be saved" {
  tab = open_on(cut_short)
  tab.set_storage_full(true)
  expect tab.is_visible(notice)
  for target in each(ways_to_go_on()) { tab.press_in(target, "space") }
  expect not tab.is_visible(notice) and tab.stored(:local, "quail") == cut_short
}

test "a page that's open when its save is damaged keeps its game, and doesn't call it a new one" {
  tab = open_on(save_after(rotated_weeks(2)))
  tab.store(:local, "quail", "damaged", is_heard: each(true, false))
  expect tab.is_visible("Week 3 of 4") and not tab.is_visible(notice)
  tab.press_in("Watch the week", "space")
  expect not tab.is_visible(notice)
  tab.reload()
  expect tab.is_visible("Week 4 of 4") and tab.stored(:local, "quail.unread") == "damaged"
}

test "the notice goes when another tab saves a game" {
  tab = open_on(cut_short)
  expect tab.is_visible(notice)
  tab.store(:local, "quail", save_after(rotated_weeks(2)))
  expect tab.is_visible("Week 3 of 4") and not tab.is_visible(notice)
}

test "the notice is in view, and covers no button" {
  tab = open_on(cut_short)
  tab.resize(each(360, 761, 1280), 640)
  box = tab.bounding_box(css(".lost-save"))
  expect box.y + box.height <= 640.0 and not tab.overflows_horizontally(css("html"))

  // The one button that it overlaps is its own.
  expect tab.bounding_boxes(css("button")).filter(button => button.overlaps(box))
    == [tab.bounding_box("Dismiss")]
}
