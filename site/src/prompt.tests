import test_tabs { BrowserTab, becomes_true, css, open_tab, wait }
import ./game { replay }
import ./page_helpers { hen_button, name_tags, open_after }
import ./sample_game { rotated_weeks, start_of_season, test_seed, up_to_the_fair }

with test_tabs

fn hint_in(tab: BrowserTab) -> List<Text> { tab.texts(css(".prompt [role=status]")) }

test "the prompt says how to part the hens, and what to do with one who's picked up" {
  tab = open_after(rotated_weeks(1))
  how_to_part = "Who’s behind each pen’s mood? You can’t tell until they’re parted. Drag one hen onto another, or pick two, to trade their places."
  expect hint_in(tab) == [how_to_part]
  tab.click(hen_button(0))
  expect hint_in(tab)
    == ["You’ve picked up Basil. Pick a hen in another pen, and they’ll trade places."]
  tab.press("escape")
  expect hint_in(tab) == [how_to_part]
}

test "the prompt brings in a new flock, and the fair" {
  expect hint_in(open_after(start_of_season(2))) == [
    "The chicks have grown, and each has her own temper. You have four weeks to get to know them.",
  ]
  expect hint_in(open_after(up_to_the_fair())) == [
    "Four seasons of breeding come down to one week. Lay more than Mr. Tally’s flock for the ribbon, and 70 eggs for a gold medal.",
  ]
}

test "a week plays out a day at a time, with one gesture in each pen" {
  tab = open_after([])
  tab.click("Watch the week")
  wait(3s)
  expect tab.texts(css(".today")) == ["Wed"]
  week = replay(test_seed, rotated_weeks(1)).now.mine.weeks[0]
  for pen in 0..4 {
    scene = week.scene(pen, 6)
    doing = if scene.gesture == :ruffle { "ruffling" } else { "stretching" }
    expect tab.count(css(".pen-{pen} .ruffling, .pen-{pen} .stretching")) == 1
    expect tab.count(css(".pen-{pen}.perch-{scene.actor} .{doing}")) == 1
    expect tab.count(css("[data-pen='{pen}'] .of-{scene.gesture.name} .mote")) == 2
  }

  wait(7s)
  expect tab.is_visible("Week 2 of 4") and tab.count(css(".mote")) == 0
}

test "skipping, reloading and waiting all end the week with the same eggs, signs and faces" {
  tab = open_after([])
  tab.click("Watch the week")
  match each("skip", "reload", "wait") {
    "skip" => tab.click("Skip")
    "reload" => tab.reload()
    else => wait(10s)
  }

  expect tab.is_visible("Week 2 of 4")
  expect tab.count(css(".yard .egg"))
    == replay(test_seed, rotated_weeks(1)).now.mine.weeks[0].total()
  expect tab.texts(css(".signs h3"))
    == ["Orchard settled", "Pond calm", "Bramble calm", "Meadow settled"]
  expect tab.texts(css(".tally"))
    == ["3 + 2 + 5 = 10 eggs", "3 + 2 + 6 = 11 eggs", "4 + 5 + 5 = 14 eggs", "5 + 4 + 2 = 11 eggs"]

  // The hens' spoken labels are part of a screen.
  expect tab.screen() == open_after(rotated_weeks(1)).screen()
}

test "a double click starts only one week" {
  tab = open_tab("/")
  tab.double_click("Watch the week")
  wait(30s)
  expect tab.is_visible("Week 2 of 4")
}

test "two tabs share one game, even if both start a week" {
  (first, second) = (open_tab("/"), open_tab("/"))
  first.click("Watch the week")
  second.click("Watch the week")
  wait(10s)
  expect first.is_visible("Week 3 of 4") and second.is_visible("Week 3 of 4")
  expect first.texts(css(".tally")) == second.texts(css(".tally"))
}

test "a press on Skip that comes just too late doesn't shuffle the pens" {
  tab = open_after(rotated_weeks(1))
  tab.click("Watch the week")
  wait(9300ms)
  tab.point_at("Skip", 10.0, 10.0)
  wait(300ms)
  expect tab.is_visible("Week 3 of 4")
  tab.pointer_down()
  tab.pointer_up()
  expect name_tags(tab, 0) == ["Basil", "Sage", "Thyme"]
}

// The week is followed by another, by the choosing of mothers, or by the results.
test "whatever takes Skip's place when a week ends, a late press there changes nothing" {
  set_time_limit(120s)
  tab = open_after(each(rotated_weeks(1), rotated_weeks(3), up_to_the_fair()))
  tab.resize(each(360, 1280), 800)
  tab.click("Watch the week")
  saved = tab.stored(:local, "quail")
  tab.point_at("Skip", 10.0, 10.0)
  expect becomes_true(10s, () => not tab.is_visible("Skip"))
  wait(300ms)
  tab.pointer_down()
  tab.pointer_up()
  expect tab.stored(:local, "quail") == saved
}

test "Shuffle works once the player has had time to see it" {
  tab = open_after(rotated_weeks(1))
  tab.click("Watch the week")
  if each(true, false) { tab.click("Skip") } else { wait(10s) }
  tab.click("Shuffle")
  expect name_tags(tab, 0) != ["Basil", "Sage", "Thyme"]
}
