import test_tabs { css }
import ./page_helpers { hen_button, name_tags, open_after, open_on, pass_week }
import ./sample_game { end_of_season, rotated_weeks, start_of_season, up_to_the_fair, whole_game }

with test_tabs

test "README.md's first moves go as it says, whatever the flock" {
  tab = open_after([], seed: u32(each(0..6)))
  pass_week(tab)
  expect tab.is_visible("Week 2 of 4")
  expect tab.texts(css(".influence"))[0] == "Can’t tell apart from Sage and Thyme"

  for basil_then_clove in [0, 3] { tab.click(hen_button(basil_then_clove)) }
  expect tab.texts(css("[data-pen='0'] .remark")) == ["Sage and Thyme have met"]

  pass_week(tab)
  expect tab.texts(css("tr:has(.verdict) .who")) == ["Basil", "Clove"]
  expect tab.has_text(
    css(".prompt"),
    "10 hens have never been parted from a companion, so they can’t be told apart.",
  )
}

test "the calendar shows the season and the weeks that are done" {
  tab = open_after(start_of_season(2) + rotated_weeks(2))
  expect tab.texts(css(".calendar [aria-current='true']")) == ["Season 2"]
  expect tab.count(css(".pips .done")) == 6
}

test "the help opens and closes" {
  tab = open_after([])
  tab.click("How to play")
  expect tab.count(css("dialog")) == 1
  expect tab.has_text(css("dialog"), "a ruffle tells you about the pen, and not about the hen")
  for topic in ["twin brother", "forecast", "dashed line", "stud book"] {
    expect tab.has_text(css("dialog"), topic)
  }

  tab.click("Back to the pens")
  expect tab.count(css("dialog")) == 0
}

test "on a phone, the help and a daughter's page open at their top" {
  tab = open_after(end_of_season(2))
  tab.resize(360, 640)
  tab.click(each("How to play", "Daisy"))
  expect tab.bounding_box(css("dialog h2")).y > 0.0
}

test "starting over asks first, and works in the middle of a week" {
  tab = open_after(rotated_weeks(2))
  tab.click("Start over")
  tab.click("Cancel")
  expect tab.is_visible("Week 3 of 4")

  tab.click("Watch the week")
  tab.click("Start over")
  tab.click("Get a new flock")
  expect tab.is_visible("Week 1 of 4") and tab.is_visible("Shuffle")
  expect tab.count(css(".laid, .yard .egg")) == 0
}

test "a save that puts one hen on every perch gives way to a new game" {
  zeros = "[0,0,0,0,0,0,0,0,0,0,0,0]"
  tab = open_on(`{"seed":1,"seating":{"seats":` + zeros + `,"hens":` + zeros + `}}`)
  pass_week(tab)
  expect name_tags(tab, 0) == ["Basil", "Sage", "Thyme"] and tab.is_visible("Week 2 of 4")
}

test "the game can be played even if it can't be saved" {
  tab = open_after(rotated_weeks(1))
  tab.set_storage_full(true)
  pass_week(tab)
  pass_week(tab)
  expect tab.is_visible("Week 4 of 4")
  expect tab.has_text(css(".notices"), "Your changes couldn't be saved on this device.")
}

test "every stage fits a phone" {
  tab = open_after(each(rotated_weeks(1), end_of_season(1), start_of_season(2), whole_game()))
  tab.resize(360, 740)
  expect not tab.overflows_horizontally(css("html"))
  expect not tab.overflows_horizontally(css(".notebook, .finale"))
}

test "no column of the notebook is cut off when it's at its fullest" {
  tab = open_after(rotated_weeks(4))
  tab.click(css("th button", text: "Worth"))
  for width in [390, 621, 1151, 1280, 1600] {
    tab.resize(width, 800)
    expect not tab.overflows_horizontally(css(".notebook"))
  }
}

test "a hen who's reached by the keyboard isn't hidden behind the prompt" {
  tab = open_after(rotated_weeks(4))
  tab.focus(hen_button(1))
  tab.scroll_by(css(".yard"), 0.0, 1000.0)
  tab.press("shift+tab")
  expect tab.is_focused(hen_button(0))
  expect not tab.bounding_box(hen_button(0)).overlaps(tab.bounding_box(css(".prompt")))
}

test "on a phone, the notice about a fifth mother doesn't cover the button that goes on with four" {
  tab = open_after(rotated_weeks(4))
  tab.resize(360, 740)
  for name in ["Basil", "Sage", "Fig", "Plum", "Opal"] { tab.click("Breed from {name}") }
  expect not tab.bounding_box("Dismiss").overlaps(tab.bounding_box("Choose their mates"))
}

test "the keyboard never stops on a control that the prompt covers" {
  set_time_limit(120s)
  tab = open_after(rotated_weeks(4))

  // On a phone only the buttons stay in view. At 761 the prompt is at its tallest.
  (width, bar) = each((360, ".prompt .buttons"), (761, ".prompt"), (1280, ".prompt"))
  tab.resize(width, 500)
  tab.focus(hen_button(0))
  controls = tab.count(css(".farm button, .farm input"))
  for key in List.filled(controls, "tab") + List.filled(controls, "shift+tab") {
    tab.press(key)

    // The notebook's frame is a stop too, and is too tall to fit beside the bar.
    if tab.count(css(":focus table")) == 1 { continue }
    expect not tab.bounding_box(css(":focus")).overlaps(tab.bounding_box(css(bar)))
  }
}

test "no notice covers the prompt's buttons" {
  tab = open_after(rotated_weeks(4))
  tab.resize(each(360, 760, 761), 740)
  for name in ["Basil", "Sage", "Fig"] { tab.click("Breed from {name}") }
  match each("a fifth mother", "full storage") {
    "a fifth mother" => tab.click("Breed from Opal")
    else => tab.set_storage_full(true)
  }

  tab.click("Breed from Plum")
  expect not tab.bounding_box("Dismiss").overlaps(tab.bounding_box(css(".prompt .buttons")))
}

test "no stage is upset by clicking at random" {
  set_time_limit(120s)
  tab = open_after(each(start_of_season(1), end_of_season(1), up_to_the_fair()))
  tab.run_random_steps(40)
  expect tab.count(css(".hen")) == 12
}
