import test_tabs { css, wait }
import ./game { replay }
import ./influence { read_flock }
import ./page_helpers { hen_button, number_at, open_after, pass_week }
import ./sample_game {
  end_of_season, rotated_weeks, sample_hatching, season_by_family, start_of_season, test_seed,
  up_to_the_fair, weeks_around_a_trade,
}

with test_tabs

test "hens can't be told apart until they've spent a week apart" {
  tab = open_after(rotated_weeks(1))
  pass_week(tab)
  expect tab.texts(css(".influence"))[0] == "Can’t tell apart from Sage and Thyme"
  expect tab.texts(css(".worth")).all(it => it == "?")

  tab.click(hen_button(0))
  tab.click(hen_button(3))
  expect tab.count(css(".influence.tangled")) == 12
  pass_week(tab)
  expect tab.texts(css(".influence"))[1..3]
    == ["Can’t tell apart from Thyme", "Can’t tell apart from Sage"]
  expect tab.count(css(".interval")) == 2 and tab.count(css(".hen .link-badge")) == 10
}

test "a hen's link comes off as soon as she's moved away from the hens that she's never left" {
  tab = open_after(rotated_weeks(1))
  expect tab.count(css(".link-badge")) == 12
  tab.press_in(hen_button(0), "enter")
  tab.press_in(hen_button(3), "enter")
  expect tab.count(css(".link-badge")) == 10 and tab.count(css("#hen-0 .link-badge")) == 0
}

test "the notebook doesn't give away a week that's still being watched" {
  tab = open_after([])
  tab.click("Watch the week")
  wait(5s)
  expect tab.texts(css(".influence")) == List.filled(12, "Not watched yet")
  expect tab.count(css(".laid")) == 0
  wait(5s)
  expect tab.count(css(".laid")) == 12
}

test "each row has its own hen's eggs, influence and worth" {
  tab = open_after(rotated_weeks(3))
  entries = replay(test_seed, rotated_weeks(3)).now.mine.entries()
  for hen, reading in read_flock(entries) {
    measure = reading.measure() else panic("a rotation parts everyone")
    Estimate { tenths, margin } = measure.influence
    expect tab.texts(css(".laid"))[3 * hen..3 * hen + 3] == entries.map(it => "{it.eggs[hen]}")
    expect tab.texts(css(".egg-count"))[hen] == "{entries.sum(it => it.eggs[hen])}"
    expect tab.texts(css(".verdict"))[hen]
      == "{signed_tenths(tenths)} {measure.influence.verdict().name}"
    expect tab.texts(css(".worth"))[hen] == signed_tenths(measure.own + 2 * tenths)
    row = "tr:nth-child({hen + 1})"
    expect tab.attribute(css("{row} .doubt"), "x1") == "{2 * (tenths - margin)}"
    expect tab.attribute(css("{row} .doubt"), "x2") == "{2 * (tenths + margin)}"
    expect tab.attribute(css("{row} .interval circle"), "cx") == "{2 * tenths}"
    expect tab.attribute(css("{row} .interval"), "aria-label") == "Give or take 0.{margin}"
    expect tab.count(css("{row} .who .plumage-{hen / 3}")) == 1
  }
}

test "a thief's bar is left of the zero line, a soother's is right, and any other touches it" {
  tab = open_after(rotated_weeks(4))
  for hen, words in tab.texts(css(".verdict")) {
    row = "tr:nth-child({hen + 1})"
    expect tab.attribute(css("{row} .axis"), "d") == "M-58 0H58M0-9V9"
    (from, to) = (number_at(tab, "{row} .doubt", "x1"), number_at(tab, "{row} .doubt", "x2"))
    expect from < number_at(tab, "{row} .interval circle", "cx") < to
    side = if to < 0.0 { "steals" } else if from > 0.0 { "soothes" } else { "unclear" }
    expect words.ends_with(side) and tab.count(css("{row} .influence.{side}")) == 1
  }

  expect [".steals", ".soothes", ".unclear"].map(it => tab.count(css(".influence{it}")))
    == [4, 3, 5]
}

test "a figure that's off the scale is drawn at its own end" {
  expect [-40, -27, 27, 40].map(tenths => interval_x(tenths)) == [-54, -54, 54, 54]
}

test "the rows sort by a column" {
  tab = open_after(rotated_weeks(3))
  tab.click(css("th button", text: "Eggs"))
  counts = tab.texts(css(".egg-count")).filter_map(it => it.to_int())
  expect counts.size == 12 and counts == counts.sorted()
}

test "the Influence heading is over the bars" {
  tab = open_after(rotated_weeks(4))
  tab.resize(1280, 800)
  heading = tab.bounding_box(css("th:nth-child(4) span"))
  bar = tab.bounding_box(css("tr:first-child .interval"))
  expect bar.x < heading.x + heading.width / 2.0 < bar.x + bar.width
}

// After these weeks the hens are unwatched, tangled, some of each, and all measured.
test "every heading lines up with every cell of its column" {
  set_time_limit(120s)
  tab = open_after(
    each(rotated_weeks(0), rotated_weeks(1), weeks_around_a_trade(1), rotated_weeks(4))
  )
  for width in [360, 700, 1280] {
    tab.resize(width, 800)
    for column in 1..=5 {
      if width == 360 and column == 2 { continue }  // A phone leaves out the weeks.
      heading = tab.bounding_box(css("th:nth-child({column}) span"))
      cell = "td:nth-child({column})"
      boxes = tab.bounding_boxes(css("{cell} > *, {cell} > .influence > svg"))
      expect boxes.size >= 12

      // Plain numbers line up on the right, and the rest on the left.
      for box in boxes {
        overhang = if column is 3 | 5 { box.width - heading.width } else { 0.0 }
        expect (box.x + overhang - heading.x).abs() <= 3.0
      }
    }
  }
}

test "a daughter's row has her family's forecast until she's watched, and then only her own weeks" {
  tab = open_after(start_of_season(2))
  unwatched = ["+0.5", "+0.2", "+0.4", "+0.7"].flat_map(
    figure => List.filled(3, "Not watched yet Forecast {figure}")
  )
  expect tab.texts(css(".influence")) == unwatched and tab.count(css(".interval")) == 0
  expect tab.has_text(css("main"), "Sisters will differ.")
  tab.click("Watch the week")
  expect tab.texts(css(".influence")) == unwatched
  tab.click("Skip")
  expect tab.texts(css(".influence"))[0] == "Can’t tell apart from Iris and Poppy"
  expect not tab.has_text(css(".notebook"), "Forecast")
  expect open_after(end_of_season(2)).texts(css(".verdict"))[1] == "−0.4 unclear"
}

test "at the fair, the rows have the forecasts that were made from the fourth season's figures" {
  figures = open_after(end_of_season(4)).texts(css(".verdict"))
  expect [1, 4, 8, 11].map(hen => figures[hen].cut(' ').0) == ["−0.4", "+1.0", "+1.0", "−0.8"]
  expect open_after(up_to_the_fair()).texts(css(".influence i"))
    == ["+0.3", "+1.0", "+0.1", "−0.6"].flat_map(figure => List.filled(3, "Forecast {figure}"))
}

test "the daughters of hens who were never regrouped have no forecast" {
  tab = open_after(season_by_family() + sample_hatching())
  expect tab.texts(css(".influence")) == List.filled(12, "Not watched yet No forecast")
}
