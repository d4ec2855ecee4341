import test_tabs { css, wait }
import ./game { replay }
import ./page_helpers { open_after }
import ./sample_game { rotated_weeks, test_seed }

test "the neighbor's pens show his own hens' eggs, and add up" with test_tabs {
  tab = open_after(rotated_weeks(2))
  week = replay(test_seed, rotated_weeks(2)).now.neighbor.weeks[1]
  for pen in 0..4 {
    eggs = week.seating.hens_in(pen).map(hen => week.eggs_of(hen))
    expect tab.texts(css(".hen-eggs"))[3 * pen..3 * pen + 3] == eggs.map(it => "{it}")
    expect tab.texts(css(".pen-eggs"))[pen] == "{eggs.sum()} eggs"
  }
}

test "the neighbor's hens have their own colors and moods" with test_tabs {
  tab = open_after(rotated_weeks(2))
  week = replay(test_seed, rotated_weeks(2)).now.neighbor.weeks[1]
  for pen in 0..4 {
    Scene { moods, pen_mood, .. } = week.scene(pen, none)
    expect tab.texts(css(".hutches .air"))[pen] == demeanor_of(pen_mood).name
    for perch, hen in week.seating.hens_in(pen) {
      place = ".hutches svg:nth-child({pen + 1}) > g:nth-of-type({perch + 1})"
      expect tab.count(css("{place} .plumage-{hen / 3}.is-{demeanor_of(moods[perch]).name}")) == 1
    }
  }
}

test "the neighbor's hens act out the week one at a time" with test_tabs {
  tab = open_after([])
  tab.click("Watch the week")
  wait(3s)
  week = replay(test_seed, rotated_weeks(1)).now.neighbor.weeks[0]
  expect tab.count(css(".hutches .ruffling, .hutches .stretching")) == 4
  for pen in 0..4 {
    scene = week.scene(pen, 6)
    doing = if scene.gesture == :ruffle { "ruffling" } else { "stretching" }
    place = ".hutches svg:nth-child({pen + 1}) > g:nth-of-type({scene.actor + 1})"
    expect tab.count(css("{place} .{doing}")) == 1
    expect tab.texts(css(".hen-eggs"))[3 * pen..3 * pen + 3] == scene.eggs.nests.map(it => "{it}")
  }
}
