import test_tabs { css, open_tab, wait }
import ./game { replay }
import ./page_helpers { hen_button, name_tags, open_after, open_on, pass_week }
import ./quail { demeanor_of }
import ./sample_game { rotated_weeks, test_seed }

with test_tabs

test "a new game has a family in each pen, and empty nests" {
  tab = open_tab("/")
  expect name_tags(tab, 0) == ["Basil", "Sage", "Thyme"]
  expect name_tags(tab, 3) == ["Fig", "Plum", "Quince"]
  expect tab.count(css(".yard .egg")) == 0
}

test "each gate adds up its hens' eggs, and that many are drawn" {
  tab = open_after(rotated_weeks(2))
  eggs = replay(test_seed, rotated_weeks(2)).now.mine.entries()[1].eggs
  for pen, (a, b, c) in [(0, 3, 6), (1, 4, 9), (2, 7, 10), (5, 8, 11)] {
    total = eggs[a] + eggs[b] + eggs[c]
    expect tab.texts(css(".tally"))[pen] == "{eggs[a]} + {eggs[b]} + {eggs[c]} = {total} eggs"
    expect tab.count(css("[data-pen='{pen}'] .egg")) == total
  }
}

test "each hen is drawn with her own mood, over her own eggs" {
  tab = open_after(rotated_weeks(2))
  week = replay(test_seed, rotated_weeks(2)).now.mine.weeks[1]
  for seat, hen in [0, 3, 6, 1, 4, 9, 2, 7, 10, 5, 8, 11] {
    (pen, perch) = (seat / 3, seat % 3)
    demeanor = demeanor_of(week.scene(pen, none).moods[perch])
    expect tab.count(css("#hen-{hen}.pen-{pen}.perch-{perch} .is-{demeanor.name}")) == 1
    expect tab.count(css("#hen-{hen} .plumage-{hen / 3}")) == 1
    expect tab.count(css("[data-pen='{pen}'] .nest-{perch} .egg")) == week.eggs_of(hen)
  }
}

test "all through a week, each tally adds up the eggs that are drawn, and each label has her face" {
  tab = open_after([])
  week = replay(test_seed, rotated_weeks(1)).now.mine.weeks[0]
  tab.click("Watch the week")
  for beat in 0..21 {
    wait(if beat == 0 { 200ms } else { 450ms })
    for pen in 0..4 {
      scene = week.scene(pen, beat)
      drawn = [0, 1, 2].map(perch => tab.count(css("[data-pen='{pen}'] .nest-{perch} .egg")))
      expect drawn == scene.eggs.nests.map(it => Int(it))
      expect tab.texts(css(".tally"))[pen]
        == "{drawn[0]} + {drawn[1]} + {drawn[2]} = {drawn.sum().with_noun("egg", "eggs")}"
      for perch, mood in scene.moods {
        (hen, face) = (3 * pen + perch, demeanor_of(mood).name)
        expect tab.count(css("#hen-{hen}[aria-label*=', {face},'] .is-{face}")) == 1
      }
    }
  }
}

test "two clicks trade two hens, clear just their pens, and outlast a reload" {
  tab = open_after(rotated_weeks(1))
  tallies = tab.texts(css(".tally"))
  tab.click(hen_button(0))
  tab.click(hen_button(4))
  tab.reload()
  expect name_tags(tab, 0) == ["Sage", "Thyme", "Ginger"]
  expect name_tags(tab, 1) == ["Basil", "Clove", "Mace"]
  expect tab.texts(css(".tally")) == tallies[2..]
  expect tab.texts(css(".remark")) == ["Sage and Thyme have met", "Clove and Mace have met"]

  tab.press_in(hen_button(1), "enter")
  tab.press_in(hen_button(11), "enter")
  expect tab.texts(css(".remark"))[0] == "All new company"
}

test "a sign says when two pairs in its pen have met, and names them if it's one" {
  tab = open_after(rotated_weeks(2))
  for sage_then_opal in [1, 6] { tab.click(hen_button(sage_then_opal)) }
  expect tab.texts(css("[data-pen='0'] .remark")) == ["Two pairs have met"]
  expect tab.texts(css("[data-pen='1'] .remark")) == ["Ginger and Fig have met"]
}

test "a sign says when all three hens in its pen have met" {
  tab = open_after([])
  for _ in 0..2 {
    pass_week(tab)
    for basil_then_clove in [0, 3] { tab.press_in(hen_button(basil_then_clove), "enter") }
  }

  for pen in [0, 1] {
    expect tab.texts(css("[data-pen='{pen}'] .remark")) == ["All three have met"]
  }
}

test "a second click, Escape or the start of a week puts a hen down" {
  tab = open_tab("/")
  tab.click(hen_button(0))
  expect tab.attribute(hen_button(0), "aria-pressed") == "true"
  match each("click", "escape", "week") {
    "click" => tab.click(hen_button(0))
    "escape" => tab.press("escape")
    else => pass_week(tab)
  }

  tab.click(hen_button(4))
  expect name_tags(tab, 0) == ["Basil", "Sage", "Thyme"]
}

test "two taps trade two hens on a touch screen" {
  tab = open_on(none, has_touch: true)
  tab.tap(hen_button(0))
  tab.tap(hen_button(4))
  expect name_tags(tab, 0) == ["Sage", "Thyme", "Ginger"]
}

test "no hen can be picked up and traded in the middle of a week" {
  tab = open_tab("/")
  tab.click("Watch the week")
  tab.press_in(hen_button(1), "enter")
  tab.press_in(hen_button(5), "enter")
  expect name_tags(tab, 0) == ["Basil", "Sage", "Thyme"]
}

test "a shuffle regroups the hens, three to a pen" {
  tab = open_tab("/")
  tab.click("Shuffle")
  expect name_tags(tab, 0) != ["Basil", "Sage", "Thyme"]
  expect [0, 1, 2, 3].all(pen => name_tags(tab, pen).size == 3)
}

test "each pen's sign has the average mood of its own hens" {
  tab = open_after(rotated_weeks(4))
  week = replay(test_seed, rotated_weeks(4)).now.mine.weeks[3]
  airs = [0, 1, 2, 3].map(pen => demeanor_of(week.scene(pen, none).moods.sum() / 3).name)
  expect tab.texts(css(".signs h3"))
    == ["Orchard {airs[0]}", "Pond {airs[1]}", "Bramble {airs[2]}", "Meadow {airs[3]}"]
  expect airs[0] != airs[1]
}

test "swapping two hens of one pen keeps its eggs, and a change of company clears them" {
  tab = open_after(rotated_weeks(1))
  tab.click(hen_button(0))
  tab.click(hen_button(1))
  expect tab.texts(css(".signs h3"))[0] == "Orchard settled"
  expect tab.texts(css(".tally"))[0] == "2 + 3 + 5 = 10 eggs"
  expect tab.count(css("#hen-1.perch-0, #hen-0.perch-1")) == 2
  expect [0, 1, 2].map(perch => tab.count(css("[data-pen='0'] .nest-{perch} .egg"))) == [2, 3, 5]

  tab.press_in(hen_button(0), "enter")
  tab.press_in(hen_button(3), "enter")
  expect tab.texts(css(".signs h3")) == ["Orchard", "Pond", "Bramble calm", "Meadow settled"]
  expect tab.texts(css(".tally")) == ["4 + 5 + 5 = 14 eggs", "5 + 4 + 2 = 11 eggs"]
  expect tab.count(css(".yard .egg")) == 25
}

// These five live in Orchard and Pond, so a few swaps often stay in a pen, or undo each other.
type Mover = Int where 0 <= it < 5
type Swaps = List<(Mover, Mover)> where it.size <= 6

test "after any swaps, a pen with the same company has each hen's own eggs and face" (
  swaps: Swaps,
) {
  set_time_limit(120s)
  tab = open_after(rotated_weeks(1))
  week = replay(test_seed, rotated_weeks(1)).now.mine.weeks[0]
  var order = [0, 1, 2, 3, 4, 5, 6, 7, 8, 9, 10, 11]
  for (a, b) in swaps {
    tab.press_in(hen_button(a), "enter")
    tab.press_in(hen_button(b), "enter")
    for edit hen in order {
      hen = if hen == a { b } else if hen == b { a } else { hen }
    }
  }

  for pen in 0..4 {
    (hens, place) = (order[3 * pen..3 * pen + 3], "[data-pen='{pen}']")
    if hens.any(hen => hen / 3 != pen) {
      expect tab.count(css("{place} .egg, {place} .tally, {place} h3 small")) == 0
      expect tab.count(css(".pen-{pen} .is-settled")) == 3
      continue
    }

    ending = week.scene(pen, none)
    eggs = hens.map(hen => week.eggs_of(hen))
    expect tab.texts(css("{place} .tally"))
      == ["{eggs[0]} + {eggs[1]} + {eggs[2]} = {eggs.sum()} eggs"]
    expect tab.texts(css("{place} h3 small")) == [demeanor_of(ending.pen_mood).name]
    for perch, hen in hens {
      face = demeanor_of(ending.moods[hen % 3])
      expect tab.count(css("#hen-{hen}.perch-{perch} .is-{face.name}")) == 1
      expect tab.count(css("{place} .nest-{perch} .egg")) == eggs[perch]
    }
  }
}
