import test_tabs { css }
import ./game { Turn, replay }
import ./page_helpers { open_after, rotated_weeks, test_seed }

with test_tabs

test "a hen's page compares each companion's weeks with her and without" {
  tab = open_after(rotated_weeks(2))
  tab.click("Basil")
  [first, second] = replay(test_seed, rotated_weeks(2)).now.mine.entries() else panic("two weeks")
  expect tab.texts(css("dialog li b")) == ["Sage", "Thyme", "Clove", "Opal"]
  averages = tab.texts(css(".average"))
  expect averages[0..2] == ["{first.eggs[1]}.0 with her", "{second.eggs[1]}.0 without"]
  expect averages[4..6] == ["{second.eggs[3]}.0 with her", "{first.eggs[3]}.0 without"]
  tab.click("Close")
  expect tab.count(css("dialog")) == 0
}

test "a hen who has never left her sisters has no figure" {
  tab = open_after(rotated_weeks(4) + [Turn.breed([9, 0, 5, 7])] + rotated_weeks(1))
  tab.click("Misty")
  expect tab.has_text(css("dialog"), "Daughter of Mace")
  expect tab.texts(css(".finding")) == [
    "She has never been parted from Rain and Snow, so their influence is impossible to tell apart.",
  ]
  expect tab.texts(css(".average"))[1] == "no week without yet"
}
