import test_tabs { css }
import ./flock { Parents }
import ./game { Turn, replay }
import ./page_helpers { hen_button, name_tags, open_after, pair_up, pass_week }
import ./sample_game { rotated_weeks, test_seed }

with test_tabs

test "it takes exactly four mothers, who can be chosen in the pens or in the notebook" {
  tab = open_after(rotated_weeks(4))
  for hen in [0, 5, 7] { tab.click(hen_button(hen)) }
  expect tab.is_disabled("Choose their mates") and tab.is_checked("Breed from Mace")
  tab.click("Breed from Fig")
  tab.click("Breed from Plum")
  expect tab.is_visible("There are only four nests. Take a rosette off another hen first.")
  expect not tab.is_checked("Breed from Plum") and tab.is_enabled("Choose their mates")

  tab.click(hen_button(0))
  tab.reload()
  expect tab.is_visible("3 of 4 chosen") and tab.count(css(".pinned")) == 3
}

// Three of these mothers wear another color than the family that they found.
test "on hatching day, both parents wear their own families' colors, above their own daughters" {
  tab = open_after(rotated_weeks(4))
  pair_up(tab, [("Mace", "Opal"), ("Opal", "Fig"), ("Fig", "Thyme"), ("Quince", "Mace")])
  tab.click("Hatch their chicks")
  for at, (hers, his) in [(1, 2), (2, 3), (3, 0), (3, 1)] {
    brood = "dialog li:nth-child({at + 1})"
    expect tab.count(css("{brood} .mother .plumage-{hers}:not(.cockerel)")) == 1
    expect tab.count(css("{brood} .father .plumage-{his}.cockerel")) == 1
    expect tab.count(css("{brood} .chick")) == 3
  }

  expect tab.texts(css("dialog h3")) == [
    "Mace and Opal’s twin",
    "Opal and Fig’s twin",
    "Fig and Thyme’s twin",
    "Quince and Mace’s twin",
  ]
  expect tab.texts(css("dialog li p")) == [
    "Daisy, Iris and Poppy",
    "Cocoa, Mocha and Toffee",
    "Misty, Rain and Snow",
    "Barley, Oat and Rye",
  ]
}

test "the chosen hens found the next families, who start with a clean notebook" {
  tab = open_after(rotated_weeks(4))
  pair_up(tab, [("Fig", "Basil"), ("Basil", "Mace"), ("Mace", "Pearl"), ("Pearl", "Fig")])
  tab.double_click("Hatch their chicks")
  expect tab.texts(css("dialog h3")) == [
    "Basil and Mace’s twin",
    "Mace and Pearl’s twin",
    "Pearl and Fig’s twin",
    "Fig and Basil’s twin",
  ]
  expect tab.texts(css("dialog li p"))[1] == "Cocoa, Mocha and Toffee"
  his = replay(test_seed, rotated_weeks(4)).now.neighbor.egg_counts().sorted()
  expect tab.has_text(css("dialog"), "They laid {his[11]}, {his[10]}, {his[9]} and {his[8]} eggs.")

  tab.click("Raise them")
  expect tab.is_visible("Week 1 of 4") and name_tags(tab, 0) == ["Daisy", "Iris", "Poppy"]
  expect tab.count(css(".laid, .pinned, .yard .egg")) == 0

  pass_week(tab)
  hatching = Turn.hatch(Parents { mothers: [0, 5, 7, 9], mates: [5, 7, 9, 0] })
  game = replay(test_seed, rotated_weeks(4) + [hatching] + rotated_weeks(1))
  expect tab.texts(css(".laid")) == game.now.mine.egg_counts().map(it => "{it}")
}
