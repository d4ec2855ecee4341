import json
import test_tabs { BrowserTab, css, open_tab }
import ./flock { Parents }
import ./game { Turn }
import ./page_helpers { cockerel, give, go_to_mates, open_after, pair_up, pass_week }
import ./play { Save }
import ./sample_game { rotated_weeks, sample_couples, season_by_family, season_with_a_pair }

with test_tabs

const no_mate = "No mate yet"

fn mates_in(tab: BrowserTab) -> List<Text> { tab.texts(css(".nests li > button")) }

fn forecasts_in(tab: BrowserTab) -> List<Text> { tab.texts(css(".nests .forecast")) }

fn open_at_first_pairing() -> BrowserTab {
  tab = open_after(rotated_weeks(4))
  go_to_mates(tab, ["Quince", "Sage", "Ruby", "Ginger"])
  tab
}

fn open_with_four_mates() -> BrowserTab {
  tab = open_after(rotated_weeks(4))
  pair_up(tab, [("Sage", "Pearl"), ("Ginger", "Thyme"), ("Ruby", "Thyme"), ("Quince", "Pearl")])
  tab
}

test "each mother starts with no mate, and is offered all twelve twins in their families' colors" {
  tab = open_at_first_pairing()
  expect tab.texts(css(".nests h3")) == ["Sage", "Ginger", "Ruby", "Quince"]
  expect mates_in(tab) == List<Text>.filled(4, no_mate) and tab.is_disabled("Hatch their chicks")
  expect tab.count(css(".nests .father, .notebook input")) == 0

  tab.click("Mate for Ginger")
  options = tab.texts(css("[role=option]"))
  expect options.size == 12 and options[2] == "Thyme’s twin influence −1.3"
  expect options[3] == "Clove’s twin her own family"
  for hen in 0..12 {
    expect tab.count(css("[role=option]:nth-child({hen + 1}) .cockerel.plumage-{hen / 3}")) == 1
  }

  tab.click(cockerel("Fig"))
  expect tab.count(css(".nests li:nth-child(2) > svg .father .plumage-3")) == 1
}

test "a mother is refused the cockerels of her own family, and keeps the mate that she had" {
  tab = open_at_first_pairing()
  if each(false, true) { give(tab, "Sage", "Pearl") }
  (saved, mates) = (tab.stored(:local, "quail"), mates_in(tab))
  for twin in ["Sage", "Basil", "Thyme"] {
    give(tab, "Sage", twin)
    expect tab.is_visible("Sage can’t have {twin}’s twin, since he’s of her own family.")
    expect tab.stored(:local, "quail") == saved and mates_in(tab) == mates
  }
}

test "a cockerel with two mates is refused a third until one of them has another" {
  tab = open_at_first_pairing()
  give(tab, "Sage", "Pearl")
  expect forecasts_in(tab) == ["Forecast +0.4"]
  give(tab, "Ginger", "Pearl")
  expect forecasts_in(tab) == ["Forecast +0.4", "Forecast +0.5"]
  saved = tab.stored(:local, "quail")
  give(tab, "Quince", "Pearl")
  expect tab.is_visible(
    "Quince can’t have Pearl’s twin, since he already has two mates, Sage and Ginger."
  )
  expect tab.stored(:local, "quail") == saved

  give(tab, "Ginger", "Thyme")
  expect tab.count(css(".refusal")) == 0
  give(tab, "Quince", "Pearl")
  expect mates_in(tab) == ["Pearl’s twin", "Thyme’s twin", no_mate, "Pearl’s twin"]
  expect tab.is_disabled("Hatch their chicks")
  give(tab, "Ruby", "Thyme")
  expect tab.is_enabled("Hatch their chicks")
  expect forecasts_in(tab) == ["Forecast +0.4", "Forecast −0.4", "Forecast −0.8", "Forecast +0.7"]
}

test "the list gives each cockerel's figure, or says that he has none, or two mates" {
  tab = open_after(season_with_a_pair())
  go_to_mates(tab, ["Sage", "Ginger", "Ruby", "Quince"])
  for mother in ["Sage", "Ginger"] { give(tab, mother, "Pearl") }
  tab.click("Mate for Quince")
  expect ["Basil", "Clove", "Pearl", "Ginger"].flat_map(twin => tab.texts(cockerel(twin))) == [
    "Basil’s twin no figure",
    "Clove’s twin no figure",
    "Pearl’s twin has two mates",
    "Ginger’s twin influence +0.7",
  ]
}

test "a forecast is the average of two figures, with its yardstick and no verdict" {
  tab = open_after(rotated_weeks(4))
  pair_up(tab, sample_couples)
  expect forecasts_in(tab) == ["Forecast +0.5", "Forecast +0.2", "Forecast +0.4", "Forecast +0.7"]
  expect tab.has_text(
    css(".nests"),
    "next to an average hen of the parents’ flock. Sisters will differ.",
  )
  expect not ["soothes", "steals", "unclear"].any(word => tab.has_text(css(".nests"), word))
}

test "a hen who was never parted has a forecast only with the twin of her own companion" {
  tab = open_after(season_with_a_pair())
  tab.click("Basil")
  expect tab.has_text(css(".finding"), "Between them, it comes to +0.2 eggs")
  tab.click("Close")
  go_to_mates(tab, ["Basil", "Opal", "Ruby", "Quince"])
  (mother, twin, expected) = each(
    ("Basil", "Clove", "Forecast +0.1"),
    ("Basil", "Quince", "No forecast. Basil can’t be told apart from Clove."),
    ("Quince", "Basil", "No forecast. Basil can’t be told apart from Clove."),
    ("Quince", "Clove", "No forecast. Clove can’t be told apart from Basil."),
  )
  give(tab, mother, twin)
  expect forecasts_in(tab) == [expected] and mates_in(tab).has("{twin}’s twin")
}

test "with no regrouping there's no forecast, but the chicks can be hatched" {
  tab = open_after(season_by_family())
  pair_up(tab, sample_couples)
  expect tab.texts(css(".forecast b")) == List.filled(4, "No forecast")
  expect forecasts_in(tab)[0]
    == "No forecast. Sage can’t be told apart from Basil and Thyme. Ginger can’t be told apart from Clove and Mace."
  expect tab.is_enabled("Hatch their chicks")
}

test "the chosen parents are the ones that hatch, and Mr. Tally lays 40 at the fair all the same" {
  set_time_limit(120s)
  tab = open_with_four_mates()
  tab.click("Hatch their chicks")
  tab.click("Raise them")
  expect json.decode<Save>(tab.stored(:local, "quail") else "").turns.last()
    == Turn.hatch(Parents { mothers: [1, 4, 8, 11], mates: [7, 2, 2, 7] })

  // These mothers have the same places as the last, and still start with no mates.
  for couples in [
    [("Iris", "Oat"), ("Mocha", "Oat"), ("Snow", "Daisy"), ("Rye", "Rain")],
    [("Hazel", "Brie"), ("Rowan", "Edam"), ("Willow", "Feta"), ("Feta", "Hazel")],
    [("Bay", "Fern"), ("Brook", "Fern"), ("Bun", "Ivy"), ("Scone", "Ivy")],
  ] {
    for _ in 0..4 { pass_week(tab) }
    go_to_mates(tab, couples.map(it => it.0))
    expect mates_in(tab) == List<Text>.filled(4, no_mate)
    for (mother, twin) in couples { give(tab, mother, twin) }
    tab.click("Hatch their chicks")
    tab.click("Raise them")
  }

  pass_week(tab)
  expect tab.texts(css(".entrant h3"))[1] == "Mr. Tally’s: 40 eggs"
}

test "the mates outlast a reload, and dropping a mother frees only hers" {
  tab = open_with_four_mates()
  tab.reload()
  expect tab.is_visible("Choose four mates")
  expect mates_in(tab) == ["Pearl’s twin", "Thyme’s twin", "Thyme’s twin", "Pearl’s twin"]

  tab.click("Change mothers")
  tab.reload()
  tab.click("Breed from Sage")
  mother = each("Clove", "Sage")
  go_to_mates(tab, [mother])
  expect tab.texts(css(".nests h3")) == [mother, "Ginger", "Ruby", "Quince"]
  expect mates_in(tab) == [no_mate, "Thyme’s twin", "Thyme’s twin", "Pearl’s twin"]
  give(tab, mother, "Pearl")
  expect forecasts_in(tab)[0] == "Forecast +0.4"
  expect mates_in(tab)[0] == "Pearl’s twin" and tab.is_enabled("Hatch their chicks")
}

test "three tabs that choose at once can't give one cockerel three mates" {
  tabs = [open_at_first_pairing(), open_tab("/"), open_tab("/")]
  for at, mother in ["Sage", "Ginger", "Quince"] { tabs[at].click("Mate for {mother}") }
  for tab in tabs { tab.click(cockerel("Pearl")) }
  for tab in tabs {
    expect mates_in(tab) == ["Pearl’s twin", "Pearl’s twin", no_mate, no_mate]
  }

  tabs[1].click("Change mothers")
  expect tabs[0].is_visible("Choose four mothers") and tabs[0].is_checked("Breed from Sage")
}

test "mates can be chosen and hatched by the keyboard alone" {
  tab = open_after(rotated_weeks(4))
  for name in ["Sage", "Ginger", "Ruby", "Quince"] { tab.press_in("Breed from {name}", "space") }
  tab.press_in("Choose their mates", "enter")
  tab.press_in("Change mothers", "enter")
  expect tab.is_focused("Choose their mates")
  tab.press("enter")
  for key in ["end", "end", "home", "home"] {
    for it in ["tab", "enter", key, "enter"] { tab.press(it) }
  }

  expect mates_in(tab) == ["Quince’s twin", "Quince’s twin", "Basil’s twin", "Basil’s twin"]
  for _ in 0..4 { tab.press("shift+tab") }
  tab.press("enter")
  expect tab.is_visible("Hatching day")
}

test "a double click on the way back to four mates doesn't hatch them" {
  tab = open_with_four_mates()
  tab.click("Change mothers")
  tab.double_click("Choose their mates")
  expect tab.is_visible("Choose four mates") and not tab.is_visible("Hatching day")
}

test "on a phone, the nests come into view, and they, their lists and the buttons all fit" {
  tab = open_after(rotated_weeks(4))
  tab.resize(360, 740)
  pair_up(tab, [("Sage", "Quince"), ("Ginger", "Quince"), ("Ruby", "Ginger"), ("Quince", "Ginger")])
  expect not tab.overflows_horizontally(css("html"))
    and not tab.overflows_horizontally(css(".nests"))
  tab.click("Change mothers")
  tab.focus("Breed from Quince")
  tab.click("Choose their mates")
  expect 0.0 <= tab.bounding_box("Mate for Sage").y < 600.0
  tab.click("Mate for Quince")
  for box in tab.bounding_boxes(css("[role=option], .prompt button")) {
    expect box.x >= 0.0 and box.x + box.width <= 360.0
  }

  tab.click(cockerel("Plum"))
  refusal = tab.bounding_box(css(".refusal"))
  expect refusal.y + refusal.height <= tab.bounding_box(css(".prompt .buttons")).y
}

test "with mothers and mates from the same places every season, the game ends 61 to 40" {
  set_time_limit(120s)
  tab = open_after(rotated_weeks(4))
  for season in 0..4 {
    names = tab.texts(css(".who button"))
    pair_up(tab, [(1, 4), (4, 8), (8, 11), (11, 1)].map(((hen, twin)) => (names[hen], names[twin])))
    tab.click("Hatch their chicks")

    // The weeks are added to what the page saved, which is quicker than dragging the hens about.
    var save = json.decode<Save>(tab.stored(:local, "quail") else "")
    save.turns.append(rotated_weeks(if season < 3 { 4 } else { 1 }))
    tab.store(:local, "quail", json.encode(save))
  }

  expect tab.texts(css(".entrant h3")) == ["Your flock: 61 eggs", "Mr. Tally’s: 40 eggs"]
}

test "the keyboard never stops on a mate that the prompt covers" {
  tab = open_with_four_mates()
  (width, bar) = each((360, ".prompt .buttons"), (761, ".prompt"))
  tab.resize(width, 400)
  tab.focus("Mate for Sage")
  for key in List.filled(3, "tab") + List.filled(3, "shift+tab") {
    tab.press(key)
    expect not tab.bounding_box(css(":focus")).overlaps(tab.bounding_box(css(bar)))
  }
}

test "the pairing isn't upset by clicking at random" {
  set_time_limit(120s)
  tab = open_with_four_mates()
  tab.run_random_steps(40)
  expect tab.count(css(".lost-save")) == 0 and tab.count(css(".notebook tbody tr")) == 12
}
