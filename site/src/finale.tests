import test_tabs { css, role }
import ./flock { Parents }
import ./game { replay }
import ./page_helpers { cockerel, name_tags, open_after, pass_week, play_again }
import ./sample_game { game_bred_from, test_seed, up_to_the_fair, whole_game }

test "the outcome names the winner, or calls a tie" {
  expect [12, 0, -1].map(lead => outcome(lead).0)
    == ["You win by 12 eggs", "A dead heat", "Mr. Tally wins by 1 egg"]
}

test "the fair is judged on its one week, and only then are the genes shown" with test_tabs {
  tab = open_after(up_to_the_fair())
  tab.click("Watch the week")
  expect tab.is_visible("The county fair") and tab.count(css(".tree")) == 0
  expect tab.count(css(".notebook")) == 1
  tab.click("Skip")
  expect tab.count(css(".notebook, .link-badge")) == 0

  game = replay(test_seed, whole_game())
  (mine, his) = (game.now.mine.egg_counts().sum(), game.now.neighbor.egg_counts().sum())
  expect tab.texts(css(".entrant h3")) == ["Your flock: {mine} eggs", "Mr. Tally’s: {his} eggs"]
  expect tab.texts(css(".finale h2")) == [outcome(mine - his).0]
  expect tab.texts(css(".judgment")) == [judgment(mine)]
  expect mine > his and tab.count(css(".judgment .medal")) == 1
  expect tab.texts(css("h3:has(.ribbon)")) == ["Your flock: {mine} eggs"]
  for side, flocks in [game.seasons().map(it => it.mine), game.seasons().map(it => it.neighbor)] {
    entrant = ".entrant:nth-child({side + 1})"
    expect tab.count(css("{entrant} .token")) == 60
    expect tab.count(css("{entrant} .gentle, {entrant} .saint"))
      == flocks.sum(flock => flock.genes.count(it => it.sway >= 25))
  }

  // Daisy's line comes down from her mother Sage, who's second in the top row.
  first_line = tab.attribute(css(".entrant:first-child .descent:first-of-type"), "d")
  expect first_line == "M71 57V57C71 80 26 63 26 89"
}

// These mothers are the worst thieves of each season, and their mates the worst that they may have.
test "a player who breeds from thieves loses the ribbon, and gets no medal" with test_tabs {
  tab = open_after(game_bred_from([
    Parents { mothers: [2, 5, 9, 10], mates: [5, 2, 2, 5] },
    Parents { mothers: [0, 1, 4, 6], mates: [4, 4, 1, 1] },
    Parents { mothers: [1, 2, 3, 11], mates: [11, 11, 1, 1] },
    Parents { mothers: [1, 7, 10, 11], mates: [11, 11, 7, 7] },
  ]))
  expect tab.texts(css(".finale h2")) == ["Mr. Tally wins by 22 eggs"]
  expect tab.texts(css("h3:has(.ribbon)")) == ["Mr. Tally’s: 40 eggs"]
  expect tab.texts(css(".judgment")) == ["There’s no medal this time. Bronze was 36 eggs away."]
  expect tab.count(css(".judgment .medal")) == 0
}

test "in a dead heat, both flocks wear a ribbon" with test_tabs {
  tab = open_after(whole_game(), seed: 47)
  expect tab.texts(css(".finale h2")) == ["A dead heat"]
  expect tab.texts(css("h3:has(.ribbon)")) == ["Your flock: 46 eggs", "Mr. Tally’s: 46 eggs"]
  expect tab.has_text(css(".finale"), "You and Mr. Tally will have to share the ribbon.")
}

test "a whole game can be won by following the notebook, and then played again" with test_tabs {
  set_time_limit(120s)
  tab = open_after([])
  for _ in 0..2 { tab.click(css("th button", text: "Worth")) }
  for _ in 0..4 {
    for _ in 0..4 {
      tab.click("Shuffle")
      pass_week(tab)
    }

    for row in 1..=4 { tab.click(css("tr:nth-child({row}) input")) }
    tab.click("Choose their mates")

    // Each mother takes the best cockerel who isn't barred to her.
    ranked = tab.texts(css(".who button"))
    for mother in ranked[..4] {
      tab.click("Mate for {mother}")
      free = tab.texts(css("[role=option] > :not(.barred) b"))
      tab.click(
        cockerel(ranked.first_where(it => free.has("{it}’s twin")) else panic("all barred"))
      )
    }

    tab.click("Hatch their chicks")
    tab.click("Raise them")
  }

  pass_week(tab)
  expect tab.has_text(css(".finale h2"), "You win by")
  play_again(tab)
  expect tab.is_visible("Week 1 of 4") and name_tags(tab, 0) == ["Basil", "Sage", "Thyme"]
}

test "playing again asks first, and Cancel or Escape leaves the game as it was" with test_tabs {
  tab = open_after(whole_game())
  (saved, shown) = (tab.stored(:local, "quail"), tab.screen())
  tab.click("Play again with a new flock")
  expect tab.stored(:local, "quail") == saved
  if each(true, false) { tab.click("Cancel") } else { tab.press("escape") }
  expect tab.screen() == shown and tab.is_focused("Play again with a new flock")

  tab.reload()
  expect tab.stored(:local, "quail") == saved
  expect tab.texts(css(".entrant h3")) == ["Your flock: 61 eggs", "Mr. Tally’s: 40 eggs"]
  tab.click("Stud book")
  expect tab.texts(role(:tab)) == ["Season 1", "Season 2", "Season 3", "Season 4", "Fair"]
  tab.click("Close")

  play_again(tab)
  expect tab.texts(css(".calendar [aria-current='true'], .prompt h2"))
    == ["Season 1", "Week 1 of 4"]
}

test "both ways to a new flock warn that the stud book will go" with test_tabs {
  tab = open_after(whole_game())
  tab.click(each("Start over", "Play again with a new flock"))
  expect tab.has_text(css("dialog"), "the stud book will be gone for good")
}
