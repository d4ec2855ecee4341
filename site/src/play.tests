import test_tabs { BrowserTab, css, open_tab, wait }
import ./page_helpers {
  cockerel, hen_button, open_after, pair_up, play_again, save_after, test_seed, turns_so_far,
}

with test_tabs

// A tab that's frozen, or in the back/forward cache, doesn't hear what another one saves.
test "playing again in a tab that slept doesn't erase the game that was begun meanwhile" {
  tab = open_after(turns_so_far(21))
  newer = save_after(turns_so_far(7), seed: 9)
  tab.store(:local, "quail", newer, is_heard: false)
  play_again(tab)
  expect tab.stored(:local, "quail") == newer
}

test "the question about playing again goes once another tab has begun a game" {
  tab = open_after(turns_so_far(21))
  tab.click("Play again with a new flock")
  expect tab.is_visible("Play again?")
  newer = save_after(turns_so_far(2), seed: 9)
  tab.store(:local, "quail", newer)
  expect tab.count(css("dialog")) == 0 and tab.stored(:local, "quail") == newer
}

test "mothers who were chosen in a tab that slept don't stand in for a later season's" {
  tab = open_after(turns_so_far(4))
  pair_up(tab, [("Basil", "Opal"), ("Sage", "Opal"), ("Fig", "Mace"), ("Plum", "Mace")])
  newer = save_after(turns_so_far(9))
  tab.store(:local, "quail", newer, is_heard: false)
  tab.click("Hatch their chicks")
  expect tab.stored(:local, "quail") == newer and tab.count(css("dialog")) == 0
}

// Each way of changing the game, and how many turns come before it.
table Move   | turns: Int {
  swap       | 1
  shuffle    | 2
  watch      | 3
  pick       | 4
  unpick     | 4
  go_on      | 4
  mate       | 4
  go_back    | 4
  hatch      | 4
  start_over | 7
  play_again | 21
}

// Does all of the move but the last press, and returns what to press.
fn lead_up_to(move: Move, tab: BrowserTab) -> Text {
  to_mates = [0, 1, 2, 3].map(hen => hen_button(hen)) + ["Choose their mates"]
  matings = [("Basil", "Fig"), ("Sage", "Fig"), ("Thyme", "Opal"), ("Clove", "Opal")].flat_map(
    ((mother, twin)) => ["Mate for {mother}", cockerel(twin)]
  )
  presses: List<Text> = match move {
    :swap => [hen_button(0), hen_button(4)]
    :shuffle => ["Shuffle"]
    :watch => ["Watch the week"]
    :pick => ["Breed from Fig"]
    :unpick => [hen_button(9), hen_button(9)]
    :go_on => to_mates
    :mate => to_mates + matings[..2]
    :go_back => to_mates + ["Change mothers"]
    :hatch => to_mates + matings + ["Hatch their chicks"]
    :start_over => ["Start over", "Get a new flock"]
    :play_again => ["Play again with a new flock", "Get a new flock"]
  }

  for target in presses[..presses.size - 1] { tab.press_in(target, "space") }
  presses[presses.size - 1]
}

test "a move changes only the game that the player was looking at" {
  set_time_limit(120s)
  move = each(Move.all)
  tab = open_after(turns_so_far(move.turns))
  last_press = lead_up_to(move, tab)

  // Meanwhile the same game has gone on, or another has got just as far.
  (count, other_seed) = each((5, test_seed), (9, test_seed), (move.turns, 9))
  newer = save_after(turns_so_far(count), seed: u32(other_seed))
  tab.store(:local, "quail", newer, is_heard: false)
  tab.press_in(last_press, "space")
  expect tab.stored(:local, "quail") == newer

  // The tab catches up, and has no week or hatching day to show for the move.
  expect tab.count(css(".days, dialog")) == 0
  expect tab.is_visible("The game had moved on in another tab. Here’s how it stands.")
  wait(6s)
  expect tab.screen() == open_tab("/").screen()
}

test "in a tab that's up to date, every move is saved" {
  move = each(Move.all)
  tab = open_after(turns_so_far(move.turns))
  last_press = lead_up_to(move, tab)
  before = tab.stored(:local, "quail")
  tab.press_in(last_press, "space")
  expect tab.stored(:local, "quail") != before
}

// Whatever a player can be in the middle of.
type Pastime =
  | holding_a_hen
  | watching_a_week
  | reading_a_page
  | reading_the_book
  | seeing_the_chicks

fn open_in_the_middle_of(pastime: Pastime) -> BrowserTab {
  tab = open_after(turns_so_far(if pastime == :seeing_the_chicks { 4 } else { 2 }))
  last_press = match pastime {
    :holding_a_hen => hen_button(0)
    :watching_a_week => "Watch the week"
    :reading_a_page => "Basil"
    :reading_the_book => "Stud book"
    :seeing_the_chicks => lead_up_to(:hatch, tab)
  }

  tab.press_in(last_press, "space")
  tab
}

test "nothing that was begun with one flock carries over to another" {
  tab = open_in_the_middle_of(each(Pastime.all))
  expect tab.screen() != open_tab("/").screen()

  // Another tab goes on to a later flock, starts over, or plays to the end.
  count = each(11, 0, 21)
  tab.store(:local, "quail", save_after(turns_so_far(count)))
  if count == 21 { play_again(tab) }

  expect tab.screen() == open_tab("/").screen()
}
