import test_tabs { BrowserTab, css, open_tab, wait }
import ./page_helpers { cockerel, hen_button, open_after, pair_up, play_again, save_after }
import ./sample_game { end_of_season, rotated_weeks, start_of_season, whole_game }

with test_tabs

// A tab that's frozen, or in the back/forward cache, doesn't hear what another one saves.
test "playing again in a tab that slept doesn't erase the game that was begun meanwhile" {
  tab = open_after(whole_game())
  newer = save_after(start_of_season(2) + rotated_weeks(2), seed: 9)
  tab.store(:local, "quail", newer, is_heard: false)
  play_again(tab)
  expect tab.stored(:local, "quail") == newer
}

test "the question about playing again goes once another tab has begun a game" {
  tab = open_after(whole_game())
  tab.click("Play again with a new flock")
  expect tab.is_visible("Play again?")
  newer = save_after(rotated_weeks(2), seed: 9)
  tab.store(:local, "quail", newer)
  expect tab.count(css("dialog")) == 0 and tab.stored(:local, "quail") == newer
}

test "the question about starting over stays when another tab moves, and a yes erases that game" {
  tab = open_after(rotated_weeks(2))
  tab.click("Start over")
  tab.store(:local, "quail", save_after(rotated_weeks(3)))
  expect tab.is_visible("Start over?") and tab.has_text(css(".prompt"), "Week 4 of 4")
  tab.click("Get a new flock")
  tab.reload()
  expect tab.is_visible("Week 1 of 4")
}

test "mothers who were chosen in a tab that slept don't stand in for a later season's" {
  tab = open_after(end_of_season(1))
  pair_up(tab, [("Basil", "Opal"), ("Sage", "Opal"), ("Fig", "Mace"), ("Plum", "Mace")])
  newer = save_after(end_of_season(2))
  tab.store(:local, "quail", newer, is_heard: false)
  tab.click("Hatch their chicks")
  expect tab.stored(:local, "quail") == newer and tab.count(css("dialog")) == 0
}

// Each way of changing the game.
type Move =
  | swap
  | shuffle
  | watch
  | pick
  | unpick
  | go_on
  | mate
  | go_back
  | hatch
  | start_over
  | play_again

fn turns_before(move: Move) -> List<Turn> {
  match move {
    :swap => rotated_weeks(1)
    :shuffle => rotated_weeks(2)
    :watch => rotated_weeks(3)
    :pick | :unpick | :go_on | :mate | :go_back | :hatch => end_of_season(1)
    :start_over => start_of_season(2) + rotated_weeks(2)
    :play_again => whole_game()
  }
}

// Does all of the move but the last press, and returns what to press.
fn lead_up_to(move: Move, tab: BrowserTab) -> Text {
  to_mates = [0, 1, 2, 3].map(hen => hen_button(hen)) + ["Choose their mates"]
  matings = [("Basil", "Fig"), ("Sage", "Fig"), ("Thyme", "Opal"), ("Clove", "Opal")].flat_map(
    ((mother, twin)) => ["Mate for {mother}", cockerel(twin)]
  )
  presses: List<Text> = match move {
    :swap => [hen_button(0), hen_button(4)]
    :shuffle => ["Shuffle"]
    :watch => ["Watch the week"]
    :pick => ["Breed from Fig"]
    :unpick => [hen_button(9), hen_button(9)]
    :go_on => to_mates
    :mate => to_mates + matings[..2]
    :go_back => to_mates + ["Change mothers"]
    :hatch => to_mates + matings + ["Hatch their chicks"]
    :start_over => ["Start over", "Get a new flock"]
    :play_again => ["Play again with a new flock", "Get a new flock"]
  }

  for target in presses[..presses.size - 1] { tab.press_in(target, "space") }
  presses[presses.size - 1]
}

test "a move changes only the game that the player was looking at" {
  set_time_limit(120s)
  move = each(Move.all)
  tab = open_after(turns_before(move))
  last_press = lead_up_to(move, tab)

  // Meanwhile the same game has gone on, or another has got just as far.
  newer = each(
    save_after(start_of_season(2)),
    save_after(end_of_season(2)),
    save_after(turns_before(move), seed: 9),
  )
  tab.store(:local, "quail", newer, is_heard: false)
  tab.press_in(last_press, "space")
  expect tab.stored(:local, "quail") == newer

  // The tab catches up, and has no week or hatching day to show for the move.
  expect tab.count(css(".days, dialog")) == 0
  expect tab.is_visible("The game had moved on in another tab. Here’s how it stands.")
  wait(6s)
  expect tab.screen() == open_tab("/").screen()
}

test "in a tab that's up to date, every move is saved" {
  move = each(Move.all)
  tab = open_after(turns_before(move))
  last_press = lead_up_to(move, tab)
  before = tab.stored(:local, "quail")
  tab.press_in(last_press, "space")
  expect tab.stored(:local, "quail") != before
}

// Whatever a player can be in the middle of.
type Pastime =
  | holding_a_hen
  | watching_a_week
  | reading_a_page
  | reading_the_book
  | seeing_the_chicks

fn open_in_the_middle_of(pastime: Pastime) -> BrowserTab {
  tab = open_after(rotated_weeks(if pastime == :seeing_the_chicks { 4 } else { 2 }))
  last_press = match pastime {
    :holding_a_hen => hen_button(0)
    :watching_a_week => "Watch the week"
    :reading_a_page => "Basil"
    :reading_the_book => "Stud book"
    :seeing_the_chicks => lead_up_to(:hatch, tab)
  }

  tab.press_in(last_press, "space")
  tab
}

test "nothing that was begun with one flock carries over to another" {
  tab = open_in_the_middle_of(each(Pastime.all))
  expect tab.screen() != open_tab("/").screen()

  // Another tab goes on to a later flock, starts over, or plays to the end.
  other_turns = each(start_of_season(3) + rotated_weeks(1), start_of_season(1), whole_game())
  tab.store(:local, "quail", save_after(other_turns))
  if other_turns == whole_game() { play_again(tab) }

  expect tab.screen() == open_tab("/").screen()
}
