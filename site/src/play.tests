import test_tabs { css }
import ./page_helpers { open_after, save_after, turns_so_far }

with test_tabs

// A tab that's frozen, or in the back/forward cache, doesn't hear what another one saves.
test "playing again in a tab that slept doesn't erase the game that was begun meanwhile" {
  tab = open_after(turns_so_far(21))
  newer = save_after(turns_so_far(7), seed: 9)
  tab.store(:local, "quail", newer, is_heard: false)
  tab.click("Play again with a new flock")
  expect tab.stored(:local, "quail") == newer
}

test "mothers who were chosen in a tab that slept don't stand in for a later season's" {
  tab = open_after(turns_so_far(4))
  for name in ["Basil", "Sage", "Fig", "Plum"] { tab.click("Breed from {name}") }
  newer = save_after(turns_so_far(9))
  tab.store(:local, "quail", newer, is_heard: false)
  tab.click("Hatch their chicks")
  expect tab.stored(:local, "quail") == newer and tab.count(css("dialog")) == 0
}
