// A save is replayed, so a change to the dice or the simulation rewrites the games that people have
// under way. old_save.json is a whole game as the first version saved it, and the figures here are
// what that version made of it. If they change, mend the code, or save new games under a new key.
import json
import test_tabs { css }
import ./flock { Flock, Parents }
import ./game { Game, Turn, replay }
import ./page_helpers { open_book_at, open_on }
import ./play { Save }
import ./sample_game { end_of_season, test_seed }

const old_save: [u8] = embed "old_save.json"

fn old_text() -> Text { old_save.utf8() else panic("the save is text") }

fn old_game() -> Game {
  save = json.decode<Save>(old_text())
  replay(save.seed, save.turns)
}

test "an old save replays to the same total in every week" {
  seasons = old_game().seasons()
  expect seasons.flat_map(it => it.mine.weeks.map(week => week.total()))
    == [46, 44, 47, 39, 44, 41, 42, 45, 48, 47, 52, 55, 54, 54, 48, 52, 54]
  expect seasons.flat_map(it => it.neighbor.weeks.map(week => week.total()))
    == [47, 46, 48, 48, 40, 36, 43, 41, 41, 39, 37, 38, 36, 35, 38, 36, 27]
}

test "an old save replays to the same eggs for every hen" {
  seasons = old_game().seasons()
  expect seasons.map(it => it.mine.egg_counts()) == [
    [13, 17, 16, 12, 11, 15, 14, 22, 8, 11, 23, 14],
    [9, 15, 13, 17, 12, 10, 19, 11, 14, 18, 18, 16],
    [20, 14, 13, 17, 16, 13, 19, 21, 16, 16, 17, 20],
    [19, 16, 21, 15, 18, 15, 17, 17, 18, 18, 18, 16],
    [6, 4, 5, 4, 5, 3, 4, 5, 3, 6, 4, 5],
  ]
  expect seasons.map(it => it.neighbor.egg_counts()) == [
    [17, 22, 19, 12, 9, 15, 16, 19, 13, 12, 21, 14],
    [14, 14, 13, 10, 12, 14, 11, 12, 12, 16, 17, 15],
    [17, 8, 16, 14, 16, 10, 10, 11, 18, 10, 12, 13],
    [10, 11, 10, 12, 13, 14, 12, 9, 8, 16, 18, 12],
    [3, 2, 2, 2, 3, 3, 2, 1, 2, 2, 3, 2],
  ]
}

fn moods_on_the_signs(flock: Flock) -> List<Int> {
  flock.weeks.flat_map(week => [0, 1, 2, 3].map(pen => week.scene(pen, none).pen_mood))
}

test "an old save replays to the same mood on every sign" {
  seasons = old_game().seasons()
  expect seasons.map(it => moods_on_the_signs(it.mine)) == [
    [-189, 206, -125, -133, -176, 1, 188, 231, -470, 111, 156, 117, 94, -3, 275, -18],
    [-90, 339, -2, -907, -117, 363, -658, -245, 34, -660, -23, 47, -270, 228, -61, -553],
    [268, 376, 402, 411, 411, 210, 373, 500, 262, 244, 227, 419, 297, 208, 107, 473],
    [316, 134, 502, 272, 279, 253, 133, 632, 441, 361, 345, 450, 367, 355, 326, 186],
    [506, 400, 255, 373],
  ]
  expect moods_on_the_signs(seasons[4].neighbor) == [-1146, -932, -1564, -971]
}

// The last chicks' genes depend on every hatching before theirs.
test "an old save replays to the same chicks" {
  last = old_game().now
  expect last.mine.genes.map(it => Int(it.laying))
    == [540, 456, 414, 383, 447, 360, 431, 537, 401, 515, 439, 605]
  expect last.mine.genes.map(it => Int(it.sway))
    == [23, 93, 44, 78, 68, 98, 43, 40, 35, -10, 48, -12]
  expect last.neighbor.genes.map(it => Int(it.laying))
    == [936, 869, 821, 816, 922, 836, 858, 777, 845, 949, 958, 858]
  expect last.neighbor.genes.map(it => Int(it.sway))
    == [-136, -125, -134, -67, -144, -134, -91, -92, -135, -180, -170, -111]
}

test "an old save's turn hatches as today's would, with each mother given the next one's twin" {
  (old_turn, parents) = each(
    (Turn.breed([0, 5, 7, 9]), Parents { mothers: [0, 5, 7, 9], mates: [5, 7, 9, 0] }),
    (Turn.breed([9, 0, 5, 7]), Parents { mothers: [9, 0, 5, 7], mates: [0, 5, 7, 9] }),
  )
  expect replay(test_seed, end_of_season(1) + [old_turn]).seasons()
    == replay(test_seed, end_of_season(1) + [Turn.hatch(parents)]).seasons()
}

// The tests above run as native code, and this one runs the JavaScript that players get.
test "the page finds an old save, and ends it the same way" with test_tabs {
  tab = open_on(old_text())
  expect tab.texts(css(".entrant h3")) == ["Your flock: 54 eggs", "Mr. Tally’s: 27 eggs"]
  expect tab.count(css(".descent")) == 96 and tab.count(css(".tree .dashed")) == 16
  expect tab.texts(css(".tally"))
    == ["6 + 5 + 3 = 14 eggs", "4 + 5 + 4 = 13 eggs", "6 + 5 + 4 = 15 eggs", "3 + 4 + 5 = 12 eggs"]
}

test "a game that was saved with four mothers ticked opens with them, and no mates" with test_tabs {
  first_season = old_text().cut_text(",\n\{\"breed\"").0
  seating = `{"seats":[11,3,2,1,8,5,0,7,6,9,10,4],"hens":[6,3,2,1,11,5,8,7,4,9,10,0]}`
  tab = open_on(first_season + `],"seating":` + seating + `,"picks":[10,1,8,4]}`)
  expect tab.is_visible("4 of 4 chosen") and tab.count(css(".lost-save")) == 0
  expect ["Sage", "Ginger", "Ruby", "Plum"].all(name => tab.is_checked("Breed from {name}"))
  tab.click("Choose their mates")
  expect tab.texts(css(".nests li > button")) == List.filled(4, "No mate yet")
  expect tab.is_disabled("Hatch their chicks")
}

test "an old save's stud book has the matings that it made, even between siblings" with test_tabs {
  tab = open_on(old_text())
  expect tab.count(css(".lost-save")) == 0
  open_book_at(tab, "Season 2")
  expect tab.texts(css(".matings h4")) == [
    "Daisy and Poppy’s twin",
    "Poppy and Cocoa’s twin",
    "Cocoa and Mocha’s twin",
    "Mocha and Daisy’s twin",
  ]
}

test "an old save's past seasons have their headlines" with test_tabs {
  tab = open_on(old_text())
  tab.click("Stud book")
  for at, headline in [
    "Clove soothes the most (+0.8). Sage steals the most (−0.9).",
    "Cocoa has the highest influence (+0.7), but the evidence is thin. Rye steals the most (−0.9).",
    "Amber soothes the most (+0.6). Rowan has the lowest influence (−0.5), but the evidence is thin.",
    "Of the 10 hens who can be told apart: Delta soothes the most (+0.6). Moss steals the most (−0.8).",
  ] {
    tab.click(css("[role=tab]", text: "Season {at + 1}"))
    expect tab.texts(css(".headline")) == [headline]
  }
}
