import test_tabs { becomes_true, css }
import ./flock { Parents }
import ./game { Turn, replay }
import ./page_helpers { open_after }
import ./sample_game { game_bred_from, test_seed }

// Each season has other mothers, so a line that's drawn for the wrong season goes astray.
// Some of these twins are mothers and some aren't, and some cockerels have two broods.
const chosen_parents = [
  Parents { mothers: [1, 4, 8, 11], mates: [7, 2, 2, 7] },
  Parents { mothers: [0, 2, 9, 10], mates: [11, 9, 0, 4] },
  Parents { mothers: [3, 5, 6, 7], mates: [1, 6, 3, 10] },
  Parents { mothers: [1, 2, 4, 11], mates: [5, 5, 11, 0] },
]

fn varied_game() -> List<Turn> { game_bred_from(chosen_parents) }

fn flocks_on(side: Int) -> List<Flock> {
  replay(test_seed, varied_game())
    .seasons()
    .map(it => if side == 1 { it.mine } else { it.neighbor })
}

const columns = [26, 71, 116, 172, 217, 262, 318, 363, 408, 464, 509, 554]
const rows = [22, 104, 186, 268, 350]

fn look_of(sway: Int) -> (Text, Text) {
  match sway {
    -250..=-80 => ("tyrant", "−−")
    -79..=-25 => ("bully", "−")
    -24..=24 => ("mild", "")
    25..=79 => ("gentle", "+")
    else => ("saint", "++")
  }
}

test "every hen in both trees is drawn with her own nature, and mine with their names"
    with test_tabs {
  tab = open_after(varied_game())
  var looks = Set<Text>()
  for side in [1, 2] {
    for generation, flock in flocks_on(side) {
      for hen, genes in flock.genes {
        place =
          ".entrant:nth-child({side}) g[transform='translate({columns[hen]} {rows[generation]})']"
        (look, sign) = look_of(genes.sway)
        looks.add(look)
        expect tab.count(css("{place} .token.{look}")) == 1
        expect tab.texts(css("{place} .sign")).join("") == sign
        expect tab.texts(css("{place} .name")).join("")
          == if side == 1 { hen_name(generation, hen) } else { "" }
      }
    }
  }

  expect looks.size == 5
}

test "every hen's line comes down from her own mother" with test_tabs {
  tab = open_after(varied_game())
  for side in [1, 2] {
    expect tab.count(css(".entrant:nth-child({side}) .descent")) == 48
    for parents, flock in flocks_on(side)[1..] {
      mothers = flock.parents?.mothers else panic("chicks have mothers")
      for hen in 0..12 {
        line = css(".entrant:nth-child({side}) .descent:nth-of-type({12 * parents + hen + 1})")
        path = tab.attribute(line, "d") else ""
        start = rows[parents] + if side == 1 { 35 } else { 0 }  // Mine start below their names.
        expect path.starts_with("M{columns[mothers[hen / 3]]} {start}V")
        expect path.ends_with(" {columns[hen]} {rows[parents + 1] - 15}")
      }
    }
  }
}

test "the legend explains each look, and each tree counts its last flock" with test_tabs {
  tab = open_after(varied_game())
  expect ["tyrant", "bully", "mild", "gentle", "saint"].flat_map(
    look => tab.texts(css(".legend li:has(.{look})"))
  ) == ["−− Stole a lot", "− Stole", "Made little difference", "+ Soothed", "++ Soothed a lot"]

  // In each last flock, some hens made little difference, and the rest all lean the same way.
  expect flocks_on(1)[4].genes.count(it => it.sway >= 25) == 8
  expect flocks_on(2)[4].genes.count(it => it.sway <= -25) == 11
  expect tab.texts(css(".entrant .note")) == [
    "The last flock has 8 soothers and 0 thieves.",
    "The last flock has 0 soothers and 11 thieves.",
  ]
}

test "Sage's line to her first daughter starts below her name" with test_tabs {
  tab = open_after(varied_game())
  line = tab.bounding_box(css(".entrant:nth-child(1) .descent:nth-of-type(1)"))
  expect not line.overlaps(tab.bounding_box(css(".tree .name", text: "Sage")))
}

test "no line of descent touches any name" with test_tabs {
  tab = open_after(varied_game())
  tab.resize(each(360, 1280), 800)
  (lines, names) = (tab.bounding_boxes(css(".descent")), tab.bounding_boxes(css(".tree .name")))
  expect lines.size == 96 and names.size == 60
  expect names.count(name => lines.any(line => line.overlaps(name))) == 0
}

test "in my tree alone, a dashed line runs to each brood from its father's twin" with test_tabs {
  tab = open_after(varied_game())
  expect tab.count(css(".tree .dashed")) == 16
    and tab.count(css(".entrant:nth-child(2) .dashed")) == 0
  expect tab.texts(css(".legend li:has(.dashed)")) == ["Dashed line: her twin fathered that brood"]
  for season, parents in chosen_parents {
    for family, mate in parents.mates {
      line = ".fathering:nth-of-type({4 * season + family + 1})"
      path = tab.attribute(css("{line} .dashed"), "d") else ""
      expect path.starts_with("M{columns[mate]} {rows[season] + 35}V")

      // It ends on a band that holds just those three sisters.
      (middle, top) = (columns[3 * family + 1], rows[season + 1] - 17)
      expect [middle - 22, middle + 22].any(x => path.ends_with("H{x}V{top}"))
      expect ["x", "y", "width"].map(it => tab.attribute(css("{line} .brood"), it) else "")
        == ["{middle - 65}", "{top}", "132"]
    }
  }
}

test "no dashed line touches any name, and no name is under 11 pixels" with test_tabs {
  tab = open_after(varied_game())
  tab.resize(each(360, 1000, 1280), 800)
  (lines, names) =
    (tab.bounding_boxes(css(".tree .dashed")), tab.bounding_boxes(css(".tree .name")))
  expect lines.size == 16 and names.size == 60
  expect names.count(name => lines.any(line => line.overlaps(name))) == 0

  // A name is 11.5 of the drawing's 580 units.
  expect 11.5 * tab.bounding_box(css(".scroller .tree")).width / 580.0 >= 11.0
  expect not tab.overflows_horizontally(css("html"))
}

test "on a phone, the keyboard scrolls my tree in its own box" with test_tabs {
  tab = open_after(varied_game())
  tab.resize(360, 740)
  quince = css(".tree .name", text: "Quince")
  expect tab.bounding_box(quince).x > 360.0
  tab.press("tab")
  expect tab.is_focused(css(".scroller"))
  for _ in 0..10 { tab.press("right") }
  expect becomes_true(5s, () => tab.bounding_box(quince).x < 330.0)
}
