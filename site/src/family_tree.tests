import test_tabs { css }
import ./game { Turn, replay }
import ./page_helpers { open_after, rotated_weeks, test_seed }

test nature_of {
  -80 => :tyrant
  -79 => :bully
  -25 => :bully
  -24 => :mild
  24  => :mild
  25  => :gentle
  79  => :gentle
  80  => :saint
}

// Each season has other mothers, so a line that's drawn for the wrong season goes astray.
fn whole_game() -> List<Turn> {
  choices = [
    Turn.breed([1, 4, 8, 11]),
    Turn.breed([0, 2, 9, 10]),
    Turn.breed([3, 5, 6, 7]),
    Turn.breed([1, 2, 4, 11]),
  ]
  choices.flat_map(choice => rotated_weeks(4) + [choice]) + rotated_weeks(1)
}

fn flocks_on(side: Int) -> List<Flock> {
  replay(test_seed, whole_game()).seasons().map(it => if side == 1 { it.mine } else { it.neighbor })
}

const columns = [26, 71, 116, 172, 217, 262, 318, 363, 408, 464, 509, 554]
const rows = [22, 104, 186, 268, 350]

fn look_of(sway: Int) -> (Text, Text) {
  match sway {
    -250..=-80 => ("tyrant", "−−")
    -79..=-25 => ("bully", "−")
    -24..=24 => ("mild", "")
    25..=79 => ("gentle", "+")
    else => ("saint", "++")
  }
}

test "every hen in both trees is drawn with her own nature, and mine with their names"
    with test_tabs {
  tab = open_after(whole_game())
  var looks = Set<Text>()
  for side in [1, 2] {
    for generation, flock in flocks_on(side) {
      for hen, genes in flock.genes {
        place =
          ".entrant:nth-child({side}) g[transform='translate({columns[hen]} {rows[generation]})']"
        (look, sign) = look_of(genes.sway)
        looks.add(look)
        expect tab.count(css("{place} .token.{look}")) == 1
        expect tab.texts(css("{place} .sign")).join("") == sign
        expect tab.texts(css("{place} .name")).join("")
          == if side == 1 { hen_name(generation, hen) } else { "" }
      }
    }
  }

  expect looks.size == 5
}

test "every hen's line comes down from her own mother" with test_tabs {
  tab = open_after(whole_game())
  for side in [1, 2] {
    expect tab.count(css(".entrant:nth-child({side}) .descent")) == 48
    for parents, flock in flocks_on(side)[1..] {
      mothers = flock.parents?.mothers else panic("chicks have mothers")
      for hen in 0..12 {
        line = css(".entrant:nth-child({side}) .descent:nth-of-type({12 * parents + hen + 1})")
        path = tab.attribute(line, "d") else ""
        start = rows[parents] + if side == 1 { 35 } else { 0 }  // Mine start below their names.
        expect path.starts_with("M{columns[mothers[hen / 3]]} {start}V")
        expect path.ends_with(" {columns[hen]} {rows[parents + 1] - 15}")
      }
    }
  }
}

test "the legend explains each look, and each tree counts its last flock" with test_tabs {
  tab = open_after(whole_game())
  expect ["tyrant", "bully", "mild", "gentle", "saint"].flat_map(
    look => tab.texts(css(".legend li:has(.{look})"))
  ) == ["−− Stole a lot", "− Stole", "Made little difference", "+ Soothed", "++ Soothed a lot"]

  // Each last flock has one hen who made little difference, and the rest all lean the same way.
  expect flocks_on(1)[4].genes.count(it => it.sway >= 25) == 11
  expect flocks_on(2)[4].genes.count(it => it.sway <= -25) == 11
  expect tab.texts(css(".entrant .note")) == [
    "The last flock has 11 soothers and 0 thieves.",
    "The last flock has 0 soothers and 11 thieves.",
  ]
}

test "Sage's line to her first daughter starts below her name" with test_tabs {
  tab = open_after(whole_game())
  line = tab.bounding_box(css(".entrant:nth-child(1) .descent:nth-of-type(1)"))
  expect not line.overlaps(tab.bounding_box(css(".tree .name", text: "Sage")))
}

test "no line of descent touches any name" with test_tabs {
  tab = open_after(whole_game())
  tab.resize(each(360, 1280), 800)
  (lines, names) = (tab.bounding_boxes(css(".descent")), tab.bounding_boxes(css(".tree .name")))
  expect lines.size == 96 and names.size == 60
  expect names.count(name => lines.any(line => line.overlaps(name))) == 0
}
