// What everything is called. Sisters' names have a theme, so that a family is easy to remember.
import ./flock { Cockerel }
import ./game { season_count }
import ./seating { HenId, PenId }
import ./wording { listed }

const generations: List<Text> = [
  "Basil Sage Thyme Clove Ginger Mace Opal Pearl Ruby Fig Plum Quince",
  "Daisy Iris Poppy Cocoa Mocha Toffee Misty Rain Snow Barley Oat Rye",
  "Hazel Rowan Willow Amber Coral Rust Luna Nova Vega Brie Edam Feta",
  "Fern Ivy Moss Polka Rumba Tango Bay Brook Delta Bun Scone Waffle",
  "Acorn Pecan Pip Ember Flame Spark Harp Piano Viola Hope Joy Merry",
]

const pens: List<Text> = ["Orchard", "Pond", "Bramble", "Meadow"]

pub fn hen_name(generation: Int, hen: HenId) -> Text { generations[generation].words().list()[hen] }

pub fn names_in(generation: Int, hens: [HenId]) -> Text {
  listed(hens.map(hen => hen_name(generation, hen)))
}

pub fn twin_name(generation: Int, hen: HenId) -> Text { "{hen_name(generation, hen)}’s twin" }

pub fn couple_name(generation: Int, mother: HenId, mate: Cockerel) -> Text {
  "{hen_name(generation, mother)} and {twin_name(generation, mate)}"
}

pub fn pen_name(pen: PenId) -> Text { pens[pen] }

pub fn season_title(generation: Int) -> Text {
  if generation == season_count { "Fair" } else { "Season {generation + 1}" }
}
