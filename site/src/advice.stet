// A sentence or two on what to try next. It knows only what's in the notebook.
import ./influence { Reading }
import ./names { hen_name }
import ./seating { all_hens }
import ./week { Entry }

pub fn before_week(generation: Int, entries: [Entry], readings: [Reading]) -> Text {
  if entries.is_empty() and generation == 0 {
    return "Some hens soothe their companions, and some fret the eggs right out of them. Find out which, and breed a flock that lays more than your neighbor’s. Start by watching."
  }

  if entries.is_empty() {
    return "The chicks have grown, and each has her own temper. You have four weeks to get to know them."
  }

  if entries.size == 1 {
    return "Who’s behind each pen’s mood? You can’t tell until they’re parted. Drag one hen onto another, or pick two, to trade their places."
  }

  tangled = readings.count(it => it is :tangled(_, _))
  if tangled > 0 {
    return "{tangled} hens have never been parted from a companion, so they can’t be told apart. Split up the ones who wear a purple link."
  }

  "{about_top_layer(generation, entries, readings)} Company that’s all new will narrow the doubt fastest."
}

pub fn before_breeding(generation: Int, entries: [Entry], readings: [Reading]) -> Text {
  "Pick the hens whose families will carry on. {about_top_layer(generation, entries, readings)}"
}

fn about_top_layer(generation: Int, entries: [Entry], readings: [Reading]) -> Text {
  best = all_hens().max_by(hen => entries.sum(it => it.eggs[hen])) else panic("a flock has hens")
  name = hen_name(generation, best)
  match readings[best].measure().map(it => it.influence.verdict()) {
    some(:steals) => "No hen lays more than {name}, but her companions seem to be paying for it."
    some(:soothes) => "No hen lays more than {name}, and she seems to be good company too."
    else => "No hen lays more than {name}, but it’s unclear what she’s like to live with."
  }
}
