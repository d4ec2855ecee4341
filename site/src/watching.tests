// What a player can learn by watching a week, with no notebook.
import ./flock { Flock }
import ./game { Game }
import ./pen { Scene, beats_in_week }
import ./quail { demeanor_of }
import ./seating { Perch, Seating, pen_count }

// All that the page shows of one pen's week, and the hidden influence of the hen on each perch.
data Watched { scenes: List<Scene>, sways: List<Int> }

fn pens_of(flock: Flock) -> List<Watched> {
  flock.weeks.flat_map(week => List.filled_by(pen_count, pen => Watched {
    scenes: List.filled_by(beats_in_week, beat => week.scene(pen, beat)),
    sways: week.seating.hens_in(pen).map(hen => Int(flock.genes[hen].sway)),
  }))
}

type Side = mine | neighbor

fn first_weeks(side: Side) -> List<Watched> {
  List.filled_by(300, seed => u32(seed)).flat_map(seed => {
    var game = Game(seed)
    game.live_week(Seating.by_family())
    pens_of(if side == :mine { game.now.mine } else { game.now.neighbor })
  })
}

type Standout = ruffles_most | calmest_face | most_restless_face

fn Standout.score(self, scenes: [Scene], perch: Perch) -> Int {
  calm = Int(demeanor_of(scenes[beats_in_week - 1].moods[perch]))
  match self {
    :ruffles_most => scenes.count(it => it.actor == perch and it.gesture == :ruffle)
    :calmest_face => calm
    :most_restless_face => -calm
  }
}

test "a hen who stands out is her pen's worst influence a third of the time, and its best as often" {
  standout = each(Standout.all)
  var pens = 0, worst = 0, best = 0
  for pen in first_weeks(each(Side.all)) {
    scores = List.filled_by(3, perch => standout.score(pen.scenes, perch))
    top = scores.find_where(score => scores.count(other => other >= score) == 1) else continue
    pens += 1
    if pen.sways[top] == pen.sways.min() { worst += 1 }
    if pen.sways[top] == pen.sways.max() { best += 1 }
  }

  expect pens >= 100
  expect 25 * pens <= 100 * worst <= 42 * pens
  expect 25 * pens <= 100 * best <= 42 * pens
}
