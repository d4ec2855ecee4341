import ./helpers { rotation, seated }
import ./influence { read_flock }
import ./medals { medal_for }
import ./sample_game { end_of_season, test_seed, whole_game }
import ./seating { HenId }

type Method = by_worth | by_eggs

fn play(seed: u32, method: Method) -> Game {
  var game = Game(seed)
  for _ in 0..season_count {
    for order in rotation { game.live_week(seated(order)) }
    scores = match method {
      :by_eggs => game.now.mine.egg_counts()
      :by_worth => read_flock(game.now.mine.entries()).map(reading => {
        :measured(measure) = reading else panic("a rotation parts everyone")
        measure.worth()
      })
    }

    game.hatch(in_a_ring(top_layers(scores)))
  }

  game.live_week(Seating.by_family())
  game
}

fn fair_totals(game: Game) -> (Int, Int) {
  (game.now.mine.weeks[0].total(), game.now.neighbor.weeks[0].total())
}

// The founders lay about 46 eggs a week.
test "breeding for worth to the pen improves the flock, and beats the neighbor" {
  (mine, neighbors) = fair_totals(play(u32(each(0..12)), :by_worth))
  expect mine >= 56 and mine >= neighbors + 10
}

test "careful play nearly always earns silver, and often gold" {
  medals = List.filled_by(40, seed => medal_for(fair_totals(play(u32(seed), :by_worth)).0))
  expect medals.count(it => it is some(:silver | :gold)) >= 34
  expect 10 <= medals.count(it => it is some(:gold)) <= 30
}

test "on average, breeding for a hen's own eggs makes the flock worse" {
  totals = List.filled_by(12, seed => fair_totals(play(u32(seed), :by_eggs)).0)
  expect totals.sum() / 12 < 42
}

test "nothing that the player does reaches the neighbor's flock" {
  seed = u32(each(0..3))
  one = play(seed, :by_worth).seasons().map(it => it.neighbor)
  expect one == play(seed, :by_eggs).seasons().map(it => it.neighbor)
}

test "a turn that comes at the wrong time is ignored" {
  week = Turn.week(Seating.by_family())
  expect replay(1, [week, week, week, week, week]).now.mine.weeks.size == 4

  // The second of these is how an old save hatches.
  hatch = each(
    Turn.hatch(Parents { mothers: [0, 1, 2, 3], mates: [5, 5, 9, 0] }),
    Turn.breed([0, 1, 2, 3]),
  )
  expect replay(1, [week, hatch]).seasons() == replay(1, [week]).seasons()
  expect replay(1, [week, week, week, week, hatch, hatch]).past.size == 1

  var game = play(1, :by_eggs)
  game.live_week(Seating.by_family())
  expect game.phase() == :over and game.now.mine.weeks.size == 1
}

test "no choice of mates changes the neighbor's flock" (seed: u8, mates: [HenId; 4]) {
  var one = Game(seed), other = Game(seed)
  for _ in 0..2 {
    for order in rotation {
      one.live_week(seated(order))
      other.live_week(seated(order))
    }

    one.hatch(in_a_ring([1, 4, 8, 11]))
    other.hatch(Parents { mothers: [1, 4, 8, 11], mates })
  }

  expect one.seasons().map(it => it.neighbor) == other.seasons().map(it => it.neighbor)
}

test "a season has its standouts from its fourth week on, and the fair never does" {
  turns = whole_game()[..each(0..=whole_game().size)]
  (game, ended) = (replay(test_seed, turns), replay(test_seed, whole_game()))
  for generation in -1..=5 {
    if 0 <= generation < 4 and turns.size >= end_of_season(generation + 1).size {
      expect game.standouts(generation) is some(found) and ended.standouts(generation) == found
    } else {
      expect game.standouts(generation) is none
    }
  }
}
