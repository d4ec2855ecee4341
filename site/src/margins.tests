// How often the notebook's margins hold the truth, in every season of many whole games.
import random { Rng }
import ./flock { Flock, in_a_ring, top_layers }
import ./game { Game, season_count, weeks_in_season }
import ./helpers { rotation, seated }
import ./influence { Estimate, Reading, read_flock }
import ./seating { HenId, Seating, all_hens }
import ./week { run_week }

type Breeding = by_worth | by_eggs
type Grouping = all_new | shuffled | two_swaps

// One figure that the notebook showed, beside the truth in tenths of an egg.
data Shown { season: Int, week: Int, is_pair: Bool, estimate: Estimate, truth: F64 }

// This uses no regression. It counts what each hen's companions gain on their own averages, in 400
// weeks. Those averages include weeks with her, so they show just 108/121 of her influence.
fn true_influences(flock: Flock, edit rng: Rng) -> List<F64> {
  entries =
    List.filled_by(400, _ => run_week(flock.genes, Seating.shuffled(edit rng), rng.next()).entry())
  usual = all_hens().map(hen => F64(entries.sum(it => it.eggs[hen])) / F64(entries.size))
  all_hens().map(hen => {
    gain = entries.sum(
      it => it.seating.companions_of(hen).sum(other => F64(it.eggs[other]) - usual[other])
    )
    10.0 * gain / F64(2 * entries.size) * 121.0 / 108.0
  })
}

fn regroup(edit seating: Seating, grouping: Grouping, week: Int, edit rng: Rng) {
  match grouping {
    :all_new => seating = seated(rotation[week])
    :shuffled => seating = Seating.shuffled(edit rng)
    :two_swaps => for _ in 0..2 { seating.swap(rng.below(12), rng.below(12)) }
  }
}

fn figure_of(reading: Reading, hen: HenId) -> (Estimate, List<HenId>)? {
  match reading {
    :measured(measure) => (measure.influence, [hen])
    :tangled(others, some(together)) => (together, others + [hen])
    else => none
  }
}

fn shown_in_game(seed: Int, breeding: Breeding, grouping: Grouping) -> List<Shown> {
  var game = Game(u32(seed)), rng = random.stream(1, seed), shown = List<Shown>()
  for season in 0..season_count {
    truths = true_influences(game.now.mine, edit rng)
    var seating = Seating.by_family()
    for week in 0..weeks_in_season {
      if week > 0 { regroup(edit seating, grouping, week, edit rng) }
      game.live_week(seating)
      for hen, reading in read_flock(game.now.mine.entries()) {
        (estimate, hens) = figure_of(reading, hen) else continue
        truth = hens.sum(it => truths[it])
        shown.push(Shown { season, week, is_pair: hens.size == 2, estimate, truth })
      }
    }

    game.hatch(in_a_ring(top_layers(match breeding {
      :by_eggs => game.now.mine.egg_counts()
      :by_worth => read_flock(game.now.mine.entries()).map(it => it.measure()?.worth() else 0)
    })))
  }

  shown
}

fn percent_held(shown: [Shown]) -> Int {
  held = shown.count(it => (F64(it.estimate.tenths) - it.truth).abs() <= F64(it.estimate.margin))
  100 * held / shown.size
}

fn is_backward(shown: Shown) -> Bool {
  match shown.estimate.verdict() {
    :steals => shown.truth > 0.0
    :soothes => shown.truth < 0.0
    :unclear => false
  }
}

// Over 200 games, the first flock's margins hold from 86% to 90% of the time. Later flocks are more
// alike, so theirs hold from 88% to 99%. These limits leave room for the luck of 50 games.
test "in every season, the margins hold the truth, and a verdict is seldom backward" {
  set_time_limit(120s)
  (breeding, grouping) = (each(Breeding.all), each(Grouping.all))
  games = List.filled_by(50, seed => shown_in_game(seed, breeding, grouping)).flat_map(it => it)
  for season in 0..season_count {
    for week in 1..weeks_in_season {
      held =
        percent_held(games.filter(it => it.season == season and it.week == week and not it.is_pair))
      expect held >= 83

      // Margins that were wide enough to hold anything would be no use when it's time to choose.
      if week == weeks_in_season - 1 and grouping == :all_new { expect held <= 95 }
    }
  }

  if grouping != :all_new { expect percent_held(games.filter(it => it.is_pair)) >= 90 }
  verdicts = games.filter(it => not it.is_pair and it.estimate.verdict() != :unclear)
  expect verdicts.size >= 150 and 100 * verdicts.count(is_backward) <= 2 * verdicts.size
}
