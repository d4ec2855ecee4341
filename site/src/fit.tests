import random
import ./evidence { comparisons }
import ./genes { founders }
import ./seating { Seating }
import ./week { run_week }

fn fit_of_shuffled_weeks(weeks: Size, seed: Int) -> Fit {
  var rng = random.new(seed)
  entries =
    List.filled_by(weeks, _ => run_week(founders, Seating.shuffled(edit rng), rng.next()).entry())
  Fit(comparisons(entries), weeks)
}

test "a matrix is inverted" {
  var matrix = diagonal(2.0)
  (matrix[0][1], matrix[1][0]) = (1.0, 1.0)
  inverted = inverse(matrix)
  expect [inverted[0][0], inverted[0][1], inverted[5][5]].map(it => it.to_fixed(3))
    == ["0.667", "-0.333", "0.500"]
}

test "given enough weeks, the estimates put the hens in the order of their hidden sway" {
  fit = fit_of_shuffled_weeks(60, 0)
  for a in all_hens() {
    for b in all_hens() {
      if founders[a].sway >= founders[b].sway + 20 {
        expect fit.influence_of([a]) > fit.influence_of([b])
      }
    }
  }
}

test "after four weeks, about nine margins in ten hold the long-run figure" {
  truth = fit_of_shuffled_weeks(60, 0)
  var held = 0
  for seed in 1..=50 {
    fit = fit_of_shuffled_weeks(4, seed)
    held += all_hens().count(
      hen => (fit.influence_of([hen]) - truth.influence_of([hen])).abs() <= fit.margin_of([hen])
    )
  }

  expect 85 <= held * 100 / 600 <= 95
}
