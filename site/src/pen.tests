const plain = Genes { laying: 550, sway: 0 }
const bully = Genes { laying: 800, sway: -100 }
const soother = Genes { laying: 400, sway: 100 }

fn steps_of(hens: [Genes; 3], seed: u64) -> Steps {
  var rng = random.new(seed)
  live_steps(hens, edit rng)
}

fn eggs_in_50_weeks(hens: [Genes; 3], perch: Perch) -> Int {
  List.filled_by(50, week => live_week(hens, u64(week)).eggs.nests[perch]).sum()
}

test "nobody lays more than a bully, and her companions are left restless" (seed: u64) {
  ending = steps_of([bully, plain, plain], seed)[beats_in_week - 1]
  expect ending.eggs.nests[0] >= max(ending.eggs.nests[1], ending.eggs.nests[2])
  expect ending.moods[1] + ending.moods[2] < 0
}

test "a lucky companion can tie with a bully for a week, but is far behind over many" {
  pen = [bully, plain, plain]
  expect live_week(pen, 705).eggs.nests == [4, 3, 4]
  expect eggs_in_50_weeks(pen, 0) > eggs_in_50_weeks(pen, 2) + 100
}

test "the same hen lays more beside a soother, and less beside a bully" {
  usual = eggs_in_50_weeks([plain, plain, plain], 0)
  expect eggs_in_50_weeks([plain, plain, soother], 0) > usual + 50
  expect eggs_in_50_weeks([plain, plain, bully], 0) < usual - 50
}

fn ruffles_beside(companion: Genes) -> Int {
  weeks = List.filled_by(50, week => steps_of([plain, companion, companion], u64(week)))
  weeks.sum(week => week.count(it => it.actor == 0 and it.push < 0))
}

test "restlessness is passed on by a hen who only caught it" {
  expect ruffles_beside(bully) > ruffles_beside(soother) + 25
}

test "no hen lays more than an egg a day" (hens: [Genes; 3], seed: u64) {
  for beat, step in steps_of(hens, seed) {
    expect step.eggs.nests.all(eggs => eggs <= beat / 3 + 1)
  }
}

test "a gesture moves both companions by its strength" {
  var moods: [Mood; 3] = [10, 20, -2990]
  expect spread(edit moods, 1, -30) == :ruffle
  expect moods == [-20, 20, -3000]
  expect spread(edit moods, 0, 50) == :stretch
  expect moods == [-20, 70, -2950]
}

test "each step follows from the last, by the gesture of the hen that it names" (
  hens: [Genes; 3],
  seed: u64,
) {
  var moods: [Mood; 3] = [0; 3], eggs = Eggs([0; 3])
  for day in steps_of(hens, seed).chunks(3) {
    expect day.map(it => it.actor).sorted() == [0, 1, 2]
    for step in day {
      for perch in 0..3 {
        (calmed, laid) =
          (step.moods[perch] - moods[perch], step.eggs.nests[perch] - eggs.nests[perch])
        if perch == step.actor {
          expect calmed == 0 and 0 <= laid <= 1
        } else {
          expect laid == 0 and if step.push < 0 { calmed <= 0 } else { calmed >= 0 }
        }
      }

      (moods, eggs) = (copy step.moods, step.eggs)
    }

    // A third of any mood wears off overnight.
    for edit mood in moods { mood = mood * 2 / 3 }
  }
}

test "a week keeps the push of each real gesture, and the pen's real mood after it" (
  hens: [Genes; 3],
  seed: u64,
) {
  steps = steps_of(hens, seed)
  expect live_week(hens, seed).stirs.map(it => (it.push, it.pen_mood))
    == steps.map(it => (it.push, (it.moods[0] + it.moods[1] + it.moods[2]) / 3))
}
