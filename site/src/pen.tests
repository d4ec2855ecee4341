const plain = Genes { laying: 550, sway: 0 }
const bully = Genes { laying: 800, sway: -100 }
const soother = Genes { laying: 400, sway: 100 }

fn eggs_in_50_weeks(hens: [Genes; 3], perch: Perch) -> Int {
  List.filled_by(50, week => live_week(hens, u64(week)).ending().eggs.nests[perch]).sum()
}

test "nobody lays more than a bully, and her companions are left restless" (seed: u64) {
  ending = live_week([bully, plain, plain], seed).ending()
  expect ending.eggs.nests[0] >= max(ending.eggs.nests[1], ending.eggs.nests[2])
  expect ending.moods[1] + ending.moods[2] < 0
}

test "a lucky companion can tie with a bully for a week, but is far behind over many" {
  pen = [bully, plain, plain]
  expect live_week(pen, 705).ending().eggs.nests == [4, 3, 4]
  expect eggs_in_50_weeks(pen, 0) > eggs_in_50_weeks(pen, 2) + 100
}

test "the same hen lays more beside a soother, and less beside a bully" {
  usual = eggs_in_50_weeks([plain, plain, plain], 0)
  expect eggs_in_50_weeks([plain, plain, soother], 0) > usual + 50
  expect eggs_in_50_weeks([plain, plain, bully], 0) < usual - 50
}

fn ruffles_beside(companion: Genes) -> Int {
  weeks = List.filled_by(50, week => live_week([plain, companion, companion], u64(week)))
  weeks.sum(week => week.scenes.count(it => it.actor == 0 and it.gesture == :ruffle))
}

test "restlessness is passed on by a hen who only caught it" {
  expect ruffles_beside(bully) > ruffles_beside(soother) + 25
}

test "no hen lays more than an egg a day" (hens: [Genes; 3], seed: u64) {
  for beat, scene in live_week(hens, seed).scenes {
    expect scene.eggs.nests.all(eggs => eggs <= beat / 3 + 1)
  }
}

test "a gesture moves both companions by its strength" {
  var moods: [Mood; 3] = [10, 20, -2990]
  expect spread(edit moods, 1, -30) == :ruffle
  expect moods == [-20, 20, -3000]
  expect spread(edit moods, 0, 50) == :stretch
  expect moods == [-20, 70, -2950]
}

test "each scene follows from the last, by the gesture of the hen that it names" (
  hens: [Genes; 3],
  seed: u64,
) {
  var moods: [Mood; 3] = [0; 3], eggs = Eggs()
  for day in live_week(hens, seed).scenes.chunks(3) {
    expect day.map(it => it.actor).sorted() == [0, 1, 2]
    for scene in day {
      for perch in 0..3 {
        (calmed, laid) =
          (scene.moods[perch] - moods[perch], scene.eggs.nests[perch] - eggs.nests[perch])
        if perch == scene.actor {
          expect calmed == 0 and 0 <= laid <= 1
        } else {
          expect laid == 0 and if scene.gesture == :ruffle { calmed <= 0 } else { calmed >= 0 }
        }
      }

      (moods, eggs) = (copy scene.moods, scene.eggs)
    }

    // A third of any mood wears off overnight.
    for edit mood in moods { mood = mood * 2 / 3 }
  }
}
