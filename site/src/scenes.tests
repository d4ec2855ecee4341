import ./genes { Genes, founders }
import ./pen { live_week }

test "each scene follows from the last, by the gesture of the hen that it names" (
  hens: [Genes; 3],
  seed: u64,
) {
  var moods: [Mood; 3] = [0; 3], eggs = Eggs([0; 3])
  for day in stage(live_week(hens, seed)).chunks(3) {
    expect day.map(it => it.actor).sorted() == [0, 1, 2]
    for scene in day {
      for perch in 0..3 {
        (calmed, laid) =
          (scene.moods[perch] - moods[perch], scene.eggs.nests[perch] - eggs.nests[perch])
        if perch == scene.actor {
          expect calmed == 0 and 0 <= laid <= 1
        } else {
          expect laid == 0 and if scene.gesture == :ruffle { calmed <= 0 } else { calmed >= 0 }
        }
      }

      (moods, eggs) = (copy scene.moods, scene.eggs)
    }

    // A third of any mood wears off overnight.
    for edit mood in moods { mood = mood * 2 / 3 }
  }
}

// Each night's rounding can part them by less than 1, and a third of that wears off by the next.
test "the faces average out to the mood on the sign" (first: u8, seed: u64) {
  hens = [founders[first % 12], founders[first / 12 % 12], founders[seed % 12]]
  for scene in stage(live_week(hens, seed)) {
    expect (scene.moods.sum() / 3 - scene.pen_mood).abs() <= 4
  }
}
