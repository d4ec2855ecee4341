// What the player sees of a pen's week. The pen's moods and the hens' egg counts are real, but the
// dice say who makes each gesture and which days she lays, since the truth would give her away.
import random
import ./pen {
  Eggs, Gesture, Mood, PenWeek, beats_in_week, days_in_week, sleep_off, spread, turn_order,
}
import ./seating { Perch, pen_size }

// How the pen looks just after one hen's gesture. The `moods` are the faces, and the sign has
// `pen_mood`.
pub data Scene {
  actor: Perch,
  gesture: Gesture,
  moods: [Mood; pen_size],
  pen_mood: Int,
  eggs: Eggs,
}

pub fn stage(week: PenWeek) -> List<Scene> {
  claim result.size == beats_in_week
  claim result[beats_in_week - 1].eggs == week.eggs
  claim is_true_to_the_pen(result, week)

  var rng = random.new(week.staging_seed)
  head_starts = List.filled_by(pen_size, _ => rng.below(days_in_week))
  var moods: [Mood; pen_size] = [0; pen_size]
  var nests: [Size; pen_size] = [0; pen_size]
  var scenes = List<Scene>()
  for day in 1..=days_in_week {
    invariant scenes.size == (day - 1) * pen_size and is_true_to_the_pen(scenes, week)
    invariant day <= days_in_week or scenes[beats_in_week - 1].eggs == week.eggs

    turns = turn_order(edit rng)
    for turn, actor in turns {
      invariant scenes.size == (day - 1) * pen_size + turn and is_true_to_the_pen(scenes, week)
      invariant turn == 0 or scenes[scenes.size - 1].eggs.nests == nests
      invariant day < days_in_week
        or every done in turns[..turn] { nests[done] == week.eggs.nests[done] }

      stir = week.stirs[scenes.size]
      gesture = spread(edit moods, actor, stir.push)

      // Her eggs come at an even pace, and the last is there by Sunday.
      nests[actor] = (week.eggs.nests[actor] * day + head_starts[actor]) / days_in_week
      scenes.push(Scene { actor, gesture, moods, pen_mood: stir.pen_mood, eggs: Eggs(nests) })
    }

    sleep_off(edit moods)
  }

  scenes
}

// The pen shows a ruffle just when it really had one, and its sign has its real mood.
spec fn is_true_to_the_pen(scenes: [Scene], week: PenWeek) -> Bool {
  scenes.size <= beats_in_week and every beat, scene in scenes {
    (scene.gesture == :ruffle) == (week.stirs[beat].push < 0)
      and scene.pen_mood == week.stirs[beat].pen_mood
  }
}
