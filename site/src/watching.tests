// What a player can learn by watching a week, with no notebook.
import ./flock { Flock, in_a_ring, top_layers }
import ./game { Game, season_count, weeks_in_season }
import ./medals { Medal }
import ./pen { Gesture, beats_in_week }
import ./quail { Demeanor, demeanor_of }
import ./scenes { Scene }
import ./seating { Perch, Seating, all_hens, pen_count }

// All that the page shows of one pen's week, and the hidden influence of the hen on each perch.
data Watched { scenes: List<Scene>, sways: List<Int> }

fn pens_of(flock: Flock) -> List<Watched> {
  flock.weeks.flat_map(week => List.filled_by(pen_count, pen => Watched {
    scenes: List.filled_by(beats_in_week, beat => week.scene(pen, beat)),
    sways: week.seating.hens_in(pen).map(hen => Int(flock.genes[hen].sway)),
  }))
}

type Side = mine | neighbor

fn first_weeks(side: Side) -> List<Watched> {
  List.filled_by(300, seed => u32(seed)).flat_map(seed => {
    var game = Game(seed)
    game.live_week(Seating.by_family())
    pens_of(if side == :mine { game.now.mine } else { game.now.neighbor })
  })
}

type Quirk = ruffles_most | calmest_face | most_restless_face

fn Quirk.score(self, scenes: [Scene], perch: Perch) -> Int {
  calm = Int(demeanor_of(scenes[beats_in_week - 1].moods[perch]))
  match self {
    :ruffles_most => scenes.count(it => it.actor == perch and it.gesture == :ruffle)
    :calmest_face => calm
    :most_restless_face => -calm
  }
}

test "a hen who stands out is her pen's worst influence a third of the time, and its best as often" {
  quirk = each(Quirk.all)
  var pens = 0, worst = 0, best = 0
  for pen in first_weeks(each(Side.all)) {
    scores = List.filled_by(3, perch => quirk.score(pen.scenes, perch))
    top = scores.find_where(score => scores.count(other => other >= score) == 1) else continue
    pens += 1
    if pen.sways[top] == pen.sways.min() { worst += 1 }
    if pen.sways[top] == pen.sways.max() { best += 1 }
  }

  expect pens >= 100
  expect 25 * pens <= 100 * worst <= 42 * pens
  expect 25 * pens <= 100 * best <= 42 * pens
}

type Counting = her_own | her_pens

// A whole game, in which the player never regroups, and breeds from the hens with most stretches.
fn play_by_watching(seed: u32, counting: Counting = :her_own) -> Game {
  var game = Game(seed)
  for _ in 0..season_count {
    for _ in 0..weeks_in_season { game.live_week(Seating.by_family()) }
    pens = pens_of(game.now.mine)
    weeks = pens.chunks(pen_count).list()
    stretches = all_hens().map(hen => weeks.sum(week => week[hen / 3].scenes.count(scene => {
      scene.gesture == :stretch and (counting == :her_pens or scene.actor == hen % 3)
    })))

    game.hatch(in_a_ring(top_layers(stretches)))
  }

  game.live_week(Seating.by_family())
  game
}

fn golds_in_60_games(counting: Counting) -> Int {
  totals = List.filled_by(
    60,
    seed => play_by_watching(u32(seed), counting: counting).now.mine.weeks[0].total(),
  )
  totals.count(eggs => eggs >= Medal.gold.eggs)
}

// Sisters start in one pen, so its mood says something about their family.
test "counting a hen's stretches wins no more gold than counting her pen's" {
  expect golds_in_60_games(:her_own) <= golds_in_60_games(:her_pens)
}

// Everything that there is to see of a hen at one moment.
type Sight =
  | gesturing
  | ruffling
  | stretching
  | face
  | face_changing
  | eggs_so_far
  | laying_at_a_ruffle
  | laying_at_a_stretch

fn Sight.at(self, scenes: [Scene], beat: Int, perch: Perch) -> Int {
  (now, before) = (scenes[beat], scenes.get(beat - 1))
  face = demeanor_of(now.moods[perch])
  lays = now.eggs.nests[perch] > (before.map(it => it.eggs.nests[perch]) else 0)
  is_seen = match self {
    :face => return Int(face)
    :eggs_so_far => return now.eggs.nests[perch]
    :gesturing => now.actor == perch
    :ruffling => now.actor == perch and now.gesture == :ruffle
    :stretching => now.actor == perch and now.gesture == :stretch
    :face_changing => face != demeanor_of(before.map(it => it.moods[perch]) else 0)
    :laying_at_a_ruffle => lays and now.gesture == :ruffle
    :laying_at_a_stretch => lays and now.gesture == :stretch
  }

  if is_seen { 1 } else { 0 }
}

// Takes every two companions who laid alike, and counts how often the one who showed more of this
// sight in those beats was the worse influence, and how often the better.
fn guesses(pens: [Watched], sight: Sight, from: Int, to: Int) -> (Int, Int) {
  var worse = 0, better = 0
  for pen in pens {
    nests = pen.scenes[beats_in_week - 1].eggs.nests
    for (a, b) in [(0, 1), (0, 2), (1, 2)] {
      if nests[a] != nests[b] { continue }
      var lead = 0
      for beat in from..to {
        lead += sight.at(pen.scenes, beat, a) - sight.at(pen.scenes, beat, b)
      }

      agreement = lead * (pen.sways[a] - pen.sways[b])
      if agreement < 0 { worse += 1 }
      if agreement > 0 { better += 1 }
    }
  }

  (worse, better)
}

test "of two companions who lay alike, nothing that's shown picks the worse more than a coin would" {
  set_time_limit(120s)
  side = each(Side.all)
  pens = List
    .filled_by(60, seed => play_by_watching(u32(seed)))
    .flat_map(game => game.seasons())
    .flat_map(season => pens_of(if side == :mine { season.mine } else { season.neighbor }))

  var tells = List<Text>()
  for sight in Sight.all {
    expect guesses(pens, sight, 19, 21) != (0, 0)
    for (from, to) in [(0, 21), (0, 2), (2, 11), (11, 21), (19, 21)] {
      (worse, better) = guesses(pens, sight, from, to)

      // A fair coin strays by four standard deviations about once in 16,000 tries.
      if (worse - better).pow(2) > 16 * (worse + better) {
        tells.push("{sight.name} in {from}..{to}: {worse} to {better}")
      }
    }
  }

  expect tells == []
}

test "restless pens show more ruffles than stretches, and calm pens more stretches" {
  pens = first_weeks(each(Side.all))
  (airs, usual) = each(
    ([Demeanor.frantic, :restless], Gesture.ruffle),
    ([Demeanor.calm, :blissful], Gesture.stretch),
  )
  scenes = pens
    .filter(pen => airs.has(demeanor_of(pen.scenes[beats_in_week - 1].pen_mood)))
    .flat_map(pen => pen.scenes)
  expect 2 * scenes.count(it => it.gesture == usual) > scenes.size
}

test "faces keep changing through the week, and companions' faces often differ" {
  pens = first_weeks(:mine)
  var changes = 0, mixed_scenes = 0
  for pen in pens {
    for beat, scene in pen.scenes {
      changes += [0, 1, 2].sum(perch => Sight.face_changing.at(pen.scenes, beat, perch))
      faces = Set.of(scene.moods.map(mood => demeanor_of(mood)))
      if faces.size > 1 { mixed_scenes += 1 }
    }
  }

  expect changes >= 14 * pens.size
  expect 2 * mixed_scenes >= beats_in_week * pens.size
}
