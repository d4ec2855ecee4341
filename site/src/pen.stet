// A week in one pen. Nothing here knows that there are other pens.
import random { Rng }
import ./genes { Genes, wobble }
import ./seating { Perch, pen_size }

pub const days_in_week = 7

// Each hen makes one gesture a day, and the hens take turns.
pub const beats_in_week = days_in_week * pen_size

pub type Beat = Int where 0 <= it < beats_in_week

const deepest_mood = 3000

// A restless hen is below 0, and a calm one is above.
pub type Mood = Int where -deepest_mood <= it <= deepest_mood

pub type Gesture = ruffle | stretch

// Every hen goes through these once a week, in any order. So a bully has her sleepy days and a
// soother her cross ones, though over a week the bully still ruffles more.
const whims = [-150, -100, -50, 0, 50, 100, 150]

const whole_egg = 1000

// Each hen's nest, and the tally on the pen's gate.
pub type Eggs { pub readonly nests: [Size; pen_size], pub readonly total: Size }
  claim @total == @nests[0] + @nests[1] + @nests[2]

pub fn Eggs.new(nests: [Size; pen_size]) -> Eggs { Eggs { nests, total: nests.sum() } }

fn Eggs.lay(edit self, perch: Perch) {
  @nests[perch] += 1
  @total += 1
}

// How the pen really stands just after one hen's gesture. This shows who's behind its mood, so it
// stays private.
data Step { actor: Perch, push: Int, moods: [Mood; pen_size], eggs: Eggs }
type Steps = List<Step> where it.size == beats_in_week

// How hard somebody pushed her companions' moods, and the pen's average mood afterward.
pub data Stir { push: Int, pen_mood: Int }

// All that other files can know of a pen's week. It has nothing about any one hen but her egg
// count, so no view can give her away.
pub data PenWeek { stirs: List<Stir>, eggs: Eggs, staging_seed: u64 }
  where stirs.size == beats_in_week

// What nobody can see of a hen during the week.
type Inner { genes: Genes, whims: [Int; days_in_week], luck: Int, egg_so_far: Int }

fn Inner.new(genes: Genes, edit rng: Rng) -> Inner {
  var order = whims
  rng.shuffle(edit order)
  Inner { genes, whims: order, luck: wobble(edit rng, 90), egg_so_far: 300 + rng.below(401) }
}

// She passes on a little of whatever mood she has caught.
fn Inner.push_on(self, day: Int, mood: Mood) -> Int { @genes.sway + @whims[day] + mood / 10 }

// Returns true if she lays today. Calm speeds an egg along, but never past one a day.
fn Inner.grow_egg(edit self, mood: Mood) -> Bool {
  @egg_so_far += (@genes.laying + @luck + mood).clamp(0, whole_egg)
  if @egg_so_far < whole_egg { return false }
  @egg_so_far -= whole_egg
  true
}

// One hen's gesture moves the moods of the other two.
pub fn spread(edit moods: [Mood; pen_size], actor: Perch, push: Int) -> ignorable Gesture {
  claim moods[actor] == old moods[actor]

  // A ruffle never calms anyone, and a stretch never upsets anyone.
  claim every perch: Perch {
    match result {
      :ruffle => moods[perch] <= old moods[perch]
      :stretch => moods[perch] >= old moods[perch]
    }
  }

  for perch in 0..pen_size {
    if perch != actor {
      moods[perch] = (moods[perch] + push).clamp(-deepest_mood, deepest_mood)
    }
  }

  if push < 0 { :ruffle } else { :stretch }
}

pub fn turn_order(edit rng: Rng) -> [Perch; pen_size] {
  claim every perch: Perch { result.has(perch) }

  var turns: [Perch; pen_size] = [0, 1, 2]
  rng.shuffle(edit turns)
  turns
}

// A night's sleep wears some of any mood away.
pub fn sleep_off(edit moods: [Mood; pen_size]) {
  for edit mood in moods { mood = mood * 2 / 3 }
}

// Everyone starts the week rested, so no hen carries a mood in from the pen that she has left.
fn live_steps(hens: [Genes; pen_size], edit rng: Rng) -> Steps {
  var inners = hens.map(genes => Inner(genes, edit rng))
  var moods: [Mood; pen_size] = [0; pen_size]
  var eggs = Eggs([0; pen_size]), steps = List<Step>()
  for day in 0..days_in_week {
    for actor in turn_order(edit rng) {
      push = inners[actor].push_on(day, moods[actor])
      spread(edit moods, actor, push)
      if inners[actor].grow_egg(moods[actor]) { eggs.lay(actor) }
      steps.push(Step { actor, push, moods, eggs })
    }

    sleep_off(edit moods)
  }

  steps
}

fn leave_out_who(steps: Steps, staging_seed: u64) -> PenWeek {
  claim result.eggs == steps[beats_in_week - 1].eggs

  PenWeek {
    stirs: steps.map(step => Stir { push: step.push, pen_mood: step.moods.sum() / pen_size }),
    eggs: steps[beats_in_week - 1].eggs,
    staging_seed,
  }
}

pub fn live_week(hens: [Genes; pen_size], seed: u64) -> PenWeek {
  var rng = random.new(seed)
  steps = live_steps(hens, edit rng)
  leave_out_who(steps, rng.next())
}

// Whoever really made each gesture, felt each mood or laid on each day, the same week comes out of
// this file, so long as the pen as a whole felt the same and each hen ended with as many eggs.
pub proof fn only_egg_counts_tell_hens_apart(one: Steps, other: Steps, staging_seed: u64) {
  require every beat: Beat {
    one[beat].push == other[beat].push and one[beat].moods.sum() == other[beat].moods.sum()
  }

  require one[beats_in_week - 1].eggs.nests == other[beats_in_week - 1].eggs.nests
  claim leave_out_who(one, staging_seed) == leave_out_who(other, staging_seed)
}
