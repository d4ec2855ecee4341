// A week in all four pens, and what a smallholder can write down about it.
import random
import ./genes { Genes }
import ./pen { Beat, Eggs, PenWeek, beats_in_week, live_week }
import ./scenes { Scene, stage }
import ./seating {
  HenId, PenId, Perch, Seating, all_hens, flock_size, pen_count, pens_add_up_to_the_flock,
}

pub data Week { seating: Seating, pens: [PenWeek; pen_count] }

// One week in the notebook. It has no genes and no moods, so no estimate can peek at them.
pub data Entry { seating: Seating, eggs: List<Size> } where eggs.size == flock_size

pub fn run_week(genes: [Genes], seating: Seating, seed: u64) -> Week {
  require genes.size == flock_size
  claim result.seating == seating

  Week {
    seating,
    pens: [
      run_pen(genes, seating, seed, 0),
      run_pen(genes, seating, seed, 1),
      run_pen(genes, seating, seed, 2),
      run_pen(genes, seating, seed, 3),
    ],
  }
}

// Each pen has its own run of luck, so that not even the dice join one pen to another.
fn run_pen(genes: [Genes], seating: Seating, seed: u64, pen: PenId) -> PenWeek {
  [first, second, third] = seating.hens_in(pen)
  var luck = random.stream(seed, pen)
  live_week([genes[first], genes[second], genes[third]], luck.next())
}

// Whether hens with these genes could have lived this week, each pen by itself.
pub spec fn is_lived_by(week: Week, genes: [Genes]) -> Bool {
  genes.size == flock_size and any seed: u64 {
    run_week(genes, week.seating, seed) returns _ and run_week(genes, week.seating, seed) == week
  }
}

pub fn Week.eggs_of(self, hen: HenId) -> Size {
  // She's credited with what's in the nest under her own perch, after the week's last gesture.
  claim every pen: PenId {
    every perch: Perch {
      @seating.hen_at(pen, perch) != hen or @pens[pen].eggs.nests[perch] == result
    }
  }

  @pens[@seating.pen_of(hen)].eggs.nests[@seating.perch_of(hen)]
}

// With no beat, this is how the week ended.
pub fn Week.scene(self, pen: PenId, beat: Beat?) -> Scene {
  claim if beat is none { result.eggs == @pens[pen].eggs }

  stage(@pens[pen])[beat else (beats_in_week - 1)]
}

// The scene with the hens seated as they are now. A pen whose company has changed has none, since
// its eggs and moods aren't theirs.
pub fn Week.reseated_scene(self, now: Seating, pen: PenId, beat: Beat?) -> Scene? {
  claim (result is not none)
    == every hen: HenId { (now.pen_of(hen) == pen) == (@seating.pen_of(hen) == pen) }

  // Wherever a hen perches, the eggs beneath her are her own, and the pen has lost none.
  claim if result is some(seen) and beat is none {
    seen.eggs.total == @pens[pen].eggs.total
      and every perch: Perch { seen.eggs.nests[perch] == @eggs_of(now.hen_at(pen, perch)) }
  }

  hens = now.hens_in(pen)
  if hens.any(hen => @seating.pen_of(hen) != pen) { return none }
  scene = @scene(pen, beat)
  [first, second, third] = [
    @seating.perch_of(hens[0]),
    @seating.perch_of(hens[1]),
    @seating.perch_of(hens[2]),
  ]
  Scene {
    ..scene,
    actor: now.perch_of(@seating.hen_at(pen, scene.actor)),
    moods: [scene.moods[first], scene.moods[second], scene.moods[third]],
    eggs: Eggs([scene.eggs.nests[first], scene.eggs.nests[second], scene.eggs.nests[third]]),
  }
}

pub fn Week.total(self) -> Int { @pens.sum(pen => pen.eggs.total) }

pub fn Week.entry(self) -> Entry {
  claim result.seating == @seating
  claim every hen: HenId { result.eggs[hen] == @eggs_of(hen) }

  Entry { seating: @seating, eggs: all_hens().map(hen => @eggs_of(hen)) }
}

// Whoever is in the other pens, every gesture, mood and egg in this one stays the same.
pub proof fn moods_stay_in_their_pen(
  genes: [Genes],
  seating: Seating,
  other_genes: [Genes],
  other_seating: Seating,
  seed: u64,
  pen: PenId,
) {
  require genes.size == flock_size and other_genes.size == flock_size
  require every perch: Perch {
    genes[seating.hen_at(pen, perch)] == other_genes[other_seating.hen_at(pen, perch)]
  }

  claim run_week(genes, seating, seed).pens[pen]
    == run_week(other_genes, other_seating, seed).pens[pen]
}

// So does all that's shown of it.
pub proof fn scenes_stay_in_their_pen(one: Week, other: Week, pen: PenId, beat: Beat?) {
  require one.pens[pen] == other.pens[pen]
  claim if one.scene(pen, beat) returns seen and other.scene(pen, beat) returns also_seen {
    seen == also_seen
  }
}

// The tally on a gate is the sum of what the notebook has for the hens who lived behind it.
pub proof fn pen_total_is_its_hens_eggs(week: Week, pen: PenId) {
  claim week.pens[pen].eggs.total
    == week.entry().eggs[week.seating.hen_at(pen, 0)]
      + week.entry().eggs[week.seating.hen_at(pen, 1)]
      + week.entry().eggs[week.seating.hen_at(pen, 2)]
}

// The flock's total, which decides the fair, is the sum of what the notebook has for its hens.
pub proof fn flock_total_is_its_hens_eggs(week: Week) {
  claim week.total() == week.entry().eggs.sum()

  spec eggs = week.entry().eggs
  prove every pen: PenId { week.pens[pen].eggs.total == week.seating.sum_in(pen, eggs) }

  pens_add_up_to_the_flock(week.seating, eggs)
}
