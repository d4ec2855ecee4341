// One generation of hens, and how the next is bred from it.
import random { Rng }
import ./genes { Genes, Variation, founders, inherit, takes_after }
import ./seating { HenId, Seating, all_hens, flock_size }
import ./week { Entry, Week, is_lived_by, run_week }

pub const family_count = 4
pub const family_size = flock_size / family_count

// The hens who found the next generation's families.
pub type Mothers = List<HenId> where it.size == family_count and are_different(it)

fn are_different(hens: [HenId]) -> Bool { hens.all(hen => hens.count(other => other == hen) == 1) }

// The `mothers` are hens of the generation before, one for each family.
pub type Flock {
  pub readonly genes: List<Genes>,
  pub readonly mothers: Mothers? = none,
  pub readonly weeks: List<Week> = [],
} where genes.size == flock_size
  // Every week was lived by this flock's own hens, so its moods stayed in their pens.
  claim every week in @weeks { is_lived_by(week, @genes) }

pub fn family_of(hen: HenId) -> Int { hen / family_size }

pub fn Flock.founding(edit rng: Rng) -> Flock {
  var genes: List<Genes> = founders
  rng.shuffle(edit genes)
  Flock { genes }
}

pub fn Flock.live_week(edit self, seating: Seating, seed: u64) {
  claim @weeks == old @weeks + [run_week(@genes, seating, seed)]
  claim @genes == old @genes and @mothers == old @mothers

  @weeks.push(run_week(@genes, seating, seed))
}

pub fn Flock.entries(self) -> List<Entry> {
  claim result.size == @weeks.size
  claim every at, week in @weeks {
    result[at].seating == week.seating
      and every hen: HenId { result[at].eggs[hen] == week.eggs_of(hen) }
  }

  @weeks.map(week => week.entry())
}

pub fn Flock.egg_counts(self) -> List<Int> {
  claim result.size == flock_size
  claim every hen: HenId { result[hen] == @weeks.sum(week => week.eggs_of(hen)) }

  all_hens().map(hen => @weeks.sum(week => week.eggs_of(hen)))
}

// Each mother is paired with a cockerel from the next one's family, who has that hen's genes.
pub fn Flock.offspring(self, mothers: Mothers, edit rng: Rng) -> Flock {
  claim result.mothers == some(mothers) and result.weeks.is_empty()
  claim descends_from(result, self)

  variations = draw_variations(edit rng)
  genes = all_hens().map(chick => {
    family = family_of(chick)
    inherit(
      @genes[mothers[family]],
      @genes[mothers[(family + 1) % family_count]],
      variations[chick],
    )
  })

  Flock { genes, mothers }
}

// This isn't told who the parents are, so choosing them can't shift the dice that the neighbor
// gets.
fn draw_variations(edit rng: Rng) -> List<Variation> { all_hens().map(_ => Variation(edit rng)) }

// Each brood of three takes after its mother and the next one. The first comes after the last.
pub spec fn descends_from(chicks: Flock, parents: Flock) -> Bool {
  chicks.mothers is some(mothers) and every chick: HenId {
    takes_after(
      chicks.genes[chick],
      parents.genes[mothers[chick / 3]],
      parents.genes[mothers[(chick / 3 + 1) % 4]],
    )
  }
}

// This is the neighbor's whole method. A tie goes to the hen who's first in his book.
pub fn top_layers(egg_counts: [Int]) -> Mothers {
  require egg_counts.size == flock_size

  // Mothers are four different hens, so this says that he always finds four.
  claim never panics
  claim are_top_layers(result, egg_counts)

  // As an i128, even the lowest Int can be negated.
  ranked = all_hens().sorted_by(hen => -i128(egg_counts[hen]))
  prove ranked[..family_count].sorted().all_distinct(hen => hen)
  ranked[..family_count].sorted()
}

pub spec fn are_top_layers(chosen: [HenId], egg_counts: [Int]) -> Bool {
  every kept in chosen {
    every other: HenId { chosen.has(other) or egg_counts[other] <= egg_counts[kept] }
  }
}
