// One generation of hens, and how the next is bred from it.
//
// The claims about parents spell out 3 hens to a family and 4 families, in place of `family_of` and
// `family_count`, so that a slip in those can't change the claims along with the code.
import json { Json }
import random { Rng }
import ./genes { Genes, Variation, founders, inherit, takes_after }
import ./seating { HenId, Seating, all_hens, flock_size }
import ./week { Entry, Week, is_lived_by, run_week }

pub const family_count = 4
pub const family_size = flock_size / family_count

// The hens who found the next generation's families.
pub type Mothers = List<HenId> where it.size == family_count and are_different(it)

fn are_different(hens: [HenId]) -> Bool { hens.all(hen => hens.count(other => other == hen) == 1) }

// Every hen has a twin brother with her genes, so a cockerel goes by his twin's id.
pub type Cockerel = HenId

// Each family's mother, and her mate.
pub data Parents { mothers: Mothers, mates: List<Cockerel> } where mates.size == family_count
pub Parents is Json

// Each mother gets the next one's twin, and the last gets the first's.
pub fn in_a_ring(mothers: Mothers) -> Parents {
  claim result.mothers == mothers
  claim every family in 0..4 { result.mates[family] == mothers[(family + 1) % 4] }

  Parents { mothers, mates: [mothers[1], mothers[2], mothers[3], mothers[0]] }
}

// The `parents` are of the generation before.
pub type Flock {
  pub readonly genes: List<Genes>,
  pub readonly parents: Parents? = none,
  pub readonly weeks: List<Week> = [],
} where genes.size == flock_size
  // Every week was lived by this flock's own hens, so its moods stayed in their pens.
  claim every week in @weeks { is_lived_by(week, @genes) }

pub fn family_of(hen: HenId) -> Int { hen / family_size }

pub fn hens_of(family: Int) -> List<HenId> { all_hens().filter(hen => family_of(hen) == family) }

pub fn Flock.founding(edit rng: Rng) -> Flock {
  var genes: List<Genes> = founders
  rng.shuffle(edit genes)
  Flock { genes }
}

pub fn Flock.live_week(edit self, seating: Seating, seed: u64) {
  claim @weeks == old @weeks + [run_week(@genes, seating, seed)]
  claim @genes == old @genes and @parents == old @parents

  @weeks.push(run_week(@genes, seating, seed))
}

pub fn Flock.entries(self) -> List<Entry> {
  claim result.size == @weeks.size
  claim every at, week in @weeks {
    result[at].seating == week.seating
      and every hen: HenId { result[at].eggs[hen] == week.eggs_of(hen) }
  }

  @weeks.map(week => week.entry())
}

pub fn Flock.egg_counts(self) -> List<Int> {
  claim result.size == flock_size
  claim every hen: HenId { result[hen] == @weeks.sum(week => week.eggs_of(hen)) }

  all_hens().map(hen => @weeks.sum(week => week.eggs_of(hen)))
}

pub fn Flock.offspring(self, parents: Parents, edit rng: Rng) -> Flock {
  claim result.parents == some(parents) and result.weeks.is_empty()
  claim descends_from(result, self)

  variations = draw_variations(edit rng)
  genes = all_hens().map(chick => {
    family = family_of(chick)
    inherit(@genes[parents.mothers[family]], @genes[parents.mates[family]], variations[chick])
  })

  Flock { genes, parents }
}

// This isn't told who the parents are, so choosing them can't shift the dice that the neighbor
// gets.
fn draw_variations(edit rng: Rng) -> List<Variation> { all_hens().map(_ => Variation(edit rng)) }

// Each brood of three takes after its mother and her mate.
pub spec fn descends_from(chicks: Flock, elders: Flock) -> Bool {
  chicks.parents is some(parents) and every chick: HenId {
    takes_after(
      chicks.genes[chick],
      elders.genes[parents.mothers[chick / 3]],
      elders.genes[parents.mates[chick / 3]],
    )
  }
}

// This is the neighbor's whole method. A tie goes to the hen who's first in his book.
pub fn top_layers(egg_counts: [Int]) -> Mothers {
  require egg_counts.size == flock_size

  // Mothers are four different hens, so this says that he always finds four.
  claim never panics
  claim are_top_layers(result, egg_counts)

  // As an i128, even the lowest Int can be negated.
  ranked = all_hens().sorted_by(hen => -i128(egg_counts[hen]))
  prove ranked[..family_count].sorted().all_distinct(hen => hen)
  ranked[..family_count].sorted()
}

pub spec fn are_top_layers(chosen: [HenId], egg_counts: [Int]) -> Bool {
  every kept in chosen {
    every other: HenId { chosen.has(other) or egg_counts[other] <= egg_counts[kept] }
  }
}
