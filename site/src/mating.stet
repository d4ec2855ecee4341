// Which cockerels the player may give to her mothers.
//
// The claims here spell out 3 hens to a family, 4 families and 2 mates at most. If they used
// `family_of`, `family_count` and `most_mates`, as the code does, a slip in one of those would
// change the claims along with the code, and they'd still be proved.
import json { Json }
import ./flock { Cockerel, Mothers, Parents, family_count, family_of }
import ./seating { HenId, all_hens, flock_size }

const most_mates = 2

// Four matings that the player may hatch.
pub type Pairing = Parents where is_allowed(it)

fn is_allowed(parents: Parents) -> Bool {
  claim result == every family in 0..4 {
    parents.mothers[family] / 3 != parents.mates[family] / 3
      and parents.mates.count_of(parents.mates[family]) <= 2
  }

  for family in 0..family_count {
    mate = parents.mates[family]
    if family_of(mate) == family_of(parents.mothers[family]) { return false }
    if parents.mates.count(other => other == mate) > most_mates { return false }
  }

  true
}

// Why a mother can't have a cockerel.
pub type Bar = own_family | spoken_for

// The mates that have been chosen so far, by their mothers' ids.
pub type Mates { chosen: [Cockerel?; flock_size] = [none; flock_size] }
  // No hen has a cockerel of her own color, and no three hens have the same one.
  claim every hen in 0..flock_size { @chosen[hen] is not some(mate) or mate / 3 != hen / 3 }
  claim every last in 0..flock_size {
    every middle in 0..last {
      every first in 0..middle {
        @chosen[first] is none
          or @chosen[first] != @chosen[middle]
          or @chosen[first] != @chosen[last]
      }
    }
  }

pub Mates is Json

pub fn Mates.new() -> Mates {
  claim every hen: HenId { result.mate_of(hen) is none }

  Mates {}
}

pub fn Mates.mate_of(self, mother: HenId) -> Cockerel? { @chosen[mother] }

pub fn Mates.served_by(self, cockerel: Cockerel) -> List<HenId> {
  claim every hen: HenId { result.has(hen) == (@mate_of(hen) == some(cockerel)) }

  all_hens().filter(hen => @chosen[hen] == cockerel)
}

pub fn Mates.bar_to(self, mother: HenId, cockerel: Cockerel) -> Bar? {
  spec is_her_family = mother / 3 == cockerel / 3
  spec has_two_others = any one in 0..flock_size {
    any other in 0..flock_size {
      one != other
        and one != mother
        and other != mother
        and @mate_of(one) == some(cockerel)
        and @mate_of(other) == some(cockerel)
    }
  }

  claim (result == some(:own_family)) == is_her_family
  claim (result == some(:spoken_for)) == (has_two_others and not is_her_family)

  if family_of(cockerel) == family_of(mother) { return :own_family }
  if @served_by(cockerel).count(hen => hen != mother) >= most_mates { return :spoken_for }
  none
}

// A barred choice changes nothing.
pub fn Mates.choose(edit self, mother: HenId, cockerel: Cockerel) {
  claim if old @bar_to(mother, cockerel) is none {
    @mate_of(mother) == some(cockerel)
  } else {
    identical(self, old self)
  }

  claim every hen: HenId { hen == mother or @mate_of(hen) == old @mate_of(hen) }

  if @bar_to(mother, cockerel) is none { @chosen[mother] = cockerel }
}

pub fn Mates.free(edit self, mother: HenId) {
  claim @mate_of(mother) is none
  claim every hen: HenId { hen == mother or @mate_of(hen) == old @mate_of(hen) }

  @chosen[mother] = none
}

pub fn Mates.pairing(self, mothers: Mothers) -> Pairing? {
  claim never panics
  claim (result is none) == any mother in mothers { @mate_of(mother) is none }
  claim if result is some(pairing) {
    pairing.mothers == mothers
      and every family, mother in mothers { @mate_of(mother) == some(pairing.mates[family]) }
  }

  mates = [
    try @chosen[mothers[0]],
    try @chosen[mothers[1]],
    try @chosen[mothers[2]],
    try @chosen[mothers[3]],
  ]
  Parents { mothers, mates }
}
