// What a hen inherits. The player never sees it while there's still a choice to make.
import random { Rng }

// The thousandths of an egg that a hen makes in a day, when she's neither calm nor restless.
pub type Laying = Int where 0 <= it <= 1200

// How far each of a hen's gestures leans toward calming her companions. A bully's is negative.
pub type Sway = Int where -250 <= it <= 250

pub data Genes { laying: Laying, sway: Sway }

// In the first flock, as in real ones, much of a great layer's success comes at her companions'
// cost. But not all of it does, and the exceptions are the hens worth finding.
pub const founders: [Genes; 12] = [
  Genes { laying: 780, sway: -90 },
  Genes { laying: 700, sway: -65 },
  Genes { laying: 650, sway: -50 },
  Genes { laying: 600, sway: 20 },
  Genes { laying: 590, sway: -20 },
  Genes { laying: 530, sway: 45 },
  Genes { laying: 530, sway: -5 },
  Genes { laying: 480, sway: -35 },
  Genes { laying: 480, sway: 70 },
  Genes { laying: 450, sway: 30 },
  Genes { laying: 410, sway: 75 },
  Genes { laying: 390, sway: 25 },
]

// How far a daughter is from halfway between her parents.
pub type Variation { laying: Int, sway: Int } where laying.abs() <= 170 and sway.abs() <= 110

// What she gains in pushiness helps her own laying and harms her companions.
pub fn Variation.new(edit rng: Rng) -> Variation {
  pushiness = wobble(edit rng, 40)
  laying = 3 * pushiness + wobble(edit rng, 50)
  sway = wobble(edit rng, 50) - 3 * pushiness / 2
  Variation { laying, sway }
}

pub fn inherit(mother: Genes, father: Genes, variation: Variation) -> Genes {
  claim takes_after(result, mother, father)

  laying = (mother.laying + father.laying) / 2 + variation.laying
  sway = (mother.sway + father.sway) / 2 + variation.sway
  Genes { laying: laying.clamp(0, 1200), sway: sway.clamp(-250, 250) }
}

// The limits are the furthest that the dice can take a daughter from halfway between her parents.
pub spec fn takes_after(daughter: Genes, mother: Genes, father: Genes) -> Bool {
  (daughter.laying - (mother.laying + father.laying) / 2).abs() <= 170
    and (daughter.sway - (mother.sway + father.sway) / 2).abs() <= 110
}

// A number from -reach to reach, which is more often near 0.
pub fn wobble(edit rng: Rng, reach: Size) -> Int { rng.below(reach + 1) - rng.below(reach + 1) }
