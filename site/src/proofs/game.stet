// Rules that compare two ways in which a game could go.
part of game

import ../seating { PenId }
import ../week { moods_stay_in_their_pen, run_week }

fn Game.after_week(take self, seating: Seating) -> Game {
  @live_week(seating)
  self
}

fn Game.next_seed(take self) -> u64 { @rng.next() }

// However the player groups the other nine hens, these three have the very same week.
pub proof fn regrouping_leaves_other_pens_alone(
  game: Game,
  one: Seating,
  other: Seating,
  pen: PenId,
) {
  require game.phase() is :grouping | :fair
  require one.hens_in(pen) == other.hens_in(pen)

  spec week = game.now.mine.weeks.size
  claim game.after_week(one).now.mine.weeks[week].pens[pen]
    == game.after_week(other).now.mine.weeks[week].pens[pen]

  spec genes = game.now.mine.genes
  spec seed = game.next_seed()
  prove game.after_week(one).now.mine.weeks[week] == run_week(genes, one, seed)
  prove game.after_week(other).now.mine.weeks[week] == run_week(genes, other, seed)
  moods_stay_in_their_pen(genes, one, genes, other, seed, pen)
}

fn Game.after_hatching(take self, parents: Parents) -> Game {
  @hatch(parents)
  self
}

// Two games have got equally far, with the same dice and the same neighbor. The player's flocks may
// have nothing in common.
spec fn are_alike_over_the_hedge(a: Game, b: Game) -> Bool {
  a.now.neighbor == b.now.neighbor
    and identical(a.rng, b.rng)
    and a.past.size == b.past.size
    and a.now.mine.weeks.size == b.now.mine.weeks.size
}

// Such games stay alike after every turn, so nothing that the player does reaches the neighbor.
pub proof fn no_seating_reaches_the_neighbor(a: Game, b: Game, one: Seating, other: Seating) {
  require are_alike_over_the_hedge(a, b)
  claim are_alike_over_the_hedge(a.after_week(one), b.after_week(other))
}

pub proof fn no_choice_reaches_the_neighbor(a: Game, b: Game, one: Parents, other: Parents) {
  require are_alike_over_the_hedge(a, b)
  claim are_alike_over_the_hedge(a.after_hatching(one), b.after_hatching(other))
}

// Once a season has a headline, no turn changes it.
pub proof fn headlines_stand(game: Game, generation: Int, seating: Seating, parents: Parents) {
  require game.standouts(generation) is not none
  claim if game.after_week(seating).standouts(generation) returns later {
    later == game.standouts(generation)
  }

  claim if game.after_hatching(parents).standouts(generation) returns later {
    later == game.standouts(generation)
  }
}
