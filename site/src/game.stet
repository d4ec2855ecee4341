// The whole contest: four seasons of watching and breeding, and then a week at the county fair.
import json { Json }
import random { Rng }
import ./flock { Flock, Mothers, Parents, are_top_layers, descends_from, in_a_ring, top_layers }
import ./forecast { Brood, broods_of }
import ./influence { read_flock }
import ./mating { Pairing }
import ./seating { Seating }
import ./standouts { Standouts, standouts_of }

part proofs/game

pub const season_count = 4
pub const weeks_in_season = 4

// One generation on each side of the hedge.
pub data Season { mine: Flock, neighbor: Flock }

pub type Phase = grouping | choosing | fair | over

// No player can make a `breed` turn today. It's how a game that was saved before mates could be
// chosen hatches, and it keeps the name that those saves have for it.
pub type Turn = week(Seating) | hatch(Pairing) | breed(Mothers)
pub Turn is Json

pub type Game { pub readonly past: List<Season>, pub readonly now: Season, rng: Rng }
  // On each side of the hedge, every generation comes from that side's own chosen hens.
  claim every at in 1..@past.size { follows(@past[at], @past[at - 1]) }
  claim if @past.last() is some(previous) { follows(@now, previous) }

spec fn follows(season: Season, previous: Season) -> Bool {
  descends_from(season.mine, previous.mine) and descends_from(season.neighbor, previous.neighbor)
}

pub fn Game.new(seed: u32) -> Game {
  claim result.now.mine == result.now.neighbor

  var rng = random.new(seed)
  flock = Flock.founding(edit rng)
  Game { past: [], now: Season { mine: flock, neighbor: flock }, rng }
}

pub fn replay(seed: u32, turns: [Turn]) -> Game {
  var game = Game(seed)
  for turn in turns {
    match turn {
      :week(seating) => game.live_week(seating)
      :hatch(pairing) => game.hatch(pairing)
      :breed(mothers) => game.hatch(in_a_ring(mothers))
    }
  }

  game
}

pub fn Game.phase(self) -> Phase {
  weeks = @now.mine.weeks.size
  if @past.size >= season_count {
    return if weeks == 0 { :fair } else { :over }
  }

  if weeks < weeks_in_season { :grouping } else { :choosing }
}

pub fn Game.seasons(self) -> List<Season> { @past + [@now] }

// The broods that make up the player's flock in a generation. The first has none, and nor has one
// that hasn't hatched.
pub fn Game.broods(self, generation: Int) -> List<Brood> {
  claim if 1 <= generation <= @past.size {
    @seasons()[generation].mine.parents is some(parents)
      and result == broods_of(parents, @past[generation - 1].mine.entries())
  } else {
    result.is_empty()
  }

  if not (1 <= generation <= @past.size) { return [] }
  chicks = @past.get(generation) else @now
  broods_of(
    chicks.mine.parents else panic("chicks have parents"),
    @past[generation - 1].mine.entries(),
  )
}

// Whom a generation's headline names. A season that's under way has none, and nor has the fair.
pub fn Game.standouts(self, generation: Int) -> Standouts? {
  spec has_just_ended = generation == @past.size
    and generation < season_count
    and @now.mine.weeks.size >= weeks_in_season
  claim if 0 <= generation < @past.size or has_just_ended {
    result == standouts_of(read_flock(@seasons()[generation].mine.entries()))
  } else {
    result is none
  }

  if generation == @past.size and @phase() == :choosing {
    return standouts_of(read_flock(@now.mine.entries()))
  }

  season = try @past.get(generation)
  standouts_of(read_flock(season.mine.entries()))
}

// The neighbor pens his hens any old how. Out of turn, this does nothing.
pub fn Game.live_week(edit self, seating: Seating) {
  spec is_in_turn = old @phase() is :grouping | :fair
  claim if not is_in_turn { identical(self, old self) }
  claim @past == old @past
  claim if is_in_turn {
    gains_a_week(old @now.mine, @now.mine) and gains_a_week(old @now.neighbor, @now.neighbor)
  }

  claim if is_in_turn { @now.mine.weeks.last()?.seating == some(seating) }

  if @phase() is :choosing | :over { return }
  @now.mine.live_week(seating, @rng.next())
  @now.neighbor.live_week(Seating.shuffled(edit @rng), @rng.next())
}

// Out of turn, this does nothing.
pub fn Game.hatch(edit self, parents: Parents) {
  claim if old @phase() == :choosing { @now.mine.parents == some(parents) }

  // Whatever the player does, the neighbor never passes over a hen for one who laid less, and
  // he pairs them in a ring.
  claim if old @phase() == :choosing {
    @now.neighbor.parents is some(kept)
      and are_top_layers(kept.mothers, old @now.neighbor.egg_counts())
      and kept == in_a_ring(kept.mothers)
  }

  claim if old @phase() == :choosing {
    @past == old @past + [old @now]
  } else {
    identical(self, old self)
  }

  if @phase() != :choosing { return }
  mine = @now.mine.offspring(parents, edit @rng)
  neighbor = @now.neighbor.offspring(in_a_ring(top_layers(@now.neighbor.egg_counts())), edit @rng)
  @past.push(replace(edit @now, Season { mine, neighbor }))
}

// The hens and their earlier weeks stay as they were. That the new week is theirs is Flock's claim.
spec fn gains_a_week(before: Flock, after: Flock) -> Bool {
  after.genes == before.genes
    and after.parents == before.parents
    and after.weeks.size == before.weeks.size + 1
    and after.weeks[..before.weeks.size] == before.weeks
}
