// The game in hand. Only the player's turns are kept, and everything else is replayed from them.
import json { Json }
import storage
import ./game { Turn, replay }
import ./names { hen_name }
import ./seating { HenId, Seating }

// `seating` is how the pens are arranged for the coming week.
pub data Save { seed: u32, turns: List<Turn> = [], seating: Seating }
pub Save is Json

fn new_save() -> Save {
  Save { seed: u32(Random.below(1_000_000_000)), seating: Seating.by_family() }
}

var first_save = new_save()
live save = storage.slot("quail", @first_save)

pub live seating = @save.value.seating
pub live game = replay(@save.value.seed, @save.value.turns)
pub live phase = @game.phase()
pub live generation = @game.past.size

pub fn name_of(hen: HenId) -> Text { hen_name(@generation, hen) }

pub fn watch_week() {
  if @phase is :choosing | :over { return }
  @save.change(it => it.turns.push(:week(it.seating)))
}
