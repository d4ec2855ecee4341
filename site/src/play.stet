// The game in hand. Only the player's turns are kept, and everything else is replayed from them.
import json { Json }
import random
import storage
import widgets/dialog
import widgets/toasts
import ./flock { Cockerel, Mothers, family_count }
import ./game { Turn, replay }
import ./influence { read_flock }
import ./mating { Mates }
import ./names { hen_name }
import ./pen { Beat, beats_in_week }
import ./seating { HenId, Seating }

const beat_time = 450ms
const reaction_time = 500ms

// `seating` is how the pens are arranged for the coming week, and `picks` has the mothers so far.
// The player `is_pairing` once she has gone on from them to their `mates`.
pub data Save {
  seed: u32,
  turns: List<Turn> = [],
  seating: Seating,
  picks: List<HenId> = [],
  mates: Mates = Mates(),
  is_pairing: Bool = false,
}

pub Save is Json

fn random_seed() -> u32 { u32(Random.below(1_000_000_000)) }

fn new_save() -> Save { Save { seed: random_seed(), seating: Seating.by_family() } }

var first_save = new_save()
live save = storage.slot("quail", @first_save, on.outside_change: stop_everything())

// A new game is standing in for a save that can't be read, and hasn't had a move yet.
pub live has_lost_save = @save.is_unreadable and @save.found is none

// How far the week that's being watched has got.
pub var beat: Beat? = none
pub live is_watching = @beat is not none

// The hen who has been picked up, and is waiting for another to trade places with.
pub var held: HenId? = none

// The hen whose page of the notebook is open.
pub var hen_page: HenId? = none

// The generation at which the stud book is open.
pub var book_page: Int? = none

pub var is_hatching = false

live seed = @save.value.seed
live turns = @save.value.turns
pub live picks = @save.value.picks
pub live mates = @save.value.mates
pub live seating = @save.value.seating

// A week is settled and saved as soon as it starts. The pens act it out from `latest`, while the
// rest of the page goes by `game`, which doesn't have that week until it has been watched.
pub live latest = replay(@seed, @turns)

pub live game = if @is_watching {
  replay(@seed, @turns[..max(@turns.size - 1, 0)])
} else {
  @latest
}

pub live phase = @game.phase()
pub live generation = @game.past.size
pub live entries = @game.now.mine.entries()
pub live egg_counts = @game.now.mine.egg_counts()
pub live readings = read_flock(@entries)
pub live broods = @game.broods(@generation)
pub live is_between_weeks = not @is_watching and @phase is :grouping | :fair

// Sorting them means that the order of the clicks has no say in who founds which family.
pub live mothers = Mothers.of(@picks.sorted())
pub live is_pairing = @save.value.is_pairing and @phase == :choosing and @mothers is not none
pub live is_picking = @phase == :choosing and not @is_pairing
pub live pairing = if @mothers is some(mothers) { @mates.pairing(mothers) } else { none }

pub fn name_of(hen: HenId) -> Text { hen_name(@generation, hen) }

// A tab that's frozen, or in the back/forward cache, misses what other tabs save. A move that's
// made there was meant for a game that has gone, so it's dropped, and this returns false.
fn save_move(make_move: fn(edit Save)) -> ignorable Bool {
  seen = copy @save.value
  var next = copy seen
  make_move(edit next)
  was_current = @save.change(newest => {
    is_current = newest == seen
    if is_current { newest = copy next }
    is_current
  })

  if not was_current {
    toasts.show("The game had moved on in another tab. Here’s how it stands.")
  }

  was_current
}

// A save puts the old text aside, so that a reload doesn't bring the notice back. Only a change is
// saved, so this draws another flock, which looks just the same until it's watched.
pub fn accept_new_game() { save_move(it => it = new_save()) }

pub fn pick_up(hen: HenId) {
  if not @is_between_weeks { return }
  if @held is some(first) { swap(first, hen) } else { @held = hen }
}

pub fn put_down() { @held = none }

pub fn swap(a: HenId, b: HenId) {
  put_down()
  if @is_between_weeks and a != b { save_move(it => it.seating.swap(a, b)) }
}

pub fn shuffle() {
  if not @is_between_weeks or act_out_week.running { return }
  put_down()
  var rng = random.new(random_seed())
  shuffled = Seating.shuffled(edit rng)
  save_move(it => it.seating = shuffled)
}

pub fn watch_week() {
  if not @is_between_weeks { return }
  put_down()
  if save_move(it => it.turns.push(:week(it.seating))) { act_out_week() }
}

action act_out_week() {
  restart if running

  for next in 0..beats_in_week {
    @beat = next
    await sleep(beat_time)
  }

  @beat = none

  // Shuffle has just taken Skip's place, so until this is over, a press there was meant for Skip.
  await sleep(reaction_time)
}

pub fn skip_to_weekend() {
  act_out_week.stop()
  @beat = none
}

pub fn open_hen_page(hen: HenId) { @hen_page = hen }

pub fn close_hen_page() { @hen_page = none }

pub fn open_book(generation: Int) { @book_page = generation }

pub fn close_book() { @book_page = none }

pub fn toggle_pick(hen: HenId) {
  if not @is_picking { return }
  if @picks.has(hen) {
    save_move(it => {
      it.picks.retain(other => other != hen)
      it.mates.free(hen)
    })
  } else if @picks.size < family_count {
    save_move(it => it.picks.push_unique(hen))
  } else {
    toasts.show("There are only four nests. Take a rosette off another hen first.")
  }
}

pub fn go_to_mates() {
  if @mothers is not none { save_move(it => it.is_pairing = true) }
}

pub fn go_back_to_mothers() { save_move(it => it.is_pairing = false) }

pub fn choose_mate(mother: HenId, cockerel: Cockerel) {
  if @is_pairing and @picks.has(mother) { save_move(it => it.mates.choose(mother, cockerel)) }
}

pub fn hatch() {
  chosen = @pairing else return
  @is_hatching = save_move(it => {
    it.turns.push(:hatch(chosen))
    it.picks.clear()
    it.mates = Mates()
    it.is_pairing = false
    it.seating = Seating.by_family()
  })
}

pub fn finish_hatching() { @is_hatching = false }

pub fn offer_new_flock(question: Str) {
  detail = "This flock, its notebook and the stud book will be gone for good."
  if await dialog.confirm(
    question,
    detail: detail,
    accept: "Get a new flock",
    is_destructive: true,
  ) {
    start_over()
  }
}

fn start_over() {
  stop_everything()
  save_move(it => it = new_save())
}

fn stop_everything() {
  finish_hatching()
  skip_to_weekend()
  put_down()
  close_hen_page()
  close_book()
}
