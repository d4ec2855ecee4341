// What the notebook can and can't show about a hen's influence.
import ./seating { HenId, Seating, all_hens, flock_size }
import ./week { Entry }

part proofs/evidence

// One hen's week.
pub data Stay { companions: List<HenId>, eggs: Size }

// A hen, and two of the notebook's weeks.
pub data WeekPair { witness: HenId, earlier: Size, later: Size }

// Two weeks of the same hen, in different company. Her own laying is the same in both, so the
// change in her eggs is down to who came and went, and to luck. It has no other count, so an
// estimate that's made from comparisons can't depend on one.
pub type Comparison {
  pub readonly pair: WeekPair,
  before: List<HenId>,
  after: List<HenId>,
  pub readonly change: Int,
}
  claim any hen: HenId { @before.has(hen) != @after.has(hen) }

// This is 1 if the hen joined the witness, -1 if she left her, and otherwise 0.
pub fn Comparison.arrival_of(self, hen: HenId) -> Int {
  match (@before.has(hen), @after.has(hen)) {
    (false, true) => 1
    (true, false) => -1
    else => 0
  }
}

pub fn stays_of(entries: [Entry], hen: HenId) -> List<Stay> {
  claim result.size == entries.size
  claim every week in 0..entries.size {
    result[week].eggs == entries[week].eggs[hen] and every other: HenId {
      result[week].companions.has(other) == entries[week].seating.are_companions(hen, other)
    }
  }

  entries.map(entry => Stay { companions: entry.seating.companions_of(hen), eggs: entry.eggs[hen] })
}

pub fn seatings_of(entries: [Entry]) -> List<Seating> {
  claim result.size == entries.size
  claim every week, entry in entries { result[week] == entry.seating }

  entries.map(entry => entry.seating)
}

pub fn comparisons(entries: [Entry]) -> List<Comparison> {
  claim every it in result { is_on_record(it, entries) }

  // Two weeks of a hen are compared just once if her company changed, and otherwise never.
  claim every pair: WeekPair {
    result.map(it => it.pair).count_of(pair)
      == if has_new_company(pair, seatings_of(entries)) { 1 } else { 0 }
  }

  // This restates the code, so that proofs/evidence.stet can see that only seatings set the order.
  claim result == pairs_to_compare(seatings_of(entries)).map(pair => compare(entries, pair))

  pairs_to_compare(seatings_of(entries)).map(pair => compare(entries, pair))
}

pub spec fn has_new_company(pair: WeekPair, seatings: [Seating]) -> Bool {
  pair.earlier < pair.later < seatings.size and any hen: HenId {
    presence(seatings[pair.earlier], hen, pair.witness)
      != presence(seatings[pair.later], hen, pair.witness)
  }
}

// Whether the notebook really has that change in her eggs, and those comings and goings.
spec fn is_on_record(comparison: Comparison, entries: [Entry]) -> Bool {
  WeekPair { witness, earlier, later } = comparison.pair
  if not (earlier < later < entries.size) { return false }
  (before, after) = (entries[earlier], entries[later])
  comparison.change == after.eggs[witness] - before.eggs[witness] and every hen: HenId {
    comparison.arrival_of(hen)
      == presence(after.seating, hen, witness) - presence(before.seating, hen, witness)
  }
}

spec fn presence(seating: Seating, hen: HenId, witness: HenId) -> Int {
  if seating.pen_of(hen) == seating.pen_of(witness) { 1 } else { 0 }
}

// This is given no eggs, so they have no say in which weeks are compared.
fn pairs_to_compare(seatings: [Seating]) -> List<WeekPair> {
  claim every pair: WeekPair {
    result.count_of(pair) == if has_new_company(pair, seatings) { 1 } else { 0 }
  }

  var found = List<WeekPair>()
  for witness in 0..flock_size {
    // The earlier hens are done.
    invariant is_complete_before(found, seatings, witness, 0, 0)

    for later, after in seatings {
      // So are this hen's weeks before this one.
      invariant is_complete_before(found, seatings, witness, later, 0)

      for earlier, before in seatings[..later] {
        invariant is_complete_before(found, seatings, witness, later, earlier)

        if all_hens()
            .any(hen => before.are_companions(witness, hen) != after.are_companions(witness, hen)) {
          found.push(WeekPair { witness, earlier, later })
        }
      }
    }
  }

  found
}

// Whether each pair that the loops have passed was found once if it should be, and no other was.
spec fn is_complete_before(
  found: [WeekPair],
  seatings: [Seating],
  witness: Int,
  later: Int,
  earlier: Int,
) -> Bool {
  every pair: WeekPair {
    is_reached = (pair.witness, pair.later, pair.earlier) < (witness, later, earlier)
    found.count_of(pair) == if is_reached and has_new_company(pair, seatings) { 1 } else { 0 }
  }
}

fn compare(entries: [Entry], pair: WeekPair) -> Comparison {
  proved require has_new_company(pair, seatings_of(entries))
  claim result.pair == pair and is_on_record(result, entries)

  (before, after) = (entries[pair.earlier], entries[pair.later])
  Comparison {
    pair,
    before: before.seating.companions_of(pair.witness),
    after: after.seating.companions_of(pair.witness),
    change: Int(after.eggs[pair.witness]) - before.eggs[pair.witness],
  }
}

// The hens who have shared this one's pen in every week so far.
pub fn never_parted_from(entries: [Entry], hen: HenId) -> List<HenId> {
  claim every other: HenId {
    result.has(other) == (other != hen and always_together(entries, hen, other))
  }

  all_hens()
    .filter(other => other != hen and entries.all(it => it.seating.are_companions(hen, other)))
}

pub spec fn always_together(entries: [Entry], a: HenId, b: HenId) -> Bool {
  every entry in entries { entry.seating.pen_of(a) == entry.seating.pen_of(b) }
}

// This is why such hens are impossible to tell apart, by any method that uses these comparisons.
pub proof fn unparted_hens_leave_the_same_evidence(entries: [Entry], a: HenId, b: HenId) {
  require always_together(entries, a, b)
  claim every it in comparisons(entries) { it.arrival_of(a) == it.arrival_of(b) }
}

pub fn have_met(entries: [Entry], a: HenId, b: HenId) -> Bool {
  entries.any(entry => entry.seating.are_companions(a, b))
}

// A companion's eggs in the weeks that she spent with a hen, and in her other weeks.
pub data Testimony { witness: HenId, beside: List<Size> = [], apart: List<Size> = [] }

pub fn testimonies(entries: [Entry], hen: HenId) -> List<Testimony> {
  witnesses = all_hens().filter(other => have_met(entries, hen, other))
  witnesses.map(witness => {
    var testimony = Testimony { witness }
    for stay in stays_of(entries, witness) {
      edit eggs = if stay.companions.has(hen) { testimony.beside } else { testimony.apart }
      eggs.push(stay.eggs)
    }

    testimony
  })
}
