// What the notebook can and can't show about a hen's influence.
import ./seating { HenId, all_hens }
import ./week { Entry }

// One hen's week.
pub data Stay { companions: List<HenId>, eggs: Size }

// Two weeks of the same hen, in different company. Her own laying is the same in both, so the
// change in her eggs is down to who came and went, and to luck.
pub type Comparison {
  pub readonly witness: HenId,
  pub readonly before: Stay,
  pub readonly after: Stay,
}
  claim any hen: HenId { @before.companions.has(hen) != @after.companions.has(hen) }

pub fn Comparison.change(self) -> Int { Int(@after.eggs) - @before.eggs }

// This is 1 if the hen joined the witness, -1 if she left her, and otherwise 0.
pub fn Comparison.arrival_of(self, hen: HenId) -> Int {
  match (@before.companions.has(hen), @after.companions.has(hen)) {
    (false, true) => 1
    (true, false) => -1
    else => 0
  }
}

pub fn stays_of(entries: [Entry], hen: HenId) -> List<Stay> {
  claim result.size == entries.size
  claim every week in 0..entries.size {
    result[week].eggs == entries[week].eggs[hen] and every other: HenId {
      result[week].companions.has(other) == entries[week].seating.are_companions(hen, other)
    }
  }

  entries.map(entry => Stay { companions: entry.seating.companions_of(hen), eggs: entry.eggs[hen] })
}

pub fn comparisons(entries: [Entry]) -> List<Comparison> {
  claim every it in result {
    stays_of(entries, it.witness).has(it.before) and stays_of(entries, it.witness).has(it.after)
  }

  all_hens().flat_map(witness => compare_stays(witness, stays_of(entries, witness)))
}

fn compare_stays(witness: HenId, stays: [Stay]) -> List<Comparison> {
  claim every it in result {
    it.witness == witness and stays.has(it.before) and stays.has(it.after)
  }

  var found = List<Comparison>()
  for later, after in stays {
    for before in stays[..later] {
      if all_hens().any(hen => before.companions.has(hen) != after.companions.has(hen)) {
        found.push(Comparison { witness, before, after })
      }
    }
  }

  found
}

// The hens who have shared this one's pen in every week so far.
pub fn never_parted_from(entries: [Entry], hen: HenId) -> List<HenId> {
  claim every other: HenId {
    result.has(other) == (other != hen and always_together(entries, hen, other))
  }

  all_hens()
    .filter(other => other != hen and entries.all(it => it.seating.are_companions(hen, other)))
}

pub spec fn always_together(entries: [Entry], a: HenId, b: HenId) -> Bool {
  every entry in entries { entry.seating.pen_of(a) == entry.seating.pen_of(b) }
}

// This is why such hens are impossible to tell apart, by any method that uses these comparisons.
pub proof fn unparted_hens_leave_the_same_evidence(entries: [Entry], a: HenId, b: HenId) {
  require always_together(entries, a, b)
  claim every it in comparisons(entries) { it.arrival_of(a) == it.arrival_of(b) }
}

pub fn have_met(entries: [Entry], a: HenId, b: HenId) -> Bool {
  entries.any(entry => entry.seating.are_companions(a, b))
}

// A companion's eggs in the weeks that she spent with a hen, and in her other weeks.
pub data Testimony { witness: HenId, beside: List<Size> = [], apart: List<Size> = [] }

pub fn testimonies(entries: [Entry], hen: HenId) -> List<Testimony> {
  witnesses = all_hens().filter(other => have_met(entries, hen, other))
  witnesses.map(witness => {
    var testimony = Testimony { witness }
    for stay in stays_of(entries, witness) {
      edit eggs = if stay.companions.has(hen) { testimony.beside } else { testimony.apart }
      eggs.push(stay.eggs)
    }

    testimony
  })
}
