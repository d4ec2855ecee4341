// What the notebook says about each hen.
import ./evidence { always_together, comparisons, never_parted_from, stays_of }
import ./fit { Fit }
import ./seating { HenId, all_hens, flock_size, pen_size }
import ./week { Entry }

part proofs/influence

// Both are in tenths of an egg a week, for each companion.
pub data Estimate { tenths: Int, margin: Int }

pub type Verdict = soothes | steals | unclear

pub fn Estimate.verdict(self) -> Verdict {
  // No hen is blamed or praised while her margin still reaches zero.
  claim (result == :steals) == (@tenths < 0 and @tenths + @margin < 0)
  claim (result == :soothes) == (@tenths > 0 and @tenths - @margin > 0)

  if @tenths.abs() <= max(@margin, 0) { return :unclear }
  if @tenths > 0 { :soothes } else { :steals }
}

// `own` is how many more tenths of an egg than the flock's average she'd lay in average company.
pub data Measure { influence: Estimate, own: Int }

// What she adds to a pen's week, in her own nest and in her companions'.
pub fn Measure.worth(self) -> Int { @own + (pen_size - 1) * @influence.tenths }

// A tangled hen has never been parted from the `others`. If they've had different companions as a
// pair, their influence `together` is known, but not whose it is.
pub type Reading = unwatched | tangled(others: List<HenId>, together: Estimate?) | measured(Measure)

pub fn Reading.measure(self) -> Measure? {
  if self is :measured(measure) { measure } else { none }
}

// What the notebook gives as the influence of a hen, or of the pair that she's in.
pub spec fn Reading.figure(self) -> Estimate? {
  match self {
    :unwatched => none
    :tangled(_, together) => together
    :measured(measure) => measure.influence
  }
}

pub fn read_flock(entries: [Entry]) -> List<Reading> {
  claim result.size == flock_size
  claim every hen: HenId { is_honest(result[hen], entries, hen) }
  claim every hen: HenId {
    is_fitted(result[hen], Fit(comparisons(entries), entries.size), hen)
  }

  fit = Fit(comparisons(entries), entries.size)
  all_hens().map(hen => read_hen(entries, fit, hen))
}

// A hen has a figure of her own exactly when she has been parted from each of the others.
spec fn is_honest(reading: Reading, entries: [Entry], hen: HenId) -> Bool {
  match reading {
    :unwatched => entries.is_empty()
    :tangled(others, _) => not others.is_empty() and every other: HenId {
      others.has(other) == (other != hen and always_together(entries, hen, other))
    }
    :measured(_) => every other: HenId { other == hen or not always_together(entries, hen, other) }
  }
}

// A parted hen's figure is the fit's for her alone, and a pair's is for the two. A whole pen has
// none.
spec fn is_fitted(reading: Reading, fit: Fit, hen: HenId) -> Bool {
  match reading {
    :unwatched => true
    :measured(measure) => measure.influence == estimate(fit, [hen])
    :tangled(others, together) => if others.size == 1 {
      together == some(estimate(fit, [others[0], hen]))
    } else {
      together is none
    }
  }
}

fn read_hen(entries: [Entry], fit: Fit, hen: HenId) -> Reading {
  claim is_honest(result, entries, hen) and is_fitted(result, fit, hen)

  if entries.is_empty() { return :unwatched }
  others = never_parted_from(entries, hen)
  if others.is_empty() {
    return :measured(Measure {
      influence: estimate(fit, [hen]),
      own: own_laying(entries, fit, hen),
    })
  }

  knot = others + [hen]
  :tangled(others, if knot.size < pen_size { estimate(fit, knot) } else { none })
}

fn estimate(fit: Fit, hens: [HenId]) -> Estimate {
  Estimate { tenths: to_tenths(fit.influence_of(hens)), margin: to_tenths(fit.margin_of(hens)) }
}

fn own_laying(entries: [Entry], fit: Fit, hen: HenId) -> Int {
  unaided = stays_of(entries, hen).sum(stay => F64(stay.eggs) - fit.influence_of(stay.companions))
  average = F64(entries.sum(entry => entry.eggs.sum())) / F64(flock_size)
  to_tenths((unaided - average) / F64(entries.size))
}

fn to_tenths(eggs: F64) -> Int {
  (eggs * 10.0).round().to_int() else panic("an estimate isn't finite")
}
