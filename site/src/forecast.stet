// The influence to expect of a brood. It's given the notebook, and no genes.
import ./flock { Cockerel, Parents, family_count }
import ./influence { Reading, read_flock }
import ./seating { HenId, flock_size }
import ./week { Entry }

// A hen with no figure of her own, and those whom she can't be told apart from.
pub data Unparted { hen: HenId, others: List<HenId> }

// The tenths are of an egg a week, next to an average hen of the parents' flock.
pub type Forecast = expected(tenths: Int) | unknown(List<Unparted>)

pub data Brood { mother: HenId, mate: Cockerel, forecast: Forecast }

// One for each family. The `entries` are the notebook of the parents' season.
pub fn broods_of(parents: Parents, entries: [Entry]) -> List<Brood> {
  claim result.size == family_count
  claim every family, brood in result {
    brood.mother == parents.mothers[family]
      and brood.mate == parents.mates[family]
      and brood.forecast == forecast(read_flock(entries), brood.mother, brood.mate)
  }

  readings = read_flock(entries)
  List.filled_by(family_count, family => {
    (mother, mate) = (parents.mothers[family], parents.mates[family])
    Brood { mother, mate, forecast: forecast(readings, mother, mate) }
  })
}

pub fn forecast(readings: [Reading], mother: HenId, mate: Cockerel) -> Forecast {
  require readings.size == flock_size
  claim match (readings[mother], readings[mate]) {
    (:measured(hers), :measured(his)) => result is :expected(tenths)
      and is_half_of(tenths, hers.influence.tenths + his.influence.tenths)
    (:tangled(others, some(together)), _) if others == [mate] =>
      result is :expected(tenths) and is_half_of(tenths, together.tenths)
    else => result == :unknown(unparted(readings, mother) + unparted(readings, mate))
  }

  // Nobody is promised a brood that's better than both of its parents, or worse.
  claim if result is :expected(tenths)
      and readings[mother] is :measured(hers)
      and readings[mate] is :measured(his) {
    min(hers.influence.tenths, his.influence.tenths) <= tenths
      and tenths <= max(hers.influence.tenths, his.influence.tenths)
  }

  if readings[mother] is :measured(hers) and readings[mate] is :measured(his) {
    return :expected(half(hers.influence.tenths + his.influence.tenths))
  }

  if readings[mother] is :tangled(others, some(together)) and others == [mate] {
    return :expected(half(together.tenths))
  }

  :unknown(unparted(readings, mother) + unparted(readings, mate))
}

fn unparted(readings: [Reading], hen: HenId) -> List<Unparted> {
  claim if readings[hen] is :tangled(others, _) {
    result.size == 1 and result[0].hen == hen and result[0].others == others
  } else {
    result.is_empty()
  }

  if readings[hen] is :tangled(others, _) { [Unparted { hen, others }] } else { [] }
}

fn half(total: Int) -> Int { total / 2 + total % 2 }

// It's as near as a whole number can be, and no nearer to zero.
spec fn is_half_of(tenths: Int, total: Int) -> Bool {
  (2 * tenths - total).abs() <= 1 and (2 * tenths).abs() >= total.abs()
}
