// The hens at either end of the notebook's Influence column.
import ./influence { Estimate, Reading, Verdict }
import ./seating { HenId, all_hens, flock_size }

// The `hens` share a figure. Those who are `in_doubt` haven't earned the verdict for their end.
pub data Standout { tenths: Int, hens: List<HenId>, in_doubt: List<HenId> }

// They stand out `among` this many hens, who are those with figures of their own.
pub data Standouts { among: Int, highest: Standout, lowest: Standout }

// Only a hen with a figure of her own can stand out, so there may be none.
pub fn standouts_of(readings: [Reading]) -> Standouts? {
  require readings.size == flock_size
  claim (result is none) == readings.all(reading => reading is not :measured(_))
  claim if result is some(found) {
    is_whole_tie(found.highest, readings, :soothes)
      and is_whole_tie(found.lowest, readings, :steals)
  }

  claim every reading in readings {
    if result is some(found) and reading is :measured(measure) {
      found.lowest.tenths <= measure.influence.tenths <= found.highest.tenths
    }
  }

  claim if result is some(found) {
    found.among == readings.count(reading => reading is :measured(_))
  }

  // Some of the flock is never passed off as all of it.
  claim if result is some(found) {
    (found.among == flock_size) == every hen: HenId { readings[hen] is :measured(_) }
  }

  // No hen is praised or blamed outright while her margin still reaches zero.
  claim every hen: HenId {
    if result is some(found) and readings[hen] is :measured(measure) {
      Estimate { tenths, margin } = measure.influence
      (if is_outright(found.highest, hen) { tenths > 0 and tenths > margin })
        and (if is_outright(found.lowest, hen) { tenths < 0 and -tenths > margin })
    }
  }

  figures = readings.filter_map(reading => reading.measure()?.influence.tenths)
  Standouts {
    among: figures.size,
    highest: standout(readings, try figures.max(), :soothes),
    lowest: standout(readings, try figures.min(), :steals),
  }
}

// It has just the hens with that figure, in the flock's order, and doubts those without the
// verdict.
spec fn is_whole_tie(tie: Standout, readings: [Reading], verdict: Verdict) -> Bool {
  not tie.hens.is_empty()
    and every at in 1..tie.hens.size { tie.hens[at - 1] < tie.hens[at] }
    and every hen: HenId {
      if readings[hen] is :measured(measure) and measure.influence.tenths == tie.tenths {
        tie.hens.has(hen) and tie.in_doubt.has(hen) == (measure.influence.verdict() != verdict)
      } else {
        not tie.hens.has(hen) and not tie.in_doubt.has(hen)
      }
    }
}

spec fn is_outright(tie: Standout, hen: HenId) -> Bool {
  tie.hens.has(hen) and tie.in_doubt.is_empty()
}

fn standout(readings: [Reading], tenths: Int, verdict: Verdict) -> Standout {
  require readings.size == flock_size
  proved require any reading in readings { reading.measure()?.influence.tenths == some(tenths) }
  claim result.tenths == tenths and is_whole_tie(result, readings, verdict)

  hens = all_hens().filter(hen => readings[hen].measure()?.influence.tenths == some(tenths))
  in_doubt = hens.filter(hen => readings[hen].measure()?.influence.verdict() != some(verdict))
  Standout { tenths, hens, in_doubt }
}
