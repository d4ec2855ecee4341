// The hens at either end of the notebook's Influence column.
import ./influence { Estimate, Reading, Verdict }
import ./seating { HenId, all_hens, flock_size }

// The `hens` share a figure. Those who are `in_doubt` haven't earned the verdict for their end.
pub data Standout { tenths: Int, hens: List<HenId>, in_doubt: List<HenId> }

pub data Standouts { highest: Standout, lowest: Standout }

// Only a hen with a figure of her own can stand out, so there may be none.
pub fn standouts_of(readings: [Reading]) -> Standouts? {
  require readings.size == flock_size

  figures = readings.filter_map(reading => reading.measure()?.influence.tenths)
  Standouts {
    highest: standout(readings, try figures.max(), :soothes),
    lowest: standout(readings, try figures.min(), :steals),
  }
}

fn standout(readings: [Reading], tenths: Int, verdict: Verdict) -> Standout {
  hens = all_hens().filter(hen => readings[hen].measure()?.influence.tenths == some(tenths))
  in_doubt = hens.filter(hen => readings[hen].measure()?.influence.verdict() != some(verdict))
  Standout { tenths, hens, in_doubt }
}
