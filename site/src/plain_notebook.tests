// The notebook's figures, worked out a second way. This makes no comparisons and inverts no matrix.
// It measures each of a hen's weeks from her own average, and solves by repeated correction.
import ./influence { Estimate, read_flock }
import ./seating { HenId, Seating, all_hens }
import ./week { Entry }

type Laid = Size where it <= 7

// A few swaps leave some pairs together, and many part everyone.
data PlayedWeek { swaps: List<(HenId, HenId)>, eggs: [Laid; 12] }
type PlayedWeeks = List<PlayedWeek> where 1 <= it.size <= 4

fn notebook_of(weeks: [PlayedWeek]) -> List<Entry> {
  var seating = Seating.by_family()
  weeks.map(week => {
    for (a, b) in week.swaps { seating.swap(a, b) }
    Entry { seating, eggs: week.eggs.map(count => Size(count)) }
  })
}

fn is_beside(entry: Entry, witness: HenId, hen: HenId) -> F64 {
  if hen != witness and entry.seating.pen_of(hen) == entry.seating.pen_of(witness) {
    1.0
  } else {
    0.0
  }
}

// The equations of least squares, for luck with a variance of 0.55 and influence with one of 0.5.
data Equations { rows: List<List<F64>>, sides: List<F64> }

fn equations_of(entries: [Entry]) -> Equations {
  var rows = List.filled_by(12, a => List.filled_by(12, b => if a == b { 1.0 / 0.5 } else { 0.0 }))
  var sides = List.filled(12, 0.0)
  weeks = F64(entries.size)
  for witness in all_hens() {
    usual_eggs = entries.sum(it => F64(it.eggs[witness])) / weeks
    usual_company = all_hens().map(hen => entries.sum(it => is_beside(it, witness, hen)) / weeks)
    for entry in entries {
      company = all_hens().map(hen => is_beside(entry, witness, hen) - usual_company[hen])
      for a in 0..12 {
        sides[a] += company[a] * (F64(entry.eggs[witness]) - usual_eggs) / 0.55
        for b in 0..12 { rows[a][b] += company[a] * company[b] / 0.55 }
      }
    }
  }

  Equations { rows, sides }
}

fn solve(rows: [List<F64>], sides: [F64]) -> List<F64> {
  var answer = List.filled(12, 0.0)
  loop {
    var moved = 0.0
    for a in 0..12 {
      step = (sides[a] - all_hens().sum(b => rows[a][b] * answer[b])) / rows[a][a]
      answer[a] += step
      moved += step.abs()
    }

    if moved < 1e-9 { return answer }
  }
}

fn rounds_to(eggs: F64, tenths: Int) -> Bool { (10.0 * eggs - F64(tenths)).abs() <= 0.500001 }

// Whether this is the estimate for these hens together, next to as many average ones.
fn is_estimate_of(estimate: Estimate, hens: [HenId], equations: Equations) -> Bool {
  shares = all_hens().map(hen => F64(hens.count(it => it == hen)) - F64(hens.size) / 12.0)
  influences = solve(equations.rows, equations.sides)
  doubts = solve(equations.rows, shares)
  rounds_to(all_hens().sum(hen => shares[hen] * influences[hen]), estimate.tenths)
    and rounds_to(1.645 * all_hens().sum(hen => shares[hen] * doubts[hen]).sqrt(), estimate.margin)
}

fn own_laying_of(hen: HenId, entries: [Entry], equations: Equations) -> F64 {
  influences = solve(equations.rows, equations.sides)
  surplus = entries.sum(entry => {
    help = all_hens().sum(other => is_beside(entry, hen, other) * influences[other])
    F64(entry.eggs[hen]) - help - F64(entry.eggs.sum()) / 12.0
  })

  surplus / F64(entries.size)
}

test "every figure and margin agrees with a plain regression" (weeks: PlayedWeeks) {
  entries = notebook_of(weeks)
  equations = equations_of(entries)
  for hen, reading in read_flock(entries) {
    knot = all_hens().filter(it => it == hen or entries.all(week => is_beside(week, hen, it) > 0.0))
    match reading {
      :measured(measure) => {
        expect knot == [hen] and is_estimate_of(measure.influence, knot, equations)
        expect rounds_to(own_laying_of(hen, entries, equations), measure.own)
      }
      :tangled(_, some(together)) =>
        expect knot.size == 2 and is_estimate_of(together, knot, equations)
      :tangled(_, none) => expect knot.size == 3
      :unwatched => panic("a week has been watched")
    }
  }
}
