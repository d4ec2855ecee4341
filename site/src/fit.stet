// The twelve influences that best explain a set of comparisons. This is a ridge regression, so
// thin evidence gives a cautious estimate with a wide margin.
import ./evidence { Comparison }
import ./seating { HenId, all_hens, flock_size }

// These are the variances of a hen's luck in a week, and of influence within a flock, in eggs. One
// hen's luck measures about 0.33. But companions share much of theirs, so three witnesses in a pen
// are worth less than three apart, and the figure is raised to allow for that.
const luck_variance = 0.55
const influence_variance = 0.5

// Nine draws in ten fall within this many standard deviations.
const nine_in_ten = 1.645

type Matrix = [[F64; flock_size]; flock_size]

pub type Fit { influences: List<F64>, covariance: Matrix }

pub fn Fit.new(comparisons: [Comparison], weeks: Size) -> Fit {
  // Each week is in several comparisons, and dividing by the weeks counts it just once.
  weight = 1.0 / (F64(max(weeks, 1)) * luck_variance)
  var precision = diagonal(1.0 / influence_variance)
  var pull = [0.0; flock_size]
  for comparison in comparisons {
    arrivals = all_hens().map(hen => F64(comparison.arrival_of(hen)))
    for hen, arrival in arrivals {
      pull[hen] += weight * arrival * F64(comparison.change)
      add_scaled(edit precision[hen], arrivals, weight * arrival)
    }
  }

  covariance = inverse(precision)
  Fit { influences: covariance.map(row => dot(row, pull)), covariance }
}

// The eggs a week that these hens add to a companion between them, compared with average hens.
pub fn Fit.influence_of(self, hens: [HenId]) -> F64 { hens.sum(hen => @influences[hen]) }

pub fn Fit.margin_of(self, hens: [HenId]) -> F64 {
  variance = hens.sum(a => hens.sum(b => @covariance[a][b]))

  // No regrouping can show the flock's average influence. But the estimates are measured from that
  // average, so the doubt about it doesn't belong in their margins.
  doubt_of_average = F64(hens.size * hens.size) * influence_variance / F64(flock_size)
  nine_in_ten * max(variance - doubt_of_average, 0.0).sqrt()
}

fn diagonal(value: F64) -> Matrix {
  var matrix = [[0.0; flock_size]; flock_size]
  for at in 0..flock_size { matrix[at][at] = value }
  matrix
}

// This is Gauss-Jordan elimination. The matrix is positive definite, so no pivot is zero.
fn inverse(take matrix: Matrix) -> Matrix {
  var inverted = diagonal(1.0)
  for pivot in 0..flock_size {
    scale = matrix[pivot][pivot]
    for edit cell in matrix[pivot] { cell /= scale }
    for edit cell in inverted[pivot] { cell /= scale }
    (pivot_row, inverted_row) = (matrix[pivot], inverted[pivot])
    for row in 0..flock_size {
      if row == pivot { continue }
      factor = -matrix[row][pivot]
      add_scaled(edit matrix[row], pivot_row, factor)
      add_scaled(edit inverted[row], inverted_row, factor)
    }
  }

  inverted
}

fn add_scaled(edit row: [F64], other: [F64], factor: F64) {
  for at, value in other { row[at] += factor * value }
}

fn dot(a: [F64], b: [F64]) -> F64 { all_hens().sum(at => a[at] * b[at]) }
