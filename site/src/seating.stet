// Who lives where. A flock is twelve hens, in four pens that each have three perches.
import json { Json }
import random { Rng }

part proofs/seating

pub const pen_count = 4
pub const pen_size = 3
pub const flock_size = pen_count * pen_size

pub type HenId = Int where 0 <= it < flock_size
pub type PenId = Int where 0 <= it < pen_count
pub type Perch = Int where 0 <= it < pen_size

// The perches of all the pens, numbered straight through.
type Seat = Int where 0 <= it < flock_size

pub type Seating { seats: [Seat; flock_size], hens: [HenId; flock_size] }
  // Every hen has a seat of her own, and no seat is empty.
  claim every hen in 0..flock_size { @hens[@seats[hen]] == hen }
  claim every seat in 0..flock_size { @seats[@hens[seat]] == seat }

pub Seating is Json

// Sisters have consecutive ids, so this gives each family a pen.
pub fn Seating.by_family() -> Seating {
  Seating {
    seats: [0, 1, 2, 3, 4, 5, 6, 7, 8, 9, 10, 11],
    hens: [0, 1, 2, 3, 4, 5, 6, 7, 8, 9, 10, 11],
  }
}

pub fn Seating.shuffled(edit rng: Rng) -> Seating {
  var seating = Seating.by_family()
  for hen in 1..flock_size { seating.swap(hen, rng.below(hen + 1)) }
  seating
}

pub fn Seating.pen_of(self, hen: HenId) -> PenId { @seats[hen] / pen_size }

pub fn Seating.perch_of(self, hen: HenId) -> Perch { @seats[hen] % pen_size }

pub fn Seating.hen_at(self, pen: PenId, perch: Perch) -> HenId {
  claim @pen_of(result) == pen and @perch_of(result) == perch

  @hens[pen * pen_size + perch]
}

pub fn Seating.hens_in(self, pen: PenId) -> [HenId; pen_size] {
  [@hen_at(pen, 0), @hen_at(pen, 1), @hen_at(pen, 2)]
}

pub fn Seating.are_companions(self, a: HenId, b: HenId) -> Bool {
  a != b and @pen_of(a) == @pen_of(b)
}

// They're in order of id, so the same company always gives the same list.
pub fn Seating.companions_of(self, hen: HenId) -> List<HenId> {
  claim every other: HenId {
    result.has(other) == (other != hen and @pen_of(other) == @pen_of(hen))
  }

  all_hens().filter(other => @are_companions(hen, other))
}

pub fn Seating.swap(edit self, a: HenId, b: HenId) {
  claim @pen_of(a) == old @pen_of(b) and @pen_of(b) == old @pen_of(a)
  claim every hen: HenId { hen == a or hen == b or @seats[hen] == old @seats[hen] }

  @hens.swap(@seats[a], @seats[b])
  @seats.swap(a, b)
}

pub fn all_hens() -> List<HenId> {
  claim result.size == flock_size
  claim every hen: HenId { result[hen] == hen and result.has(hen) }

  [0, 1, 2, 3, 4, 5, 6, 7, 8, 9, 10, 11]
}
