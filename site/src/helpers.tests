import ./seating { HenId, Seating, all_hens }
import ./week { Entry }

// The hens are listed pen by pen.
pub fn seated(order: [HenId]) -> Seating {
  var seating = Seating.by_family()
  for seat, hen in order { seating.swap(hen, seating.hen_at(seat / 3, seat % 3)) }
  seating
}

// Four weeks in which no two hens meet twice.
pub const rotation: [[HenId; 12]; 4] = [
  [0, 1, 2, 3, 4, 5, 6, 7, 8, 9, 10, 11],
  [0, 3, 6, 1, 4, 9, 2, 7, 10, 5, 8, 11],
  [0, 4, 7, 1, 6, 11, 2, 5, 9, 3, 8, 10],
  [0, 8, 9, 1, 3, 7, 2, 4, 11, 5, 6, 10],
]

// The families' own pens, but for hens 0 and 3. Those two are then parted from all the rest.
pub const basil_and_clove_traded: [HenId; 12] = [3, 1, 2, 0, 4, 5, 6, 7, 8, 9, 10, 11]

// A week with no luck in it. Hen 0 lays 7 and costs each companion 2 eggs, hen 5 adds 2 to each,
// and everyone else lays 4 and has no influence.
pub fn tidy_entry(order: [HenId]) -> Entry {
  seating = seated(order)
  eggs: List<Size> = all_hens().map(hen => {
    var count: Size = if hen == 0 { 7 } else { 4 }
    if seating.are_companions(hen, 0) { count -= 2 }
    if seating.are_companions(hen, 5) { count += 2 }
    count
  })

  Entry { seating, eggs }
}
