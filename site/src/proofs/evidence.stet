// What two notebooks have in common, if their hens were grouped in the same ways.
part of evidence

// The hens were seated alike, and whenever one's company changed, her eggs changed alike.
pub spec fn have_same_changes(a: [Entry], b: [Entry]) -> Bool {
  seatings_of(a) == seatings_of(b) and every pair: WeekPair {
    if has_new_company(pair, seatings_of(a)) { change_in(a, pair) == change_in(b, pair) }
  }
}

spec fn change_in(entries: [Entry], pair: WeekPair) -> Int {
  require pair.earlier < pair.later < entries.size

  entries[pair.later].eggs[pair.witness] - entries[pair.earlier].eggs[pair.witness]
}

pub proof fn same_changes_give_the_same_comparisons(a: [Entry], b: [Entry]) {
  require have_same_changes(a, b)
  require comparisons(a) returns _ and comparisons(b) returns _
  claim comparisons(a) == comparisons(b)
}

pub proof fn same_seatings_part_the_same_hens(a: [Entry], b: [Entry], hen: HenId) {
  require seatings_of(a) == seatings_of(b)
  claim never_parted_from(a, hen) == never_parted_from(b, hen)

  filter_same(
    all_hens(),
    other => other != hen and a.all(it => it.seating.are_companions(hen, other)),
    other => other != hen and b.all(it => it.seating.are_companions(hen, other)),
  )
}
