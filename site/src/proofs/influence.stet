// A hen's influence is estimated only from weeks with different companions.
part of influence

import ../evidence {
  have_same_changes, same_changes_give_the_same_comparisons, same_seatings_part_the_same_hens,
}

// Two notebooks may differ in any count. So long as they agree on how each hen's eggs changed when
// her company did, they give the same figures and margins.
pub proof fn only_changes_of_company_count(a: [Entry], b: [Entry], hen: HenId) {
  require have_same_changes(a, b)
  require read_flock(a) returns _ and read_flock(b) returns _
  claim read_flock(a)[hen].figure() == read_flock(b)[hen].figure()

  same_changes_give_the_same_comparisons(a, b)
  same_seatings_part_the_same_hens(a, b, hen)
}
