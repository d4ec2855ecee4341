// A sum over the pens counts every hen once.
part of seating

// The sum of one count for each hen, over the hens in a pen.
pub spec fn Seating.sum_in(self, pen: PenId, counts: [Size]) -> Int {
  require counts.size == flock_size

  counts[@hen_at(pen, 0)] + counts[@hen_at(pen, 1)] + counts[@hen_at(pen, 2)]
}

// Going round the pens meets every hen once, so it adds up to the same as going down the flock.
pub proof fn pens_add_up_to_the_flock(seating: Seating, counts: [Size]) {
  require counts.size == flock_size
  claim counts.sum()
    == seating.sum_in(0, counts)
      + seating.sum_in(1, counts)
      + seating.sum_in(2, counts)
      + seating.sum_in(3, counts)

  spec hens = seating.hens
  prove every hen: HenId { hens.count_of(hen) == 1 }
  prove every hen: HenId { all_hens().count_of(hen) == 1 }
  prove is_permutation(hens, all_hens())
  permutation_sum(hens, all_hens(), hen => counts[hen])
  prove all_hens().sum(hen => counts[hen]) == counts.sum()
  prove hens[..3].sum(hen => counts[hen]) == seating.sum_in(0, counts)
  prove hens[3..6].sum(hen => counts[hen]) == seating.sum_in(1, counts)
  prove hens[6..9].sum(hen => counts[hen]) == seating.sum_in(2, counts)
  prove hens[9..].sum(hen => counts[hen]) == seating.sum_in(3, counts)
}
