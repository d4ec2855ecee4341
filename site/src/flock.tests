import random

test "the top layers are the four with the most eggs" {
  expect top_layers([3, 9, 0, 12, 5, 5, 28, 1, 2, 5, 4, 4]) == [1, 3, 4, 6]
  expect top_layers([0; 12]) == [0, 1, 2, 3]
}

test "mothers are four different hens" {
  expect Mothers.of([1, 2, 3, 4]) is not none
  expect Mothers.of([1, 2, 3]) is none and Mothers.of([1, 2, 3, 1]) is none
}

test "chicks take after the chosen hens, and nobody else" (seed: u32) {
  var rng = random.new(seed)
  genes = all_hens().map(hen => Genes { laying: 500, sway: if hen % 3 == 1 { 150 } else { -250 } })
  chicks = Flock { genes }.offspring(in_a_ring([1, 4, 7, 10]), edit rng)
  expect chicks.genes.all(it => it.sway >= 40) and chicks.weeks.is_empty()
}

// With the dice held still, a hen who's 100 better makes each chick of hers just 50 better.
fn expect_half_of(hen: HenId, parents: Parents, families: [Int], seed: u32) {
  var genes = List.filled(flock_size, Genes { laying: 500, sway: 0 })
  usual = chicks_of(genes, parents, seed)
  genes[hen] = Genes { laying: 600, sway: 100 }
  for chick, better in chicks_of(genes, parents, seed) {
    gain = if families.has(chick / 3) { 50 } else { 0 }
    expect better.laying - usual[chick].laying == gain and better.sway - usual[chick].sway == gain
  }
}

test "in a ring, a mother passes half her genes to her own family, and half to the one before" (
  seed: u32,
) {
  (hen, families) = each((2, [0, 3]), (9, [1, 0]), (4, [2, 1]), (7, [3, 2]))
  expect_half_of(hen, in_a_ring([2, 9, 4, 7]), families, seed)
}

// Hen 0 is no mother, hen 9 is a mother and has a twin with two mates, and hen 1 has no part.
test "a cockerel passes half his twin's genes to his own broods, and to no other" (seed: u32) {
  (hen, families): (HenId, List<Int>) = each((0, [1]), (9, [0, 2, 3]), (5, [3]), (4, [1]), (1, []))
  expect_half_of(hen, Parents { mothers: [2, 4, 7, 9], mates: [9, 0, 9, 5] }, families, seed)
}

test "a hen who isn't chosen leaves no trace" (seed: u32, hen: HenId, other: Genes) {
  var genes: List<Genes> = founders
  parents = in_a_ring([1, 2, 5, 11].map(step => (hen + step) % flock_size))
  genes[hen] = other
  expect chicks_of(genes, parents, seed) == chicks_of(founders, parents, seed)
}

test "the chicks have the same luck whoever is chosen" (seed: u32, mates: [Cockerel; 4]) {
  genes = List.filled(flock_size, Genes { laying: 500, sway: 0 })
  expect chicks_of(genes, Parents { mothers: [0, 5, 6, 11], mates }, seed)
    == chicks_of(genes, in_a_ring([1, 2, 3, 4]), seed)
}

fn chicks_of(genes: List<Genes>, parents: Parents, seed: u32) -> List<Genes> {
  var rng = random.new(seed)
  Flock { genes }.offspring(parents, edit rng).genes
}
