import random

test "the top layers are the four with the most eggs" {
  expect top_layers([3, 9, 0, 12, 5, 5, 28, 1, 2, 5, 4, 4]) == [1, 3, 4, 6]
  expect top_layers([0; 12]) == [0, 1, 2, 3]
}

test "mothers are four different hens" {
  expect Mothers.of([1, 2, 3, 4]) is not none
  expect Mothers.of([1, 2, 3]) is none and Mothers.of([1, 2, 3, 1]) is none
}

test "chicks take after the chosen hens, and nobody else" (seed: u32) {
  var rng = random.new(seed)
  genes = all_hens().map(hen => Genes { laying: 500, sway: if hen % 3 == 1 { 150 } else { -250 } })
  chicks = Flock { genes }.offspring([1, 4, 7, 10], edit rng)
  expect chicks.genes.all(it => it.sway >= 40) and chicks.weeks.is_empty()
}
