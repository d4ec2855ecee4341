import random

test "daughters differ, but on average they're halfway between their parents" {
  var rng = random.new(1)
  (mother, father) = (Genes { laying: 400, sway: 100 }, Genes { laying: 600, sway: 20 })
  daughters = List.filled_by(1000, _ => inherit(mother, father, Variation(edit rng)))
  expect 495 <= daughters.sum(it => Int(it.laying)) / 1000 <= 505
  expect 57 <= daughters.sum(it => Int(it.sway)) / 1000 <= 63
  expect daughters.any(it => it.sway > 100) and daughters.any(it => it.sway < 20)
}
