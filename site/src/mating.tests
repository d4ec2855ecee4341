import json

test "a pairing has no brother and sister, and no cockerel with three mates" {
  mothers: Mothers = [1, 4, 8, 11]
  expect Pairing.of(Parents { mothers, mates: [7, 2, 2, 7] }) is not none
  expect Pairing.of(Parents { mothers, mates: [7, 7, 2, 7] }) is none
  expect Pairing.of(Parents { mothers, mates: [7, 2, 2, each(9, 10, 11)] }) is none
}

test "a mother can be given the mate that she already has, even if he has two" {
  var mates = Mates()
  for mother in [1, 4] { mates.choose(mother, 7) }
  expect mates.bar_to(4, 7) is none and mates.bar_to(11, 7) == some(:spoken_for)
  expect mates.bar_to(8, 7) == some(:own_family)
}

test "saved mates that break a rule can't be read" {
  rest = ",null,null,null,null,null,null,null,null,null]}"
  expect json.try_decode<Mates>(`{"chosen":[7,7,3` + rest) is not none
  expect json.try_decode<Mates>(`{"chosen":[7,7,7` + rest) is none
  expect json.try_decode<Mates>(`{"chosen":[7,7,0` + rest) is none
}

// With so few cockerels, a third mother often asks for one.
type Nest = Int where 0 <= it < 4
type Suitor = Int where 2 <= it <= 6
type Step = give(Nest, Suitor) | drop(Nest)

test "the mates agree with a plain list of couples" (steps: List<Step>) {
  mothers: Mothers = [0, 2, 5, 11]
  colors = ["brown", "red", "gray", "gold"].flat_map(color => [color, color, color])
  var mates = Mates(), couples = List<(HenId, Cockerel)>()
  for step in steps {
    match step {
      :give(nest, cockerel) => {
        mother = mothers[nest]
        others = couples.filter(it => it.0 != mother)
        is_free = colors[mother] != colors[cockerel] and others.count(it => it.1 == cockerel) < 2
        expect (mates.bar_to(mother, cockerel) is none) == is_free
        mates.choose(mother, cockerel)
        if is_free { couples = others + [(mother, cockerel)] }
      }
      :drop(nest) => {
        mates.free(mothers[nest])
        couples.retain(it => it.0 != mothers[nest])
      }
    }

    for hen in all_hens() {
      expect mates.mate_of(hen) == couples.first_where(it => it.0 == hen)?.1
    }

    expect mates.pairing(mothers)?.mates
      == if couples.size == 4 { some(couples.sorted().map(it => it.1)) } else { none }
  }
}
