// Why lines that are alike leave as much food between them.
part of crowd

pub proof fn leave_as_much(a: Serving, b: Serving) {
  require are_alike(a.parties, b.parties) and identical(a.offers, b.offers)
  require bottleneck.is_explained(a) and bottleneck.is_explained(b)
  claim a.spare.sum() == b.spare.sum()

  none_hungrier(a, b)
  none_hungrier(b, a)

  // Nothing suits anyone from an empty menu, so the lines are as long, and as many eat in each.
  prove unsuited(a.parties, []) == a.parties.sum(party => party.count)
  serving.balances(a)

  // The same goes for the other line.
  prove unsuited(b.parties, []) == b.parties.sum(party => party.count)
  serving.balances(b)
}

proof fn none_hungrier(a: Serving, b: Serving) {
  require are_alike(a.parties, b.parties) and identical(a.offers, b.offers)
  require bottleneck.is_explained(a)
  claim a.hungry.sum() <= b.hungry.sum()

  prove every who: List<Bool> {
    every food: List<Bool> {
      if bottleneck.explains_hunger(a, who, food) { a.hungry.sum() <= b.hungry.sum() }
    }
  } by {
    bottleneck_is_shared(a, b, who, food)
  }
}

// At least as many in `b` rely on the food of a bottleneck in `a`.
proof fn bottleneck_is_shared(a: Serving, b: Serving, who: [Bool], food: [Bool]) {
  require are_alike(a.parties, b.parties) and identical(a.offers, b.offers)
  require bottleneck.explains_hunger(a, who, food)
  claim a.hungry.sum() <= b.hungry.sum()

  elsewhere = range_list(0, food.size).filter(dish => not food[dish]).map(dish => a.offers[dish])
  relying = b.parties.map(party => not is_suited(party.needs, elsewhere))
  prove every dish in 0..food.size { food[dish] or elsewhere.has(a.offers[dish]) }
  prove bottleneck.rely_on(b, relying, food)
  prove every at, party in a.parties { not who[at] or not is_suited(party.needs, elsewhere) }
  prove every n in 0..=who.size {
    range_list(0, n).sum(at => if who[at] { a.parties[at].count } else { 0 })
      <= unsuited(a.parties[..n], elsewhere)
  }

  prove every n in 0..=relying.size {
    range_list(0, n).sum(at => if relying[at] { b.parties[at].count } else { 0 })
      == unsuited(b.parties[..n], elsewhere)
  }

  prove bottleneck.total_among(a.parties.map(party => party.count), who)
    <= unsuited(a.parties, elsewhere)
  prove bottleneck.total_among(b.parties.map(party => party.count), relying)
    == unsuited(b.parties, elsewhere)
  bottleneck.shortfall_goes_hungry(a, who, food)
  bottleneck.shortfall_goes_hungry(b, relying, food)
  prove bottleneck.total_among(a.hungry, who) == a.hungry.sum()
  prove bottleneck.total_among(b.hungry, relying) <= b.hungry.sum()
}
