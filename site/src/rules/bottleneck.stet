// Why some people have to go hungry: there are more of them than portions that they can eat. The
// proofs of the matching, the shortages and the advice all rest on this.
//
// A set of parties (`who`) or of dishes (`food`) is a Bool for each position.
import ./serving { Serving }

pub spec fn total_among(counts: [Size], chosen: [Bool]) -> Int {
  require chosen.size == counts.size

  range_list(0, counts.size).sum(at => if chosen[at] { counts[at] } else { 0 })
}

// If two lists differ in only one count, their totals differ by as much, or else leave it out.
pub proof fn one_count_differs(a: [Size], b: [Size], chosen: [Bool], at: Int) {
  require a.size == chosen.size and b.size == chosen.size and 0 <= at < chosen.size
  require every i in 0..chosen.size { i == at or a[i] == b[i] }
  claim total_among(a, chosen) - total_among(b, chosen)
    == if chosen[at] { a[at] - b[at] } else { 0 }
}

// How many more people there are than portions.
pub spec fn shortfall(plan: Serving, who: [Bool], food: [Bool]) -> Int {
  require who.size == plan.parties.size and food.size == plan.offers.size

  total_among(plan.parties.map(party => party.count), who)
    - total_among(plan.offers.map(offer => offer.portions), food)
}

// These parties can eat nothing else.
pub spec fn rely_on(plan: Serving, who: [Bool], food: [Bool]) -> Bool {
  who.size == plan.parties.size and food.size == plan.offers.size and every party in 0..who.size {
    every dish in 0..food.size {
      if who[party] and plan.can_eat(party, dish) { food[dish] }
    }
  }
}

// These parties can eat nothing else, and have all of it.
pub spec fn is_bottleneck(plan: Serving, who: [Bool], food: [Bool]) -> Bool {
  rely_on(plan, who, food) and every dish in 0..food.size {
    if food[dish] {
      plan.spare[dish] == 0 and every party in 0..who.size {
        if plan.shares[party][dish] > 0 { who[party] }
      }
    }
  }
}

pub spec fn explains_hunger(plan: Serving, who: [Bool], food: [Bool]) -> Bool {
  is_bottleneck(plan, who, food) and every party in 0..who.size {
    if plan.hungry[party] > 0 { who[party] }
  }
}

// Everyone who's hungry is in a bottleneck.
pub spec fn is_explained(plan: Serving) -> Bool {
  any who: List<Bool> {
    any food: List<Bool> { explains_hunger(plan, who, food) }
  }
}

// However the food is served, at least the shortfall go hungry. In a bottleneck, no more do. This
// is the easy half of the max-flow min-cut theorem.
pub proof fn shortfall_goes_hungry(plan: Serving, who: [Bool], food: [Bool]) {
  require rely_on(plan, who, food)
  claim total_among(plan.hungry, who) >= shortfall(plan, who, food)
  claim if is_bottleneck(plan, who, food) {
    total_among(plan.hungry, who) == shortfall(plan, who, food)
  }

  eaten_adds_up(plan, who)
  columns_add_up(plan, who, food)
}

// For each portion of their food that's left over, or that someone else has, one more of them goes
// hungry.
pub proof fn missed_portions_add_to_hunger(plan: Serving, who: [Bool], food: [Bool], dish: Int) {
  require rely_on(plan, who, food) and 0 <= dish < food.size and food[dish]

  spec beyond_shortfall = total_among(plan.hungry, who) - shortfall(plan, who, food)
  claim beyond_shortfall >= plan.spare[dish]
  claim every party in 0..who.size { who[party] or beyond_shortfall >= plan.shares[party][dish] }

  // Each portion of this dish that they don't eat counts, since they can't eat extra of another.
  missed = plan.offers[dish].portions - eaten_of(plan, who, dish)
  eaten_adds_up(plan, who)
  prove every d, offer in plan.offers {
    eaten_of(plan, who, d) <= if food[d] { offer.portions } else { 0 }
  }

  prove range_list(0, food.size).sum(d => eaten_of(plan, who, d)) + missed
    <= total_among(plan.offers.map(offer => offer.portions), food)

  // Those include the ones that are spare, and any other party's share.
  prove every n in 0..=who.size {
    range_list(0, n).sum(p => eaten(plan, who, p, dish))
      <= serving.column_total(plan.shares[..n], dish)
  }

  prove every party in 0..who.size {
    if not who[party] { missed >= plan.shares[party][dish] }
  }
}

// Any way of serving that leaves the same people hungry has the same bottleneck.
pub proof fn same_hunger_is_explained(plan: Serving, other: Serving) {
  require is_explained(plan) and other.is_same_lunch(plan) and other.hungry == plan.hungry
  claim is_explained(other)

  prove every who: List<Bool> {
    every food: List<Bool> {
      if explains_hunger(plan, who, food) { explains_hunger(other, who, food) }
    }
  } by {
    shortfall_goes_hungry(plan, who, food)
    prove every dish in 0..food.size {
      if food[dish] {
        other.spare[dish] == 0
          and every party in 0..who.size { who[party] or other.shares[party][dish] == 0 }
      }
    } by {
      missed_portions_add_to_hunger(other, who, food, dish)
    }
  }
}

spec fn eaten(plan: Serving, who: [Bool], party: Int, dish: Int) -> Int {
  is_in_range =
    who.size == plan.parties.size and 0 <= party < who.size and 0 <= dish < plan.offers.size
  if is_in_range and who[party] { plan.shares[party][dish] } else { 0 }
}

spec fn eaten_by(plan: Serving, who: [Bool], party: Int) -> Int {
  range_list(0, plan.offers.size).sum(dish => eaten(plan, who, party, dish))
}

spec fn eaten_of(plan: Serving, who: [Bool], dish: Int) -> Int {
  range_list(0, plan.parties.size).sum(party => eaten(plan, who, party, dish))
}

// All that they've eaten, added up dish by dish, is as many portions as there are of them fed.
proof fn eaten_adds_up(plan: Serving, who: [Bool]) {
  require who.size == plan.parties.size
  claim range_list(0, plan.offers.size).sum(dish => eaten_of(plan, who, dish))
    == total_among(plan.parties.map(party => party.count), who) - total_among(plan.hungry, who)

  sum_by_rows_or_columns(
    range_list(0, who.size),
    range_list(0, plan.offers.size),
    (p, d) => eaten(plan, who, p, d),
    p => eaten_by(plan, who, p),
    d => eaten_of(plan, who, d),
  )
  prove every party in 0..who.size {
    eaten_by(plan, who, party) == if who[party] { plan.shares[party].sum() } else { 0 }
  }

  prove range_list(0, who.size).sum(party => eaten_by(plan, who, party))
    == total_among(plan.parties.map(party => party.count), who) - total_among(plan.hungry, who)
}

proof fn columns_add_up(plan: Serving, who: [Bool], food: [Bool]) {
  require rely_on(plan, who, food)

  spec all_eaten = range_list(0, food.size).sum(dish => eaten_of(plan, who, dish))
  spec portions = total_among(plan.offers.map(offer => offer.portions), food)
  claim all_eaten <= portions
  claim if is_bottleneck(plan, who, food) { all_eaten == portions }

  prove every dish, offer in plan.offers {
    most = if food[dish] { offer.portions } else { 0 }
    eaten_of(plan, who, dish) <= most
      and if is_bottleneck(plan, who, food) { eaten_of(plan, who, dish) == most }
  } by {
    column_adds_up(plan, who, food, dish)
  }
}

proof fn column_adds_up(plan: Serving, who: [Bool], food: [Bool], dish: Int) {
  require rely_on(plan, who, food) and 0 <= dish < food.size

  spec most = if food[dish] { plan.offers[dish].portions } else { 0 }
  claim eaten_of(plan, who, dish) <= most
  claim if is_bottleneck(plan, who, food) { eaten_of(plan, who, dish) == most }

  if food[dish] {
    prove every n in 0..=who.size {
      range_list(0, n).sum(party => eaten(plan, who, party, dish))
        <= serving.column_total(plan.shares[..n], dish)
    }

    if is_bottleneck(plan, who, food) {
      prove every n in 0..=who.size {
        range_list(0, n).sum(party => eaten(plan, who, party, dish))
          == serving.column_total(plan.shares[..n], dish)
      }
    }
  }
}
