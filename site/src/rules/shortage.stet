// Why people are left short.
import ./bottleneck
import ./diets { Need }
import ./lists { positions }
import ./serving { Serving }

part shortage_proof

// These parties can eat only these dishes, and there are more people than portions. Which of them
// goes without can be a matter of choice, but how many do is not.
pub data Shortage { parties: List<Int>, dishes: List<Int>, people: Int, portions: Int }

// It lists just the dishes on order that suit its parties, and counts nothing twice.
pub spec fn is_accurate(plan: Serving, it: Shortage) -> Bool {
  are_positions(it.parties, plan.parties.size)
    and are_positions(it.dishes, plan.offers.size)
    and (every dish, offer in plan.offers {
      it.dishes.has(dish)
        == (offer.portions > 0 and any party in it.parties { plan.can_eat(party, dish) })
    })
    and it.people == it.parties.sum(party => plan.parties[party].count)
    and it.portions == it.dishes.sum(dish => plan.offers[dish].portions)
}

pub spec fn are_positions(list: [Int], size: Int) -> Bool {
  (every at in list { 0 <= at < size }) and every i in 1..list.size { list[i - 1] < list[i] }
}

// Its figures differ by just the number of its people who go hungry, and somebody does.
pub spec fn adds_up(plan: Serving, it: Shortage) -> Bool {
  it.people > it.portions
    and it.people - it.portions == it.parties.sum(party => plan.hungry.get(party) else 0)
}

pub fn shortages(plan: Serving) -> List<Shortage> {
  // Each party that's left short is named once.
  claim every party, hungry in plan.hungry {
    if hungry > 0 { result.count(it => it.parties.has(party)) == 1 }
  }

  claim every it in result { is_accurate(plan, it) }
  claim if bottleneck.is_explained(plan) {
    every it in result { adds_up(plan, it) }
  }

  claim terminates

  is_hungry = plan.hungry.map(hungry => hungry > 0)

  // All who are caught up in any shortage are found first. One of them may link two hungry parties,
  // by having the dish of one and being able to eat that of the other.
  var unplaced = spread(plan, is_hungry, is_hungry)
  spec caught_up = unplaced
  var found = List<Shortage>()
  for first, hungry in plan.hungry {
    invariant is_closed(plan, unplaced) and is_within(unplaced, caught_up)
    invariant every party in 0..first { plan.hungry[party] == 0 or not unplaced[party] }
    invariant every party in 0..unplaced.size {
      found.count(it => it.parties.has(party)) == Int(caught_up[party] and not unplaced[party])
    }

    if hungry == 0 or not unplaced[first] { continue }
    members = spread(plan, List.filled_by(unplaced.size, party => party == first), unplaced)
    prove is_within(members, unplaced)
    prove if bottleneck.is_explained(plan) { has_no_spare(plan, members) } by {
      nothing_is_spare(plan, is_hungry, caught_up)
    }

    unplaced = List.filled_by(unplaced.size, party => unplaced[party] and not members[party])
    found.push(shortage_of(plan, members))
  }

  found
}

// Those who are short on this diet, whoever has a portion that they could eat, whoever has one that
// those could eat, and so on. Another portion for any of them frees one for the diet.
pub fn rivals_for(plan: Serving, needs: [Need]) -> List<Bool> {
  claim is_closed(plan, result) and are_caught_up(plan, result)
  claim every at, party in plan.parties {
    if plan.hungry[at] > 0 and party.needs == needs { result[at] }
  }

  claim if bottleneck.is_explained(plan) { has_no_spare(plan, result) }

  // If nothing suits the diet, it has no rivals.
  claim if every offer in plan.offers { not diets.suits(offer.marks, needs) } {
    every at, party in plan.parties { not result[at] or party.needs == needs }
  }

  size = plan.parties.size
  short = List.filled_by(size, at => plan.hungry[at] > 0 and plan.parties[at].needs == needs)

  spread(plan, short, List.filled(size, false))
}

// Any spread from all who are hungry takes in these parties.
pub spec fn are_caught_up(plan: Serving, members: [Bool]) -> Bool {
  members.size == plan.parties.size and every wider: List<Bool> {
    if is_closed(plan, wider) and every at, hungry in plan.hungry { hungry == 0 or wider[at] } {
      is_within(members, wider)
    }
  }
}

pub spec fn is_within(inner: [Bool], outer: [Bool]) -> Bool {
  inner.size == outer.size and every at in 0..inner.size {
    if inner[at] { outer[at] }
  }
}

pub spec fn is_wanted(plan: Serving, members: [Bool], dish: Int) -> Bool {
  require members.size == plan.parties.size and 0 <= dish < plan.offers.size

  any party in 0..members.size { members[party] and plan.can_eat(party, dish) }
}

// Nobody else has a portion that one of these parties could eat.
pub spec fn is_closed(plan: Serving, members: [Bool]) -> Bool {
  members.size == plan.parties.size and every dish in 0..plan.offers.size {
    every party in 0..members.size {
      if is_wanted(plan, members, dish) and plan.shares[party][dish] > 0 { members[party] }
    }
  }
}

pub spec fn has_no_spare(plan: Serving, members: [Bool]) -> Bool {
  require members.size == plan.parties.size

  every dish, spare in plan.spare {
    if is_wanted(plan, members, dish) { spare == 0 }
  }
}

// The spread has taken in nobody that it could have left out.
spec fn is_forced(plan: Serving, start: [Bool], rivals: [Bool], members: [Bool]) -> Bool {
  every wider: List<Bool> {
    if is_closed(plan, wider) and is_within(start, wider) and is_within(rivals, wider) {
      is_within(members, wider)
    }
  }
}

// Spreads from some parties to their dishes, to anyone who has those and any of the `rivals` who
// could eat them, and so on.
fn spread(plan: Serving, start: [Bool], rivals: [Bool]) -> List<Bool> {
  proved require start.size == plan.parties.size and rivals.size == start.size
  claim is_within(start, result) and is_closed(plan, result)
  claim is_forced(plan, start, rivals, result)
  claim every dish, offer in plan.offers {
    every party in 0..rivals.size {
      if offer.portions > 0
          and is_wanted(plan, result, dish)
          and rivals[party]
          and plan.can_eat(party, dish) {
        result[party]
      }
    }
  }

  var members = start.list()
  loop {
    invariant is_within(start, members) and is_forced(plan, start, rivals, members)
    decreases members.count(is_member => not is_member)

    dishes = dishes_for(plan, members)
    more = List.filled_by(members.size, party => {
      members[party] or dishes.any(dish => {
        plan.shares[party][dish] > 0 or (rivals[party] and plan.can_eat(party, dish))
      })
    })

    if more == members { return members }
    members = more
  }
}

// The dishes on order that suit any of these parties.
fn dishes_for(plan: Serving, members: [Bool]) -> List<Int> {
  proved require members.size == plan.parties.size
  claim result == range_list(0, plan.offers.size)
    .filter(dish => plan.offers[dish].portions > 0 and is_wanted(plan, members, dish))

  parties = positions(members.size).filter(party => members[party])
  positions(plan.offers.size).filter(dish => {
    plan.offers[dish].portions > 0 and parties.any(party => plan.can_eat(party, dish))
  })
}

fn shortage_of(plan: Serving, members: [Bool]) -> Shortage {
  proved require is_closed(plan, members)
  proved require any party, hungry in plan.hungry { members[party] and hungry > 0 }
  claim every party in 0..members.size { result.parties.has(party) == members[party] }
  claim is_accurate(plan, result)
  claim if has_no_spare(plan, members) { adds_up(plan, result) }

  parties = positions(members.size).filter(party => members[party])
  dishes = dishes_for(plan, members)
  people = parties.sum(party => plan.parties[party].count)
  portions = dishes.sum(dish => plan.offers[dish].portions)
  proof gap_goes_hungry(plan, members, parties, dishes)
  Shortage { parties, dishes, people, portions }
}
