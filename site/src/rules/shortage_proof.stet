// Why a shortage's figures account for exactly the people who go hungry.
part of shortage

// A spread from the hungry stays inside the bottleneck that explains their hunger.
proof fn nothing_is_spare(plan: Serving, is_hungry: [Bool], caught_up: [Bool]) {
  require is_hungry == plan.hungry.map(hungry => hungry > 0) and bottleneck.is_explained(plan)
  require caught_up.size == plan.parties.size and is_forced(plan, is_hungry, is_hungry, caught_up)
  claim has_no_spare(plan, caught_up)
}

proof fn gap_goes_hungry(plan: Serving, members: [Bool], parties: [Int], dishes: [Int]) {
  require is_closed(plan, members)
  require parties == range_list(0, members.size).filter(party => members[party])
  require dishes == range_list(0, plan.offers.size)
    .filter(dish => plan.offers[dish].portions > 0 and is_wanted(plan, members, dish))
  claim if has_no_spare(plan, members) {
    parties.sum(party => plan.parties[party].count) - dishes.sum(dish => plan.offers[dish].portions)
      == parties.sum(party => plan.hungry.get(party) else 0)
  }

  food = List.filled_by(plan.offers.size, dish => is_wanted(plan, members, dish))
  bottleneck.shortfall_goes_hungry(plan, members, food)
  prove parties.sum(party => plan.parties[party].count)
    == bottleneck.total_among(plan.parties.map(party => party.count), members)
  prove dishes.sum(dish => plan.offers[dish].portions)
    == bottleneck.total_among(plan.offers.map(offer => offer.portions), food)
}
