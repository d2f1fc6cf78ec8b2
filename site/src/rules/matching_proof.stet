// Why a search that's stuck has fed as many people as can be fed.
part of matching

// The parties that have had their turn, and can eat only what's been tried.
spec fn cornered(plan: Serving, tried: [Bool], served: [Bool]) -> List<Bool> {
  require tried.size == plan.offers.size and served.size == plan.parties.size

  List.filled_by(plan.parties.size, party => served[party] and is_cornered(plan, tried, party))
}

// The cornered parties already have every portion that they can eat, and the rest are all fed.
proof fn stuck_is_best_for(plan: Serving, tried: [Bool], served: [Bool]) {
  require is_stuck(plan, tried, served)

  spec who = cornered(plan, tried, served)
  claim bottleneck.is_bottleneck(plan, who, tried)
  claim is_best_for(plan, served)

  prove bottleneck.is_bottleneck(plan, who, tried)
  bottleneck.shortfall_goes_hungry(plan, who, tried)
  prove total_among(plan.hungry, served) == total_among(plan.hungry, who)
  prove every other: Serving {
    if other.is_same_lunch(plan) {
      total_among(plan.hungry, served) <= total_among(other.hungry, served)
    }
  } by {
    bottleneck.shortfall_goes_hungry(other, who, tried)
  }
}

proof fn stuck_is_best(plan: Serving, tried: List<Bool>, served: [Bool]) {
  require is_stuck(plan, tried, served) and every is_served in served { is_served }
  claim is_best(plan) and bottleneck.is_explained(plan)

  stuck_is_best_for(plan, tried, served)

  // The bottleneck is the dishes that were tried, and the parties that can eat nothing else.
  prove bottleneck.explains_hunger(plan, cornered(plan, tried, served), tried)
  prove every other: Serving {
    if other.is_same_lunch(plan) { total_among(other.hungry, served) == other.hungry.sum() }
  }
}

// One party's turn takes no lunch from those who chose before it.
proof fn earlier_turns_stand(before: Serving, after: Serving, party: Int) {
  require 0 <= party < before.parties.size and feeds_only(before, after, party)
  claim every earlier in 0..before.parties.size {
    who = up_to(before.parties, earlier)
    if chooses_before(before.parties, earlier, party) and is_best_for(before, who) {
      is_best_for(after, who)
    }
  }
}
