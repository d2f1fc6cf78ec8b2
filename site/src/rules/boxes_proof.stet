// Why the boxes leave enough for everyone else, and why no more could be boxed.
//
// Everyone else can be fed just when no set of parties outnumbers the unboxed portions that it
// relies on. Each box widens some of those gaps by one, and leaves the others as they are.
part of boxes

// The boxes are all for people whom the plan feeds.
spec fn is_part_of(plan: Serving, boxed: Serving) -> Bool {
  boxed.is_same_lunch(plan) and every party, hungry in plan.hungry { hungry <= boxed.hungry[party] }
}

// It's a serving of what isn't boxed, to those who are still to be fed.
spec fn is_rest(plan: Serving, boxed: Serving, rest: Serving) -> Bool {
  boxed.is_same_lunch(plan)
    and rest.parties.size == plan.parties.size
    and rest.offers.size == plan.offers.size
    and (every at, party in rest.parties {
      party.needs == plan.parties[at].needs and party.count == boxed.hungry[at] - plan.hungry[at]
    })
    and every at, offer in rest.offers {
      offer.marks == plan.offers[at].marks and offer.portions == boxed.spare[at]
    }
}

// How many more of these parties are still to be fed than there are unboxed portions of this food.
spec fn gap(plan: Serving, boxed: Serving, who: [Bool], food: [Bool]) -> Int {
  require boxed.is_same_lunch(plan) and rely_on(plan, who, food)

  total_among(boxed.hungry, who) - total_among(plan.hungry, who) - total_among(boxed.spare, food)
}

spec fn has_no_gap_over(plan: Serving, boxed: Serving, size: Int) -> Bool {
  require boxed.is_same_lunch(plan)

  every who: List<Bool> {
    every food: List<Bool> {
      if rely_on(plan, who, food) { gap(plan, boxed, who, food) <= size }
    }
  }
}

spec fn is_widest_gap(plan: Serving, boxed: Serving, size: Int) -> Bool {
  require boxed.is_same_lunch(plan)

  has_no_gap_over(plan, boxed, size) and any who: List<Bool> {
    any food: List<Bool> {
      rely_on(plan, who, food) and gap(plan, boxed, who, food) == size
    }
  }
}

spec fn leaves_enough(plan: Serving, boxed: Serving) -> Bool {
  is_part_of(plan, boxed) and has_no_gap_over(plan, boxed, 0)
}

// The party has `count` more of the dish, and nothing else has changed.
spec fn adds(before: Serving, after: Serving, party: Int, dish: Int, count: Int) -> Bool {
  require 0 <= party < before.parties.size and 0 <= dish < before.offers.size

  after.is_same_lunch(before)
    and (every p, hungry in before.hungry {
      after.hungry[p] == hungry - if p == party { count } else { 0 }
    })
    and (every d, spare in before.spare {
      after.spare[d] == spare - if d == dish { count } else { 0 }
    })
    and every p, row in before.shares {
      every d, share in row {
        after.shares[p][d] == share + if p == party and d == dish { count } else { 0 }
      }
    }
}

// Just the first `count` parties have boxes, each of its own choice, and none could have more.
spec fn is_settled(plan: Serving, boxed: Serving, choices: [Int?], count: Int) -> Bool {
  require are_choices(plan, choices) and boxed.is_same_lunch(plan) and 0 <= count <= choices.size

  (every party, row in boxed.shares {
    every dish, share in row { share == 0 or (party < count and choices[party] == dish) }
  })
    and every other: Serving {
      every party in 0..count {
        if feeds_the_same(plan, other) { is_no_better(other, boxed, choices, party) }
      }
    }
}

proof fn gap_is_shortfall(plan: Serving, boxed: Serving, rest: Serving, who: [Bool], food: [Bool]) {
  require is_rest(plan, boxed, rest)
  claim rely_on(rest, who, food) == rely_on(plan, who, food)
  claim if rely_on(plan, who, food) {
    gap(plan, boxed, who, food) == bottleneck.shortfall(rest, who, food)
  }

  if rely_on(plan, who, food) {
    prove total_among(rest.parties.map(party => party.count), who)
      == total_among(boxed.hungry, who) - total_among(plan.hungry, who)
  }
}

proof fn widest_gap_goes_hungry(plan: Serving, boxed: Serving, rest: Serving) {
  require is_rest(plan, boxed, rest) and bottleneck.is_explained(rest)
  claim is_widest_gap(plan, boxed, rest.hungry.sum())

  prove every who: List<Bool> {
    every food: List<Bool> {
      if rely_on(plan, who, food) { gap(plan, boxed, who, food) <= rest.hungry.sum() }
    }
  } by {
    gap_is_shortfall(plan, boxed, rest, who, food)
    bottleneck.shortfall_goes_hungry(rest, who, food)
    prove total_among(rest.hungry, who) <= rest.hungry.sum()
  }

  prove every who: List<Bool> {
    every food: List<Bool> {
      if bottleneck.explains_hunger(rest, who, food) {
        rely_on(plan, who, food) and gap(plan, boxed, who, food) == rest.hungry.sum()
      }
    }
  } by {
    gap_is_shortfall(plan, boxed, rest, who, food)
    bottleneck.shortfall_goes_hungry(rest, who, food)
    prove total_among(rest.hungry, who) == rest.hungry.sum()
  }
}

proof fn no_boxes_leave_enough(plan: Serving, boxed: Serving) {
  require boxed.is_same_lunch(plan)
  require boxed.hungry == plan.parties.map(party => party.count)
  require boxed.spare == plan.offers.map(offer => offer.portions)
  claim leaves_enough(plan, boxed)

  prove every who: List<Bool> {
    every food: List<Bool> {
      if rely_on(plan, who, food) { gap(plan, boxed, who, food) <= 0 }
    }
  } by {
    bottleneck.shortfall_goes_hungry(plan, who, food)
  }
}

// Boxes widen the gap of those who rely on the dish, unless the boxes are for some of them.
proof fn gaps_grow(
  plan: Serving,
  before: Serving,
  after: Serving,
  party: Int,
  dish: Int,
  count: Int,
) {
  require before.is_same_lunch(plan)
    and 0 <= party < plan.parties.size
    and 0 <= dish < plan.offers.size
  require plan.can_eat(party, dish) and adds(before, after, party, dish, count)
  claim every who: List<Bool> {
    every food: List<Bool> {
      if rely_on(plan, who, food) {
        gap(plan, after, who, food)
          == gap(plan, before, who, food) + if food[dish] and not who[party] { count } else { 0 }
      }
    }
  } by {
    bottleneck.one_count_differs(before.hungry, after.hungry, who, party)
    bottleneck.one_count_differs(before.spare, after.spare, food, dish)
  }
}

// If boxing the `most` leaves some `short`, nobody could box more than the difference.
proof fn none_has_more(
  plan: Serving,
  before: Serving,
  trial: Serving,
  party: Int,
  dish: Int,
  most: Int,
  short: Int,
) {
  require leaves_enough(plan, before)
    and 0 <= party < plan.parties.size
    and 0 <= dish < plan.offers.size
  require most == min(before.hungry[party] - plan.hungry[party], before.spare[dish])
  require plan.can_eat(party, dish) and adds(before, trial, party, dish, most)
  require is_widest_gap(plan, trial, short)
  claim every other: Serving {
    if feeds_the_same(plan, other) and other.includes(before) {
      other.shares[party][dish] <= before.shares[party][dish] + most - short
    }
  } by {
    rest = other.minus(before)
    prove is_rest(plan, before, rest)
    prove rest.shares[party][dish] <= most
    gaps_grow(plan, before, trial, party, dish, most)
    prove every who: List<Bool> {
      every food: List<Bool> {
        if rely_on(plan, who, food) and food[dish] and not who[party] {
          gap(plan, before, who, food) + rest.shares[party][dish] <= 0
        }
      }
    } by {
      gap_is_shortfall(plan, before, rest, who, food)
      bottleneck.missed_portions_add_to_hunger(rest, who, food, dish)
      prove total_among(rest.hungry, who) == 0
    }
  }
}

proof fn one_more_is_settled(
  plan: Serving,
  before: Serving,
  after: Serving,
  choices: [Int?],
  party: Int,
) {
  require are_choices(plan, choices) and 0 <= party < choices.size
  require before.is_same_lunch(plan) and after.is_same_lunch(plan)
  require is_settled(plan, before, choices, party)
  require every p, row in before.shares {
    every d, share in row {
      after.shares[p][d] == share or (p == party and choices[p] == d)
    }
  }

  require every other: Serving {
    if feeds_the_same(plan, other) and other.includes(before) {
      pleased(other, choices, party) <= pleased(after, choices, party)
    }
  }

  claim is_settled(plan, after, choices, party + 1)

  // A serving that does as well for those above has all of their boxes in it.
  prove every other: Serving {
    if feeds_the_same(plan, other)
        and every p in 0..party { pleased(other, choices, p) >= pleased(before, choices, p) } {
      other.includes(before)
    }
  }
}

proof fn settled_is_followed(plan: Serving, boxed: Serving, served: Serving, choices: [Int?]) {
  require are_choices(plan, choices) and feeds_the_same(plan, served) and served.includes(boxed)
  require is_settled(plan, boxed, choices, choices.size)
  claim follows(served, choices)
}
