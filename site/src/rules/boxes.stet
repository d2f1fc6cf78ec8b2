// Gives those who eat last the dish that was chosen for them, wherever that costs nobody a lunch.
//
// `choices` has the position of a dish for each party, or none if anything will do.
import ./bottleneck { rely_on, total_among }
import ./crew { Party }
import ./matching
import ./serving { Offer, Serving }

part boxes_proof

// The same people eat, though perhaps not the same dishes.
pub spec fn feeds_the_same(plan: Serving, other: Serving) -> Bool {
  other.is_same_lunch(plan) and other.hungry == plan.hungry
}

pub spec fn are_choices(plan: Serving, choices: [Int?]) -> Bool {
  choices.size == plan.parties.size and every choice in choices {
    if choice is some(dish) { 0 <= dish < plan.offers.size }
  }
}

// How many of the party have the dish that was chosen for them.
pub spec fn pleased(plan: Serving, choices: [Int?], party: Int) -> Int {
  require are_choices(plan, choices) and 0 <= party < choices.size

  if choices[party] is some(dish) { plan.shares[party][dish] } else { 0 }
}

// A party could have more of its choice only if someone lost their lunch, or a party above it had
// less of theirs.
pub spec fn follows(plan: Serving, choices: [Int?]) -> Bool {
  require are_choices(plan, choices)

  every other: Serving {
    every party in 0..choices.size {
      if feeds_the_same(plan, other) { is_no_better(other, plan, choices, party) }
    }
  }
}

pub spec fn is_no_better(other: Serving, ours: Serving, choices: [Int?], party: Int) -> Bool {
  require are_choices(ours, choices) and are_choices(other, choices) and 0 <= party < choices.size

  pleased(other, choices, party) <= pleased(ours, choices, party) or any above in 0..party {
    pleased(other, choices, above) < pleased(ours, choices, above)
  }
}

pub fn with_choices(plan: Serving, choices: [Int?]) -> Serving {
  proved require are_choices(plan, choices)
  claim feeds_the_same(plan, result)
  claim follows(result, choices)
  claim if every choice in choices { choice is none } { result == plan }
  claim terminates
  claim never panics except ["deep recursion", prelude.Slice.sum]

  if choices.all(choice => choice is none) { return plan }
  var boxed = Serving(plan.parties, plan.offers)
  proof no_boxes_leave_enough(plan, boxed)
  for party, choice in choices {
    invariant leaves_enough(plan, boxed) and is_settled(plan, boxed, choices, party)

    spec before = boxed
    if choice is some(dish) and plan.can_eat(party, dish) { box_up(plan, edit boxed, party, dish) }
    proof one_more_is_settled(plan, before, boxed, choices, party)
  }

  rest = serve_the_rest(plan, boxed)
  prove every hungry in rest.hungry { hungry == 0 }
  served = boxed.plus(rest)
  prove feeds_the_same(plan, served)
  proof settled_is_followed(plan, boxed, served, choices)
  served
}

// Boxes all that there is for the party, and puts one back for each person whom that leaves short.
fn box_up(plan: Serving, edit boxed: Serving, party: Int, dish: Int) {
  proved require leaves_enough(plan, boxed)
  proved require 0 <= party < plan.parties.size and 0 <= dish < plan.offers.size
  proved require plan.can_eat(party, dish)
  claim leaves_enough(plan, boxed)
  claim adds(
    old boxed,
    boxed,
    party,
    dish,
    boxed.shares[party][dish] - (old boxed).shares[party][dish],
  )
  claim every other: Serving {
    if feeds_the_same(plan, other) and other.includes(old boxed) {
      other.shares[party][dish] <= boxed.shares[party][dish]
    }
  }

  spec before = boxed
  most = min(boxed.hungry[party] - plan.hungry[party], boxed.spare[dish])
  boxed.give(party, dish, most)
  spec trial = boxed
  prove adds(before, trial, party, dish, most)
  short = serve_the_rest(plan, boxed).hungry.sum()
  proof gaps_grow(plan, before, trial, party, dish, most)
  prove 0 <= short <= most
  proof none_has_more(plan, before, trial, party, dish, most, short)
  boxed.give(party, dish, -short)
  prove adds(before, boxed, party, dish, most - short)
  proof gaps_grow(plan, before, boxed, party, dish, most - short)
}

// Matches what isn't boxed to those whom the plan feeds, and who have no box.
fn serve_the_rest(plan: Serving, boxed: Serving) -> Serving {
  proved require is_part_of(plan, boxed)
  claim is_rest(plan, boxed, result) and is_widest_gap(plan, boxed, result.hungry.sum())

  parties = List.filled_by(plan.parties.size, at => Party {
    ..plan.parties[at],
    count: boxed.hungry[at] - plan.hungry[at],
  })

  offers =
    List.filled_by(plan.offers.size, at => Offer { ..plan.offers[at], portions: boxed.spare[at] })
  rest = matching.best_serving(parties, offers)
  proof widest_gap_goes_hungry(plan, boxed, rest)
  rest
}
