// Gives those who eat last the dish that was chosen for them, wherever that costs nobody a lunch.
//
// `choices` has the position of a dish for each party, or none if anything will do.
import ./crew { Party }
import ./matching
import ./serving { Offer, Serving }

// The same people eat, though perhaps not the same dishes.
pub spec fn feeds_the_same(plan: Serving, other: Serving) -> Bool {
  other.is_same_lunch(plan) and other.hungry == plan.hungry
}

pub spec fn are_choices(plan: Serving, choices: [Int?]) -> Bool {
  choices.size == plan.parties.size and every choice in choices {
    if choice is some(dish) { 0 <= dish < plan.offers.size }
  }
}

// How many of the party have the dish that was chosen for them.
pub spec fn pleased(plan: Serving, choices: [Int?], party: Int) -> Int {
  require are_choices(plan, choices) and 0 <= party < choices.size

  if choices[party] is some(dish) { plan.shares[party][dish] } else { 0 }
}

// A party could have more of its choice only if someone lost their lunch, or a party above it had
// less of theirs.
pub spec fn follows(plan: Serving, choices: [Int?]) -> Bool {
  require are_choices(plan, choices)

  every other: Serving {
    every party in 0..choices.size {
      if feeds_the_same(plan, other)
          and pleased(other, choices, party) > pleased(plan, choices, party) {
        any above in 0..party {
          pleased(other, choices, above) < pleased(plan, choices, above)
        }
      }
    }
  }
}

pub fn with_choices(plan: Serving, choices: [Int?]) -> Serving {
  proved require are_choices(plan, choices)
  claim feeds_the_same(plan, result)
  claim follows(result, choices)
  claim if every choice in choices { choice is none } { result == plan }

  if choices.all(choice => choice is none) { return plan }
  var boxed = Serving(plan.parties, plan.offers)
  for party, choice in choices {
    dish = choice else continue
    if not plan.can_eat(party, dish) { continue }

    // Box all that there is for them, and then put one back for each person whom that leaves short.
    boxed.give(party, dish, min(boxed.hungry[party] - plan.hungry[party], boxed.spare[dish]))
    boxed.give(party, dish, -serve_the_rest(plan, boxed).hungry.sum())
  }

  boxed.plus(serve_the_rest(plan, boxed))
}

// Matches what isn't boxed to those whom the plan feeds, and who have no box.
fn serve_the_rest(plan: Serving, boxed: Serving) -> Serving {
  parties = List.filled_by(plan.parties.size, at => Party {
    ..plan.parties[at],
    count: boxed.hungry[at] - plan.hungry[at],
  })

  offers =
    List.filled_by(plan.offers.size, at => Offer { ..plan.offers[at], portions: boxed.spare[at] })
  matching.best_serving(parties, offers)
}
