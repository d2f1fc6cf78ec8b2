import random
import ./serving_helpers { offer, party, tight_lunches }
import ./matching { best_serving }

fn shares_with(choices: [Int?], parties: [Party], offers: [Offer]) -> List<List<Size>> {
  with_choices(best_serving(parties, offers), choices).shares
}

test "others are moved along a chain of dishes to make way for a choice" {
  parties = [party(2, [:halal]), party(2, [:vegan]), party(2, eats_last: true)]
  offers = [offer(2, [:halal]), offer(2, [:halal, :vegan]), offer(2, [:vegan, :kosher]), offer(2)]
  expect shares_with([none, none, 0], parties, offers) == [[0, 2, 0, 0], [0, 0, 2, 0], [2, 0, 0, 0]]
}

test "a choice gets only the portions that others can do without" {
  parties = [party(4, [:vegan]), party(5, eats_last: true)]
  expect shares_with([none, 1], parties, [offer(9), offer(6, [:vegan])]) == [[0, 4], [3, 2]]
}

test "a lower line keeps the chosen dish if nothing else suits it" {
  parties = [party(4, eats_last: true), party(2, [:halal], eats_last: true)]
  expect shares_with([1, 1], parties, [offer(9), offer(4, [:halal])]) == [[2, 2], [0, 2]]
}

test "someone who's short can't take a lunch by choosing it" {
  parties = [party(2, [:vegan]), party(3, eats_last: true)]
  expect shares_with([none, 0], parties, [offer(3, [:vegan])]) == [[2], [1]]
}

test "where either of two choices would take the last dish for a diet, the higher one does" {
  parties = [party(1, eats_last: true), party(1, eats_last: true), party(1, [:vegan])]
  offers = [offer(1, [:vegan]), offer(1, [:vegan]), offer(1)]
  expect shares_with([1, 0, none], parties, offers) == [[0, 1, 0], [0, 0, 1], [1, 0, 0]]
}

// Tries every dish for each person whom the plan feeds. Of the ways that feed them all, this gives
// how many of each party have their choice in the best, comparing from the top of the list.
fn most_pleased(plan: Serving, choices: [Int?]) -> List<Int> {
  var ways = Set<(List<Int>, List<Int>)>()
  ways.add((List.filled(choices.size, 0), plan.offers.map(it => Int(it.portions))))
  for at, it in plan.parties {
    for _ in 0..it.count - plan.hungry[at] {
      var next = Set<(List<Int>, List<Int>)>()
      for (counts, left) in ways {
        for dish, food in plan.offers {
          if left[dish] == 0 or not it.needs.all(need => food.marks.has(need)) { continue }
          var way = (copy counts, copy left)
          if choices[at] == dish { way.0[at] += 1 }
          way.1[dish] -= 1
          next.add(way)
        }
      }

      ways = next
    }
  }

  var best = List<Int>()
  for (counts, _) in ways {
    if counts > best { best = counts }
  }

  best
}

test "the same people eat, and as many have their choice as in the best of all ways" (seed: u32) {
  var rng = random.new(seed)
  for (parties, offers) in tight_lunches(seed)[..10] {
    choices: List<Int?> = parties.map(_ => if rng.below(3) == 0 { none } else { rng.below(4) })
    plan = best_serving(parties, offers)
    served = with_choices(plan, choices)
    expect served.hungry == plan.hungry
    expect List.filled_by(parties.size, at => {
      if choices[at] is some(dish) { Int(served.shares[at][dish]) } else { 0 }
    }) == most_pleased(plan, choices)
  }
}
