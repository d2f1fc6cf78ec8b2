import ./serving_helpers { SmallLunch, offer, party, tight_lunches }
import ./matching

test "separate shortages are told apart, and a diet with no dish has its own" {
  plan = matching.best_serving(
    [party(9), party(4, [:vegan]), party(3, [:halal]), party(2, [:kosher])],
    [offer(20), offer(5, [:vegan, :halal]), offer(0, [:kosher])],
  )
  expect shortages(plan) == [
    Shortage { parties: [1, 2], dishes: [1], people: 7, portions: 5 },
    Shortage { parties: [3], dishes: [], people: 2, portions: 0 },
  ]
}

test "two short diets are one shortage if a party that's fed could eat from both" {
  plan = matching.best_serving(
    [party(7, [:vegan]), party(2, [:gluten_free], eats_last: true), party(11, [:halal])],
    [offer(6, [:vegetarian, :vegan, :gluten_free]), offer(12, [:gluten_free, :halal])],
  )
  expect shortages(plan)
    == [Shortage { parties: [0, 1, 2], dishes: [0, 1], people: 20, portions: 18 }]
}

test "the shortages account for exactly the people who go hungry" (lunch: SmallLunch) {
  expect_exact_shortages(matching.best_serving(lunch.people(), lunch.food()))
}

test "the shortages are exact when many diets compete too" (seed: u32) {
  for (parties, offers) in tight_lunches(seed) {
    expect_exact_shortages(matching.best_serving(parties, offers))
  }
}

fn expect_exact_shortages(plan: Serving) {
  found = shortages(plan)
  expect found.sum(it => it.people - it.portions) == plan.hungry.sum()
  for at, hungry in plan.hungry {
    if hungry > 0 {
      expect found.sum(it => it.parties.count(named => named == at)) == 1
    }
  }

  for it in found {
    expect it.people - it.portions == it.parties.sum(at => plan.hungry[at])
    for dish, food in plan.offers {
      expect it.dishes.has(dish)
        == (food.portions > 0 and it.parties.any(at => plan.can_eat(at, dish)))
    }
  }
}
