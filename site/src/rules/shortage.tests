import ./lunches { SmallLunch, offer, party }

test "separate shortages are told apart, and a diet with no dish has its own" {
  plan = matching.best_serving(
    [party(9), party(4, [:vegan]), party(3, [:halal]), party(2, [:kosher])],
    [offer(20), offer(5, [:vegan, :halal]), offer(0, [:kosher])],
  )
  expect shortages(plan) == [
    Shortage { parties: [1, 2], dishes: [1], people: 7, portions: 5 },
    Shortage { parties: [3], dishes: [], people: 2, portions: 0 },
  ]
}

test "the shortages account for exactly the people who go hungry" (lunch: SmallLunch) {
  plan = matching.best_serving(lunch.people(), lunch.food())
  found = shortages(plan)
  expect found.sum(it => it.people - it.portions) == plan.hungry.sum()
  for it in found {
    expect it.people - it.portions == it.parties.sum(at => plan.hungry[at])
    for dish, food in plan.offers {
      expect it.dishes.has(dish)
        == (food.portions > 0 and it.parties.any(at => plan.can_eat(at, dish)))
    }
  }
}
