import ./lunches { SmallLunch, offer, party }

test "those who eat anything leave the special dishes for last" {
  plan = best_serving([party(10), party(3, [:vegan])], [offer(8, [:vegan]), offer(9)])
  expect plan.shares == [[1, 9], [3, 0]]
  expect plan.spare == [4, 0]
}

test "a chain of swaps makes room for someone whose only dish was taken" {
  parties = [party(4, [:vegetarian]), party(4, [:halal]), party(4, [:gluten_free])]
  offers = [
    offer(4, [:vegetarian, :gluten_free]),
    offer(4, [:vegetarian, :halal]),
    offer(4, [:halal, :nut_free]),
  ]
  expect best_serving(parties, offers).shares == [[0, 4, 0], [0, 0, 4], [4, 0, 0]]
}

test "a tray that's enough for either of two diets isn't counted for both" {
  parties = [party(6, [:vegetarian]), party(6, [:gluten_free])]
  expect best_serving(parties, [offer(8, [:vegetarian, :gluten_free]), offer(50)]).hungry == [0, 4]
}

test "two dishes that each meet one need don't feed someone who has both" {
  offers = [offer(9, [:vegetarian]), offer(9, [:gluten_free])]
  expect best_serving([party(2, [:vegetarian, :gluten_free])], offers).hungry == [2]
}

expect best_serving([], [offer(3)]).spare == [3]
expect best_serving([party(3)], []).hungry == [3]

// By Hall's theorem, the number who must go hungry is the worst gap between any set of parties and
// the portions that some of them can eat.
test "as many go hungry as Hall's theorem says" (lunch: SmallLunch) {
  (parties, offers) = (lunch.people(), lunch.food())
  var worst_gap = 0
  for bits in 0..16 {
    chosen = positions(4).filter(at => (bits >> at) & 1 == 1).map(at => parties[at])
    edible = offers.filter(dish => chosen.any(it => it.needs.all(need => dish.marks.has(need))))
    worst_gap = max(worst_gap, chosen.sum(it => it.count) - edible.sum(it => it.portions))
  }

  expect best_serving(parties, offers).hungry.sum() == worst_gap
}
