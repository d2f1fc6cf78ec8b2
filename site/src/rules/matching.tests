import ./serving_helpers { SmallLunch, offer, party, tight_lunches }

test "those who eat anything leave the special dishes for last" {
  plan = best_serving([party(10), party(3, [:vegan])], [offer(8, [:vegan]), offer(9)])
  expect plan.shares == [[1, 9], [3, 0]]
  expect plan.spare == [4, 0]
}

test "a chain of swaps makes room for someone whose only dish was taken" {
  parties = [party(4, [:vegetarian]), party(4, [:halal]), party(4, [:gluten_free])]
  offers = [
    offer(4, [:vegetarian, :gluten_free]),
    offer(4, [:vegetarian, :halal]),
    offer(4, [:halal, :nut_free]),
  ]
  expect best_serving(parties, offers).shares == [[0, 4, 0], [0, 0, 4], [4, 0, 0]]
}

test "a tray that's enough for either of two diets isn't counted for both" {
  parties = [party(6, [:vegetarian]), party(6, [:gluten_free])]
  expect best_serving(parties, [offer(8, [:vegetarian, :gluten_free]), offer(50)]).hungry == [0, 4]
}

test "two dishes that each meet one need don't feed someone who has both" {
  offers = [offer(9, [:vegetarian]), offer(9, [:gluten_free])]
  expect best_serving([party(2, [:vegetarian, :gluten_free])], offers).hungry == [2]
}

expect best_serving([], [offer(3)]).spare == [3]
expect best_serving([party(3)], []).hungry == [3]

test "those who eat last get a portion that a swap frees, before others with as many needs" {
  parties = [
    party(2, [:vegan]),
    party(2, [:vegan], eats_last: true),
    party(2, [:vegetarian, :gluten_free]),
  ]
  offers = [
    offer(2, [:vegetarian, :vegan, :gluten_free]),
    offer(2, [:vegetarian, :gluten_free, :nut_free, :shellfish_free]),
  ]
  expect best_serving(parties, offers).hungry == [2, 0, 0]
}

test "scarce portions go to more needs, then to those who eat last, and then down the list" {
  parties = [
    party(1, eats_last: true),
    party(1, [:halal]),
    party(1, [:vegan]),
    party(1, [:halal], eats_last: true),
    party(1, [:vegan, :halal]),
  ]
  expect [1, 2, 3, 4].map(n => best_serving(parties, [offer(n, [:vegan, :halal])]).hungry)
    == [[1, 1, 1, 1, 0], [1, 1, 1, 0, 0], [1, 0, 1, 0, 0], [1, 0, 0, 0, 0]]
}

// By Hall's theorem, the number who must go hungry is the worst gap between any set of parties and
// the portions that some of them can eat.
fn worst_gap(parties: [Party], offers: [Offer]) -> Int {
  var worst = 0
  for bits in 0..1 << parties.size {
    chosen = positions(parties.size).filter(at => (bits >> at) & 1 == 1).map(at => parties[at])
    edible = offers.filter(dish => chosen.any(it => it.needs.all(need => dish.marks.has(need))))
    worst = max(worst, chosen.sum(it => it.count) - edible.sum(it => it.portions))
  }

  worst
}

test "as many go hungry as Hall's theorem says" (lunch: SmallLunch) {
  (parties, offers) = (lunch.people(), lunch.food())
  expect best_serving(parties, offers).hungry.sum() == worst_gap(parties, offers)
}

test "each party goes short by just what it adds to the gap of those ahead of it" (seed: u32) {
  for (parties, offers) in tight_lunches(seed) {
    plan = best_serving(parties, offers)
    var ahead = List<Party>()
    for need_count in reverse 0..5 {
      for eats_last in [true, false] {
        for at, it in parties {
          if it.needs.size != need_count or it.eats_last != eats_last { continue }
          gap = worst_gap(ahead, offers)
          ahead.push(it)
          expect plan.hungry[at] == worst_gap(ahead, offers) - gap
        }
      }
    }
  }
}
