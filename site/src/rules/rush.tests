import ./serving_helpers { SmallLunch, most_stranded, offer, party, tight_lunches }

fn missing(parties: [Party], offers: [Offer]) -> List<(Int, Int)> {
  risks(matching.best_serving(parties, offers)).map(risk => (risk.party, risk.missing))
}

test "vegetarians lose out when others reach their tray first" {
  parties = [party(5), party(10, [:vegetarian])]
  expect missing(parties, [offer(20), offer(12, [:vegetarian])]) == [(1, 3)]
  expect missing(parties, [offer(20), offer(15, [:vegetarian])]) == []
}

test "those who eat last are no threat to those who don't" {
  parties = [party(5, eats_last: true), party(10, [:vegetarian])]
  expect missing(parties, [offer(20), offer(10, [:vegetarian])]) == []
}

test "those who eat last are a threat to each other" {
  parties = [party(5, eats_last: true), party(10, [:vegetarian], eats_last: true)]
  expect missing(parties, [offer(20), offer(10, [:vegetarian])]) == [(1, 5)]
}

test "a plain shortage isn't blamed on the queue" {
  expect missing([party(10, [:vegan])], [offer(4, [:vegan])]) == []
}

test "the worst case is the worst of all the ways that the queue can go" (lunch: SmallLunch) {
  (parties, offers) = (lunch.people(), lunch.food())
  for at, most in most_stranded(parties, offers) {
    expect max(parties[at].count - worst_for(parties, offers, at).spare.sum(), 0) == most
  }
}

test "a crowd leaves a party just what its whole line does" (seed: u32) {
  for (parties, offers) in tight_lunches(seed)[..10] {
    for at, it in parties {
      expect left_for(it, crowd_of(parties), offers) == worst_for(parties, offers, at).spare.sum()
    }
  }
}

test "each worst case is drawn with those who go without, and nothing left for them" (seed: u32) {
  for (parties, offers) in tight_lunches(seed)[..10] {
    plan = matching.best_serving(parties, offers)
    for risk in risks(plan) {
      worst = played_out(plan, risk)
      expect worst.hungry[risk.party] == risk.missing
      for dish, spare in worst.spare { expect spare == 0 or not worst.can_eat(risk.party, dish) }
    }
  }
}
