import ./lunches { SmallLunch, most_stranded, offer, party }

fn missing(parties: [Party], offers: [Offer]) -> List<(Int, Int)> {
  risks(matching.best_serving(parties, offers)).map(risk => (risk.party, risk.missing))
}

test "vegetarians lose out when others reach their tray first" {
  parties = [party(5), party(10, [:vegetarian])]
  expect missing(parties, [offer(20), offer(12, [:vegetarian])]) == [(1, 3)]
  expect missing(parties, [offer(20), offer(15, [:vegetarian])]) == []
}

test "those who eat last are no threat to those who don't" {
  parties = [party(5, eats_last: true), party(10, [:vegetarian])]
  expect missing(parties, [offer(20), offer(10, [:vegetarian])]) == []
}

test "those who eat last are a threat to each other" {
  parties = [party(5, eats_last: true), party(10, [:vegetarian], eats_last: true)]
  expect missing(parties, [offer(20), offer(10, [:vegetarian])]) == [(1, 5)]
}

test "a plain shortage isn't blamed on the queue" {
  expect missing([party(10, [:vegan])], [offer(4, [:vegan])]) == []
}

test "the worst case is the worst of all the ways that the queue can go" (lunch: SmallLunch) {
  (parties, offers) = (lunch.people(), lunch.food())
  for at, most in most_stranded(parties, offers) {
    expect max(parties[at].count - worst_for(parties, offers, at).spare.sum(), 0) == most
  }
}
