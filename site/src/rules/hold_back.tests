import ./serving_helpers { SmallLunch, most_stranded, offer, party, tight_lunches }
import ./matching { best_serving }

// Plays out a lunch at which the servers follow the sheet, and everyone turns up. For each party,
// this gives the most of them who can go without.
fn most_without_lunch(plan: Serving, held: [Bool]) -> List<Int> {
  var unserved = copy plan.parties, offers = copy plan.offers
  for at, row in plan.shares {
    if not held[at] { continue }
    unserved[at].count -= row.sum()
    for dish, share in row { offers[dish].portions -= share }
  }

  line = unserved.map(it => if it.eats_last { party(0) } else { it })
  most = most_stranded(line, offers)
  List.filled_by(line.size, at => if unserved[at].eats_last {
    unserved[at].count
  } else {
    most[at]
  })
}

test "portions are held for those who eat last, and for those whose dish could run out" {
  plan = best_serving(
    [party(20), party(10, [:vegetarian]), party(6, eats_last: true)],
    [offer(30), offer(12, [:vegetarian])],
  )
  held = parties_to_hold(plan)
  expect held == [false, true, true]
  expect buffet(plan, held).map(it => it.portions) == [24, 2]
}

test "nothing is held for a diet that there's plenty for" {
  plan = best_serving([party(5), party(10, [:vegetarian])], [offer(5), offer(15, [:vegetarian])])
  expect parties_to_hold(plan) == [false, false]
}

test "holding a late vegetarian's portion can put the early ones at risk" {
  plan = best_serving(
    [party(2), party(3, [:vegetarian]), party(1, [:vegetarian], eats_last: true)],
    [offer(2), offer(5, [:vegetarian])],
  )
  expect parties_to_hold(plan) == [false, true, true]
}

test "with the portions held, just those who are short can go without" (lunch: SmallLunch) {
  plan = best_serving(lunch.people(), lunch.food())
  expect most_without_lunch(plan, parties_to_hold(plan)) == plan.hungry.map(it => Int(it))
}

test "a diet isn't held if its only rival already is" {
  plan = best_serving(
    [party(2, [:halal]), party(2, [:vegan]), party(2, [:kosher])],
    [
      offer(2, [:halal, :kosher]),
      offer(1, [:halal, :vegan]),
      offer(1, [:vegan]),
      offer(2, [:kosher]),
    ],
  )
  expect parties_to_hold(plan) == [true, false, false]
}

test "a party is held just if it eats last, or playing out the queue strands it" (seed: u32) {
  for (parties, offers) in tight_lunches(seed)[..5] {
    plan = best_serving(parties, offers)
    var held = parties.map(it => it.eats_last)
    for at in 0..parties.size {
      if most_without_lunch(plan, held)[at] > plan.hungry[at] { held[at] = true }
    }

    expect parties_to_hold(plan) == held
    expect most_without_lunch(plan, held).sum() == plan.hungry.sum()
  }
}

test "with the sheet, no party does worse than its match, even if others are short" (seed: u32) {
  for (parties, offers) in tight_lunches(seed)[..5] {
    plan = best_serving(parties, offers)
    for at, most in most_without_lunch(plan, parties_to_hold(plan)) {
      expect most <= plan.hungry[at]
    }
  }
}
