// Why a search that's stuck has fed as many people as can be fed. This is the easy half of the
// max-flow min-cut theorem.
part of matching

proof fn stuck_is_best(plan: Serving, tried: [Bool]) {
  require is_stuck(plan, tried)
  claim is_best(plan)

  prove every other: Serving {
    if other.is_same_lunch(plan) { plan.hungry.sum() <= other.hungry.sum() }
  } by {
    cannot_beat(plan, tried, other)
  }
}

// How much more of a dish a cornered party has in the other serving.
spec fn gain(plan: Serving, tried: [Bool], other: Serving, party: Int, dish: Int) -> Int {
  is_in_range = other.is_same_lunch(plan)
    and tried.size == plan.offers.size
    and 0 <= party < plan.parties.size
    and 0 <= dish < tried.size
  if is_in_range and is_cornered(plan, tried, party) {
    other.shares[party][dish] - plan.shares[party][dish]
  } else {
    0
  }
}

// The cornered parties already have every portion that they can eat, and the rest are all fed. So
// the gains add up to nothing by dish, and must do so by party too.
proof fn cannot_beat(plan: Serving, tried: [Bool], other: Serving) {
  require is_stuck(plan, tried) and other.is_same_lunch(plan)
  claim plan.hungry.sum() <= other.hungry.sum()

  parties = range_list(0, plan.parties.size)
  dishes = range_list(0, plan.offers.size)
  sum_by_rows_or_columns(
    parties,
    dishes,
    (p, d) => gain(plan, tried, other, p, d),
    p => dishes.sum(d => gain(plan, tried, other, p, d)),
    d => parties.sum(p => gain(plan, tried, other, p, d)),
  )
  prove every d in dishes { parties.sum(p => gain(plan, tried, other, p, d)) <= 0 } by {
    no_gain_in_dish(plan, tried, other, d)
  }

  prove every p in 0..plan.parties.size {
    plan.hungry[p] - other.hungry[p] <= dishes.sum(d => gain(plan, tried, other, p, d))
  } by {
    only_gains_feed(plan, tried, other, p)
  }

  prove every n in 0..=plan.parties.size {
    plan.hungry[..n].sum() - other.hungry[..n].sum()
      <= range_list(0, n).sum(p => dishes.sum(d => gain(plan, tried, other, p, d)))
  }
}

proof fn no_gain_in_dish(plan: Serving, tried: [Bool], other: Serving, dish: Int) {
  require is_stuck(plan, tried) and other.is_same_lunch(plan) and 0 <= dish < tried.size
  claim range_list(0, plan.parties.size).sum(p => gain(plan, tried, other, p, dish)) <= 0

  if tried[dish] {
    prove every n in 0..=plan.parties.size {
      range_list(0, n).sum(p => gain(plan, tried, other, p, dish))
        <= serving.column_total(other.shares[..n], dish)
          - serving.column_total(plan.shares[..n], dish)
    }
  }
}

proof fn only_gains_feed(plan: Serving, tried: [Bool], other: Serving, party: Int) {
  require is_stuck(plan, tried) and other.is_same_lunch(plan) and 0 <= party < plan.parties.size
  claim plan.hungry[party] - other.hungry[party]
    <= range_list(0, plan.offers.size).sum(d => gain(plan, tried, other, party, d))
}
