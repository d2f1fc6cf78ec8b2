// Why each added portion feeds one more person, until its dish can help nobody else.
part of advice

// The same lunch, but for the portions of one dish.
spec fn differs_in(a: Serving, b: Serving, dish: Int) -> Bool {
  a.parties == b.parties
    and a.offers.size == b.offers.size
    and 0 <= dish < a.offers.size
    and every at, offer in a.offers {
      offer.marks == b.offers[at].marks and (at == dish or offer.portions == b.offers[at].portions)
    }
}

// If the dish is in `plan`'s bottleneck, each portion less leaves one more person hungry. If it
// isn't, more of it feeds nobody.
proof fn bounds_its_neighbors(less: Serving, plan: Serving, more: Serving, dish: Int) {
  require differs_in(plan, less, dish)
    and differs_in(plan, more, dish)
    and bottleneck.is_explained(plan)

  spec hungry = plan.hungry.sum()
  spec portions = plan.offers[dish].portions
  spec is_scarce = less.hungry.sum() >= hungry + portions - less.offers[dish].portions
    and more.hungry.sum() >= hungry + portions - more.offers[dish].portions
  spec is_no_help = less.hungry.sum() >= hungry and more.hungry.sum() >= hungry
  claim is_scarce or is_no_help

  prove every who: List<Bool> {
    every food: List<Bool> {
      if bottleneck.explains_hunger(plan, who, food) { is_scarce or is_no_help }
    }
  } by {
    bottleneck_carries_over(plan, less, dish, who, food)
    bottleneck_carries_over(plan, more, dish, who, food)
  }
}

proof fn bottleneck_carries_over(
  plan: Serving,
  other: Serving,
  dish: Int,
  who: [Bool],
  food: [Bool],
) {
  require differs_in(plan, other, dish) and bottleneck.explains_hunger(plan, who, food)

  spec lost = if food[dish] { plan.offers[dish].portions - other.offers[dish].portions } else { 0 }
  claim other.hungry.sum() >= plan.hungry.sum() + lost
  claim every party, hungry in other.hungry {
    who[party] or other.hungry.sum() >= plan.hungry.sum() + lost + hungry
  }

  bottleneck.shortfall_goes_hungry(plan, who, food)
  bottleneck.shortfall_goes_hungry(other, who, food)
  prove bottleneck.total_among(plan.hungry, who) == plan.hungry.sum()
  prove bottleneck.total_among(other.hungry, who) <= other.hungry.sum()
  prove every party, hungry in other.hungry {
    who[party] or bottleneck.total_among(other.hungry, who) + hungry <= other.hungry.sum()
  }

  bottleneck.one_count_differs(
    plan.offers.map(offer => offer.portions),
    other.offers.map(offer => offer.portions),
    food,
    dish,
  )
}

proof fn each_portion_feeds_one(now: Serving, then: Serving, most: Serving, dish: Int) {
  require differs_in(now, then, dish) and differs_in(now, most, dish)
  require bottleneck.is_explained(now)
    and bottleneck.is_explained(then)
    and bottleneck.is_explained(most)
  require now.offers[dish].portions <= then.offers[dish].portions <= most.offers[dish].portions

  spec added = then.offers[dish].portions - now.offers[dish].portions
  claim then.hungry.sum() == max(now.hungry.sum() - added, most.hungry.sum())

  bounds_its_neighbors(now, then, most, dish)
  bounds_its_neighbors(then, most, most, dish)
}

proof fn rounding_up_is_enough(order: Order, at: Int, now: Serving, most: Serving, it: TopUp) {
  require 0 <= at < order.dishes.size and it.dish == order.dishes[at]
  require is_plan_with(order, it.dish.id, it.dish.trays, now)
  require is_plan_with(order, it.dish.id, it.dish.ceiling(), most)
  require it.feeds == now.hungry.sum() - most.hungry.sum()
  require it.feeds > 0 and it.extra == it.feeds.ceil_div(it.dish.per_tray)
  require it.cost.units == it.dish.price.units * it.extra
  claim keeps_its_word(order, now.hungry.sum(), it)

  trays = it.dish.trays + it.extra
  each_portion_feeds_one(now, most, most, at)
  prove (it.extra - 1) * it.dish.per_tray < it.feeds <= it.extra * it.dish.per_tray
  prove it.dish.trays < trays <= it.dish.most()
  prove every then: Serving {
    if is_plan_with(order, it.dish.id, trays, then) { then.hungry.sum() == most.hungry.sum() }
  } by {
    each_portion_feeds_one(now, then, most, at)
  }

  prove every then: Serving {
    if is_plan_with(order, it.dish.id, trays - 1, then) { then.hungry.sum() > most.hungry.sum() }
  } by {
    each_portion_feeds_one(now, then, most, at)
  }
}

proof fn remedies_feed_somebody(order: Order, now: Serving, rivals: [Bool]) {
  require is_plan_with(order, new_id, 0, now) and shortage.are_caught_up(now, rivals)
  claim every at, dish in order.dishes {
    if dish.trays < dish.most() and shortage.is_wanted(now, rivals, at) {
      feeds_somebody(order, now, dish)
    }
  }

  prove every at, dish in order.dishes {
    every most: Serving {
      if dish.trays < dish.most()
          and shortage.is_wanted(now, rivals, at)
          and is_plan_with(order, dish.id, dish.ceiling(), most) {
        most.hungry.sum() < now.hungry.sum()
      }
    }
  } by {
    more_of_it_helps(now, most, rivals, at)
  }
}

// More of a dish that suits someone hungry, or a rival of theirs, always feeds somebody.
proof fn more_of_it_helps(now: Serving, more: Serving, rivals: [Bool], dish: Int) {
  require differs_in(now, more, dish) and bottleneck.is_explained(more)
  require now.offers[dish].portions < more.offers[dish].portions
  require shortage.are_caught_up(now, rivals) and shortage.is_wanted(now, rivals, dish)
  claim more.hungry.sum() < now.hungry.sum()

  prove every who: List<Bool> {
    every food: List<Bool> {
      if bottleneck.explains_hunger(more, who, food) { more.hungry.sum() < now.hungry.sum() }
    }
  } by {
    bottleneck_carries_over(more, now, dish, who, food)
    if not food[dish] and now.hungry.sum() == more.hungry.sum() {
      bottleneck_was_there(now, more, dish, who, food)
    }
  }
}

// If more of a dish feeds nobody, those in the bottleneck had all its food before as well.
proof fn bottleneck_was_there(now: Serving, more: Serving, dish: Int, who: [Bool], food: [Bool]) {
  require differs_in(now, more, dish) and bottleneck.explains_hunger(more, who, food)
  require not food[dish] and now.hungry.sum() == more.hungry.sum()
  claim shortage.is_closed(now, who)

  bottleneck.shortfall_goes_hungry(more, who, food)
  prove bottleneck.total_among(now.hungry, who) <= now.hungry.sum()
  bottleneck.one_count_differs(
    more.offers.map(offer => offer.portions),
    now.offers.map(offer => offer.portions),
    food,
    dish,
  )
  prove bottleneck.total_among(now.hungry, who) <= bottleneck.shortfall(now, who, food)
  prove every d in 0..food.size {
    every p in 0..who.size {
      if food[d] and not who[p] { now.shares[p][d] == 0 }
    }
  } by {
    bottleneck.missed_portions_add_to_hunger(now, who, food, d)
  }
}

// A diet's rivals have all of every dish that suits any of them. If those dishes are at their
// limit, no order leaves fewer of the rivals hungry.
proof fn rivals_stay_hungry(order: Order, now: Serving, who: [Bool], party: Int) {
  require is_from_menu(order, now)
    and shortage.is_closed(now, who)
    and shortage.has_no_spare(now, who)
  require every at, dish in order.dishes {
    if shortage.is_wanted(now, who, at) {
      now.offers[at].portions == dish.ceiling() * dish.per_tray
    }
  }

  require 0 <= party < now.parties.size and who[party]
  claim is_beyond_the_menu(order, now, party)

  food = List.filled_by(now.offers.size, dish => shortage.is_wanted(now, who, dish))
  bottleneck.shortfall_goes_hungry(now, who, food)
  prove every then: Serving {
    if is_from_menu(order, then) and then.hungry[party] < now.hungry[party] {
      any other, hungry in then.hungry { hungry > now.hungry[other] }
    }
  } by {
    bottleneck.shortfall_goes_hungry(then, who, food)
    none_is_larger(
      now.offers.map(offer => offer.portions),
      then.offers.map(offer => offer.portions),
      food,
    )
    one_makes_up_for_it(now.hungry, then.hungry, who, party)
  }
}

proof fn none_is_larger(a: [Size], b: [Size], chosen: [Bool]) {
  require a.size == chosen.size and b.size == chosen.size
  require every i in 0..chosen.size { not chosen[i] or b[i] <= a[i] }
  claim bottleneck.total_among(b, chosen) <= bottleneck.total_among(a, chosen)
}

proof fn one_makes_up_for_it(a: [Size], b: [Size], chosen: [Bool], at: Int) {
  require a.size == chosen.size and b.size == chosen.size and 0 <= at < chosen.size
  require chosen[at] and b[at] < a[at]
  require bottleneck.total_among(b, chosen) >= bottleneck.total_among(a, chosen)
  claim any other, count in b { count > a[other] }
}
