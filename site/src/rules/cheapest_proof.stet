// Why any trays that feed everyone meet the demands, and so cost no less than the search found.
part of cheapest

// There's one item for each dish, in any order.
spec fn are_items_of(order: Order, items: [Item]) -> Bool {
  items.size == order.dishes.size
    and is_permutation(items.map(item => item.rank), range_list(0, items.size))
    and every item in items {
      0 <= item.rank < items.size and item == item_for(order.dishes[item.rank], item.rank)
    }
}

// The trays of each item that are above its dish's least.
spec fn extras(order: Order, items: [Item], trays: [Trays]) -> List<Int> {
  require are_items_of(order, items) and trays.size == items.size

  items.map(item => trays[item.rank] - order.dishes[item.rank].least())
}

spec fn is_met(order: Order, items: [Item], demand: Demand, trays: [Trays]) -> Bool {
  are_items_of(order, items)
    and trays.size == items.size
    and demand.items.size == items.size
    and covering.supply(items, items.size, demand.items, extras(order, items, trays))
      >= demand.portions
}

spec fn is_needed(order: Order, items: [Item], demand: Demand) -> Bool {
  demand.items.size == items.size and every trays: List<Trays> {
    every plan: Serving {
      if would_do(order, trays, plan) { is_met(order, items, demand, trays) }
    }
  }
}

proof fn sum_by_rank(
  order: Order,
  items: [Item],
  by_dish: fn(Int) -> Int,
  by_item: fn(Int) -> Int,
) {
  require are_items_of(order, items)
    and every at, item in items { by_item(at) == by_dish(item.rank) }
  claim range_list(0, items.size).sum(by_item) == range_list(0, items.size).sum(by_dish)

  ranks = items.map(item => item.rank)
  prove every n in 0..=items.size { range_list(0, n).sum(by_item) == ranks[..n].sum(by_dish) }
}

spec fn least_portions(order: Order, food: [Bool]) -> Int {
  require food.size == order.dishes.size

  range_list(0, food.size)
    .sum(at => if food[at] { order.dishes[at].least() * order.dishes[at].per_tray } else { 0 })
}

proof fn all_are_fed_from_it(
  order: Order,
  items: [Item],
  trays: [Trays],
  plan: Serving,
  who: [Bool],
  food: [Bool],
  demand: Demand,
) {
  require are_items_of(order, items)
    and would_do(order, trays, plan)
    and bottleneck.rely_on(plan, who, food)
  require demand.items == items.map(item => food[item.rank])
  require demand.portions
    == bottleneck.total_among(plan.parties.map(party => party.count), who)
      - least_portions(order, food)
  claim is_met(order, items, demand, trays)

  bottleneck.shortfall_goes_hungry(plan, who, food)
  prove bottleneck.total_among(plan.hungry, who) <= plan.hungry.sum()
  more = extras(order, items, trays)
  sum_by_rank(
    order,
    items,
    at => extra_portions(order, trays, food, at),
    at => if 0 <= at < min(items.size, more.size) and demand.items.get(at) == true {
      items[at].per_tray * more[at]
    } else {
      0
    },
  )
  prove range_list(0, items.size).sum(at => extra_portions(order, trays, food, at))
    == bottleneck.total_among(plan.offers.map(offer => offer.portions), food)
      - least_portions(order, food)
}

spec fn extra_portions(order: Order, trays: [Trays], food: [Bool], at: Int) -> Int {
  is_in_range = 0 <= at < food.size and food.size == order.dishes.size and trays.size == food.size
  if is_in_range and food[at] {
    order.dishes[at].per_tray * (trays[at] - order.dishes[at].least())
  } else {
    0
  }
}

spec fn extra_price(order: Order, trays: [Trays], at: Int) -> Int {
  is_in_range = 0 <= at < trays.size and trays.size == order.dishes.size
  if is_in_range {
    order.dishes[at].price.units * (trays[at] - order.dishes[at].least())
  } else {
    0
  }
}

proof fn extras_cost_the_rest(order: Order, items: [Item], trays: [Trays], least: [Trays]) {
  require are_items_of(order, items)
    and trays.size == items.size
    and least == order.dishes.map(dish => dish.least())
  claim covering.price_of(items, items.size, extras(order, items, trays))
    == food_with(order, trays) - food_with(order, least)

  more = extras(order, items, trays)
  sum_by_rank(
    order,
    items,
    at => extra_price(order, trays, at),
    at => if 0 <= at < min(items.size, more.size) { items[at].price * more[at] } else { 0 },
  )
  prove covering.price_of(items, items.size, more)
    == range_list(0, items.size).sum(at => extra_price(order, trays, at))
  prove range_list(0, items.size).sum(at => extra_price(order, trays, at))
    == food_with(order, trays) - food_with(order, least)
}

proof fn demands_set_a_floor(
  order: Order,
  items: [Item],
  demands: [Demand],
  least: [Trays],
  floor: Int,
) {
  require are_items_of(order, items) and least == order.dishes.map(dish => dish.least())
  require every it in demands { is_needed(order, items, it) }
  require every more: List<Int> {
    if covering.meets_all(items, demands, more) {
      covering.price_of(items, items.size, more) >= floor
    }
  }

  claim nothing_costs_less(order, food_with(order, least) + floor)

  prove every trays: List<Trays> {
    every plan: Serving {
      if would_do(order, trays, plan) { food_with(order, trays) >= food_with(order, least) + floor }
    }
  } by {
    extras_cost_the_rest(order, items, trays, least)
    prove covering.meets_all(items, demands, extras(order, items, trays))
  }
}

// The bottleneck that's there with every dish at its most is there with any fewer trays.
proof fn fewer_trays_feed_no_more(order: Order, most: [Trays], fullest: Serving) {
  require most == order.dishes.map(dish => dish.most()) and is_serving_of(order, most, fullest)
  require bottleneck.is_explained(fullest) and fullest.hungry.sum() > 0
  claim nothing_would_do(order)

  prove every who: List<Bool> {
    every food: List<Bool> {
      every trays: List<Trays> {
        every plan: Serving {
          if bottleneck.explains_hunger(fullest, who, food)
              and is_serving_of(order, trays, plan)
              and is_within_limits(order, trays) {
            plan.hungry.sum() > 0
          }
        }
      }
    }
  } by {
    bottleneck.shortfall_goes_hungry(fullest, who, food)
    bottleneck.shortfall_goes_hungry(plan, who, food)
    prove bottleneck.total_among(fullest.hungry, who) == fullest.hungry.sum()
    prove bottleneck.total_among(plan.hungry, who) <= plan.hungry.sum()
    prove every at, offer in plan.offers { offer.portions <= fullest.offers[at].portions }
    prove bottleneck.shortfall(plan, who, food) >= bottleneck.shortfall(fullest, who, food)
  }
}

proof fn food_adds_up(order: Order, trays: [Trays], changed: Order) {
  require trays.size == order.dishes.size and changed.dishes.size == trays.size
  require every at, dish in changed.dishes {
    dish.price == order.dishes[at].price and dish.trays == trays[at]
  }

  claim food_in(changed) == food_with(order, trays)
}

// So the cheapest food is the cheapest bill, with its tax and delivery.
pub proof fn cheaper_food_is_no_dearer_to_bill(a: Order, b: Order) {
  require a.tax_rate == b.tax_rate and a.delivery == b.delivery and food_in(a) <= food_in(b)
  claim if bill_for(a) returns lower {
    if bill_for(b) returns higher { lower.total <= higher.total }
  }
}
