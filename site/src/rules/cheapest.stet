// Works out the cheapest trays that feed everyone, within every dish's limits.
//
// Trays feed everyone just when each set of dishes has a portion for all who can eat nothing else.
// So those sets are the demands that covering.stet is given. A long menu has too many sets to list,
// and there the search is run again as its answers show which ones matter.
import ./bill { bill_for }
import ./bottleneck
import ./covering { Demand, Item }
import ./crew { Party }
import ./diets
import ./guesses { Guesser }
import ./lists { positions }
import ./order { Dish, Order, Outdated, Trays }
import ./serving { Serving }
import ./shortage

part cheapest_proof

// These trays are within every dish's limits, and this way of serving them feeds everyone.
pub spec fn would_do(order: Order, trays: [Trays], plan: Serving) -> Bool {
  is_serving_of(order, trays, plan) and plan.hungry.sum() == 0 and is_within_limits(order, trays)
}

pub spec fn is_serving_of(order: Order, trays: [Trays], plan: Serving) -> Bool {
  trays.size == order.dishes.size
    and plan.parties == crew.parties_of(order.groups)
    and plan.offers.size == order.dishes.size
    and every at, dish in order.dishes {
      plan.offers[at].marks == dish.marks and plan.offers[at].portions == trays[at] * dish.per_tray
    }
}

pub spec fn is_within_limits(order: Order, trays: [Trays]) -> Bool {
  trays.size == order.dishes.size and every at, dish in order.dishes { allows(dish, trays[at]) }
}

pub spec fn allows(dish: Dish, trays: Int) -> Bool {
  (if dish.limits.least is some(least) { trays >= least })
    and if dish.limits.most is some(most) { trays <= most }
}

// As it stands, the order feeds everyone within the limits.
pub spec fn is_fine(order: Order) -> Bool {
  order.plan().hungry.sum() == 0 and every dish in order.dishes { allows(dish, dish.trays) }
}

// So it would with these trays.
spec fn are_fine(order: Order, trays: [Trays]) -> Bool {
  is_within_limits(order, trays) and order.with_trays(trays).plan().hungry.sum() == 0
}

// What the food costs in cents, as the order stands or with other trays.
pub spec fn food_in(order: Order) -> Int { order.dishes.sum(dish => dish.price.units * dish.trays) }

pub spec fn food_with(order: Order, trays: [Trays]) -> Int {
  require trays.size == order.dishes.size

  range_list(0, trays.size).sum(at => order.dishes[at].price.units * trays[at])
}

pub spec fn nothing_costs_less(order: Order, cents: Int) -> Bool {
  every trays: List<Trays> {
    every plan: Serving {
      if would_do(order, trays, plan) { food_with(order, trays) >= cents }
    }
  }
}

pub spec fn nothing_would_do(order: Order) -> Bool {
  every trays: List<Trays> {
    every plan: Serving { not would_do(order, trays, plan) }
  }
}

// `is_cheapest` is false if the search stopped early.
pub type Answer =
  | change(proposal: Proposal, is_cheapest: Bool)
  | keep(is_cheapest: Bool)
  | cannot_feed(Obstacles)

pub type Proposal { pub readonly before: Order, pub readonly after: Order }
  claim is_fine(@after)
  claim @after.is_same_but_for_trays(@before)
  // Trays that already do are replaced only by cheaper ones.
  claim if is_fine(@before) { food_in(@after) < food_in(@before) }

// Who's short with every dish at its most. Nothing on the menu suits the `unsuited`, and more of
// any of the `dishes` would help the `limited`.
pub data Obstacles { unsuited: List<Short>, limited: List<Short>, dishes: List<Dish> }
pub data Short { party: Party, count: Int }

// The search of a large order stops after this many steps, so that every device gives one answer.
pub const usual_steps = 60_000_000

pub fn work_out(order: Order, max_steps: Int = usual_steps) -> Answer {
  claim match result {
    :change(proposal, is_cheapest) => proposal.before == order
      and if is_cheapest { nothing_costs_less(order, food_in(proposal.after)) }
    :keep(is_cheapest) => is_fine(order)
      and if is_cheapest { nothing_costs_less(order, food_in(order)) }
    :cannot_feed(_) => nothing_would_do(order)
  }

  claim if is_small(order) { result is not :change(_, false) | :keep(false) }

  most = order.dishes.map(dish => dish.most())
  fullest = order.with_trays(most).plan()
  if fullest.hungry.sum() > 0 {
    proof fewer_trays_feed_no_more(order, most, fullest)
    return :cannot_feed(obstacles(order, fullest))
  }

  own = order.dishes.map(dish => dish.trays)
  is_own_enough = is_enough(order, own)
  prove is_within_limits(order, most) and are_fine(order, most)
  prove order.with_trays(own) == order
  prove is_own_enough == is_fine(order)
  best = improved(order, if is_own_enough { own } else { most }, max_steps)
  proof food_adds_up(order, own, order)
  if is_own_enough and cost_of(order, own) <= cost_of(order, best.trays) {
    return :keep(best.is_cheapest)
  }

  proposed = order.with_trays(best.trays)
  proof food_adds_up(order, best.trays, proposed)
  :change(Proposal { before: order, after: proposed }, best.is_cheapest)
}

pub fn Proposal.apply(self, edit order: Order) {
  claim fails == (old order != @before)
  claim order == if fails { old order } else { @after }

  if order != @before { fail Outdated {} }
  order = @after
}

fn obstacles(order: Order, fullest: Serving) -> Obstacles {
  claim every it in result.unsuited {
    every dish in order.dishes { not diets.suits(dish.marks, it.party.needs) }
  }

  // Each dish that suits someone who's short is named, even one whose most is nothing.
  claim every it in result.limited {
    every dish in order.dishes {
      if diets.suits(dish.marks, it.party.needs) { result.dishes.has(dish) }
    }
  }

  short = positions(fullest.parties.size)
    .filter(at => fullest.hungry[at] > 0)
    .map(at => Short { party: fullest.parties[at], count: fullest.hungry[at] })
  found = shortage.shortages(fullest)
  caught_up = found.flat_map(it => it.parties)
  prove every at, hungry in fullest.hungry {
    if hungry > 0 { caught_up.has(at) }
  } by {
    prove any it in found { it.parties.has(at) }
  }

  Obstacles {
    unsuited: short.filter(it => not has_dish_for(order, it.party)),
    limited: short.filter(it => has_dish_for(order, it.party)),
    dishes: order.dishes.filter(dish => {
      caught_up.any(at => diets.suits(dish.marks, fullest.parties[at].needs))
    }),
  }
}

// Some dish suits the party, whatever its limits.
fn has_dish_for(order: Order, party: Party) -> Bool {
  order.dishes.any(dish => diets.suits(dish.marks, party.needs))
}

fn is_enough(order: Order, trays: [Trays]) -> Bool {
  claim result == are_fine(order, trays)

  trays.size == order.dishes.size
    and positions(trays.size)
      .all(at => order.dishes[at].least() <= trays[at] <= order.dishes[at].most())
    and order.with_trays(trays).plan().hungry.sum() == 0
}

// What the food costs, in cents.
fn cost_of(order: Order, trays: [Trays]) -> Int {
  require trays.size == order.dishes.size
  claim result == food_with(order, trays)

  positions(trays.size).sum(at => order.dishes[at].price.units * trays[at])
}

// The search of such an order never stops early.
fn is_small(order: Order) -> Bool {
  order.headcount() <= 200 and order.dishes.size <= 8 and order.dishes.all(it => it.per_tray >= 6)
}

data Best { trays: List<Trays>, is_cheapest: Bool }

const first_effort = 100_000

// Checking whether one dish suits one party takes about this many steps.
const steps_to_check = 4

// Starts from trays that are enough. Each round checks a guess, and then searches for a better one,
// with more demands than the last round or else with more effort.
fn improved(order: Order, start: [Trays], max_steps: Int) -> Best {
  proved require are_fine(order, start)
  claim are_fine(order, result.trays)
  claim if result.is_cheapest { nothing_costs_less(order, food_with(order, result.trays)) }
  claim if is_small(order) { result.is_cheapest }

  parties = crew.parties_of(order.groups)
  least = order.dishes.map(dish => dish.least())
  items = items_for(order)
  var guesser = Guesser(parties, order.dishes)
  var best = better_of(order, start, guesser.near(least))
  var demands = List<Demand>()
  var effort = first_effort, steps = 0
  loop {
    // Whatever the guesser says, the best is checked, and no demand rules out trays that would do.
    invariant are_fine(order, best) and every it in demands { is_needed(order, items, it) }

    newly_scarce = guesser.scarce.keys()[demands.size..].list()
    steps += newly_scarce.size * parties.size * items.size * steps_to_check
    if not is_small(order) {
      effort = min(effort, (max_steps - steps - guesser.steps) / max(items.size, 1))
      if effort < first_effort { return Best { trays: best, is_cheapest: false } }
    }

    for food in newly_scarce { demands.push(demand_for(order, parties, items, food)) }

    budget = cost_of(order, best) - cost_of(order, least)
    found = covering.search(items, demands, budget, effort)
    steps += max(found.steps, first_effort)
    if found.best is some(basket) {
      trays = positions(least.size).map(at => Trays(least[at] + basket.trays[at]))
      best = better_of(order, best, guesser.near(trays))
      if found.is_complete
          and best == trays
          and cost_of(order, best) - cost_of(order, least) == basket.cost {
        proof demands_set_a_floor(order, items, demands, least, basket.cost)
        return Best { trays, is_cheapest: true }
      }
    }

    if guesser.scarce.size == demands.size {
      effort *= if is_small(order) { 10_000 } else { 8 }
    }
  }
}

fn better_of(order: Order, best: [Trays], guess: [Trays]) -> List<Trays> {
  proved require are_fine(order, best)
  claim are_fine(order, result) and food_with(order, result) <= food_with(order, best)

  if basket_of(order, guess).beats(basket_of(order, best)) and is_enough(order, guess) {
    guess
  } else {
    best
  }
}

fn basket_of(order: Order, trays: [Trays]) -> covering.Basket {
  counts = trays.map(it => Int(it))
  covering.Basket { cost: cost_of(order, trays), count: counts.sum(), trays: counts }
}

fn items_for(order: Order) -> List<Item> {
  claim covering.is_by_rate(result) and are_items_of(order, result)

  ranks = positions(order.dishes.size).sorted_by(at => item_for(order.dishes[at], at).rate())
  ranks.map(at => item_for(order.dishes[at], at))
}

// The search chooses only the trays above a dish's least.
fn item_for(dish: Dish, rank: Int) -> Item {
  Item { rank, price: dish.price.units, per_tray: dish.per_tray, room: dish.most() - dish.least() }
}

// This food needs a portion for each person who can eat nothing else.
fn demand_for(order: Order, parties: [Party], items: [Item], food: [Bool]) -> Demand {
  proved require parties == crew.parties_of(order.groups) and are_items_of(order, items)
  require food.size == order.dishes.size
  claim is_needed(order, items, result)

  dishes = positions(order.dishes.size)
  others = dishes.filter(at => not food[at])
  who = parties.map(party => not others.any(at => diets.suits(order.dishes[at].marks, party.needs)))
  people = positions(who.size).sum(at => if who[at] { parties[at].count } else { 0 })
  at_least = dishes.sum(at => if food[at] {
    order.dishes[at].least() * order.dishes[at].per_tray
  } else {
    0
  })

  demand = Demand { items: items.map(item => food[item.rank]), portions: people - at_least }
  prove every trays: List<Trays> {
    every plan: Serving {
      if would_do(order, trays, plan) { is_met(order, items, demand, trays) }
    }
  } by {
    all_are_fed_from_it(order, items, trays, plan, who, food, demand)
  }

  demand
}
