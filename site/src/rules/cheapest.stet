// Works out the cheapest trays that feed everyone, within every dish's limits.
//
// Trays feed everyone just when each set of dishes has a portion for all who can eat nothing else.
// So those sets are the demands that covering.stet is given. A long menu has too many sets to list,
// and there the search is run again as its answers show which ones matter.
import ./covering { Demand, Item }
import ./crew { Party }
import ./diets
import ./guesses { Guesser }
import ./matching { positions }
import ./order { Dish, Order, Outdated, Trays }
import ./serving { Serving }
import ./shortage

// `is_cheapest` is false if the search stopped early.
pub type Answer =
  | change(proposal: Proposal, is_cheapest: Bool)
  | keep(is_cheapest: Bool)
  | cannot_feed(Obstacles)

pub type Proposal { pub readonly before: Order, pub readonly after: Order }

// Who's short with every dish at its most. Nothing on the menu suits the `unsuited`, and more of
// any of the `dishes` would help the `limited`.
pub data Obstacles { unsuited: List<Short>, limited: List<Short>, dishes: List<Dish> }
pub data Short { party: Party, count: Int }

// The search of a large order stops after this many steps, so that every device gives one answer.
pub const usual_steps = 60_000_000

pub fn work_out(order: Order, max_steps: Int = usual_steps) -> Answer {
  most = order.dishes.map(dish => dish.most())
  fullest = order.with_trays(most).plan()
  if fullest.hungry.sum() > 0 { return :cannot_feed(obstacles(order, fullest)) }

  own = order.dishes.map(dish => dish.trays)
  is_own_enough = is_enough(order, own)
  best = improved(order, if is_own_enough { own } else { most }, max_steps)
  if is_own_enough and cost_of(order, own) <= cost_of(order, best.trays) {
    return :keep(best.is_cheapest)
  }

  :change(Proposal { before: order, after: order.with_trays(best.trays) }, best.is_cheapest)
}

pub fn Proposal.apply(self, edit order: Order) {
  if order != @before { fail Outdated {} }
  order = @after
}

fn obstacles(order: Order, fullest: Serving) -> Obstacles {
  short = positions(fullest.parties.size)
    .filter(at => fullest.hungry[at] > 0)
    .map(at => Short { party: fullest.parties[at], count: fullest.hungry[at] })
  caught_up = shortage.shortages(fullest).flat_map(it => it.parties)
  Obstacles {
    unsuited: short.filter(it => not is_on_menu(order, it.party)),
    limited: short.filter(it => is_on_menu(order, it.party)),
    dishes: order.dishes.filter(dish => {
      caught_up.any(at => diets.suits(dish.marks, fullest.parties[at].needs))
    }),
  }
}

fn is_on_menu(order: Order, party: Party) -> Bool {
  order.dishes.any(dish => diets.suits(dish.marks, party.needs))
}

// These trays are within the limits, and feed everyone.
fn is_enough(order: Order, trays: [Trays]) -> Bool {
  trays.size == order.dishes.size
    and positions(trays.size)
      .all(at => order.dishes[at].least() <= trays[at] <= order.dishes[at].most())
    and order.with_trays(trays).plan().hungry.sum() == 0
}

// What the food costs, in cents.
fn cost_of(order: Order, trays: [Trays]) -> Int {
  positions(trays.size).sum(at => order.dishes[at].price.units * trays[at])
}

// The search of such an order never stops early.
fn is_small(order: Order) -> Bool {
  order.headcount() <= 200 and order.dishes.size <= 8 and order.dishes.all(it => it.per_tray >= 6)
}

data Best { trays: List<Trays>, is_cheapest: Bool }

const first_effort = 100_000

// Starts from trays that are enough. Each round checks a guess, and then searches for a better one,
// with more demands than the last round or else with more effort.
fn improved(order: Order, start: [Trays], max_steps: Int) -> Best {
  parties = crew.parties_of(order.groups)
  least = order.dishes.map(dish => dish.least())
  items = positions(order.dishes.size)
    .map(at => item_for(order.dishes[at], at))
    .sorted_by(it => it.rate())
  var guesser = Guesser(parties, order.dishes)
  var best = better_of(order, start, guesser.near(least))
  var demands = List<Demand>()
  var effort = first_effort, steps = 0
  loop {
    for food in guesser.scarce.keys()[demands.size..] {
      demands.push(demand_for(order, parties, items, food))
    }

    if not is_small(order) {
      effort = min(effort, (max_steps - steps - guesser.steps) / max(items.size, 1))
      if effort < first_effort { return Best { trays: best, is_cheapest: false } }
    }

    found = covering.search(items, demands, cost_of(order, best) - cost_of(order, least), effort)
    steps += max(found.steps, first_effort)
    if found.best is some(choice) {
      trays = positions(least.size).map(at => Trays(least[at] + choice.trays[at]))
      if found.is_complete and is_enough(order, trays) { return Best { trays, is_cheapest: true } }
      best = better_of(order, best, guesser.near(trays))
    }

    if guesser.scarce.size == demands.size {
      effort *= if is_small(order) { 10_000 } else { 8 }
    }
  }
}

fn better_of(order: Order, best: [Trays], guess: [Trays]) -> List<Trays> {
  if choice_of(order, guess).beats(choice_of(order, best)) and is_enough(order, guess) {
    guess
  } else {
    best
  }
}

fn choice_of(order: Order, trays: [Trays]) -> covering.Choice {
  counts = trays.map(it => Int(it))
  covering.Choice { cost: cost_of(order, trays), count: counts.sum(), trays: counts }
}

// The search chooses only the trays above a dish's least.
fn item_for(dish: Dish, rank: Int) -> Item {
  Item { rank, price: dish.price.units, per_tray: dish.per_tray, room: dish.most() - dish.least() }
}

// This food needs a portion for each person who can eat nothing else.
fn demand_for(order: Order, parties: [Party], items: [Item], food: [Bool]) -> Demand {
  dishes = positions(order.dishes.size)
  others = dishes.filter(at => not food[at])
  people = parties.sum(party => {
    if others.any(at => diets.suits(order.dishes[at].marks, party.needs)) { 0 } else { party.count }
  })

  at_least = dishes.sum(at => if food[at] {
    order.dishes[at].least() * order.dishes[at].per_tray
  } else {
    0
  })

  Demand { items: items.map(item => food[item.rank]), portions: people - at_least }
}
