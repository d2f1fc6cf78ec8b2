// Which trays to add, or to do without. Each suggestion is found by trying it on a copy of the
// order.
import ./bottleneck
import ./crew
import ./diets { Need }
import ./lists { positions }
import ./order { Dish, Order, Trays, TraySize, Usd, max_tray_size, max_trays, new_id }
import ./serving { Offer, Serving }
import ./shortage

part advice_proof

const usual_tray_size = 12
const usually_shown = 3

// Adding `extra` trays of the dish feeds `feeds` more people.
pub data TopUp { dish: Dish, extra: Int, feeds: Int, cost: Usd }

// This is a plan such as `Order.plan` makes, once that dish has been set to so many trays.
pub spec fn is_plan_with(order: Order, dish_id: Int, trays: Int, plan: Serving) -> Bool {
  plan.parties == crew.parties_of(order.groups)
    and bottleneck.is_explained(plan)
    and plan.offers.size == order.dishes.size
    and every at, dish in order.dishes {
      plan.offers[at].marks == dish.marks
        and plan.offers[at].portions
          == if dish.id == dish_id { trays * dish.per_tray } else { dish.trays * dish.per_tray }
    }
}

// The top-up is within the dish's most, costs and feeds just what it says, and has no tray too
// many.
pub spec fn keeps_its_word(order: Order, hungry: Int, it: TopUp) -> Bool {
  trays = it.dish.trays + it.extra
  order.dishes.has(it.dish)
    and it.feeds > 0
    and it.dish.trays < trays <= it.dish.most()
    and it.cost.units == it.dish.price.units * it.extra
    and (every plan: Serving {
      if is_plan_with(order, it.dish.id, trays, plan) { plan.hungry.sum() == hungry - it.feeds }
    })
    and every plan: Serving {
      if is_plan_with(order, it.dish.id, trays - 1, plan) { plan.hungry.sum() > hungry - it.feeds }
    }
}

// If more of the dish could feed anyone, a top-up in the list feeds all of those people.
pub spec fn is_accounted_for(order: Order, hungry: Int, dish: Dish, list: [TopUp]) -> Bool {
  could_feed = hungry - plan_with(order, dish.id, dish.ceiling()).hungry.sum()
  could_feed <= 0 or any it in list { it.dish == dish and it.feeds == could_feed }
}

// With the most trays of this dish, fewer go hungry.
spec fn feeds_somebody(order: Order, now: Serving, dish: Dish) -> Bool {
  every most: Serving {
    if is_plan_with(order, dish.id, dish.ceiling(), most) { most.hungry.sum() < now.hungry.sum() }
  }
}

// The dishes on the menu that would help, from the one that feeds most, and then the cheapest.
pub fn top_ups(order: Order) -> List<TopUp> {
  claim every it in result { keeps_its_word(order, order.plan().hungry.sum(), it) }
  claim every i in 1..result.size {
    (a, b) = (result[i - 1], result[i])
    a.feeds > b.feeds or (a.feeds == b.feeds and a.cost <= b.cost)
  }

  // No dish that could help is left out, and each is listed for all whom it could feed.
  claim every dish in order.dishes {
    is_accounted_for(order, order.plan().hungry.sum(), dish, result)
  }

  claim every dish in order.dishes {
    if feeds_somebody(order, order.plan(), dish) {
      any it in result { it.dish == dish }
    }
  }

  // More of any dish that suits someone who's short does help.
  claim every at, party in order.plan().parties {
    if order.plan().hungry[at] > 0 and can_order_more_for(order, party.needs) {
      any it in result { diets.suits(it.dish.marks, party.needs) }
    }
  }

  plan = order.plan()
  hungry = plan.hungry.sum()
  var found = List<TopUp>()
  for at, dish in order.dishes {
    invariant every it in found { keeps_its_word(order, hungry, it) }
    invariant every done in order.dishes[..at] { is_accounted_for(order, hungry, done, found) }
    invariant every done in order.dishes[..at] {
      if feeds_somebody(order, plan, done) {
        any it in found { it.dish == done }
      }
    }

    invariant every d in 0..at {
      every p in 0..plan.parties.size {
        if plan.hungry[p] > 0
            and order.dishes[d].trays < order.dishes[d].most()
            and plan.can_eat(p, d) {
          any it in found { it.dish == order.dishes[d] }
        }
      }
    }

    // Each added portion feeds one more person, until this dish can help nobody else.
    with_most = plan_with(copy order, dish.id, dish.ceiling())
    feeds = hungry - with_most.hungry.sum()
    prove every p in 0..plan.parties.size {
      if plan.hungry[p] > 0 and dish.trays < dish.most() and plan.can_eat(p, at) { feeds > 0 }
    } by {
      more_of_it_helps(plan, with_most, List.filled_by(plan.parties.size, it => it == p), at)
    }

    if feeds <= 0 { continue }
    extra = feeds.ceil_div(dish.per_tray)
    top_up = TopUp { dish, extra, feeds, cost: dish.price * extra }
    proof rounding_up_is_enough(order, at, plan, with_most, top_up)
    found.push(top_up)
  }

  found.sorted_by(it => (-it.feeds, it.cost))
}

// The top-ups that the caterer is shown: the best few, and then the best for anyone short whom none
// of those helps.
pub fn shortlist(order: Order) -> List<TopUp> {
  spec all = top_ups(order)
  claim every it in result { all.has(it) }
  claim every it in result {
    if it.dish.limits.most is some(most) { it.dish.trays + it.extra <= most }
  }

  claim every rank in 0..min(usually_shown, all.size) { result.get(rank) == all[rank] }
  claim every at, party in order.plan().parties {
    if order.plan().hungry[at] > 0 and can_order_more_for(order, party.needs) {
      any it in result { diets.suits(it.dish.marks, party.needs) }
    }
  }

  // With the first claim of `missing_dishes`, this means that whoever is short gets a suggestion.
  claim every at, party in order.plan().parties {
    if order.plan().hungry[at] > 0 and not remedies(order, order.plan(), party.needs).is_empty() {
      any it in result { remedies(order, order.plan(), party.needs).has(it.dish) }
    }
  }

  plan = order.plan()
  ranked = top_ups(order)

  // Each short party's remedies, until one of them is shown.
  var unmet = List<List<Dish>>()
  for at, party in plan.parties {
    invariant every dishes in unmet {
      every dish in dishes {
        any it in ranked { it.dish == dish }
      }
    }

    invariant every p in 0..at {
      if plan.hungry[p] > 0 { unmet.has(remedies(order, plan, plan.parties[p].needs)) }
    }

    if plan.hungry[at] > 0 { unmet.push(remedies(order, plan, party.needs)) }
  }

  spec wanted = unmet
  var shown = List<TopUp>()
  for rank, top_up in ranked {
    invariant every dishes in unmet {
      every it in ranked[..rank] { not dishes.has(it.dish) }
    }

    invariant every dishes in unmet {
      every dish in dishes {
        any it in ranked { it.dish == dish }
      }
    }

    invariant every dishes in wanted {
      unmet.has(dishes) or any it in shown { dishes.has(it.dish) }
    }

    if rank < usually_shown or unmet.any(dishes => dishes.has(top_up.dish)) {
      unmet.retain(dishes => not dishes.has(top_up.dish))
      shown.push(top_up)
    }
  }

  prove every dishes in unmet {
    dishes.is_empty() or any it in ranked { it.dish == dishes[0] }
  }

  prove every dishes in unmet { dishes.is_empty() }
  prove every dishes in wanted {
    dishes.is_empty() or any it in shown { dishes.has(it.dish) }
  }

  // A diet that the menu suits has remedies, so one of them is shown, and it suits the diet.
  prove every at, party in plan.parties {
    if plan.hungry[at] > 0 and can_order_more_for(order, party.needs) {
      any it in shown { diets.suits(it.dish.marks, party.needs) }
    }
  } by {
    dishes = remedies(order, plan, party.needs)
    prove wanted.has(dishes) and not dishes.is_empty()
    prove any it in shown { dishes.has(it.dish) }
    prove every dish in dishes { diets.suits(dish.marks, party.needs) }
  }

  shown
}

// How many with just this diet go hungry, among the first `count` parties.
pub spec fn hungry_on(plan: Serving, needs: [Need], count: Int) -> Int {
  require 0 <= count <= plan.parties.size

  range_list(0, count).sum(at => if plan.parties[at].needs == needs { plan.hungry[at] } else { 0 })
}

// The same people and the same menu, with any trays that could be suggested, served in any way.
pub spec fn is_from_menu(order: Order, plan: Serving) -> Bool {
  plan.parties == crew.parties_of(order.groups)
    and plan.offers.size == order.dishes.size
    and every at, dish in order.dishes {
      plan.offers[at].marks == dish.marks
        and plan.offers[at].portions <= dish.ceiling() * dish.per_tray
    }
}

// Whatever is ordered from the menu, no more of this party eat unless someone else goes without.
pub spec fn is_beyond_the_menu(order: Order, now: Serving, party: Int) -> Bool {
  require is_from_menu(order, now) and 0 <= party < now.parties.size

  every then: Serving {
    if is_from_menu(order, then) and then.hungry[party] < now.hungry[party] {
      any other, hungry in then.hungry { hungry > now.hungry[other] }
    }
  }
}

// A dish to add for each hungry diet that more of the menu can't feed. The caterer still has to
// name it and price it.
pub fn missing_dishes(order: Order) -> List<Dish> {
  spec now = order.plan()
  claim every at, party in now.parties {
    if now.hungry[at] > 0 and remedies(order, now, party.needs).is_empty() {
      any dish in result { dish.marks == party.needs }
    }
  }

  // None is for a diet that a dish on the menu suits, unless that's at or over its most.
  claim every dish in result {
    every it in order.dishes {
      it.trays >= it.most() or not diets.suits(it.marks, dish.marks)
    }
  }

  // Nor could more trays of any dishes feed one more on its diet, except with another's lunch.
  claim every dish in result {
    every at, party in now.parties {
      if party.needs == dish.marks { is_beyond_the_menu(order, now, at) }
    }
  }

  // No diet gets two.
  claim every later, dish in result {
    every earlier in 0..later { result[earlier].marks != dish.marks }
  }

  // Each has a portion for all who are short on its diet, or else is as large as a dish can be.
  claim every dish in result {
    people = hungry_on(now, dish.marks, now.parties.size)
    dish.id == new_id and people > 0 and dish.trays * dish.per_tray >= min(people, 999 * 200)
  }

  // None has a tray too many.
  claim every dish in result {
    (dish.trays - 1) * dish.per_tray < hungry_on(now, dish.marks, now.parties.size)
  }

  plan = order.plan()
  var wanted = Map<List<Need>, Int>()
  for at, party in plan.parties {
    invariant every needs, people in wanted {
      people > 0
        and people == hungry_on(plan, needs, at)
        and remedies(order, plan, needs).is_empty()
    }

    invariant every needs, _ in wanted {
      every p, it in plan.parties { it.needs != needs or is_beyond_the_menu(order, plan, p) }
    }

    invariant every p in 0..at {
      if plan.hungry[p] > 0 and remedies(order, plan, plan.parties[p].needs).is_empty() {
        wanted.has(plan.parties[p].needs)
      }
    }

    if plan.hungry[at] > 0 and remedies(order, plan, party.needs).is_empty() {
      wanted.get_or_insert(party.needs, 0) += plan.hungry[at]
    }
  }

  wanted.map((needs, people) => dish_for(needs, people))
}

// The dishes to order more of, for those who are short on this diet. If all that suit it are at
// their limit, more of one that suits a rival would free a portion.
fn remedies(order: Order, plan: Serving, needs: [Need]) -> List<Dish> {
  // No dish has `new_id`, so this says that the plan is the order's own.
  proved require is_plan_with(order, new_id, 0, plan)
  proved require any at, party in plan.parties { party.needs == needs and plan.hungry[at] > 0 }
  claim every dish in result { order.dishes.has(dish) and feeds_somebody(order, plan, dish) }
  claim if any dish in order.dishes {
    dish.trays < dish.most() and diets.suits(dish.marks, needs)
  } {
    not result.is_empty() and every dish in result { diets.suits(dish.marks, needs) }
  }

  claim if every dish in order.dishes { not diets.suits(dish.marks, needs) } { result.is_empty() }
  claim every at, party in plan.parties {
    if result.is_empty() and party.needs == needs { is_beyond_the_menu(order, plan, at) }
  }

  with_room = order.dishes.filter(dish => dish.trays < dish.most())
  if can_order_more_for(order, needs) {
    proof remedies_feed_somebody(order, plan, plan.hungry.map(hungry => hungry > 0))
    return with_room.filter(dish => diets.suits(dish.marks, needs))
  }

  is_rival = shortage.rivals_for(plan, needs)
  rivals = positions(plan.parties.size).filter(at => is_rival[at])
  found =
    with_room.filter(dish => rivals.any(at => diets.suits(dish.marks, plan.parties[at].needs)))
  proof remedies_feed_somebody(order, plan, is_rival)
  prove every at, party in plan.parties {
    if found.is_empty() and party.needs == needs and plan.hungry[at] > 0 {
      is_beyond_the_menu(order, plan, at)
    }
  } by {
    rivals_stay_hungry(order, plan, is_rival, at)
  }

  found
}

// Some dish suits this diet, and is below its most.
fn can_order_more_for(order: Order, needs: [Need]) -> Bool {
  order.dishes.any(dish => dish.trays < dish.most() and diets.suits(dish.marks, needs))
}

fn dish_for(needs: [Need], people: Int) -> Dish {
  require people > 0
  claim result.id == new_id and result.marks == needs
  claim result.trays * result.per_tray >= min(people, max_trays * max_tray_size)
  claim (result.trays - 1) * result.per_tray < people

  least_size = min(people.ceil_div(max_trays), max_tray_size)
  per_tray = TraySize(max(min(people, usual_tray_size), least_size))
  trays = Trays(min(people.ceil_div(per_tray), max_trays))
  Dish { id: new_id, name: "", price: 0, per_tray, trays, marks: needs }
}

// With a tray less of this dish, the order costs less, keeps the dish's least and feeds everyone.
pub spec fn can_lose_a_tray(order: Order, dish: Dish) -> Bool {
  dish.price > 0
    and dish.trays > dish.least()
    and plan_with(order, dish.id, dish.trays - 1).hungry.sum() == 0
}

// The dearest dish that could lose a tray, with everyone still fed.
pub fn spare_tray(order: Order) -> Dish? {
  claim if result is some(dish) and dish.limits.least is some(least) { dish.trays - 1 >= least }
  claim if result is some(dish) { order.dishes.has(dish) and can_lose_a_tray(order, dish) }
  claim every dish in order.dishes {
    if can_lose_a_tray(order, dish) { result is some(dearest) and dearest.price >= dish.price }
  }

  order.dishes
    .filter(
      dish => dish.trays > dish.least()
        and dish.price > 0
        and hungry_with(copy order, dish.id, dish.trays - 1) == 0
    )
    .max_by(dish => dish.price)
}

fn hungry_with(take order: Order, dish_id: Int, trays: Trays) -> Int {
  plan_with(order, dish_id, trays).hungry.sum()
}

fn plan_with(take order: Order, dish_id: Int, trays: Trays) -> Serving {
  claim is_plan_with(old order, dish_id, trays, result)

  order.set_trays(dish_id, trays)
  order.plan()
}
