import random
import ./diets { Need }
import ./order { Limits, Usd }
import ./sample { sample_order }
import ./order_helpers { dish, group, hard_shoot, numbered_groups, order_of, two_hundred }

fn trays_in(order: Order) -> List<Int> { order.dishes.map(it => Int(it.trays)) }
fn cents_for(order: Order) -> Int { order.dishes.sum(it => it.price.units * it.trays) }

fn is_good(order: Order) -> Bool {
  order.plan().hungry.sum() == 0 and order.dishes.all(it => {
    (it.limits.least else 0) <= it.trays <= (it.limits.most else 999)
  })
}

fn summary(answer: Answer) -> Text {
  match answer {
    :change(it, true) => trays_in(it.after).map(trays => "{trays}").join(", ")
    :keep(true) => "already the cheapest"
    :change(_, false) | :keep(false) => "stopped early"
    :cannot_feed(_) => "can't feed"
  }
}

expect summary(work_out(sample_order())) == "0, 1, 3, 2"
expect summary(work_out(two_hundred())) == "3, 1, 0, 3, 4, 1, 3, 1"
expect summary(work_out(Order())) == "already the cheapest"
expect summary(work_out(order_of([group("Grips", 1)], []))) == "can't feed"

// The ticket's words, played out on every order. No dish needs more trays than feed the whole crew.
fn best_by_trying_all(order: Order) -> Order? {
  var all = [order].list()
  for it in order.dishes {
    least = it.limits.least else 0
    most = min(it.limits.most else 999, max(least, order.headcount().ceil_div(it.per_tray)))
    all = all.flat_map(other => List.filled_by(most - least + 1, extra => {
      var tried = copy other
      tried.set_trays(it.id, least + extra)
      tried
    }))
  }

  all
    .sorted_by(it => (cents_for(it), trays_in(it).sum(), trays_in(it).map(trays => -trays)))
    .first_where(is_good)
}

// Prices are small and may be nothing, so that orders often tie.
fn small_shoot(seed: u32, dishes: Int, most: Int) -> Order {
  var rng = random.new(seed)
  groups = List.filled_by(1 + rng.below(4), _ => {
    (1 + rng.below(4), Need.all[..4].filter(_ => rng.below(3) == 0))
  })

  menu = List.filled_by(dishes, at => {
    least = Trays(Int(rng.below(6) == 0))
    limits = Limits { least, most: Trays(max(least, rng.below(most + 2).clamp(0, most))) }
    marks = Need.all[..4].filter(_ => rng.below(5) < 3)
    Dish {
      ..dish("Dish {at}", Usd.units(rng.below(5)), 1 + rng.below(5), marks, limits),
      trays: rng.below(3),
      limits: if dishes <= 4 and rng.below(2) == 0 { Limits {} } else { limits },
    }
  })

  order_of(numbered_groups(groups), menu)
}

fn agrees_with_trying_all(order: Order) -> Bool {
  match (work_out(order), best_by_trying_all(order)) {
    (:cannot_feed(_), none) => true
    (:keep(true), some(best)) => is_good(order) and cents_for(order) == cents_for(best)
    (:change(it, true), some(best)) => it.before == order
      and it.after == best
      and not (is_good(order) and cents_for(order) == cents_for(best))
    else => false
  }
}

test "it gives what trying every order gives" (seed: u32) {
  set_time_limit(120s)
  expect agrees_with_trying_all(small_shoot(seed, each(2, 4), most: 3))
}

test "so it does with a long menu, whose demands are found as it goes" (seed: u32) {
  set_time_limit(120s)
  expect agrees_with_trying_all(small_shoot(seed, 9, most: 1))
}

test "a dish is named as in the way just if more of it would feed someone" (seed: u32) {
  order = small_shoot(seed, 4, most: 1)
  :cannot_feed(found) = work_out(order) else return
  fullest = order.with_trays(order.dishes.map(it => it.most()))
  hungry = fullest.plan().hungry.sum()
  expect (found.unsuited + found.limited).sum(it => it.count) == hungry
  for it in order.dishes {
    var more = copy fullest
    more.set_trays(it.id, 999)
    expect found.dishes.has(it) == (more.plan().hungry.sum() < hungry)
  }
}

test "stopped early, it still feeds everyone, and doesn't replace trays that cost less" {
  set_time_limit(120s)

  // The first guess at these isn't the cheapest.
  (people, dishes) = each((300, 12), (200, 10), (100, 30))
  order = hard_shoot(1, people, dishes, spread: 500)
  :change(quick, false) = work_out(order, max_steps: 0) else panic("it should stop early")
  :change(slow, _) = work_out(order, max_steps: 20_000_000) else panic("it has no trays")
  expect is_good(quick.after)
    and is_good(slow.after)
    and cents_for(slow.after) < cents_for(quick.after)
  expect work_out(slow.after, max_steps: 0) is :keep(false)
}

test "a small order is never stopped early" {
  expect summary(work_out(two_hundred(), max_steps: 0)) == "3, 1, 0, 3, 4, 1, 3, 1"
}

test "the hardest small orders are searched to the end" {
  set_time_limit(120s)
  expect work_out(hard_shoot(each(1, 5), people: 200, dishes: 8, spread: each(0, 1)))
    is :change(_, true)
}

test "the largest order gets trays that feed everyone, even if all its portions cost the same" {
  set_time_limit(120s)
  order = hard_shoot(0, people: 20_000, dishes: 30, spread: each(0, 500))
  :change(it, _) = work_out(order) else panic("it has no trays")
  expect is_good(it.after) and it.after.portions() < 20_000 + 30 * 8
}
