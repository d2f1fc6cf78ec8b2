// Which trays to add, or to do without. Each suggestion is found by trying it on a copy of the
// order.
import ./diets
import ./order { Dish, Order, Trays, TraySize, Usd, max_trays, new_id }

const usual_tray_size = 12

// Adding `extra` trays of the dish feeds `feeds` more people.
pub data TopUp { dish: Dish, extra: Int, feeds: Int, cost: Usd }

// The dishes on the menu that would help, from the one that feeds most, and then the cheapest.
pub fn top_ups(order: Order) -> List<TopUp> {
  hungry = order.plan().hungry.sum()
  var found = List<TopUp>()
  for dish in order.dishes {
    // Each added portion feeds one more person, until this dish can help nobody else.
    feeds = hungry - hungry_with(copy order, dish.id, max_trays)
    if feeds <= 0 { continue }
    extra = feeds.ceil_div(dish.per_tray)
    found.push(TopUp { dish, extra, feeds, cost: dish.price * extra })
  }

  found.sorted_by(it => (-it.feeds, it.cost))
}

// A dish to add for each hungry diet that more of the menu can't feed. The caterer still has to
// name it and price it.
pub fn missing_dishes(order: Order) -> List<Dish> {
  plan = order.plan()
  var wanted = Map<List<diets.Need>, Int>()
  for at, party in plan.parties {
    is_on_menu =
      order.dishes.any(dish => dish.trays < max_trays and diets.suits(dish.marks, party.needs))
    if plan.hungry[at] > 0 and not is_on_menu {
      wanted.get_or_insert(party.needs, 0) += plan.hungry[at]
    }
  }

  wanted.map((needs, people) => {
    per_tray = TraySize(min(people, usual_tray_size))
    trays = Trays(min(people.ceil_div(per_tray), max_trays))
    Dish { id: new_id, name: "", price: 0, per_tray, trays, marks: needs }
  })
}

// The dearest dish that could lose a tray, with everyone still fed.
pub fn spare_tray(order: Order) -> Dish? {
  order.dishes
    .filter(
      dish => dish.trays > 0
        and dish.price > 0
        and hungry_with(copy order, dish.id, dish.trays - 1) == 0
    )
    .max_by(dish => dish.price)
}

fn hungry_with(take order: Order, dish_id: Int, trays: Trays) -> Int {
  order.set_trays(dish_id, trays)
  order.plan().hungry.sum()
}
