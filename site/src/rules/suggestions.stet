// The suggestions as the verdict words them. Each holds just what its button says, so two are equal
// when they read the same, even if they were made for different orders.
import ./advice { TopUp }
import ./order { Dish, Order, Usd }

// A dish is known here by its name, which no other has. `feeds` is none for everyone who's short.
pub type Suggestion =
  | add_trays(name: Text, count: Int, feeds: Int?, cost: Usd)
  | drop_tray(name: Text, saving: Usd)
  | add_dish(Dish)

// All that the verdict offers, from the top down.
pub fn suggestions_for(order: Order) -> List<Suggestion> {
  claim every it in result { is_sound(order, it) }

  if order.headcount() == 0 { return [] }
  hungry = order.plan().hungry.sum()
  if hungry == 0 {
    dish = advice.spare_tray(order) else return []
    return [:drop_tray(dish.name, dish.price)]
  }

  advice.shortlist(order).map(top_up => worded(top_up, hungry))
    + advice.missing_dishes(order).map(dish => Suggestion.add_dish(dish))
}

spec fn is_sound(order: Order, suggestion: Suggestion) -> Bool {
  hungry = order.plan().hungry.sum()
  match suggestion {
    :add_trays(name, count, feeds, cost) => any dish in order.dishes {
      top_up = TopUp { dish, extra: count, feeds: feeds else hungry, cost }
      dish.name == name and advice.keeps_its_word(order, hungry, top_up)
    }
    :drop_tray(name, saving) => any dish in order.dishes {
      dish.name == name and dish.price == saving and advice.can_lose_a_tray(order, dish)
    }
    :add_dish(dish) => advice.missing_dishes(order).has(dish)
  }
}

fn worded(top_up: TopUp, hungry: Int) -> Suggestion {
  feeds: Int? = if top_up.feeds == hungry { none } else { top_up.feeds }
  :add_trays(top_up.dish.name, top_up.extra, feeds, top_up.cost)
}

// How many more trays of this dish it asks for, or fewer.
fn Suggestion.trays_of(self, dish: Dish) -> Int {
  match self {
    :add_trays(name, count, _, _) if name == dish.name => count
    :drop_tray(name, _) if name == dish.name => -1
    else => 0
  }
}

// Changes the trays as this says, if it's offered for the order as that now stands.
pub fn Suggestion.apply(self, edit order: Order) {
  spec is_offered = suggestions_for(old order).has(self)
  claim order.is_same_but_for_trays(old order)
  claim every at, dish in (old order).dishes {
    order.dishes[at].trays == dish.trays + if is_offered { @trays_of(dish) } else { 0 }
  }

  // Whatever order it was made for, what it promises is true of this one, or it does nothing.
  claim order == old order or is_kept(self, old order, order)

  if not suggestions_for(order).has(self) { return }
  dish = copy order.dishes.first_where(it => @trays_of(it) != 0) else return

  // No other dish has its name, so this is the one that the promise was worked out for.
  prove is_sound(order, self)
  prove every it in order.dishes { it.name != dish.name or it == dish }
  trays = dish.trays + @trays_of(dish)
  prove if self is :drop_tray(_, _) { advice.can_lose_a_tray(order, dish) }
  prove if self is :add_trays(_, count, feeds, cost) {
    hungry = order.plan().hungry.sum()
    advice.keeps_its_word(order, hungry, TopUp {
      dish,
      extra: count,
      feeds: feeds else hungry,
      cost,
    })
  }

  order.set_trays(dish.id, trays)
  prove advice.is_plan_with(old order, dish.id, trays, order.plan())
}

spec fn is_kept(suggestion: Suggestion, before: Order, after: Order) -> Bool {
  hungry = after.plan().hungry.sum()
  match suggestion {
    :add_trays(name, count, feeds, cost) => {
      hungry == (if feeds is some(people) { before.plan().hungry.sum() - people } else { 0 })
        and any at, dish in before.dishes {
          dish.name == name
            and after.dishes.get(at)?.trays == dish.trays + count
            and dish.trays + count <= dish.most()
            and cost.units == dish.price.units * count
        }
    }
    :drop_tray(name, saving) => hungry == 0 and any at, dish in before.dishes {
      dish.name == name
        and after.dishes.get(at)?.trays == dish.trays - 1
        and dish.trays - 1 >= dish.least()
        and saving == dish.price
    }
    :add_dish(_) => false
  }
}
