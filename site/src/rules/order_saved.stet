// How an order is saved, and read back.
part of order

// An Order, but for the rule on names. Its dishes may share one, if an older page saved it.
type SavedOrder {
  production: Text = "",
  caterer: Text = "",
  day: time.Date? = none,
  groups: List<Group> = [],
  dishes: List<Dish> = [],
  delivery: Price = 0,
  tax_rate: Percent = 0,
  next_id: Int = 1,
  sample_ids: Map<Int, Int> = Map(),
}
  // One that breaks Order's rules on ids is refused as it's read.
  // allow(slow-guard): 2,000 groups make two million pairs, which is little beside drawing them.
  claim every later, group in @groups {
    every earlier in 0..later { @groups[earlier].id != group.id }
  }
  // allow(slow-guard): a menu has only tens of dishes.
  claim every later, dish in @dishes {
    every earlier in 0..later { @dishes[earlier].id != dish.id }
  }
  claim every group in @groups { new_id < group.id < @next_id }
  claim every dish in @dishes { new_id < dish.id < @next_id }
  claim new_id < @next_id
  // allow(slow-guard): that's one pass down the menu for each of those groups.
  claim every group in @groups { is_choice_allowed(group, @dishes) }

pub SavedOrder is Json

pub Order is StandIn {
  fn stand_in(self) -> SavedOrder {
    SavedOrder {
      production: @production,
      caterer: @caterer,
      day: @day,
      groups: @groups,
      dishes: @dishes,
      delivery: @delivery,
      tax_rate: @tax_rate,
      next_id: @next_id,
      sample_ids: @sample_ids,
    }
  }

  fn from_stand_in(take saved: SavedOrder) -> Order? {
    // It always opens, and nothing changes but a name that an earlier dish has.
    claim result is some(order)
      and order.stand_in() == SavedOrder { ..old saved, dishes: order.dishes }
      and order.dishes.size == (old saved).dishes.size
      and every at, dish in (old saved).dishes {
        is_repeat = any it in (old saved).dishes[..at] { name_key(it.name) == name_key(dish.name) }
        order.dishes[at]
          == if is_repeat { Dish { ..dish, name: order.dishes[at].name } } else { dish }
      }

    renamed = names.told_apart(saved.dishes.map(dish => dish.name))
    Order {
      production: saved.production,
      caterer: saved.caterer,
      day: saved.day,
      groups: saved.groups,
      dishes: List.filled_by(renamed.size, at => Dish { ..saved.dishes[at], name: renamed[at] }),
      delivery: saved.delivery,
      tax_rate: saved.tax_rate,
      next_id: saved.next_id,
      sample_ids: saved.sample_ids,
    }
  }
}
