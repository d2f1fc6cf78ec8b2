// Changes to an order's groups, dishes and trays.
part of order

// Replaces the group that has this one's id, or else adds it with an id of its own.
pub fn Order.put_group(edit self, group: Group) {
  require is_choice_allowed(group, @dishes)
  claim if (old @groups).any(it => it.id == group.id) {
    @groups == (old @groups).map(it => if it.id == group.id { group } else { it })
  } else {
    @groups == old @groups + [Group { ..group, id: old @next_id }]
  }

  claim @next_id >= old @next_id
    and self == Order { ..old self, groups: @groups, next_id: @next_id }

  match @groups.find_where(it => it.id == group.id) {
    some(at) => @groups[at] = group
    none => {
      id = @take_id()
      @groups.push(Group { ..group, id })
    }
  }
}

// Another dish that has this one's name.
fn Order.namesake_of(self, dish: Dish) -> read Dish? {
  wanted = name_key(dish.name)
  @dishes.first_where(it => it.id != dish.id and name_key(it.name) == wanted)
}

pub fn Order.put_dish(edit self, dish: Dish) {
  require @namesake_of(dish) is none
  claim if (old @dishes).any(it => it.id == dish.id) {
    @dishes == (old @dishes).map(it => if it.id == dish.id { dish } else { it })
  } else {
    @dishes == old @dishes + [Dish { ..dish, id: old @next_id }]
  }

  claim @next_id >= old @next_id
    and self == Order { ..old self, dishes: @dishes, next_id: @next_id }

  match @dishes.find_where(it => it.id == dish.id) {
    some(at) => @dishes[at] = dish
    none => {
      id = @take_id()
      @dishes.push(Dish { ..dish, id })
    }
  }
}

pub fn Order.remove_group(edit self, id: Int) {
  claim self == Order { ..old self, groups: (old @groups).filter(group => group.id != id) }

  @groups.retain(group => group.id != id)
}

pub fn Order.remove_dish(edit self, id: Int) {
  claim @dishes == (old @dishes).filter(dish => dish.id != id)
  claim @groups
    == (old @groups).map(it => if it.choice == id { Group { ..it, choice: none } } else { it })
  claim self == Order { ..old self, groups: @groups, dishes: @dishes }

  for edit group in @groups {
    if group.choice == id { group.choice = none }
  }

  @dishes.retain(dish => dish.id != id)
}

pub fn Order.set_trays(edit self, dish_id: Int, trays: Trays) {
  claim @dishes
    == (old @dishes).map(dish => if dish.id == dish_id { Dish { ..dish, trays } } else { dish })
  claim self == Order { ..old self, dishes: @dishes }

  for edit dish in @dishes {
    if dish.id == dish_id { dish.trays = trays }
  }
}

// The same order, with these trays of its dishes.
pub fn Order.with_trays(self, trays: [Trays]) -> Order {
  require trays.size == @dishes.size
  claim result == Order { ..self, dishes: result.dishes } and result.dishes.size == @dishes.size
  claim every at, dish in @dishes { result.dishes[at] == Dish { ..dish, trays: trays[at] } }

  Order {
    ..self,
    dishes: List.filled_by(trays.size, at => Dish { ..@dishes[at], trays: trays[at] }),
  }
}

// Nothing differs between the two orders, except perhaps the trays of their dishes.
pub spec fn Order.is_same_but_for_trays(self, other: Order) -> Bool {
  @groups == other.groups
    and @details() == other.details()
    and @next_id == other.next_id
    and @sample_ids == other.sample_ids
    and @dishes.size == other.dishes.size
    and every at, dish in other.dishes { @dishes[at] == Dish { ..dish, trays: @dishes[at].trays } }
}

// The same crew and menu, with no date and nothing ordered yet.
pub fn Order.next_day(take self) -> Order {
  claim result == Order { ..old self, day: none, dishes: result.dishes }
  claim result.dishes.size == (old @dishes).size
  claim every at, dish in old @dishes { result.dishes[at] == Dish { ..dish, trays: 0 } }

  Order { ..self, day: none, dishes: @dishes.map(dish => Dish { ..dish, trays: 0 }) }
}
