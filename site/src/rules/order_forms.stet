// Saving a form. `seen` is what it showed when it opened, and nothing else is replaced.
part of order

// What a form was opened on has been changed since, by another tab.
pub data Outdated {}

// Another dish has the name already, and spells it like this.
pub data NameTaken { name: Text }

pub fn Order.save_group(edit self, group: Group, seen: Group) {
  // Another tab may have removed the dish that was picked.
  spec choice = if group.eats_last and any dish in old @dishes { dish.id == group.choice } {
    group.choice
  } else {
    none
  }

  claim every it in old @groups { it == seen or @groups.has(it) }
  claim fails == any it in old @groups { it.id == group.id and it != seen }
  claim if fails {
    self == old self
  } else {
    any it in @groups { it == Group { ..group, id: it.id, choice } }
  }

  claim @next_id >= old @next_id
    and self == Order { ..old self, groups: @groups, next_id: @next_id }

  if @groups.any(it => it.id == group.id and it != seen) { fail Outdated {} }
  @put_group(
    if is_choice_allowed(group, @dishes) { group } else { Group { ..group, choice: none } }
  )
}

pub fn Order.save_dish(edit self, dish: Dish, seen: Dish) {
  spec is_outdated = any it in old @dishes { it.id == dish.id and it != seen }
  spec is_taken = any it in old @dishes {
    it.id != dish.id and name_key(it.name) == name_key(dish.name)
  }

  claim every it in old @dishes { it == seen or @dishes.has(it) }
  claim fails == (is_outdated or is_taken)

  // A dish can always keep its name, or change its capitals.
  claim if (old @dishes).has(seen)
      and dish.id == seen.id
      and name_key(dish.name) == name_key(seen.name) {
    succeeds
  }

  claim if fails {
    self == old self
  } else {
    any it in @dishes { it == Dish { ..dish, id: it.id } }
  }

  claim @next_id >= old @next_id
    and self == Order { ..old self, dishes: @dishes, next_id: @next_id }

  if @dishes.any(it => it.id == dish.id and it != seen) { fail Outdated {} }
  if @namesake_of(dish) is some(other) { fail NameTaken { name: other.name } }
  @put_dish(dish)
}

pub fn Order.save_details(edit self, details: Details, seen: Details) {
  claim old @details() == seen or self == old self
  claim fails == (old @details() != seen)
  claim if succeeds { @details() == details }
  claim @groups == old @groups and @dishes == old @dishes and @next_id == old @next_id
  claim @sample_ids == old @sample_ids

  if @details() != seen { fail Outdated {} }
  @production = details.production
  @caterer = details.caterer
  @day = details.day
  @delivery = details.delivery
  @tax_rate = details.tax_rate
}
