// All that the caterer enters for one day's lunch. The rest is worked out from this.
import json { Json }
import time
import ./bottleneck
import ./boxes
import ./crew { Group, Party }
import ./diets { Need }
import ./matching
import ./names { name_key }
import ./rush
import ./serving { Offer, Serving }

part order_saved

pub const max_trays = 999
pub const max_tray_size = 200

pub type Usd = Decimal(2)
pub type Price = Usd where 0 <= it <= 99_999.99, "Enter an amount from 0 to 99,999.99."
pub type Percent = Decimal(3) where 0 <= it <= 100, "Enter a percentage from 0 to 100."
pub type TraySize = Int where 1 <= it <= max_tray_size, "Enter a whole number from 1 to 200."

// Orders are always in whole trays. There's no other way to write a quantity.
pub type Trays = Int where 0 <= it <= max_trays, "Order whole trays, from 0 to 999."

// The fewest and the most trays of a dish that the page may choose. The caterer can set any.
pub data Limits { least: Trays? = none, most: Trays? = none }
  where (least else 0) <= (most else max_trays)

pub data Dish {
  key id: Int,
  name: Text,
  price: Price,
  per_tray: TraySize,
  trays: Trays,
  marks: List<Need> = [],
  limits: Limits = Limits {},
}

pub fn Dish.portions(self) -> Size { @trays * @per_tray }
pub fn Dish.least(self) -> Trays { @limits.least else 0 }
pub fn Dish.most(self) -> Trays { @limits.most else max_trays }

// Suggestions add trays only up to this. A dish that's over its most keeps what it has.
pub fn Dish.ceiling(self) -> Trays { max(@trays, @most()) }

// The parts of the bill that aren't food.
pub data Details {
  production: Text,
  caterer: Text,
  day: time.Date?,
  delivery: Price,
  tax_rate: Percent,
}

// The id of a group or a dish that isn't in the order yet.
pub const new_id = 0

pub type Order {
  pub production: Text = "",
  pub caterer: Text = "",
  pub day: time.Date? = none,
  pub readonly groups: List<Group> = [],
  pub readonly dishes: List<Dish> = [],
  pub delivery: Price = 0,
  pub tax_rate: Percent = 0,
  pub readonly next_id: Int = 1,
  // For a group or a dish of the sample that was given a new id, the one that it has there.
  pub readonly sample_ids: Map<Int, Int> = Map(),
}
  // Every edit finds its group or dish by id.
  claim every later, group in @groups {
    every earlier in 0..later { @groups[earlier].id != group.id }
  }
  claim every later, dish in @dishes {
    every earlier in 0..later { @dishes[earlier].id != dish.id }
  }
  claim every group in @groups { new_id < group.id < @next_id }
  claim every dish in @dishes { new_id < dish.id < @next_id }
  claim new_id < @next_id
  // Each name on the page or the paper means just one dish.
  claim every later, dish in @dishes {
    every earlier in 0..later { name_key(@dishes[earlier].name) != name_key(dish.name) }
  }
  // No choice outlives its dish, so none is left to point at another.
  claim every group in @groups { is_choice_allowed(group, @dishes) }

// Only those who eat last can have a dish chosen for them, and it has to be on the menu.
fn is_choice_allowed(group: Group, menu: [Dish]) -> Bool {
  id = group.choice else return true
  group.eats_last and menu.any(dish => dish.id == id)
}

pub fn Order.new() -> Order { Order {} }

pub fn Order.headcount(self) -> Int {
  // The cost per head is shared among just the people whom the plan has to feed.
  claim result == crew.parties_of(@groups).sum(party => party.count)

  @groups.sum(group => group.count)
}

pub fn Order.portions(self) -> Int { @dishes.sum(dish => dish.portions()) }

pub fn Order.details(self) -> Details {
  Details {
    production: @production,
    caterer: @caterer,
    day: @day,
    delivery: @delivery,
    tax_rate: @tax_rate,
  }
}

// Who eats what, if nothing is chosen. Its dishes are in the same positions as the order's.
pub fn Order.plan(self) -> Serving {
  claim result.parties == crew.parties_of(@groups)
  claim result.offers.size == @dishes.size
  claim every at, dish in @dishes {
    result.offers[at].portions == dish.trays * dish.per_tray
      and result.offers[at].marks == dish.marks
  }

  claim matching.is_best(result) and matching.is_fair(result) and bottleneck.is_explained(result)

  offers = @dishes.map(dish => Offer { portions: dish.portions(), marks: dish.marks })
  matching.best_serving(crew.parties_of(@groups), offers)
}

// Who eats what, with the choices. The same people eat as in `plan`, which is all that advice
// needs.
pub fn Order.plan_as_chosen(self) -> Serving {
  claim boxes.feeds_the_same(@plan(), result)
  claim boxes.follows(result, result.parties.map(party => @choice_for(party)))
  claim if every group in @groups { group.choice is none } { result == @plan() }

  // Whatever is chosen, everyone who can be fed is, and the verdict's figures add up.
  claim matching.is_best(result) and matching.is_fair(result) and bottleneck.is_explained(result)

  // Nothing is left over that suits someone who's short.
  claim every party, hungry in result.hungry { hungry == 0 or rush.is_stranded(result, party) }

  plan = @plan()
  served = boxes.with_choices(plan, plan.parties.map(party => @choice_for(party)))
  proof bottleneck.same_hunger_is_explained(plan, served)
  served
}

// The position of the dish that was chosen for the party's group.
fn Order.choice_for(self, party: Party) -> Int? {
  claim every group in @groups {
    if group.id == party.group_id {
      match result {
        some(at) => 0 <= at < @dishes.size and @dishes[at].id == group.choice
        none => group.choice is none
      }
    }
  }

  group = try @groups.first_where(it => it.id == party.group_id)
  @dishes.find_where(dish => dish.id == group.choice)
}

// Replaces the group that has this one's id, or else adds it with an id of its own.
pub fn Order.put_group(edit self, group: Group) {
  require is_choice_allowed(group, @dishes)
  claim if (old @groups).any(it => it.id == group.id) {
    @groups == (old @groups).map(it => if it.id == group.id { group } else { it })
  } else {
    @groups == old @groups + [Group { ..group, id: old @next_id }]
  }

  claim @next_id >= old @next_id
    and self == Order { ..old self, groups: @groups, next_id: @next_id }

  match @groups.find_where(it => it.id == group.id) {
    some(at) => @groups[at] = group
    none => {
      id = @take_id()
      @groups.push(Group { ..group, id })
    }
  }
}

// Another dish that has this one's name.
fn Order.namesake_of(self, dish: Dish) -> read Dish? {
  wanted = name_key(dish.name)
  @dishes.first_where(it => it.id != dish.id and name_key(it.name) == wanted)
}

pub fn Order.put_dish(edit self, dish: Dish) {
  require @namesake_of(dish) is none
  claim if (old @dishes).any(it => it.id == dish.id) {
    @dishes == (old @dishes).map(it => if it.id == dish.id { dish } else { it })
  } else {
    @dishes == old @dishes + [Dish { ..dish, id: old @next_id }]
  }

  claim @next_id >= old @next_id
    and self == Order { ..old self, dishes: @dishes, next_id: @next_id }

  match @dishes.find_where(it => it.id == dish.id) {
    some(at) => @dishes[at] = dish
    none => {
      id = @take_id()
      @dishes.push(Dish { ..dish, id })
    }
  }
}

// What a form was opened on has been changed since, by another tab.
pub data Outdated {}

// Another dish has the name already, and spells it like this.
pub data NameTaken { name: Text }

// These three save a form. `seen` is what it showed when it opened, and nothing else is replaced.
pub fn Order.save_group(edit self, group: Group, seen: Group) {
  // Another tab may have removed the dish that was picked.
  spec choice = if group.eats_last and any dish in old @dishes { dish.id == group.choice } {
    group.choice
  } else {
    none
  }

  claim every it in old @groups { it == seen or @groups.has(it) }
  claim fails == any it in old @groups { it.id == group.id and it != seen }
  claim if fails {
    self == old self
  } else {
    any it in @groups { it == Group { ..group, id: it.id, choice } }
  }

  claim @next_id >= old @next_id
    and self == Order { ..old self, groups: @groups, next_id: @next_id }

  if @groups.any(it => it.id == group.id and it != seen) { fail Outdated {} }
  @put_group(
    if is_choice_allowed(group, @dishes) { group } else { Group { ..group, choice: none } }
  )
}

pub fn Order.save_dish(edit self, dish: Dish, seen: Dish) {
  spec is_outdated = any it in old @dishes { it.id == dish.id and it != seen }
  spec is_taken = any it in old @dishes {
    it.id != dish.id and name_key(it.name) == name_key(dish.name)
  }

  claim every it in old @dishes { it == seen or @dishes.has(it) }
  claim fails == (is_outdated or is_taken)

  // A dish can always keep its name, or change its capitals.
  claim if (old @dishes).has(seen)
      and dish.id == seen.id
      and name_key(dish.name) == name_key(seen.name) {
    succeeds
  }

  claim if fails {
    self == old self
  } else {
    any it in @dishes { it == Dish { ..dish, id: it.id } }
  }

  claim @next_id >= old @next_id
    and self == Order { ..old self, dishes: @dishes, next_id: @next_id }

  if @dishes.any(it => it.id == dish.id and it != seen) { fail Outdated {} }
  if @namesake_of(dish) is some(other) { fail NameTaken { name: other.name } }
  @put_dish(dish)
}

pub fn Order.save_details(edit self, details: Details, seen: Details) {
  claim old @details() == seen or self == old self
  claim fails == (old @details() != seen)
  claim if succeeds { @details() == details }
  claim @groups == old @groups and @dishes == old @dishes and @next_id == old @next_id
  claim @sample_ids == old @sample_ids

  if @details() != seen { fail Outdated {} }
  @production = details.production
  @caterer = details.caterer
  @day = details.day
  @delivery = details.delivery
  @tax_rate = details.tax_rate
}

pub fn Order.remove_group(edit self, id: Int) {
  claim self == Order { ..old self, groups: (old @groups).filter(group => group.id != id) }

  @groups.retain(group => group.id != id)
}

pub fn Order.remove_dish(edit self, id: Int) {
  claim @dishes == (old @dishes).filter(dish => dish.id != id)
  claim @groups
    == (old @groups).map(it => if it.choice == id { Group { ..it, choice: none } } else { it })
  claim self == Order { ..old self, groups: @groups, dishes: @dishes }

  for edit group in @groups {
    if group.choice == id { group.choice = none }
  }

  @dishes.retain(dish => dish.id != id)
}

pub fn Order.set_trays(edit self, dish_id: Int, trays: Trays) {
  claim @dishes
    == (old @dishes).map(dish => if dish.id == dish_id { Dish { ..dish, trays } } else { dish })
  claim self == Order { ..old self, dishes: @dishes }

  for edit dish in @dishes {
    if dish.id == dish_id { dish.trays = trays }
  }
}

// The same order, with these trays of its dishes.
pub fn Order.with_trays(self, trays: [Trays]) -> Order {
  require trays.size == @dishes.size
  claim result == Order { ..self, dishes: result.dishes } and result.dishes.size == @dishes.size
  claim every at, dish in @dishes { result.dishes[at] == Dish { ..dish, trays: trays[at] } }

  Order {
    ..self,
    dishes: List.filled_by(trays.size, at => Dish { ..@dishes[at], trays: trays[at] }),
  }
}

// For an undo or a new order. No id is given out again, since another tab may still have a form
// open on what had it.
pub fn Order.replace_with(edit self, other: Order) {
  claim @next_id >= old @next_id and self == Order { ..other, next_id: @next_id }

  self = Order { ..other, next_id: max(@next_id, other.next_id) }
}

// The ids in `fresh` may have been given out here already. So its groups and dishes get new ones,
// and a form that's still open can't come to mean one of them. One that's still here under its own
// name keeps the id that it has here.
pub fn Order.start_over(edit self, fresh: Order) {
  require every group in fresh.groups { group.choice is none }
  claim every group in @groups {
    group.id >= old @next_id
      or any it in old @groups { it.id == group.id and it.name == group.name }
  }

  claim every dish in @dishes {
    dish.id >= old @next_id or any it in old @dishes { it.id == dish.id and it.name == dish.name }
  }

  claim @next_id >= old @next_id and @details() == fresh.details()
  claim @groups.size == fresh.groups.size and @dishes.size == fresh.dishes.size
  claim every at, group in fresh.groups { @groups[at] == Group { ..group, id: @groups[at].id } }
  claim every at, dish in fresh.dishes { @dishes[at] == Dish { ..dish, id: @dishes[at].id } }

  var next_id = max(@next_id, fresh.next_id), sample_ids = Map<Int, Int>()
  group_ids = @ids_for(
    fresh.groups.map(it => Named { id: it.id, name: it.name }),
    @groups.map(it => Named { id: it.id, name: it.name }),
    edit next_id,
    edit sample_ids,
  )
  dish_ids = @ids_for(
    fresh.dishes.map(it => Named { id: it.id, name: it.name }),
    @dishes.map(it => Named { id: it.id, name: it.name }),
    edit next_id,
    edit sample_ids,
  )
  self = Order {
    ..fresh,
    groups: List.filled_by(group_ids.size, at => Group { ..fresh.groups[at], id: group_ids[at] }),
    dishes: List.filled_by(dish_ids.size, at => Dish { ..fresh.dishes[at], id: dish_ids[at] }),
    next_id,
    sample_ids,
  }
}

// A group or a dish.
data Named { id: Int, name: Text }

// The id that each of `fresh` has among those that are `here`, or else a new one.
fn Order.ids_for(
  self,
  fresh: [Named],
  here: [Named],
  edit next_id: Int,
  edit sample_ids: Map<Int, Int>,
) -> List<Int> {
  proved require every later, it in fresh {
    every earlier in 0..later { fresh[earlier].id != it.id }
  }

  proved require every it in here { it.id < next_id }
  claim result.size == fresh.size and next_id >= old next_id
  claim every at, id in result {
    old next_id <= id < next_id or any it in here { it.id == id and @is_same(it, fresh[at]) }
  }

  claim every later, id in result {
    every earlier in 0..later { result[earlier] != id }
  }

  var ids = List<Int>()
  for done, wanted in fresh {
    invariant ids.size == done and next_id >= old next_id

    id = here.first_where(it => @is_same(it, wanted))?.id else next_id
    if id == next_id { next_id += 1 }
    if id != wanted.id { sample_ids[id] = wanted.id }
    ids.push(id)
  }

  ids
}

fn Order.is_same(self, here: Named, in_sample: Named) -> Bool {
  (@sample_ids.get(here.id) else here.id) == in_sample.id and here.name == in_sample.name
}

// The same crew and menu, with no date and nothing ordered yet.
pub fn Order.next_day(take self) -> Order {
  claim result == Order { ..old self, day: none, dishes: result.dishes }
  claim result.dishes.size == (old @dishes).size
  claim every at, dish in old @dishes { result.dishes[at] == Dish { ..dish, trays: 0 } }

  Order { ..self, day: none, dishes: @dishes.map(dish => Dish { ..dish, trays: 0 }) }
}

fn Order.take_id(edit self) -> Int {
  @next_id += 1
  @next_id - 1
}
