// All that the caterer enters for one day's lunch. The rest is worked out from this.
import json { Json }
import time
import ./bottleneck
import ./crew { Group }
import ./diets { Need }
import ./matching
import ./serving { Offer, Serving }

pub const max_trays = 999

pub type Usd = Decimal(2)
pub type Price = Usd where 0 <= it <= 99_999.99, "Enter an amount from 0 to 99,999.99."
pub type Percent = Decimal(3) where 0 <= it <= 100, "Enter a percentage from 0 to 100."
pub type TraySize = Int where 1 <= it <= 200, "Enter a whole number from 1 to 200."

// Orders are always in whole trays. There's no other way to write a quantity.
pub type Trays = Int where 0 <= it <= max_trays, "Order whole trays, from 0 to 999."

pub data Dish {
  key id: Int,
  name: Text,
  price: Price,
  per_tray: TraySize,
  trays: Trays,
  marks: List<Need> = [],
}

pub fn Dish.portions(self) -> Size { @trays * @per_tray }

// The id of a group or a dish that isn't in the order yet.
pub const new_id = 0

pub data Order {
  production: Text = "",
  caterer: Text = "",
  day: time.Date? = none,
  groups: List<Group> = [],
  dishes: List<Dish> = [],
  delivery: Price = 0,
  tax_rate: Percent = 0,
  next_id: Int = 1,
}

pub Order is Json

pub fn Order.headcount(self) -> Int { @groups.sum(group => group.count) }
pub fn Order.portions(self) -> Int { @dishes.sum(dish => dish.portions()) }

// Who eats what. Its dishes are in the same positions as the order's.
pub fn Order.plan(self) -> Serving {
  claim result.parties == crew.parties_of(@groups)
  claim result.offers.size == @dishes.size
  claim every at, dish in @dishes {
    result.offers[at].portions == dish.trays * dish.per_tray
      and result.offers[at].marks == dish.marks
  }

  claim matching.is_best(result) and matching.is_fair(result) and bottleneck.is_explained(result)

  offers = @dishes.map(dish => Offer { portions: dish.portions(), marks: dish.marks })
  matching.best_serving(crew.parties_of(@groups), offers)
}

// Replaces the group that has this one's id, or else adds it with an id of its own.
pub fn Order.put_group(edit self, group: Group) {
  match @groups.find_where(it => it.id == group.id) {
    some(at) => @groups[at] = group
    none => {
      id = @take_id()
      @groups.push(Group { ..group, id })
    }
  }
}

pub fn Order.put_dish(edit self, dish: Dish) {
  match @dishes.find_where(it => it.id == dish.id) {
    some(at) => @dishes[at] = dish
    none => {
      id = @take_id()
      @dishes.push(Dish { ..dish, id })
    }
  }
}

pub fn Order.set_trays(edit self, dish_id: Int, trays: Trays) {
  for edit dish in @dishes {
    if dish.id == dish_id { dish.trays = trays }
  }
}

// The same crew and menu, with no date and nothing ordered yet.
pub fn Order.next_day(self) -> Order {
  Order { ..self, day: none, dishes: @dishes.map(dish => Dish { ..dish, trays: 0 }) }
}

fn Order.take_id(edit self) -> Int {
  @next_id += 1
  @next_id - 1
}
