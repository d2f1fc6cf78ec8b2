// All that the caterer enters for one day's lunch. The rest is worked out from this.
//
// This file has the types, and the rules that every order keeps. What's done with one is in its
// parts, each of which begins by saying what it has.
import json { Json }
import time
import ./bottleneck
import ./boxes
import ./crew { Group, Party }
import ./diets { Need }
import ./matching
import ./names { name_key }
import ./rush
import ./sample { sample_order }
import ./serving { Offer, Serving }

part order_edits, order_forms, order_ids, order_plans, order_saved

pub const max_trays = 999
pub const max_tray_size = 200

pub type Usd = Decimal(2)
pub type Price = Usd where 0 <= it <= 99_999.99, "Enter an amount from 0 to 99,999.99."
pub type Percent = Decimal(3) where 0 <= it <= 100, "Enter a percentage from 0 to 100."
pub type TraySize = Int where 1 <= it <= max_tray_size, "Enter a whole number from 1 to 200."

// Orders are always in whole trays. There's no other way to write a quantity.
pub type Trays = Int where 0 <= it <= max_trays, "Order whole trays, from 0 to 999."

// The fewest and the most trays of a dish that the page may choose. The caterer can set any.
pub data Limits { least: Trays? = none, most: Trays? = none }
  where (least else 0) <= (most else max_trays)

pub data Dish {
  key id: Int,
  name: Text,
  price: Price,
  per_tray: TraySize,
  trays: Trays,
  marks: List<Need> = [],
  limits: Limits = Limits {},
}

pub fn Dish.portions(self) -> Size { @trays * @per_tray }
pub fn Dish.least(self) -> Trays { @limits.least else 0 }
pub fn Dish.most(self) -> Trays { @limits.most else max_trays }

// Suggestions add trays only up to this. A dish that's over its most keeps what it has.
pub fn Dish.ceiling(self) -> Trays { max(@trays, @most()) }

// The parts of the bill that aren't food.
pub data Details {
  production: Text,
  caterer: Text,
  day: time.Date?,
  delivery: Price,
  tax_rate: Percent,
}

// The id of a group or a dish that isn't in the order yet.
pub const new_id = 0

pub type Order {
  pub production: Text = "",
  pub caterer: Text = "",
  pub day: time.Date? = none,
  pub readonly groups: List<Group> = [],
  pub readonly dishes: List<Dish> = [],
  pub delivery: Price = 0,
  pub tax_rate: Percent = 0,
  pub readonly next_id: Int = 1,
  // Each key is the id that a group or a dish has in this order, and its value is the id that the
  // same one has in `sample_order()`. Only `start_sample` fills it in, and only where they differ.
  pub readonly sample_ids: Map<Int, Int> = Map(),
}
  // Every edit finds its group or dish by id.
  claim every later, group in @groups {
    every earlier in 0..later { @groups[earlier].id != group.id }
  }
  claim every later, dish in @dishes {
    every earlier in 0..later { @dishes[earlier].id != dish.id }
  }
  claim every group in @groups { new_id < group.id < @next_id }
  claim every dish in @dishes { new_id < dish.id < @next_id }
  claim new_id < @next_id
  // Each name on the page or the paper means just one dish.
  claim every later, dish in @dishes {
    every earlier in 0..later { name_key(@dishes[earlier].name) != name_key(dish.name) }
  }
  // No choice outlives its dish, so none is left to point at another.
  claim every group in @groups { is_choice_allowed(group, @dishes) }

// Only those who eat last can have a dish chosen for them, and it has to be on the menu.
fn is_choice_allowed(group: Group, menu: [Dish]) -> Bool {
  id = group.choice else return true
  group.eats_last and menu.any(dish => dish.id == id)
}

pub fn Order.new() -> Order { Order {} }

pub fn Order.headcount(self) -> Int {
  // The cost per head is shared among just the people whom the plan has to feed.
  claim result == crew.parties_of(@groups).sum(party => party.count)

  @groups.sum(group => group.count)
}

pub fn Order.portions(self) -> Int { @dishes.sum(dish => dish.portions()) }

pub fn Order.details(self) -> Details {
  Details {
    production: @production,
    caterer: @caterer,
    day: @day,
    delivery: @delivery,
    tax_rate: @tax_rate,
  }
}
