// The order that's open, which is saved in the browser, and all that follows from it.
import storage
import time
import ./rules/bill { bill_for }
import ./rules/crew { Group }
import ./rules/hold_back
import ./rules/order { Dish, Order, Percent, Price, Trays }
import ./rules/sample { sample_order }

live store = storage.slot("order", sample_order())

pub live current = @store.value
pub live plan = @current.plan()
pub live held = hold_back.parties_to_hold(@plan)
pub live charges = bill_for(@current)

fn change(make_change: pure fn(edit Order)) { @store.change(make_change) }

pub fn set_trays(dish_id: Int, trays: Trays) { change(it => it.set_trays(dish_id, trays)) }
pub fn put_dish(dish: Dish) { change(it => it.put_dish(dish)) }
pub fn remove_dish(id: Int) { change(it => it.dishes.retain(dish => dish.id != id)) }
pub fn put_group(group: Group) { change(it => it.put_group(group)) }
pub fn remove_group(id: Int) { change(it => it.groups.retain(group => group.id != id)) }

pub fn set_details(
  production: Str,
  caterer: Str,
  day: time.Date?,
  delivery: Price,
  tax_rate: Percent,
) {
  change(it => it = Order { ..it, production, caterer, day, delivery, tax_rate })
}
