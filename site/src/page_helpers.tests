// Steps and questions that the page tests share.
import json
import test_tabs { BrowserTab, becomes_true, css, open_tab }
import ./rules/order { Order }

// Opens the page on this order, in place of the sample.
pub fn open_order(order: Order) -> BrowserTab {
  tab = open_tab("/")
  store_order(tab, order)
  tab
}

// Saves the order as another tab would. A tab that's frozen in the background doesn't hear of it.
pub fn store_order(tab: BrowserTab, order: Order, is_heard: Bool = true) {
  tab.store(:local, "order", json.encode(order), is_heard: is_heard)
}

pub fn stored_order(tab: BrowserTab) -> Order {
  json.decode<Order>(tab.stored(:local, "order") else panic("nothing is saved yet"))
}

// `which` is an item of the "New order" menu, such as "Blank order".
pub fn start_new_order(tab: BrowserTab, which: Str) {
  tab.click("New order")
  tab.click(which)
}

// `need` is the label of a box to tick, such as "Vegan".
pub fn add_group(tab: BrowserTab, name: Str, count: Int, need: Str? = none) {
  tab.click("Add group")
  tab.type("Group name", name)
  tab.type("How many people", "{count}")
  if need is some(label) { tab.click(css("dialog label", text: label)) }
  tab.click("Save")
}

// Leaves the form open, with the portions and the trays that it starts with.
pub fn fill_in_new_dish(tab: BrowserTab, name: Str, price: Int) {
  tab.click("Add dish")
  tab.type("Dish name", name)
  tab.type("Price per tray ($)", "{price}")
}

pub fn add_dish(tab: BrowserTab, name: Str, price: Int, per_tray: Int) {
  fill_in_new_dish(tab, name, price)
  tab.type("Portions per tray", "{per_tray}")
  tab.click("Save")
}

// Saves one field in the form of the group or the dish that has this name.
pub fn set_field(tab: BrowserTab, name: Str, field: Str, text: Str) {
  tab.click("Edit {name}")
  tab.type(field, text)
  tab.click("Save")
}

pub fn remove(tab: BrowserTab, name: Str) {
  tab.click("Edit {name}")
  tab.click("Remove")
}

pub fn set_limits(tab: BrowserTab, dish: Str, least: Str = "", most: Str = "") {
  tab.click("Edit {dish}")
  tab.type("At least", least)
  tab.type("At most", most)
  tab.click("Save")
}

// Presses "Work out the trays", and returns the paragraphs of its answer.
pub fn work_out_trays(tab: BrowserTab) -> List<Text> {
  tab.click("Work out the trays")
  wait_for_answer(tab)
}

pub fn wait_for_answer(tab: BrowserTab) -> List<Text> {
  expect becomes_true(5s, () => not tab.is_visible("Working it out…"))
  tab.texts(css(".answer p"))
}

pub fn bill_total(tab: BrowserTab) -> Text {
  [total] = tab.texts(css("#bill .total dd")) else panic("the bill has one total")
  total
}

// The names of the dishes, from the top of the list.
pub fn dishes_on(tab: BrowserTab) -> List<Text> { tab.texts(css(".dish h3")) }

// The trays of each dish, in the same order.
pub fn trays_on(tab: BrowserTab) -> Text {
  dishes_on(tab).map(name => tab.value("Trays of {name}")).join(", ")
}
