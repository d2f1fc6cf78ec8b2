// Steps and questions that the page tests share.
import json
import test_tabs { BrowserTab, css, open_tab }
import ./rules/order { Order }

// Opens the page on this order, in place of the sample.
pub fn open_order(order: Order) -> BrowserTab {
  tab = open_tab("/")
  store_order(tab, order)
  tab
}

// Saves the order as another tab would. A tab that's frozen in the background doesn't hear of it.
pub fn store_order(tab: BrowserTab, order: Order, is_heard: Bool = true) {
  tab.store(:local, "order", json.encode(order), is_heard: is_heard)
}

pub fn stored_order(tab: BrowserTab) -> Order {
  json.decode<Order>(tab.stored(:local, "order") else panic("nothing is saved yet"))
}

pub fn set_limits(tab: BrowserTab, dish: Str, least: Str = "", most: Str = "") {
  tab.click("Edit {dish}")
  tab.type("At least", least)
  tab.type("At most", most)
  tab.click("Save")
}

// The trays of each dish, from the top of the list.
pub fn trays_on(tab: BrowserTab) -> Text {
  tab.texts(css(".dish h3")).map(name => tab.value("Trays of {name}")).join(", ")
}
