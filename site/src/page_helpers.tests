// Steps and questions that the page tests share.
import json
import test_tabs { BrowserTab, css, open_tab }
import ./rules/crew { Group }
import ./rules/diets { Need }
import ./rules/order { Dish, Order, TraySize, new_id }

// Opens the page on these groups, with one tray of each dish.
pub fn open_lunch(groups: [Group], dishes: [(Str, TraySize, List<Need>)]) -> BrowserTab {
  var order = Order()
  for group in groups { order.put_group(group) }
  for (name, per_tray, marks) in dishes {
    order.put_dish(Dish { id: new_id, name, price: 50, per_tray, trays: 1, marks })
  }

  tab = open_tab("/")
  tab.store(:local, "order", json.encode(order))
  tab
}

pub fn set_limits(tab: BrowserTab, dish: Str, least: Str = "", most: Str = "") {
  tab.click("Edit {dish}")
  tab.type("At least", least)
  tab.type("At most", most)
  tab.click("Save")
}

// The trays of each dish, from the top of the list.
pub fn trays_on(tab: BrowserTab) -> Text {
  tab.texts(css(".dish h3")).map(name => tab.value("Trays of {name}")).join(", ")
}
