import test_tabs { BrowserTab, css, open_tab, wait }
import ../page_helpers {
  dishes_on, fill_in_new_dish, open_order, remove, set_field, set_limits, start_new_order, trays_on,
}
import ../rules/order_helpers { one_tray, order_of }

with test_tabs

test "a new dish feeds those whom it suits, and is charged for" {
  tab = open_tab("/")
  tab.click("Add dish")
  tab.type("Dish name", "  Tofu bowls ")
  tab.type("Price per tray ($)", "20.50")
  tab.type("Portions per tray", "4")
  tab.type("Trays to order", "2")
  tab.click(css("dialog label", text: "Vegan"))
  expect tab.is_visible("Vegetarians won't be matched to it unless you tick Vegetarian too.")
  tab.click("Save")
  expect tab.texts(css(".party p")).has("5 × vegan → 5 Tofu bowls")
  expect tab.texts(css("[aria-label='Tofu bowls'] .marks li")) == ["Vegan"]
  expect tab.texts(css(".slate dd")).last() == "$975.75"
}

test "taking a mark off a dish takes it from those who need that" {
  tab = open_tab("/")
  tab.click("Edit Chicken shawarma")
  tab.click(css("dialog label", text: "Halal"))
  tab.click("Save")
  expect tab.texts(css(".party p")).has("3 × halal · 3 short")
  expect tab.count(css(".dish")) == 4
}

test "a dish that's half filled in, or in part trays, isn't saved" {
  set_time_limit(120s)
  tab = open_tab("/")
  tab.click("Edit Chickpea curry")
  (field, text) = each(
    ("Dish name", "  "),
    ("Price per tray ($)", ""),
    ("Price per tray ($)", "-5"),
    ("Price per tray ($)", "$"),
    ("Price per tray ($)", "54%"),
    ("Portions per tray", "0"),
    ("Trays to order", "1.5"),
    ("At least", "1.5"),
    ("At least", "-1"),
    ("At most", "1000"),
    ("At most", "two"),
  )
  tab.type(field, text)
  tab.click("Save")
  expect tab.is_visible("Edit dish")
  tab.click("Cancel")
  expect tab.stored(:local, "order") is none
}

test "every dish can be removed" {
  tab = open_tab("/")
  for name in dishes_on(tab) { remove(tab, name) }

  expect tab.count(css(".group .hungry")) == 58
  expect tab.is_visible("No trays yet. Add a dish, with its price and the diets that it suits.")
}

fn refusal(tab: BrowserTab) -> List<Text> { tab.texts(css("dialog [role=alert]")) }

fn taken(name: Str) -> Text {
  "Not saved, because there's already a dish named “{name}”. Give this one another name."
}

test "a new dish can't have another's name, even in other capitals or with extra spaces" {
  tab = open_tab("/")
  fill_in_new_dish(tab, "  spinach   LASAGNA ", price: 20)
  tab.click(css("dialog label", text: "Vegan"))
  tab.click("Save")
  expect refusal(tab) == [taken("Spinach lasagna")]
  expect (tab.value("Dish name"), tab.value("Price per tray ($)")) == ("  spinach   LASAGNA ", "20")
  expect tab.count(css(".dish")) == 4 and tab.stored(:local, "order") is none

  tab.type("Dish name", "Spinach lasagna, half tray")
  tab.click("Save")
  expect dishes_on(tab)[4..] == ["Spinach lasagna, half tray"]
  expect tab.texts(css("[aria-label='Spinach lasagna, half tray'] .marks li")) == ["Vegan"]
}

test "a dish can't be renamed as another, but can change its own capitals" {
  tab = open_tab("/")
  set_field(tab, "Chickpea curry", "Dish name", "Beef short ribs")
  expect refusal(tab) == [taken("Beef short ribs")]
  tab.type("Dish name", "Chickpea Curry")
  tab.click("Save")
  expect dishes_on(tab)
    == ["Beef short ribs", "Chicken shawarma", "Spinach lasagna", "Chickpea Curry"]
}

test "of two tabs that add the same name, the second is refused" {
  (first, second) = (open_tab("/"), open_tab("/"))
  fill_in_new_dish(first, "Tofu bowls", price: 20)
  fill_in_new_dish(second, "Tofu bowls", price: 20)
  first.click("Save")
  second.click("Save")
  wait(1s)
  expect refusal(second) == [taken("Tofu bowls")] and first.count(css("dialog")) == 0
  expect (first.count(css(".dish")), second.count(css(".dish"))) == (5, 5)
}

test "a name that another tab took is refused, even if this tab hadn't heard" {
  (tab, other) = (open_tab("/"), open_tab("/", browser: "other"))
  tab.click(each("Add dish", "Edit Chickpea curry"))
  tab.type("Dish name", "tofu bowls")
  tab.type("Price per tray ($)", "21")
  fill_in_new_dish(other, "Tofu bowls", price: 20)
  other.click("Save")
  tab.store(:local, "order", other.stored(:local, "order"), is_heard: false)
  tab.click("Save")
  expect refusal(tab) == [taken("Tofu bowls")]
  expect tab.stored(:local, "order") == other.stored(:local, "order")
}

test "a removed dish's name is free, and undoing brings back just the original" {
  tab = open_tab("/")
  remove(tab, "Chickpea curry")
  fill_in_new_dish(tab, "Chickpea curry", price: 20)
  tab.click("Save")
  expect tab.texts(css("[aria-label='Chickpea curry'] .title small")) == ["$20.00 a tray of 12"]
  tab.click("Undo")
  tab.click("Undo")
  expect tab.texts(css("[aria-label='Chickpea curry'] .title small")) == ["$54.00 a tray of 6"]
}

test "a name that its number has taken past the limit can be kept, or change its capitals" {
  set_time_limit(120s)
  (upper, lower) = ("W".repeat(60), "w".repeat(60))
  tab = open_order(order_of([], [one_tray(upper, 4), one_tray("Other", 4)]))
  tab.resize(360, 800)
  tab.store(:local, "order", tab.stored(:local, "order")?.replace("Other", upper))
  set_field(tab, "{upper} #2", "Trays to order", "3")
  tab.click("Edit {upper} #2")
  expect tab.attribute("Dish name", "maxlength") == "63"
  tab.type("Dish name", lower)
  tab.click("Save")
  expect refusal(tab) == [taken(upper)]
  expect not tab.overflows_horizontally(css("dialog, dialog [role=alert]"))
  tab.type("Dish name", "{lower} #2")
  tab.click("Save")
  expect tab.value("Trays of {lower} #2") == "3"
}

test "a least above the most is refused" {
  tab = open_tab("/")
  set_limits(tab, "Beef short ribs", least: "3", most: "2")
  expect refusal(tab) == ["Not saved, because “At least” is above “At most”."]
  expect tab.stored(:local, "order") is none
  tab.type("At least", "2")
  tab.click("Save")
  expect tab.texts(css(".dish .limits")) == ["At least 2 and at most 2 trays"]
}

test "limits change no trays and no paperwork, and the card says when the trays are outside them" {
  tab = open_tab("/")
  papers = tab.texts(css(".paper"))
  set_limits(tab, "Beef short ribs", least: "3")
  set_limits(tab, "Chickpea curry", most: "0")
  expect trays_on(tab) == "2, 2, 1, 1" and tab.texts(css(".paper")) == papers
  expect tab.texts(css(".dish .limits"))
    == ["At least 3 trays · Below its least", "At most 0 trays · Above its most"]
  tab.click("One tray more of Chickpea curry")
  tab.click("One tray more of Beef short ribs")
  expect trays_on(tab) == "3, 2, 1, 2"
  expect tab.texts(css(".dish .limits")) == ["At least 3 trays", "At most 0 trays · Above its most"]
}

test "limits outlast a reload and the next day, and a blank takes one off" {
  tab = open_tab("/")
  set_limits(tab, "Spinach lasagna", least: "0", most: "999")
  start_new_order(tab, "Same crew and menu, no trays")
  tab.reload()
  expect tab.texts(css(".dish .limits")) == ["At least 0 and at most 999 trays"]
  tab.click("Edit Spinach lasagna")
  expect (tab.value("At least"), tab.value("At most")) == ("0", "999")
  tab.click("Cancel")
  set_limits(tab, "Spinach lasagna")
  expect tab.count(css(".dish .limits")) == 0
}
