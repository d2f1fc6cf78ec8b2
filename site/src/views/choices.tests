// Choosing what's boxed for those who eat last, from the form through to the sheet.
import json
import test_tabs { BrowserTab, becomes_true, css, open_tab, wait }
import ../page_helpers {
  add_dish, dishes_on, open_order, remove, set_field, start_new_order, trays_on, work_out_trays,
}
import ../rules/crew { Group }
import ../rules/order { Dish, Order, Trays, new_id }
import ../rules/order_helpers { dish, group, order_of }

with test_tabs

const eats_last = "They eat last, so hold their portions back"

fn stew_and_pie(stew: Trays = 1, pie: Trays = 1) -> Order {
  order_of(
    [group("Grips", 10), group("Camera", 6, eats_last: true)],
    [dish("Stew", 60, 12, trays: stew), dish("Pie", 30, 4, trays: pie)],
  )
}

fn choose(tab: BrowserTab, group_name: Str, dish_name: Str) {
  set_field(tab, group_name, "Box for them", dish_name)
}

fn chosen(tab: BrowserTab) -> List<Text> { tab.texts(css(".group .choice strong")) }
fn lunches(tab: BrowserTab) -> List<Text> { tab.texts(css(".party p")) }
fn sheet(tab: BrowserTab) -> List<Text> { tab.texts(css("#hold-back :is(h4, h5, li)")) }

test "the sample's camera crew get shawarma, for the same bill, until that's undone" {
  tab = open_tab("/")
  tab.click("One tray more of Chickpea curry")
  bill = tab.texts(css("#bill :is(td, dd)"))
  choose(tab, "Camera crew", "Chicken shawarma")
  expect tab.texts(css(".group:last-child .choice")) == ["Box for them: Chicken shawarma"]
  expect sheet(tab)[..6] == [
    "For those who eat last: 6 portions",
    "5 Chicken shawarma",
    "5 for Camera crew (no restrictions)",
    "1 Spinach lasagna",
    "1 for Camera crew (vegetarian)",
    "For diets that could run out: 21 portions",
  ]
  expect tab.count(css("[aria-label='Chicken shawarma'] .pan .group-4.held")) == 5
  expect tab.count(css("[aria-label='Beef short ribs'] .group-4")) == 0
  expect tab.texts(css("#bill :is(td, dd)")) == bill and bill.last() == "$989.99"
  expect trays_on(tab) == "2, 2, 1, 2"

  tab.click("Undo")
  expect sheet(tab)[1] == "5 Beef short ribs" and chosen(tab).is_empty()
}

test "only a group that eats last is offered a choice, of anything or of each dish" {
  tab = open_tab("/")
  tab.click("Edit Grips and electrics")
  expect not tab.is_visible("Box for them")
  tab.click(eats_last)
  expect tab.value("Box for them") == ""
  expect tab.texts(css("dialog option"))
    == ["Anything", "Beef short ribs", "Chicken shawarma", "Spinach lasagna", "Chickpea curry"]
}

test "a chosen dish goes as far as its portions do, even if it has none" {
  tab = open_order(stew_and_pie())
  choose(tab, "Camera", "Pie")
  expect lunches(tab)[1] == "6 × no restrictions → 2 Stew, 4 Pie"
  expect tab.texts(css("#hold-back td")).chunks(4).map(row => row.join(" | "))
    == ["Stew (no special diets) | 12 | 2 | 10", "Pie (no special diets) | 4 | 4 | 0"]

  tab.click("One tray more of Pie")
  expect lunches(tab)[1] == "6 × no restrictions → 6 Pie"

  tab.click("One tray more of Stew")
  tab.double_click("One tray fewer of Pie")
  expect lunches(tab)[1] == "6 × no restrictions → 6 Stew" and chosen(tab) == ["Pie"]
}

test "the higher group gets a dish first, whoever chose it first" {
  tab = open_order(stew_and_pie(pie: 2))
  tab.click("Add group")
  tab.type("Group name", "Sound")
  tab.type("How many people", "3")
  tab.click(eats_last)
  tab.type("Box for them", "Pie")
  tab.click("Save")
  expect lunches(tab)[2] == "3 × no restrictions → 3 Pie"
  choose(tab, "Camera", "Pie")
  expect lunches(tab)[1..] == ["6 × no restrictions → 6 Pie", "3 × no restrictions → 1 Stew, 2 Pie"]
}

test "the higher line on a card gets the dish first, though a lower one has more needs" {
  tab = open_order(stew_and_pie())
  for name in ["Stew", "Pie"] {
    tab.click("Edit {name}")
    tab.click(css("dialog label", text: "Halal"))
    tab.click("Save")
  }

  tab.click("Edit Camera")
  tab.click("Some of them have other needs")
  tab.type("People on line 1", "2")
  tab.click(css(".of-whom label", text: "Halal"))
  tab.type("Box for them", "Pie")
  tab.click("Save")
  expect lunches(tab)[1..] == ["4 × no restrictions → 4 Pie", "2 × halal → 2 Stew"]
}

test "a choice leaves the vegans their curry, and doesn't change the verdict" {
  tab = open_tab("/")
  (verdict, before) = (tab.texts(css(".verdict")), lunches(tab))
  choose(tab, "Camera crew", "Chickpea curry")
  expect tab.texts(css(".verdict")) == verdict and lunches(tab) == before

  // Seven people need curry, so a second tray of six leaves five to spare.
  tab.click("One tray more of Chickpea curry")
  expect lunches(tab)[6..] == [
    "5 × vegan → 5 Chickpea curry",
    "5 × no restrictions → 5 Chickpea curry",
    "1 × vegetarian → 1 Spinach lasagna",
  ]
}

test "a choice outlasts a new name, the next day and a reload, and buys nothing" {
  tab = open_order(stew_and_pie())
  choose(tab, "Camera", "Pie")
  tab.click("Edit Pie")
  tab.type("Dish name", "Fish pie")
  tab.type("Price per tray ($)", "70")
  tab.click("Save")
  start_new_order(tab, "Same crew and menu, no trays")
  tab.reload()
  expect chosen(tab) == ["Fish pie"]

  _ = work_out_trays(tab)
  expect tab.texts(css(".answer td:last-child")) == ["2", "0"]
  expect tab.has_text(css(".answer"), "would be $120.00")
}

test "a form opens on its group's choice, and can set it back to anything" {
  tab = open_order(stew_and_pie())
  choose(tab, "Camera", "Pie")
  set_field(tab, "Camera", "Group name", "Cameras")
  expect chosen(tab) == ["Pie"]
  choose(tab, "Cameras", "Anything")
  expect chosen(tab).is_empty() and lunches(tab)[1] == "6 × no restrictions → 6 Stew"
}

test "a choice ends with its dish, or with eating last, and only an undo brings it back" {
  tab = open_order(stew_and_pie(stew: 2))
  choose(tab, "Camera", "Pie")
  remove(tab, "Pie")
  expect chosen(tab).is_empty()
  add_dish(tab, "Pie", price: 30, per_tray: 6)
  expect chosen(tab).is_empty() and trays_on(tab) == "2, 1"

  for _ in 0..2 { tab.click("Undo") }
  expect chosen(tab) == ["Pie"] and lunches(tab)[1] == "6 × no restrictions → 2 Stew, 4 Pie"

  for _ in 0..2 {
    tab.click("Edit Camera")
    tab.click(eats_last)
    tab.click("Save")
    expect chosen(tab).is_empty()
  }

  for _ in 0..2 { tab.click("Undo") }
  expect chosen(tab) == ["Pie"]
}

test "a dish that another tab removes isn't chosen, and nor is the one in its place" {
  (tab, other) = (open_order(stew_and_pie(stew: 2)), open_tab("/", browser: "other"))
  other.store(:local, "order", tab.stored(:local, "order"))
  tab.click("Edit Camera")
  tab.type("Box for them", "Pie")
  remove(other, "Pie")
  add_dish(other, "Soup", price: 30, per_tray: 6)
  is_heard = each(true, false)
  tab.store(:local, "order", other.stored(:local, "order"), is_heard: is_heard)
  expect (tab.value("Box for them") == "") == is_heard
  tab.click("Save")
  expect tab.count(css("dialog")) == 0 and chosen(tab).is_empty()
  expect dishes_on(tab) == ["Stew", "Soup"]
}

test "a dish that another tab renames and moves up is still the one that's chosen" {
  (tab, other) = (open_order(stew_and_pie()), open_tab("/"))
  tab.click("Edit Camera")
  tab.type("Box for them", "Pie")
  remove(other, "Stew")
  set_field(other, "Pie", "Dish name", "Fish pie")
  add_dish(other, "Pie", price: 30, per_tray: 6)
  wait(1s)
  tab.click("Save")
  expect chosen(tab) == ["Fish pie"]
}

test "a dish that was picked doesn't become one of the sample's, if another tab loads that" {
  (tab, other) = (open_tab("/"), open_tab("/"))
  set_field(tab, "Beef short ribs", "Dish name", "Nut roast")
  tab.click("Edit Camera crew")
  tab.type("Box for them", "Nut roast")
  start_new_order(other, "Sample order")
  wait(1s)
  tab.click("Save")
  expect tab.count(css("dialog")) == 0 and chosen(tab) == []
}

test "a form that opened on a choice is outdated once another tab has ended that choice" {
  (tab, other) = (open_order(stew_and_pie(stew: 2)), open_tab("/"))
  choose(tab, "Camera", "Pie")
  tab.click("Edit Camera")
  remove(other, "Pie")
  wait(1s)
  tab.click("Save")
  expect tab.has_text(css("dialog [role=alert]"), "Not saved") and chosen(tab).is_empty()
}

test "the suggestions are the same, even if one drops the dish that's chosen" {
  (stew, suggestion) = each((0, "Add 1 tray of Stew"), (3, "Drop 1 tray of Stew"))
  tab = open_order(stew_and_pie(stew: stew))
  before = tab.texts(css(".suggestion"))
  choose(tab, "Camera", each("Stew", "Pie"))
  expect tab.texts(css(".suggestion")) == before and tab.is_visible(suggestion)
}

test "a choice with a long name fits a phone, on the form and on the card" {
  set_time_limit(120s)
  tab = open_order(stew_and_pie())
  tab.resize(360, 800)
  add_dish(tab, "W".repeat(60), price: 30, per_tray: 6)
  tab.click("Edit Camera")
  tab.type("Box for them", "W".repeat(60))
  expect not tab.overflows_horizontally(css("dialog"))
  tab.click("Save")
  expect not tab.overflows_horizontally(css(".group:last-child"))
  expect not tab.overflows_horizontally(css("html"))
}
