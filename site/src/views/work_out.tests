import test_tabs { BrowserTab, becomes_true, css, open_tab, wait }
import ../page_helpers {
  add_group, bill_total, open_order, remove, set_limits, start_new_order, trays_on, wait_for_answer,
  work_out_trays,
}
import ../rules/order { Order }
import ../rules/order_helpers { dish, group, hard_shoot, order_of, two_hundred }

with test_tabs

fn proposed(tab: BrowserTab) -> Text { tab.texts(css(".answer td:last-child")).join(", ") }

fn cheapest_at(amount: Str, difference: Str) -> List<Text> {
  [
    "These are the cheapest trays that feed everyone within your limits.",
    "The total with tax and delivery would be {amount}, which is {difference}.",
  ]
}

const already = "Your trays are already the cheapest that feed everyone within your limits."
const changed = "The order has changed meanwhile, so nothing was applied. Here's a fresh answer."
const cannot = "No trays within your limits can feed everyone."

test "the cheapest trays are shown first, and can be canceled, accepted and undone" {
  tab = open_tab("/")
  expect work_out_trays(tab) == cheapest_at("$641.23", "$289.63 less")
    and not tab.is_visible(changed)
  expect tab.texts(css(".answer td")).chunks(3).map(row => row.join(" | ")) == [
    "Beef short ribs | 2 | 0",
    "Chicken shawarma | 2 | 1",
    "Spinach lasagna | 1 | 3",
    "Chickpea curry | 1 | 2",
  ]
  tab.click("Cancel")
  expect tab.stored(:local, "order") is none and tab.is_disabled("Undo")

  _ = work_out_trays(tab)
  tab.click("Accept")
  expect trays_on(tab) == "0, 1, 3, 2" and tab.is_visible("Everyone eats")
  expect tab.texts(css("#bill dd")) == ["$544.50", "$51.73", "$45.00", "$641.23"]
  expect work_out_trays(tab) == [already] and not tab.is_visible("Accept")
  tab.click("Close")
  tab.click("Undo")
  expect trays_on(tab) == "2, 2, 1, 1" and bill_total(tab) == "$930.86" and tab.is_disabled("Undo")
}

test "the next day's trays keep to the limits" {
  tab = open_tab("/")
  set_limits(tab, "Beef short ribs", least: "1")
  set_limits(tab, "Spinach lasagna", most: "1")
  start_new_order(tab, "Same crew and menu, no trays")
  tab.reload()
  expect work_out_trays(tab) == cheapest_at("$748.54", "$703.54 more")
    and proposed(tab) == "1, 1, 1, 4"
}

test "ties go to the fewest trays, and then up the list, but never replace trays that tie" {
  tab = open_order(
    order_of([group("Grips", 12)], [dish("Soup", 30, 6), dish("Stew", 60, 12), dish("Pie", 60, 12)])
  )
  expect work_out_trays(tab) == cheapest_at("$60.00", "$60.00 more") and proposed(tab) == "0, 1, 0"
  tab.click("Cancel")
  set_limits(tab, "Stew", most: "0")
  expect work_out_trays(tab) == cheapest_at("$60.00", "$60.00 more") and proposed(tab) == "0, 0, 1"
  tab.click("Cancel")
  for _ in 0..2 { tab.click("One tray more of Soup") }
  expect work_out_trays(tab) == [already]
  tab.click("Close")
  set_limits(tab, "Soup", most: "1")
  expect work_out_trays(tab) == cheapest_at("$60.00", "the same as now")
    and proposed(tab) == "0, 0, 1"
}

test "when everyone can't be fed, it says who and why, and proposes nothing" {
  tab = open_tab("/")
  set_limits(tab, "Chickpea curry", most: "1")
  expect work_out_trays(tab) == [
    cannot,
    "With every dish at its most, 1 of Hair and makeup (vegan) would be short. "
      + "What's in the way is the most on Chickpea curry (1 tray).",
  ]
  expect not tab.is_visible("Accept")
  tab.click("Close")
  remove(tab, "Chickpea curry")
  expect work_out_trays(tab) == [
    cannot,
    "Nothing on the menu suits 5 of Hair and makeup (vegan) and 2 of Vegetarians (vegetarian, gluten-free).",
  ]
}

test "those whom nothing suits are listed as a sentence, with the most who are short first" {
  tab = open_tab("/")
  remove(tab, "Chickpea curry")
  add_group(tab, "Sound", 3, "Kosher")
  expect work_out_trays(tab) == [
    cannot,
    "Nothing on the menu suits 5 of Hair and makeup (vegan), 3 of Sound (kosher), "
      + "and 2 of Vegetarians (vegetarian, gluten-free).",
  ]
}

test "both reasons are given, when one diet has no dish and another's is at its most" {
  tab = open_tab("/")
  set_limits(tab, "Chickpea curry", most: "1")
  add_group(tab, "Sound", 3, "Kosher")
  expect work_out_trays(tab) == [
    cannot,
    "Nothing on the menu suits 3 of Sound (kosher).",
    "With every dish at its most, 1 of Hair and makeup (vegan) would be short. "
      + "What's in the way is the most on Chickpea curry (1 tray).",
  ]
}

test "a dish whose most is nothing is in the way, and not missing from the menu" {
  tab = open_tab("/")
  set_limits(tab, "Chickpea curry", most: "0")
  expect work_out_trays(tab)[1..] == [
    "With every dish at its most, 5 of Hair and makeup (vegan) and 2 of Vegetarians (vegetarian, gluten-free) would be short. "
      + "What's in the way is the most on Chickpea curry (0 trays).",
  ]
}

test "trays that are below a least are raised, even though they feed everyone for less" {
  tab = open_tab("/")
  tab.click("One tray more of Chickpea curry")
  set_limits(tab, "Beef short ribs", least: "2")
  tab.click("One tray fewer of Beef short ribs")
  expect tab.is_visible("Everyone eats") and bill_total(tab) == "$786.32"
  expect tab.texts(css(".dish .limits")) == ["At least 2 trays · Below its least"]
  expect work_out_trays(tab) == cheapest_at("$833.95", "$47.63 more")
    and proposed(tab) == "2, 1, 1, 2"
}

test "a proposal gives way to a fresh one when another tab changes the order" {
  (first, second) = (open_tab("/"), open_tab("/"))
  _ = work_out_trays(first)
  add_group(second, "Stunts", 6, "Vegan")
  wait(1s)
  expect wait_for_answer(first) == cheapest_at("$700.36", "$230.50 less")
    and proposed(first) == "0, 1, 3, 3"
  expect first.is_visible(changed) and trays_on(second) == "2, 2, 1, 1"
  first.click("Accept")
  wait(1s)
  expect trays_on(second) == "0, 1, 3, 3" and second.texts(css(".group h3")).last() == "Stunts · 6"
}

test "a proposal isn't applied to an order that has changed, even if this tab hadn't heard" {
  (tab, other) = (open_tab("/"), open_tab("/", browser: "other"))
  tab.click("One tray more of Beef short ribs")
  _ = work_out_trays(tab)
  add_group(other, "Stunts", 6, "Vegan")
  tab.store(:local, "order", other.stored(:local, "order"), is_heard: false)
  tab.click("Accept")
  expect wait_for_answer(tab) == cheapest_at("$700.36", "$230.50 less")
    and proposed(tab) == "0, 1, 3, 3"
  expect tab.is_visible(changed) and tab.stored(:local, "order") == other.stored(:local, "order")
  tab.click("Cancel")
  expect tab.is_disabled("Undo")
}

test "200 people and eight dishes get the cheapest" {
  tab = open_order(two_hundred())
  expect work_out_trays(tab) == cheapest_at("$1,963.50", "$1,963.50 more")
  expect proposed(tab) == "3, 1, 0, 3, 4, 1, 3, 1"
  tab.click("Accept")
  expect tab.is_visible("There's a suitable portion for each person, with 0 left over.")
}

test "a search that stops early says that a cheaper order may exist" {
  set_time_limit(120s)
  tab = open_order(hard_shoot(1, people: 300, dishes: 12, spread: 0))
  warning = "The search stopped early, so a cheaper order may exist."
  expect work_out_trays(tab)[0] == "These trays feed everyone within your limits. {warning}"
  tab.click("Accept")
  expect tab.is_visible("Everyone eats")
  expect work_out_trays(tab) == ["Your trays feed everyone within your limits. {warning}"]
}

test "the button is there just when there's someone to feed" {
  tab = open_order(Order())
  expect not tab.is_visible("Work out the trays")
  add_group(tab, "Stunts", 6, "Vegan")
  expect work_out_trays(tab) == [cannot, "Nothing on the menu suits 6 of Stunts (vegan)."]
}
