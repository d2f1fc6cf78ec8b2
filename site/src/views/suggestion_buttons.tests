// Which suggestions the verdict shows, and what pressing one does.
import json
import random
import test_tabs { BrowserTab, css, open_blank_tab, open_tab }
import ../page_helpers {
  add_group, bill_total, open_order, remove, set_limits, start_new_order, store_order, trays_on,
}
import ../rules/order { Dish, Limits, Order, Trays }
import ../rules/order_helpers { dish, group, one_tray, order_of }
import ../rules/sample { sample_order }

with test_tabs

test "the suggested tray fixes the sample" {
  tab = open_tab("/")
  expect tab.texts(css(".suggestion strong, .suggestion small"))
    == ["Add 1 tray of Chickpea curry", "Feeds everyone, for $54.00"]
  tab.click(css(".suggestion"))
  expect tab.is_visible("Everyone eats") and trays_on(tab) == "2, 2, 1, 2"
}

test "a tray that nobody needs can be dropped" {
  tab = open_tab("/")
  tab.click("One tray more of Chickpea curry")
  expect tab.texts(css(".suggestion strong, .suggestion small"))
    == ["Drop 1 tray of Beef short ribs", "Saves $186.00, and still feeds everyone"]
  tab.click(css(".suggestion"))
  expect tab.is_visible("Everyone eats") and tab.value("Trays of Beef short ribs") == "1"
  expect tab.count(css(".suggestion")) == 0
}

test "when several dishes would help, each suggestion says how many it feeds" {
  tab = open_tab("/")
  tab.click("One tray fewer of Beef short ribs")
  tab.click("One tray fewer of Beef short ribs")
  expect tab.texts(css(".shortage p")) == ["58 people rely on the 42 portions in the whole order."]
  expect tab.texts(css(".suggestion small"))
    == ["Feeds everyone, for $162.00", "Feeds 15 more, for $196.00", "Feeds 15 more, for $285.00"]
  tab.click(css(".suggestion.best"))
  expect tab.is_visible("Everyone eats") and tab.value("Trays of Chickpea curry") == "4"
}

test "when nothing on the menu suits, a new dish is suggested with its diets ticked" {
  tab = open_tab("/")
  remove(tab, "Chickpea curry")
  expect tab.texts(css(".shortage li"))
    == ["Vegetarians: 2 short (vegetarian, gluten-free)", "Hair and makeup: 5 short (vegan)"]
  expect tab.texts(css(".suggestion strong"))
    == ["Add a dish that's vegetarian, gluten-free", "Add a dish that's vegan"]
  tab.click(css(".suggestion:last-child"))
  tab.type("Dish name", "Tofu bowls")
  tab.type("Price per tray ($)", "60")
  tab.click("Save")
  expect tab.texts(css(".shortage li, .shortage p"))
    == ["Vegetarians: 2 short (vegetarian, gluten-free)", "Nothing on order suits them."]
}

test "a dish with no trays yet is on the menu, so no new one is suggested" {
  tab = open_order(order_of([group("Art", 5, [:vegan])], [dish("Curry", 54, 6, [:vegan])]))
  expect tab.texts(css(".suggestion strong, .suggestion small"))
    == ["Add 1 tray of Curry", "Feeds everyone, for $54.00"]
}

test "no new dish is suggested if more of another would free the portions that suit" {
  order = order_of(
    [group("Extras", 999, [:vegetarian]), group("Art", 5, [:vegan])],
    [
      dish("Boxes", 9, 1, [:vegetarian, :vegan], trays: 999),
      dish("Lasagna", 98, 12, [:vegetarian]),
    ],
  )
  tab = open_order(order)
  expect tab.texts(css(".shortage li")) == ["Art: 5 short (vegan)"]
  expect tab.texts(css(".suggestion strong, .suggestion small"))
    == ["Add 1 tray of Lasagna", "Feeds everyone, for $98.00"]
}

test "a short group gets a suggestion, even if three other dishes would feed more" {
  order = order_of(
    [group("Grips", 24, [:halal]), group("Art", 5, [:vegan])],
    [
      one_tray("Kebabs", 4, [:halal]),
      one_tray("Biryani", 4, [:halal]),
      one_tray("Tagine", 4, [:halal]),
      one_tray("Kofta", 4, [:halal]),
      one_tray("Curry", 4, [:vegan]),
    ],
  )
  tab = open_order(order)
  expect tab.texts(css(".shortage li")) == ["Grips: 8 short (halal)", "Art: 1 short (vegan)"]
  expect tab.texts(css(".suggestion strong")) == [
    "Add 2 trays of Kebabs",
    "Add 2 trays of Biryani",
    "Add 2 trays of Tagine",
    "Add 1 tray of Curry",
  ]
  tab.click(css(".suggestion:last-child"))
  expect tab.texts(css(".shortage li")) == ["Grips: 8 short (halal)"]
}

test "a dish at its most isn't offered, so a new one is" {
  tab = open_tab("/")
  set_limits(tab, "Chickpea curry", most: "1")
  expect tab.texts(css(".suggestion strong")) == ["Add a dish that's vegan"]
}

test "a diet whose dish is at its most gets a new one, and so does a diet that has none" {
  tab = open_tab("/")
  set_limits(tab, "Chickpea curry", most: "1")
  add_group(tab, "Sound", 3, "Kosher")
  expect tab.texts(css(".suggestion strong"))
    == ["Add a dish that's vegan", "Add a dish that's kosher"]
}

test "people with no restrictions are offered a main dish, whose form has just its size" {
  tab = open_tab("/")
  start_new_order(tab, "Blank order")
  add_group(tab, "Grips", 30)
  expect tab.texts(css(".suggestion strong, .suggestion small"))
    == ["Add a main dish", "3 trays of 12 portions would do"]
  tab.click(css(".suggestion"))
  expect tab.is_visible("New dish")
  expect (tab.value("Portions per tray"), tab.value("Trays to order")) == ("12", "3")
  for field in ["Dish name", "Price per tray ($)", "At least", "At most"] {
    expect tab.value(field) == ""
  }
}

test "a dish at its least keeps its trays, so the next dearest loses one" {
  tab = open_tab("/")
  tab.click("One tray more of Chickpea curry")
  expect tab.texts(css(".suggestion strong")) == ["Drop 1 tray of Beef short ribs"]
  set_limits(tab, "Beef short ribs", least: "2")
  expect tab.texts(css(".suggestion strong")) == ["Drop 1 tray of Chicken shawarma"]
}

// The rest test that a suggestion does just what it said when it was pressed, or nothing, however
// the order changes.

fn press_suggestion(tab: BrowserTab, title: Str) { tab.click(css(".suggestion", showing: title)) }

test "a double click takes one suggestion, and not the one that replaces it" {
  tab = open_tab("/")
  tab.click("One tray fewer of Chickpea curry")
  tab.double_click("One tray fewer of Chicken shawarma")
  tab.double_click(css(".suggestion.best"))
  expect tab.texts(css(".shortage li")) == ["Grips and electrics: 3 short (halal)"]
}

test "a double click drops one tray, even if a second could go" {
  tab = open_tab("/")
  for _ in 0..3 { tab.click("One tray more of Chickpea curry") }
  tab.double_click(css(".suggestion"))
  expect (tab.value("Trays of Chickpea curry"), tab.value("Trays of Beef short ribs")) == ("4", "1")
}

test "a suggestion keeps to a most that another tab has set, even if this tab hadn't heard" {
  (tab, other) = (open_tab("/"), open_tab("/", browser: "other"))
  set_limits(other, "Chickpea curry", most: "1")
  tab.store(:local, "order", other.stored(:local, "order"), is_heard: false)
  tab.click(css(".suggestion strong", text: "Add 1 tray of Chickpea curry"))
  expect trays_on(tab) == "2, 2, 1, 1"
  expect tab.texts(css(".suggestion strong")) == ["Add a dish that's vegan"]
}

test "a typed number that ends a suggestion doesn't have another taken in its place" {
  tab = open_tab("/")
  for _ in 0..2 { tab.click("One tray more of Chickpea curry") }
  tab.type("Trays of Beef short ribs", "1")
  press_suggestion(tab, "Drop 1 tray of Beef short ribs")
  expect trays_on(tab) == "1, 2, 1, 3" and bill_total(tab) == "$845.45"
  press_suggestion(tab, "Drop 1 tray of Chickpea curry")
  expect trays_on(tab) == "1, 2, 1, 2" and bill_total(tab) == "$786.32"
}

test "a typed number that changes a suggestion's trays doesn't have those ordered" {
  tab = open_tab("/")
  tab.type("Trays of Spinach lasagna", "0")
  press_suggestion(tab, "Add 1 tray of Chickpea curry")
  expect trays_on(tab) == "2, 2, 0, 1" and bill_total(tab) == "$823.55"
  expect tab.texts(css(".verdict h2")) == ["12 people left short"]
  tab.click("Undo")
  expect trays_on(tab) == "2, 2, 1, 1" and tab.is_disabled("Undo")
}

test "a suggestion that still holds after a typed number is taken, as a step of its own" {
  tab = open_tab("/")
  tab.type("Trays of Beef short ribs", "3")
  press_suggestion(tab, "Add 1 tray of Chickpea curry")
  expect trays_on(tab) == "3, 2, 1, 2" and bill_total(tab) == "$1,193.66"
  tab.click("Undo")
  expect trays_on(tab) == "3, 2, 1, 1"
}

test "a typed number counts first under a finger too" {
  tab = open_blank_tab()
  tab.add_touch_screen()
  tab.visit("/")
  (name, trays, expected) =
    each(("Spinach lasagna", "0", "2, 2, 0, 1"), ("Beef short ribs", "3", "3, 2, 1, 2"))
  tab.type("Trays of {name}", trays)
  tab.tap(css(".suggestion"))
  expect trays_on(tab) == expected
}

test "a press that slides off a suggestion counts the typed number, and takes nothing" {
  tab = open_tab("/")
  tab.type("Trays of Beef short ribs", "3")
  tab.hover(css(".suggestion"))
  tab.pointer_down()
  tab.hover(css(".verdict h2"))
  tab.pointer_up()
  expect trays_on(tab) == "3, 2, 1, 1" and bill_total(tab) == "$1,134.53"
}

test "the keyboard stays on the tray to drop, when that becomes another dish's" {
  tab = open_tab("/")
  for _ in 0..2 { tab.click("One tray more of Chickpea curry") }
  tab.press_in(css(".suggestion"), "enter")
  expect tab.texts(css(".suggestion:focus strong")) == ["Drop 1 tray of Chickpea curry"]
  tab.press("enter")
  expect trays_on(tab) == "1, 2, 1, 2"
}

// How a dish comes to have other trays, after a suggestion has been read and before it's taken.
type Change = typed | saved_during_the_press | saved_unheard

// The sample with other trays. If the curry has a most, a new dish may be suggested.
fn draw_order(edit rng: random.Rng) -> Order {
  var order = sample_order().with_trays(List.filled_by(4, _ => Trays(rng.below(4))))
  if rng.below(4) == 0 {
    order.put_dish(Dish { ..order.dishes[3], trays: 0, limits: Limits { most: 0 } })
  }

  order
}

fn suggestions_on(tab: BrowserTab) -> List<Text> { tab.texts(css(".suggestion")) }

// Does what a title such as "Add 2 trays of Chickpea curry" says.
fn as_said(take order: Order, title: Str) -> Order {
  named = order.dishes.first_where(it => title.ends_with(" of {it.name}")) else return order
  words = title.words().list()
  count = words[1].to_int() else panic("its second word is the number of trays")
  order.set_trays(named.id, named.trays + if words[0] == "Add" { count } else { -count })
  order
}

test "a suggestion is taken just if a fresh page would offer it, word for word" {
  set_time_limit(300s)
  change = each(Change.typed, :saved_during_the_press, :saved_unheard)
  (tab, fresh) = (open_tab("/"), open_tab("/", browser: "other"))
  var rng = random.new(1), outcomes = Set<(Text, Bool)>()
  for _ in 0..60 {
    tab.resize([1280, 800, 390][rng.below(3)], 900)
    var order = draw_order(edit rng)
    store_order(tab, order)
    offered = suggestions_on(tab)
    if offered.is_empty() { continue }
    at = rng.below(offered.size)
    (button, title) =
      (css(".suggestion", text: offered[at]), copy tab.texts(css(".suggestion strong"))[at])

    (changed, trays) = (copy order.dishes[rng.below(4)], Trays(rng.below(4)))
    order.set_trays(changed.id, trays)
    store_order(fresh, order)
    is_offered = suggestions_on(fresh).has(offered[at])
    match change {
      :typed => {
        tab.type("Trays of {changed.name}", "{trays}")
        tab.click(button)
      }
      :saved_unheard => {
        store_order(tab, order, is_heard: false)
        tab.click(button)
      }
      :saved_during_the_press => {
        // If it's still offered, this may move it from under the pointer, and then there's no
        // click.
        if is_offered { continue }
        tab.hover(button)
        tab.pointer_down()
        store_order(tab, order)
        tab.pointer_up()
      }
    }

    expected = if is_offered { as_said(order, title) } else { order }
    expect tab.stored(:local, "order") == json.encode(expected)
    expect tab.is_visible("New dish") == (is_offered and title.starts_with("Add a "))
    if tab.is_visible("New dish") { tab.click("Cancel") }
    store_order(fresh, expected)
    expect suggestions_on(tab) == suggestions_on(fresh)
    outcomes.add((if title.starts_with("Add a ") { "New" } else { title.cut(' ').0 }, is_offered))
  }

  // Each of the three kinds has been refused, and has been taken where it could be.
  expect outcomes.size == if change == :saved_during_the_press { 3 } else { 6 }
}
