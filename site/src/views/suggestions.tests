// A suggestion does just what it said when it was pressed, or nothing, however the order changes.
import json
import random
import test_tabs { BrowserTab, css, open_tab }
import ../page_helpers { store_order }
import ../rules/order { Dish, Limits, Order, Trays }
import ../rules/sample { sample_order }

with test_tabs

// How a dish comes to have other trays, after a suggestion has been read and before it's taken.
type Change = typed | saved_during_the_press | saved_unheard

// The sample with other trays. If the curry has a most, a new dish may be suggested.
fn draw_order(edit rng: random.Rng) -> Order {
  var order = sample_order().with_trays(List.filled_by(4, _ => Trays(rng.below(4))))
  if rng.below(4) == 0 {
    order.put_dish(Dish { ..order.dishes[3], trays: 0, limits: Limits { most: 0 } })
  }

  order
}

fn suggestions_on(tab: BrowserTab) -> List<Text> { tab.texts(css(".suggestion")) }

// Does what a title such as "Add 2 trays of Chickpea curry" says.
fn as_said(take order: Order, title: Str) -> Order {
  dish = order.dishes.first_where(it => title.ends_with(" of {it.name}")) else return order
  words = title.words().list()
  count = words[1].to_int() else panic("its second word is the number of trays")
  order.set_trays(dish.id, if words[0] == "Add" { dish.trays + count } else { dish.trays - count })
  order
}

test "a suggestion is taken just if a fresh page would offer it, word for word" {
  set_time_limit(300s)
  change = each(Change.typed, :saved_during_the_press, :saved_unheard)
  (tab, fresh) = (open_tab("/"), open_tab("/", browser: "other"))
  var rng = random.new(1), outcomes = Set<(Text, Bool)>()
  for _ in 0..60 {
    tab.resize([1280, 800, 390][rng.below(3)], 900)
    var order = draw_order(edit rng)
    store_order(tab, order)
    offered = suggestions_on(tab)
    if offered.is_empty() { continue }
    at = rng.below(offered.size)
    (button, title) =
      (css(".suggestion", text: offered[at]), copy tab.texts(css(".suggestion strong"))[at])

    (dish, trays) = (copy order.dishes[rng.below(4)], Trays(rng.below(4)))
    order.set_trays(dish.id, trays)
    store_order(fresh, order)
    is_offered = suggestions_on(fresh).has(offered[at])
    match change {
      :typed => {
        tab.type("Trays of {dish.name}", "{trays}")
        tab.click(button)
      }
      :saved_unheard => {
        store_order(tab, order, is_heard: false)
        tab.click(button)
      }
      :saved_during_the_press => {
        // If it's still offered, this may move it from under the pointer, and then there's no
        // click.
        if is_offered { continue }
        tab.hover(button)
        tab.pointer_down()
        store_order(tab, order)
        tab.pointer_up()
      }
    }

    expected = if is_offered { as_said(order, title) } else { order }
    expect tab.stored(:local, "order") == json.encode(expected)
    expect tab.is_visible("New dish") == (is_offered and title.starts_with("Add a "))
    if tab.is_visible("New dish") { tab.click("Cancel") }
    store_order(fresh, expected)
    expect suggestions_on(tab) == suggestions_on(fresh)
    outcomes.add((if title.starts_with("Add a ") { "New" } else { title.cut(' ').0 }, is_offered))
  }

  // Each of the three kinds has been refused, and has been taken where it could be.
  expect outcomes.size == if change == :saved_during_the_press { 3 } else { 6 }
}
