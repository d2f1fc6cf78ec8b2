// A name that's written from right to left stands where an English one would, and moves nothing.
import json
import test_tabs { BrowserTab, becomes_true, css, open_tab }
import ../page_helpers { open_order, set_field, stored_order, work_out_trays }
import ../rules/crew { Group }
import ../rules/diets { Need }
import ../rules/order { Dish, Limits, Order, Trays, new_id }
import ../rules/sample { sample_order }

with test_tabs

const kebab = "كباب"
const shawarma = "شاورما"
const makeup = "איפור"

test "a card's heading draws a Hebrew name, and then the dot and the count" {
  tab = open_tab("/")
  set_field(tab, "Hair and makeup", "Group name", makeup)
  expect tab.texts(css(".group.group-3 h3")) == ["{makeup} · 5"]
  heading = tab.bounding_box(css(".group.group-3 h3"))
  count = tab.bounding_box(css(".group.group-3 h3 .muted"))
  expect count.x > heading.x + 10.0 and count.x + count.width >= heading.x + heading.width - 1.0
}

// The names in an element that fits on one line, as they're drawn from left to right.
fn names_from_the_left(tab: BrowserTab, selector: Str) -> List<Text> {
  (texts, boxes) = (tab.texts(css("{selector} bdi")), tab.bounding_boxes(css("{selector} bdi")))
  List.filled_by(texts.size, at => (boxes[at].x, texts[at])).sorted_by(it => it.0).map(it => it.1)
}

test "a card draws dishes with Arabic names in the menu's order, and they're saved as typed" {
  tab = open_tab("/")

  // Some marks of direction come along with pasted text.
  typed =
    each(kebab, "\u{202e}{kebab}", "\u{2067}{kebab}", "\u{2069}{kebab}", "{kebab}\u{85}{kebab}")
  set_field(tab, "Beef short ribs", "Dish name", typed)
  set_field(tab, "Chicken shawarma", "Dish name", shawarma)
  line = ".group.group-1 .party:nth-of-type(1) p"
  [first, second] = names_from_the_left(tab, line) else panic("they get two dishes")
  expect first.ends_with(kebab) and second == shawarma
  expect tab.texts(css(line)) == ["13 × no restrictions → 1 {first}, 12 {second}"]
  expect stored_order(tab).dishes[0].name == typed
}

test "the verdict draws a Hebrew name first" {
  tab = open_tab("/")
  set_field(tab, "Hair and makeup", "Group name", makeup)
  expect tab.texts(css(".shortage strong")) == ["{makeup}: 1 short"]
  expect tab.bounding_box(css(".shortage strong bdi")).x == tab.bounding_box(css(".shortage li")).x
}

// The sample with these trays, and with this word in each name that can be entered.
fn all_named(word: Str, trays: [Trays], most: Trays) -> Order {
  var order = sample_order().with_trays(trays)
  order.production = "{word} 1"
  order.caterer = "{word} 2"
  for group in copy order.groups {
    choice: Int? = if group.eats_last { order.dishes[1].id } else { none }
    order.put_group(Group { ..group, name: "{word} 1{group.id}", choice })
  }

  for dish in copy order.dishes {
    order.put_dish(Dish { ..dish, name: "{word} 2{dish.id}", limits: Limits { most } })
  }

  order
}

// A <bdi> is laid out apart from what's around it, and so is the one option that a select shows.
fn expect_all_apart(tab: BrowserTab, word: Str, names: [Text]) {
  shown = tab.texts(css("body")).sum(text => text.split_text(word).list().size - 1)
  apart = tab.texts(css("bdi, option:checked")).count(text => names.has(text))
  expect shown > 0 and apart == shown
}

test "every name is laid out apart, wherever it's shown on the screen or on paper" {
  set_time_limit(300s)
  (trays, most) = each(
    ([Trays(2), 2, 1, 1], 9),
    ([Trays(2), 2, 2, 3], 9),
    ([Trays(3), 2, 0, 0], 0),
    ([Trays(3), 2, 1, 1], 1),
  )
  var order = all_named(makeup, trays, most)
  order.put_group(Group {
    id: new_id,
    name: "{makeup} 3",
    count: 8,
    needs: [each(Need.vegetarian, :kosher)],
  })

  names = [order.production, order.caterer].list()
    + order.groups.map(it => it.name)
    + order.dishes.map(it => it.name)
  tab = open_order(order)
  expect_all_apart(tab, makeup, names)

  _ = work_out_trays(tab)
  expect_all_apart(tab, makeup, names)
  tab.press("escape")

  tab.click("Edit {order.groups[4].name}")
  expect_all_apart(tab, makeup, names)
  tab.press("escape")

  set_field(tab, order.dishes[0].name, "Dish name", order.dishes[1].name)
  expect tab.is_visible(css("dialog .taken"))
  expect_all_apart(tab, makeup, names)
  tab.press("escape")

  tab.set_printing(true)
  expect_all_apart(tab, makeup, names)
}
