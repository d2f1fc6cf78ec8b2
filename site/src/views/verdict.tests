// The headline, and who is short and why. The suggestions are in suggestion_buttons.tests.
import test_tabs { BrowserTab, css, open_blank_tab, open_tab }
import ../page_helpers { open_order, start_new_order, store_order }
import ../rules/order_helpers { group, one_tray, order_of }
import ../rules/sample { sample_order }

with test_tabs

test "the short group is named with the reason, until it has enough" {
  tab = open_tab("/")
  expect tab.texts(css(".verdict h2")) == ["1 person left short"]
  expect tab.texts(css(".shortage li")) == ["Hair and makeup: 1 short (vegan)"]
  expect tab.texts(css(".shortage p")) == ["7 people rely on the 6 portions of Chickpea curry."]
  tab.click("One tray more of Chickpea curry")
  expect tab.texts(css(".verdict h2, .verdict p")) == [
    "Everyone eats",
    "There's a suitable portion for each person, with 14 left over.",
    "Hold back the portions below, and it won't matter who gets there first.",
  ]
}

test "each short group is named once, when a third group could eat from both their dishes" {
  order = order_of(
    [
      group("Art", 7, [:vegan]),
      group("Camera", 2, [:gluten_free], eats_last: true),
      group("Grips", 11, [:halal]),
    ],
    [
      one_tray("Curry", 6, [:vegetarian, :vegan, :gluten_free]),
      one_tray("Kebabs", 12, [:gluten_free, :halal]),
    ],
  )
  tab = open_order(order)
  expect tab.texts(css(".verdict h2, .shortage li, .shortage p")) == [
    "2 people left short",
    "Art: 1 short (vegan)",
    "Grips: 1 short (halal)",
    "20 people rely on the 18 portions in the whole order.",
  ]
}

test "of two groups with the same diet, the one that eats last is fed" {
  order = order_of(
    [
      group("Art", 2, [:vegan]),
      group("Camera", 2, [:vegan], eats_last: true),
      group("Grips", 2, [:vegetarian, :gluten_free]),
    ],
    [
      one_tray("Curry", 2, [:vegetarian, :vegan, :gluten_free]),
      one_tray("Frittata", 2, [:vegetarian, :gluten_free, :nut_free, :shellfish_free]),
    ],
  )
  tab = open_order(order)
  expect tab.texts(css(".shortage li")) == ["Art: 2 short (vegan)"]
}

test "on a phone, the headline stays beside the trays" {
  tab = open_tab("/")
  tab.resize(360, 800)
  expect tab.texts(css(".pill")) == ["1 person left short"]
  tab.click("One tray more of Chickpea curry")
  expect tab.texts(css(".pill")) == ["Everyone eats"]
}

test "however many are short, the reason is given once, and the fixes stay in sight" {
  set_time_limit(120s)
  var order = sample_order()
  for n in 0..25 { order.put_group(group("Vegan {n}", 1, [:vegan])) }

  tab = open_tab("/")
  tab.resize(1280, 800)
  store_order(tab, order)
  start_new_order(tab, "Same crew and menu, no trays")
  expect tab.count(css(".shortage li")) == 34
  expect tab.texts(css(".shortage p")) == ["Nothing on order suits them."]
  for box in [
    tab.bounding_box(css(".shortage p")),
    tab.bounding_box("Work out the trays"),
    tab.bounding_box(css(".suggestion.best")),
  ] {
    expect box.y >= 0.0 and box.y + box.height <= 800.0
  }
}
