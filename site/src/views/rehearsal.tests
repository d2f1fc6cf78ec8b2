import test_tabs { css, open_tab }
import ../page_helpers { open_order, set_field }
import ../rules/crew { Group }
import ../rules/order_helpers { group, one_tray, order_of }

with test_tabs

test "the party with most to lose is shown first, and who would eat its food" {
  tab = open_tab("/")
  expect tab.texts(css("[role=tab]")) == [
    "Vegetarians vegetarian",
    "Hair and makeup vegan",
    "Grips and electrics halal",
    "Vegetarians vegetarian, gluten-free",
    "Cast and directors nut-free",
    "Camera crew vegetarian",
  ]
  expect tab.texts(css(".outcome")) == ["No lunch for 10 of 10", "Lunch for 10 of 10"]
  expect tab.texts(css(".take:first-child h4")) == ["Spinach lasagna", "Chickpea curry"]
  expect tab.count(css(".take:first-child .taken:not(.held)")) == 18
  expect tab.count(css(".take:last-child .taken.held")) == 17
}

test "more trays lessen a risk, and then end it" {
  tab = open_tab("/")
  tab.click("Grips and electrics halal")
  expect tab.texts(css(".outcome")) == ["No lunch for 3 of 3", "Lunch for 3 of 3"]

  // Ahead of these three are 32 others who could take the chicken.
  set_field(tab, "Chicken shawarma", "Portions per tray", "17")
  expect tab.texts(css(".outcome")) == ["No lunch for 1 of 3", "Lunch for 3 of 3"]
  tab.click("One tray more of Chicken shawarma")
  expect not tab.texts(css("[role=tab]")).has("Grips and electrics halal")
  expect tab.texts(css(".outcome")).first() == "No lunch for 10 of 10"
}

test "holding back doesn't cure a shortage" {
  tab = open_tab("/")
  tab.click("Hair and makeup vegan")
  expect tab.texts(css(".outcome")) == ["No lunch for 5 of 5", "No lunch for 1 of 5"]
}

test "a lunch that take 2 promises is held, if someone who's short could get to it first" {
  order = order_of(
    [group("Cast", 12, [:vegetarian]), group("Sound", 4, [:nut_free])],
    [one_tray("Lasagna", 12, [:vegetarian, :nut_free]), one_tray("Satay", 12)],
  )
  tab = open_order(order)
  expect tab.texts(css(".outcome")) == ["No lunch for 4 of 12", "Lunch for 12 of 12"]
  expect tab.texts(css("#hold-back :is(h5, li)")) == ["12 Lasagna", "12 for Cast (vegetarian)"]
}

test "people who are short only among themselves have no worst case" {
  order = order_of(
    [group("Vegans", 9, [:vegan])],
    [one_tray("Curry", 4, [:vegan]), one_tray("Salad", 3, [:vegan]), one_tray("Stew", 12)],
  )
  tab = open_order(order)
  expect tab.texts(css(".verdict h2, .shortage p"))
    == ["2 people left short", "9 people rely on the 7 portions of Curry and Salad."]
  expect tab.texts(css(".rehearsal .tile"))
    == ["Nobody who has a portion can lose it to someone ahead of them."]
}

const grips_and_vegans: List<Group> = [group("Grips", 4), group("Vegans", 5, [:vegan])]

test "take 1 draws the portions that a short party does get as its own" {
  dishes = [one_tray("Stew", 4), one_tray("Curry", 6, [:vegan])]
  tab = open_order(order_of(grips_and_vegans, dishes))
  expect tab.texts(css(".take:first-child :is(.outcome, h4, li)"))
    == ["No lunch for 3 of 5", "Curry", "4 Grips", "2 Vegans"]
  expect [".group-0", ".group-1", ".spare"].map(it => tab.count(css(".take:first-child .pan {it}")))
    == [4, 2, 0]
  expect tab.texts(css(".take:last-child :is(.outcome, h4, li)"))
    == ["Lunch for 5 of 5", "Curry", "5 Vegans (held)", "1 left over"]
}

test "take 1 leaves nothing over in either of two dishes that suit" {
  dishes = [one_tray("Stew", 4), one_tray("Curry", 3, [:vegan]), one_tray("Salad", 3, [:vegan])]
  tab = open_order(order_of(grips_and_vegans, dishes))
  expect tab.texts(css(".take:first-child :is(.outcome, h4, li)"))
    == ["No lunch for 3 of 5", "Curry", "3 Grips", "Salad", "1 Grips", "2 Vegans"]
  expect tab.count(css(".take:first-child .spare")) == 0
}
