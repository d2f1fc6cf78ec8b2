import test_tabs { css, open_tab }
import ../rules/crew { Group }
import ../rules/order { new_id }
import ../page_helpers { open_lunch }

with test_tabs

test "the party with most to lose is shown first, and who would eat its food" {
  tab = open_tab("/")
  expect tab.texts(css("[role=tab]")) == [
    "Vegetarians vegetarian",
    "Hair and makeup vegan",
    "Grips and electrics halal",
    "Vegetarians vegetarian, gluten-free",
    "Cast and directors nut-free",
    "Camera crew vegetarian",
  ]
  expect tab.texts(css(".outcome")) == ["No lunch for 10 of 10", "Lunch for 10 of 10"]
  expect tab.texts(css(".take:first-child h4")) == ["Spinach lasagna", "Chickpea curry"]
  expect tab.count(css(".take:first-child .taken:not(.held)")) == 18
  expect tab.count(css(".take:last-child .taken.held")) == 17
}

test "more trays lessen a risk, and then end it" {
  tab = open_tab("/")
  tab.click("Grips and electrics halal")
  expect tab.texts(css(".outcome")) == ["No lunch for 3 of 3", "Lunch for 3 of 3"]

  // Ahead of these three are 32 others who could take the chicken.
  tab.click("Edit Chicken shawarma")
  tab.type("Portions per tray", "17")
  tab.click("Save")
  expect tab.texts(css(".outcome")) == ["No lunch for 1 of 3", "Lunch for 3 of 3"]
  tab.click("One tray more of Chicken shawarma")
  expect not tab.texts(css("[role=tab]")).has("Grips and electrics halal")
  expect tab.texts(css(".outcome")).first() == "No lunch for 10 of 10"
}

test "holding back doesn't cure a shortage" {
  tab = open_tab("/")
  tab.click("Hair and makeup vegan")
  expect tab.texts(css(".outcome")) == ["No lunch for 5 of 5", "No lunch for 1 of 5"]
}

test "a lunch that take 2 promises is held, if someone who's short could get to it first" {
  tab = open_lunch(
    [
      Group { id: new_id, name: "Cast", count: 12, needs: [:vegetarian] },
      Group { id: new_id, name: "Sound", count: 4, needs: [:nut_free] },
    ],
    [("Lasagna", 12, [:vegetarian, :nut_free]), ("Satay", 12, [])],
  )
  expect tab.texts(css(".outcome")) == ["No lunch for 4 of 12", "Lunch for 12 of 12"]
  expect tab.texts(css("#hold-back :is(h5, li)")) == ["12 Lasagna", "12 for Cast (vegetarian)"]
}

const grips_and_vegans: List<Group> = [
  Group { id: new_id, name: "Grips", count: 4 },
  Group { id: new_id, name: "Vegans", count: 5, needs: [:vegan] },
]

test "take 1 draws the portions that a short party does get as its own" {
  tab = open_lunch(grips_and_vegans, [("Stew", 4, []), ("Curry", 6, [:vegan])])
  expect tab.texts(css(".take:first-child :is(.outcome, h4, li)"))
    == ["No lunch for 3 of 5", "Curry", "4 Grips", "2 Vegans"]
  expect [".group-0", ".group-1", ".spare"].map(it => tab.count(css(".take:first-child .pan {it}")))
    == [4, 2, 0]
  expect tab.texts(css(".take:last-child :is(.outcome, h4, li)"))
    == ["Lunch for 5 of 5", "Curry", "5 Vegans (held)", "1 left over"]
}

test "take 1 leaves nothing over in either of two dishes that suit" {
  tab = open_lunch(grips_and_vegans, [
    ("Stew", 4, []),
    ("Curry", 3, [:vegan]),
    ("Salad", 3, [:vegan]),
  ])
  expect tab.texts(css(".take:first-child :is(.outcome, h4, li)"))
    == ["No lunch for 3 of 5", "Curry", "3 Grips", "Salad", "1 Grips", "2 Vegans"]
  expect tab.count(css(".take:first-child .spare")) == 0
}
