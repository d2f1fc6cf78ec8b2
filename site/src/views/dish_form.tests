import test_tabs { css, open_tab }

with test_tabs

test "a new dish feeds those whom it suits, and is charged for" {
  tab = open_tab("/")
  tab.click("Add dish")
  tab.type("Dish name", "  Tofu bowls ")
  tab.type("Price per tray ($)", "20.50")
  tab.type("Portions per tray", "4")
  tab.type("Trays to order", "2")
  tab.click(css("dialog label", text: "Vegan"))
  expect tab.is_visible("Vegetarians won't be matched to it unless you tick Vegetarian too.")
  tab.click("Save")
  expect tab.texts(css(".party p")).has("5 × vegan → 5 Tofu bowls")
  expect tab.texts(css("[aria-label='Tofu bowls'] .marks li")) == ["Vegan"]
  expect tab.texts(css(".slate dd")).last() == "$975.75"
}

test "taking a mark off a dish takes it from those who need that" {
  tab = open_tab("/")
  tab.click("Edit Chicken shawarma")
  tab.click(css("dialog label", text: "Halal"))
  tab.click("Save")
  expect tab.texts(css(".party p")).has("3 × halal · 3 short")
  expect tab.count(css(".dish")) == 4
}

test "a dish that's half filled in, or in part trays, isn't saved" {
  tab = open_tab("/")
  tab.click("Edit Chickpea curry")
  (field, text) = each(
    ("Dish name", "  "),
    ("Price per tray ($)", ""),
    ("Price per tray ($)", "-5"),
    ("Portions per tray", "0"),
    ("Trays to order", "1.5"),
  )
  tab.type(field, text)
  tab.click("Save")
  expect tab.is_visible("Edit dish")
  tab.click("Cancel")
  expect tab.stored(:local, "order") is none
}

test "every dish can be removed" {
  tab = open_tab("/")
  for name in tab.texts(css(".dish h3")) {
    tab.click("Edit {name}")
    tab.click("Remove")
  }

  expect tab.count(css(".group .hungry")) == 58
  expect tab.is_visible("No trays yet. Add a dish, with its price and the diets that it suits.")
}
