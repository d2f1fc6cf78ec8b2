import test_tabs { css, open_blank_tab, open_tab }
import ../page_helpers { add_group, bill_total, open_order, remove, set_field }
import ../rules/diets { Need }
import ../rules/order_helpers { group, one_tray, order_of }

with test_tabs

test "the bill lists each dish that's ordered, and adds up" {
  tab = open_tab("/")
  tab.click("One tray fewer of Spinach lasagna")
  expect tab.texts(css("#bill td")).chunks(4).map(row => row.join(" | ")) == [
    "Beef short ribs (serves 12) | 2 | $186.00 | $372.00",
    "Chicken shawarma (serves 12) | 2 | $142.50 | $285.00",
    "Chickpea curry (serves 6) | 1 | $54.00 | $54.00",
  ]
  expect tab.texts(css("#bill dt")) == ["Food", "Tax on food, 9.5%", "Delivery", "Total"]
  expect tab.texts(css("#bill dd")) == ["$711.00", "$67.55", "$45.00", "$823.55"]
  expect tab.is_visible("About $14.20 a head, for 58 people.")
}

test "the names, the date and the charges reach the bill, and a blank charge is nothing" {
  tab = open_tab("/")
  tab.click("Edit details")
  tab.type("Production", "Night Shoot")
  tab.type("Caterer", "Ana's Kitchen")
  tab.type("Shoot date", "2027-03-09")
  tab.type("Delivery ($)", "")
  tab.type("Tax on food (%)", "8.875")
  tab.click("Save")
  expect tab.texts(css("#bill header p"))
    == ["Ana's Kitchen", "Night Shoot", "Tuesday, March 9, 2027"]
  expect tab.texts(css("#bill dd")) == ["$809.00", "$71.80", "$0.00", "$880.80"]
}

test "a price or a delivery charge can be typed with its $, and the tax with its %" {
  tab = open_tab("/")
  for (price, delivery, tax, total) in [
    ("$1,054.50", " $ 40", "10 %", "$2,030.45"),
    ("$54", "$45", "9.5%", "$930.86"),
  ] {
    set_field(tab, "Chickpea curry", "Price per tray ($)", price)
    tab.click("Edit details")
    tab.type("Delivery ($)", delivery)
    tab.type("Tax on food (%)", tax)
    tab.click("Save")
    expect tab.count(css("dialog")) == 0 and bill_total(tab) == total
  }
}

test "a charge with the wrong unit, or with nothing else, isn't saved" {
  tab = open_tab("/")
  tab.click("Edit details")
  (field, text) = each(("Delivery ($)", "45%"), ("Delivery ($)", "$"), ("Tax on food (%)", "$9"))
  tab.type(field, text)
  tab.click("Save")
  expect tab.count(css("dialog .field-error")) == 1 and tab.stored(:local, "order") is none
}

test "where decimals follow a comma, a charge can be typed that way, or left as it's shown" {
  tab = open_blank_tab()
  tab.set_language("de")
  tab.visit("/")
  tab.click("Edit details")
  tab.type("Delivery ($)", "$45,5")
  tab.click("Save")
  tab.click("Edit details")
  expect (tab.value("Delivery ($)"), tab.value("Tax on food (%)")) == ("45.50", "9.500")
}

test "the hold-back sheet says what to box for whom, and what's left to put out" {
  tab = open_tab("/")
  tab.click("One tray more of Chickpea curry")
  expect tab.texts(css(".summary b")) == ["6", "21"]
  expect tab.texts(css("#hold-back :is(h4, h5, li)")) == [
    "For those who eat last: 6 portions",
    "5 Beef short ribs",
    "5 for Camera crew (no restrictions)",
    "1 Spinach lasagna",
    "1 for Camera crew (vegetarian)",
    "For diets that could run out: 21 portions",
    "4 Chicken shawarma",
    "3 for Grips and electrics (halal)",
    "1 for Cast and directors (nut-free)",
    "10 Spinach lasagna",
    "10 for Vegetarians (vegetarian)",
    "7 Chickpea curry",
    "2 for Vegetarians (vegetarian, gluten-free)",
    "5 for Hair and makeup (vegan)",
  ]
  expect tab.texts(css("#hold-back td")).chunks(4).map(row => row.join(" | ")) == [
    "Beef short ribs (no special diets) | 24 | 5 | 19",
    "Chicken shawarma (gluten-free, nut-free, halal) | 24 | 4 | 20",
    "Spinach lasagna (vegetarian, nut-free, shellfish-free) | 12 | 11 | 1",
    "Chickpea curry (vegetarian, vegan, gluten-free, dairy-free) | 12 | 7 | 5",
  ]
}

test "the sample's boxes are totaled by dish" {
  expect open_tab("/").texts(css("#hold-back :is(h4, h5)"))[3..] == [
    "For diets that could run out: 20 portions",
    "4 Chicken shawarma",
    "10 Spinach lasagna",
    "6 Chickpea curry",
  ]
}

test "boxes go in menu order, and a party that has two dishes is under both" {
  order = order_of(
    [group("Camera", 5, eats_last: true), group("Sound", 2, [:vegan], eats_last: true)],
    [one_tray("Curry", 4, [:vegan]), one_tray("Ribs", 3)],
  )
  tab = open_order(order)
  expect tab.texts(css("#hold-back :is(h5, li)")) == [
    "4 Curry",
    "2 for Camera (no restrictions)",
    "2 for Sound (vegan)",
    "3 Ribs",
    "3 for Camera (no restrictions)",
  ]
}

test "groups that share a name are still counted apart" {
  tab = open_tab("/")
  tab.click("Edit Cast and directors")
  tab.type("Group name", "Camera crew")
  tab.click("They eat last, so hold their portions back")
  tab.click("Save")
  expect tab.texts(css(".summary p"))[..2]
    == ["14 for Camera crew, who eat last", "6 for Camera crew, who eat last"]
}

// The page saved this while two dishes could still share a name.
const two_lasagnas = `{"production":"","caterer":"","groups":[`
  + `{"id":10,"name":"Grips","count":10,"needs":[],"of_whom":[],"eats_last":false},`
  + `{"id":11,"name":"Sound","count":2,"needs":["gluten_free"],"of_whom":[],"eats_last":false}],`
  + `"dishes":[{"id":12,"name":"Lasagna","price":98.00,"per_tray":12,"trays":1,"marks":[]},`
  + `{"id":13,"name":"Lasagna","price":40.00,"per_tray":2,"trays":1,"marks":["gluten_free"]}],`
  + `"delivery":0.00,"tax_rate":0.000,"next_id":14}`

test "the sheet says which is meant, of two dishes that were saved with the same name" {
  tab = open_tab("/")
  tab.store(:local, "order", two_lasagnas)
  for _ in 0..2 {
    expect tab.texts(css(".verdict h2, #bill .total dd")) == ["Everyone eats", "$138.00"]
    expect tab.texts(css("#bill td")).chunks(4).map(row => row.join(" | ")) == [
      "Lasagna (serves 12) | 1 | $98.00 | $98.00",
      "Lasagna #2 (serves 2) | 1 | $40.00 | $40.00",
    ]
    expect tab.texts(css("#hold-back :is(h5, li)")) == ["2 Lasagna #2", "2 for Sound (gluten-free)"]
    expect tab.texts(css("#hold-back td")).chunks(4).map(row => row.join(" | "))
      == ["Lasagna (no special diets) | 12 | 0 | 12", "Lasagna #2 (gluten-free) | 2 | 2 | 0"]
    tab.reload()
  }
}

test "the hold-back sheet makes no promise while the order is short" {
  tab = open_tab("/")
  warning = "This order leaves 1 person without lunch: 1 of Hair and makeup (vegan)."
  expect tab.is_visible(warning) and not tab.is_visible(css(".promise"))
  expect tab.texts(css(".summary b")) == ["6", "20"]
  tab.click("One tray more of Chickpea curry")
  expect not tab.is_visible(warning) and tab.is_visible(css(".promise"))
}

test "the hold-back sheet lists who's short in the order of the groups" {
  tab = open_tab("/")
  remove(tab, "Chickpea curry")
  add_group(tab, "Sound", 3, "Kosher")
  expect tab.texts(css("#hold-back .alert")) == [
    "This order leaves 10 people without lunch: 2 of Vegetarians (vegetarian, gluten-free), "
      + "5 of Hair and makeup (vegan), 3 of Sound (kosher).",
  ]
}

test "a printout has the two sheets, and none of the planner" {
  tab = open_tab("/")
  tab.set_printing(true)
  expect tab.is_visible("Catering bill") and tab.is_visible("Hold-back sheet")
  expect not tab.is_visible("Add dish") and not tab.is_visible("Edit details")
}

test "the printed table gives the diets that each dish is marked for" {
  set_time_limit(120s)
  tab = open_tab("/")
  tab.set_printing(true)
  expect tab.texts(css("#hold-back td:first-child"))[..2]
    == ["Beef short ribs (no special diets)", "Chicken shawarma (gluten-free, nut-free, halal)"]
  tab.set_printing(false)
  tab.click("Edit Chicken shawarma")
  tab.click(css("dialog label", text: "Nut-free"))
  tab.click("Save")
  tab.set_printing(true)
  expect tab.texts(css("#hold-back td:first-child"))[1] == "Chicken shawarma (gluten-free, halal)"
}

test "with a long name and all eight marks, the table's counts are still on the paper" {
  set_time_limit(120s)
  name = each("W".repeat(60), "Slow braised short ribs with smoked paprika and winter roots")
  tab = open_order(
    order_of([group("Camera", 999, eats_last: true)], [one_tray(name, 200, Need.all.list())])
  )
  tab.type("Trays of {name}", "999")
  tab.press("tab")
  tab.resize(700, 1000)
  tab.set_printing(true)
  marks = "vegetarian, vegan, gluten-free, dairy-free, nut-free, shellfish-free, halal, kosher"
  expect tab.texts(css("#hold-back td")) == ["{name} ({marks})", "199800", "999", "198801"]
  expect tab.bounding_boxes(css("#hold-back :is(th, td)")).all(it => it.x + it.width <= 700.0)
  expect not tab.overflows_horizontally(css("#hold-back td"))
}

test "with the longest names, every figure is still on the paper" {
  set_time_limit(120s)
  tab = open_tab("/")
  for (button, field, size) in [
    ("Edit Chickpea curry", "Dish name", 60),
    ("Edit Camera crew", "Group name", 60),
    ("Edit Hair and makeup", "Group name", 60),
    ("Edit details", "Production", 80),
    ("Edit details", "Caterer", 80),
  ] {
    tab.click(button)
    tab.type(field, "W".repeat(size))
    tab.click("Save")
  }

  // This is about the width of A4, inside its margins.
  tab.resize(700, 1000)
  tab.set_printing(true)
  expect tab.bounding_boxes(css(".paper :is(td, dd, p, strong, h5)"))
    .all(it => it.x + it.width <= 700.0)
  expect not tab.overflows_horizontally(css(".paper :is(header, td, dl, p, li, h5)"))
}
