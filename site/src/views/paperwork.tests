import test_tabs { css, open_tab }

with test_tabs

test "the bill lists each dish that's ordered, and adds up" {
  tab = open_tab("/")
  tab.click("One tray fewer of Spinach lasagna")
  expect tab.texts(css("#bill td")).chunks(4).map(row => row.join(" | ")) == [
    "Beef short ribs (serves 12) | 2 | $186.00 | $372.00",
    "Chicken shawarma (serves 12) | 2 | $142.50 | $285.00",
    "Chickpea curry (serves 6) | 1 | $54.00 | $54.00",
  ]
  expect tab.texts(css("#bill dt")) == ["Food", "Tax on food, 9.5%", "Delivery", "Total"]
  expect tab.texts(css("#bill dd")) == ["$711.00", "$67.55", "$45.00", "$823.55"]
  expect tab.is_visible("About $14.20 a head, for 58 people.")
}

test "the names, the date and the charges reach the bill, and a blank charge is nothing" {
  tab = open_tab("/")
  tab.click("Edit details")
  tab.type("Production", "Night Shoot")
  tab.type("Caterer", "Ana's Kitchen")
  tab.type("Shoot date", "2027-03-09")
  tab.type("Delivery ($)", "")
  tab.type("Tax on food (%)", "8.875")
  tab.click("Save")
  expect tab.texts(css("#bill header p"))
    == ["Ana's Kitchen", "Night Shoot", "Tuesday, March 9, 2027"]
  expect tab.texts(css("#bill dd")) == ["$809.00", "$71.80", "$0.00", "$880.80"]
}
