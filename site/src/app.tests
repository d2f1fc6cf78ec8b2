import test_tabs { css, open_tab }

with test_tabs

test "the first visit shows the sample, and what each party is matched to" {
  tab = open_tab("/")
  expect tab.texts(css(".slate dd")) == ["The Long Way Down, day 14", "58", "66", "$930.86"]
  expect tab.texts(css(".party p")) == [
    "18 × no restrictions → 18 Beef short ribs",
    "3 × halal → 3 Chicken shawarma",
    "13 × no restrictions → 1 Beef short ribs, 12 Chicken shawarma",
    "1 × nut-free → 1 Chicken shawarma",
    "10 × vegetarian → 10 Spinach lasagna",
    "2 × vegetarian, gluten-free → 2 Chickpea curry",
    "5 × vegan → 4 Chickpea curry · 1 short",
    "5 × no restrictions → 5 Beef short ribs",
    "1 × vegetarian → 1 Spinach lasagna",
  ]
  expect (tab.count(css(".group .figure")), tab.count(css(".group .hungry"))) == (58, 1)
}

test "the trays are drawn portion by portion, in the colors of the groups" {
  tab = open_tab("/")
  expect (tab.count(css(".dish .pan")), tab.count(css(".dish .pan .portion"))) == (6, 66)
  expect [0, 1, 2, 3, 4].map(n => tab.count(css(".dish .pan .group-{n}"))) == [21, 14, 12, 4, 6]
  expect (tab.count(css(".dish .pan .spare")), tab.count(css(".dish .pan .held"))) == (9, 26)
  expect tab.texts(css("[aria-label='Spinach lasagna'] .legend li"))
    == ["10 Vegetarians (held)", "1 Camera crew (held)", "1 left over"]
}

test "trays can be stepped or typed, and are still there after a reload" {
  tab = open_tab("/")
  tab.click("One tray fewer of Spinach lasagna")
  expect tab.is_disabled("One tray fewer of Spinach lasagna")
  tab.type("Trays of Chickpea curry", "9")
  tab.click("One tray more of Chickpea curry")
  tab.reload()
  expect (tab.value("Trays of Spinach lasagna"), tab.value("Trays of Chickpea curry"))
    == ("0", "10")
  expect tab.texts(css(".dish .stacked b")) == ["×7"]
}

test "only whole trays can be ordered" {
  tab = open_tab("/")
  tab.type("Trays of Chickpea curry", each("1.5", "-1", "1000", "two", ""))
  tab.press("tab")
  expect tab.value("Trays of Chickpea curry") == "1"
  expect tab.texts(css(".slate dd")).last() == "$930.86"
}
