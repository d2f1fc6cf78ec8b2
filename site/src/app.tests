import test_tabs { css, open_tab }
import ./page_helpers { bill_total, open_order, set_field, store_order, trays_on, work_out_trays }
import ./rules/crew { Group, Subgroup }
import ./rules/diets { Need }
import ./rules/order { Dish, Order, new_id }
import ./rules/sample { sample_order }

with test_tabs

test "the first visit shows the sample, and what each party is matched to" {
  tab = open_tab("/")
  expect tab.texts(css(".slate dd")) == ["The Long Way Down, day 14", "58", "66", "$930.86"]
  expect tab.texts(css(".party p")) == [
    "18 × no restrictions → 18 Beef short ribs",
    "3 × halal → 3 Chicken shawarma",
    "13 × no restrictions → 1 Beef short ribs, 12 Chicken shawarma",
    "1 × nut-free → 1 Chicken shawarma",
    "10 × vegetarian → 10 Spinach lasagna",
    "2 × vegetarian, gluten-free → 2 Chickpea curry",
    "5 × vegan → 4 Chickpea curry · 1 short",
    "5 × no restrictions → 5 Beef short ribs",
    "1 × vegetarian → 1 Spinach lasagna",
  ]
  expect (tab.count(css(".group .figure")), tab.count(css(".group .hungry"))) == (58, 1)
}

test "the example in README.md runs as it's shown" {
  set_time_limit(120s)
  tab = open_tab("/")
  expect tab.texts(css(".slate dd"))[1..] == ["58", "66", "$930.86"]
  expect tab.texts(css(".verdict h2, .shortage li, .shortage p")) == [
    "1 person left short",
    "Hair and makeup: 1 short (vegan)",
    "7 people rely on the 6 portions of Chickpea curry.",
  ]

  expect tab.is_visible("Feeds everyone, for $54.00")
  tab.click(css(".suggestion", showing: "Add 1 tray of Chickpea curry"))
  expect tab.texts(css(".verdict h2, .verdict p"))[..2]
    == ["Everyone eats", "There's a suitable portion for each person, with 14 left over."]

  expect tab.texts(css("[role=tab][aria-selected=true], .outcome"))
    == ["Vegetarians vegetarian", "No lunch for 10 of 10", "Lunch for 10 of 10"]

  tab.set_printing(true)
  expect tab.texts(css("#bill dd")) == ["$863.00", "$81.99", "$45.00", "$989.99"]
  expect tab.texts(css("#hold-back h4"))
    == ["For those who eat last: 6 portions", "For diets that could run out: 21 portions"]
  tab.set_printing(false)

  _ = work_out_trays(tab)
  tab.click("Accept")
  expect trays_on(tab) == "0, 1, 3, 2" and bill_total(tab) == "$641.23"
}

test "the trays are drawn portion by portion, in the colors of the groups" {
  tab = open_tab("/")
  expect (tab.count(css(".dish .pan")), tab.count(css(".dish .pan .portion"))) == (6, 66)
  expect [0, 1, 2, 3, 4].map(n => tab.count(css(".dish .pan .group-{n}"))) == [21, 14, 12, 4, 6]
  expect (tab.count(css(".dish .pan .spare")), tab.count(css(".dish .pan .held"))) == (9, 26)
  expect tab.texts(css("[aria-label='Spinach lasagna'] .legend li"))
    == ["10 Vegetarians (held)", "1 Camera crew (held)", "1 left over"]
}

test "a legend says how many are held, where that's only some of a group's" {
  expect open_tab("/").texts(css("[aria-label='Chicken shawarma'] .legend li"))
    == ["3 Grips and electrics (held)", "13 Cast and directors (1 held)", "8 left over"]
}

test "trays can be stepped or typed, and are still there after a reload" {
  tab = open_tab("/")
  tab.click("One tray fewer of Spinach lasagna")
  expect tab.is_disabled("One tray fewer of Spinach lasagna")
  tab.type("Trays of Chickpea curry", "9")
  tab.click("One tray more of Chickpea curry")
  tab.reload()
  expect (tab.value("Trays of Spinach lasagna"), tab.value("Trays of Chickpea curry"))
    == ("0", "10")
  expect tab.texts(css(".dish .stacked b")) == ["×7"]
}

test "only whole trays can be ordered" {
  tab = open_tab("/")
  tab.type("Trays of Chickpea curry", each("1.5", "-1", "1000", "two", ""))
  tab.press("tab")
  expect tab.value("Trays of Chickpea curry") == "1"
  expect tab.texts(css(".slate dd")).last() == "$930.86"
}

// A day with a crowd of extras: 30 groups in 90 parties, and 20 dishes.
fn epic() -> Order {
  var order = Order()
  for n in 0..30 {
    of_whom: List<Subgroup> = [
      Subgroup { count: 9, also: [Need.all[n % 8]] },
      Subgroup { count: 3, also: [Need.all[n % 3], Need.all[3 + n % 5]] },
    ]
    order.put_group(Group { id: new_id, name: "Unit {n}", count: 100, of_whom, eats_last: n == 0 })
  }

  for n in 0..20 {
    marks = Need.all.filter(need => ((n * 37) >> Int(need)) & 1 == 1)
    order.put_dish(Dish {
      id: new_id,
      name: "Dish {n}",
      price: 100,
      per_tray: 12,
      trays: 12,
      marks,
    })
  }

  order
}

test "a very large order is checked, and fixed" {
  set_time_limit(120s)
  tab = open_order(epic())
  expect tab.texts(css(".slate dd")) == ["Untitled", "3,000", "2,880", "$24,000.00"]
  expect tab.texts(css(".verdict h2")) == ["120 people left short"]
  expect tab.count(css("#bill tbody tr")) == 20
  tab.click(css(".suggestion.best"))
  expect tab.texts(css(".verdict h2")) == ["Everyone eats"]
}

test "the page fits a phone, even with a long name" {
  set_time_limit(120s)
  tab = open_tab("/")
  tab.resize(360, 800)
  set_field(tab, "Camera crew", "Group name", "W".repeat(60))
  set_field(tab, "Chickpea curry", "Dish name", "W".repeat(60))
  expect not tab.overflows_horizontally(css("html"))
}

test "each suggestion is in sight when Tab reaches it, even under a long list of who's short" {
  set_time_limit(120s)
  var order = sample_order().next_day()
  for n in 0..14 {
    order.put_dish(Dish { id: new_id, name: "Dish {n}", price: 99, per_tray: 12, trays: 0 })
  }

  tab = open_tab("/")
  (width, height) = each((1366, 650), (1024, 500), (360, 640))
  tab.resize(width, height)
  store_order(tab, order)
  tab.focus("Edit the production")
  for stop in [".shortages", ".verdict > button", ".suggestion", ".suggestion", ".suggestion"] {
    tab.press("tab")
    focused = tab.bounding_box(css("{stop}:focus"))
    expect 0.0 <= focused.y < F64(height)
  }
}

test "clicking and typing at random never breaks the page" {
  set_time_limit(120s)
  open_tab("/").run_random_steps(150)
}
