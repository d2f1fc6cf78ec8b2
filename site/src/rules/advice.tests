import ./crew { Group, Party }
import ./serving_helpers { SmallLunch, tight_lunches }
import ./order { Limits }
import ./sample { sample_order }

fn summary(order: Order) -> List<Text> {
  top_ups(order).map(it => "{it.extra} {it.dish.name} feeds {it.feeds} for {it.cost}")
}

test "only the curry helps the sample" {
  expect summary(sample_order()) == ["1 Chickpea curry feeds 1 for 54.00"]
  expect missing_dishes(sample_order()) == [] and spare_tray(sample_order()) is none
}

test "a whole fix comes before a partial one, and then the cheaper comes first" {
  var order = sample_order()
  order.set_trays(6, 0)
  expect summary(order) == [
    "3 Chickpea curry feeds 16 for 162.00",
    "2 Spinach lasagna feeds 15 for 196.00",
    "2 Chicken shawarma feeds 15 for 285.00",
    "2 Beef short ribs feeds 15 for 372.00",
  ]
}

test "groups with the same unmet diet share one new dish" {
  var order = sample_order()
  order.put_group(Group { id: new_id, name: "Sound", count: 9, needs: [:kosher] })
  order.put_group(Group { id: new_id, name: "Art", count: 4, needs: [:kosher] })
  expect missing_dishes(order)
    == [Dish { id: new_id, name: "", price: 0, per_tray: 12, trays: 2, marks: [:kosher] }]
}

test "a new dish has larger trays if the most that can be ordered wouldn't do" {
  var order = Order()
  for _ in 0..13 {
    order.put_group(Group { id: new_id, name: "Extras", count: 999 })
  }

  expect missing_dishes(order).map(dish => (dish.trays, dish.per_tray)) == [(999, 13)]
}

test "a dish is topped up only to its limit, and then a new one is suggested" {
  var order = Order()
  order.put_group(Group { id: new_id, name: "Extras", count: 999 })
  order.put_group(Group { id: new_id, name: "Cast", count: 4 })
  order.put_dish(Dish { id: new_id, name: "Boxes", price: 9, per_tray: 1, trays: 997 })
  expect summary(order) == ["2 Boxes feeds 2 for 18.00"] and missing_dishes(order) == []
  order.set_trays(3, 999)
  expect summary(order) == [] and missing_dishes(order).map(dish => dish.portions()) == [4]
}

// The vegetarians have every box, and no more boxes can be ordered. So five vegans are short.
fn out_of_boxes() -> Order {
  var order = Order()
  order.put_group(Group { id: new_id, name: "Extras", count: 999, needs: [:vegetarian] })
  order.put_group(Group { id: new_id, name: "Art", count: 5, needs: [:vegan] })
  order.put_group(Group { id: new_id, name: "Grips", count: 20, needs: [:halal] })
  order.put_dish(Dish {
    id: new_id,
    name: "Boxes",
    price: 9,
    per_tray: 1,
    trays: 999,
    marks: [:vegetarian, :vegan],
  })

  for name in ["Kebabs", "Biryani", "Tagine", "Kofta"] {
    order.put_dish(Dish { id: new_id, name, price: 50, per_tray: 10, trays: 0, marks: [:halal] })
  }

  order
}

test "a tray that frees a diet's portions takes the place of its new dish, however it ranks" {
  var order = out_of_boxes()
  expect missing_dishes(order).map(dish => (dish.marks, dish.portions())) == [([:vegan], 5)]
  order.put_dish(Dish {
    id: new_id,
    name: "Lasagna",
    price: 98,
    per_tray: 12,
    trays: 0,
    marks: [:vegetarian],
  })

  expect missing_dishes(order) == []
  expect shortlist(order).map(it => it.dish.name) == ["Kebabs", "Biryani", "Tagine", "Lasagna"]

  // A dish that suits them is still the one that they're shown, even with no trays yet.
  order.put_dish(Dish {
    id: new_id,
    name: "Curry",
    price: 120,
    per_tray: 6,
    trays: 0,
    marks: [:vegan],
  })

  expect shortlist(order).map(it => it.dish.name) == ["Kebabs", "Biryani", "Tagine", "Curry"]
}

test "the spare tray is the dearest that can go" {
  var order = sample_order()
  order.set_trays(9, 2)
  expect spare_tray(order)?.name == some("Beef short ribs")
  order.set_trays(6, 1)
  expect spare_tray(order) is none
}

test "a top-up feeds as many as it says, and one tray fewer wouldn't" (lunch: SmallLunch) {
  var order = Order()
  for it in lunch.people().filter(it => it.count > 0) {
    order.put_group(Group { id: new_id, name: "", count: it.count * 3, needs: it.needs })
  }

  for at, it in lunch.food() {
    order.put_dish(Dish {
      id: new_id,
      name: "Dish {at}",
      price: 1,
      per_tray: 2,
      trays: it.portions,
      marks: it.marks,
    })
  }

  hungry = order.plan().hungry.sum()
  expect (hungry > 0) == (top_ups(order).size + missing_dishes(order).size > 0)
  for it in top_ups(order) {
    expect hungry_with(order, it.dish.id, it.dish.trays + it.extra) == hungry - it.feeds
    expect hungry_with(order, it.dish.id, it.dish.trays + it.extra - 1) > hungry - it.feeds
  }
}

// Each person stands for 333, and a tray is one portion. So a dish at its limit can still run out.
fn crowded_order(parties: [Party], offers: [Offer]) -> Order {
  var order = Order()
  for it in parties.filter(it => it.count > 0) {
    order.put_group(Group {
      id: new_id,
      name: "",
      count: it.count * 333,
      needs: it.needs,
      eats_last: it.eats_last,
    })
  }

  for at, it in offers {
    trays = Trays(if it.portions < 2 { it.portions } else { max_trays })
    order.put_dish(Dish {
      id: new_id,
      name: "Dish {at}",
      price: 1,
      per_tray: 1,
      trays,
      marks: it.marks,
    })
  }

  order
}

fn short_on(order: Order, needs: [Need]) -> Int {
  plan = order.plan()
  positions(plan.parties.size)
    .filter(at => plan.parties[at].needs == needs)
    .sum(at => plan.hungry[at])
}

test "no more trays of the menu would feed a diet that a new dish is suggested for" (seed: u32) {
  for (parties, offers) in tight_lunches(seed) {
    order = crowded_order(parties, offers)
    for wanted in missing_dishes(order) {
      var fullest = copy order
      for dish in order.dishes {
        var fuller = copy order
        fuller.set_trays(dish.id, max_trays)
        fullest.set_trays(dish.id, max_trays)
        expect short_on(fuller, wanted.marks) == short_on(order, wanted.marks)
        expect short_on(fullest, wanted.marks) == short_on(order, wanted.marks)
      }
    }
  }
}

fn limited(take order: Order, at: Int, limits: Limits) -> Order {
  order.put_dish(Dish { ..order.dishes[at], limits })
  order
}

test "a dish is topped up only to its most, and one that's over it isn't topped up at all" {
  var order = sample_order()
  order.set_trays(6, 0)
  expect summary(limited(order, 3, Limits { most: 2 })).last()
    == "1 Chickpea curry feeds 6 for 54.00"
  order = limited(order, 3, Limits { most: each(0, 1) })
  expect summary(order).size == 3 and not summary(order).any(it => it.contains("curry"))
  expect missing_dishes(order).map(dish => dish.marks) == [[:vegan]]
}

test "a tray that frees a diet's portions is suggested when its own dish is at its most" {
  var order = Order()
  order.put_group(Group { id: new_id, name: "Cast", count: 6, needs: [:vegetarian] })
  order.put_group(Group { id: new_id, name: "Art", count: 5, needs: [:vegan] })
  curry = Dish { id: new_id, name: "Curry", price: 54, per_tray: 6, trays: 1 }
  order.put_dish(Dish { ..curry, marks: [:vegetarian, :vegan], limits: Limits { most: 1 } })
  order.put_dish(Dish { ..curry, name: "Lasagna", trays: 0, marks: [:vegetarian] })
  expect summary(order) == ["1 Lasagna feeds 5 for 54.00"] and missing_dishes(order) == []
  expect missing_dishes(limited(order, 1, Limits { most: 0 })).map(it => it.marks) == [[:vegan]]
}
