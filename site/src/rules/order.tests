import random

test "the sample has portions to spare, and still leaves someone hungry" {
  order = sample_order()
  expect (order.headcount(), order.portions(), order.plan().hungry.sum()) == (58, 66, 1)
}

test "a dish is replaced by its id, and a new one never gets the id of one that was removed" {
  var order = Order()
  soup = Dish { id: new_id, name: "Soup", price: 30, per_tray: 10, trays: 1 }
  order.put_dish(soup)
  order.put_dish(Dish { ..soup, name: "Broth" })
  order.remove_dish(2)
  order.put_dish(Dish { ..soup, name: "Broth" })
  order.put_dish(Dish { ..soup, id: 1, name: "Stew" })
  expect order.dishes.map(dish => "{dish.id} {dish.name}") == ["1 Stew", "3 Broth"]
}

expect json.decode<Order>(json.encode(sample_order())) == sample_order()

test "a saved order opens with nothing changed but a repeated name" (dishes: List<Dish>) {
  var saved = sample_order().stand_in()
  for at, dish in dishes {
    name = if at % 2 == 0 { "chickpea curry" } else { copy dish.name }
    saved.dishes.push(Dish { ..dish, id: saved.next_id, name })
    saved.next_id += 1
  }

  var opened = json.decode<Order>(json.encode(saved)).stand_in()
  expect opened.dishes.map(dish => dish.name) == names.told_apart(saved.dishes.map(it => it.name))
  for at, dish in saved.dishes { opened.dishes[at].name = dish.name }
  expect opened == saved
}

test "an older order opens with no limits, and a saved least can't be above the most" {
  saved = `{"dishes":[{"id":1,"name":"Soup","price":9,"per_tray":4,"trays":1}],"next_id":2}`
  expect json.decode<Order>(saved).dishes[0].limits == Limits { least: none, most: none }
  with_limits = saved.replace(`"trays":1`, `"trays":1,"limits":{"least":2,"most":2}`)
  expect json.decode<Order>(with_limits).dishes[0].limits == Limits { least: 2, most: 2 }
  expect json.try_decode<Order>(with_limits.replace(`"least":2`, `"least":3`)) is none
}

// The sample, with this dish chosen for its camera crew. Its dishes have the ids 6 to 9.
fn sample_choosing(dish_id: Int) -> Order {
  var order = sample_order()
  camera = copy order.groups[4]
  order.save_group(Group { ..camera, choice: dish_id }, camera)
  order
}

test "a choice outlasts saving, a new name and the next day" {
  var order = sample_choosing(7)
  order.put_dish(Dish { ..order.dishes[1], name: "Wraps" })
  expect json.decode<Order>(json.encode(order.next_day())).groups[4].choice == 7
}

test "removing a dish ends the choice of it, and no other" {
  var order = sample_choosing(7)
  order.remove_dish(6)
  expect order.groups[4].choice == 7
  order.remove_dish(7)
  expect order.groups == sample_order().groups
}

test "a choice isn't saved for a dish that's gone, or for a group that doesn't eat last" {
  expect sample_choosing(each(1, 10)) == sample_order()

  var order = sample_choosing(7)
  camera = copy order.groups[4]
  order.save_group(Group { ..camera, eats_last: false }, camera)
  expect order.groups[4].choice is none
}

test "an older order opens with no choice, and a saved choice has to be on the menu" {
  saved = `{"groups":[{"id":1,"name":"Camera","count":6,"eats_last":true}],`
    + `"dishes":[{"id":2,"name":"Soup","price":9,"per_tray":4,"trays":1}],"next_id":3}`
  expect json.decode<Order>(saved).groups[0].choice is none
  chosen = saved.replace(`"count":6`, `"count":6,"choice":2`)
  expect json.decode<Order>(chosen).groups[0].choice == 2
  expect json.try_decode<Order>(chosen.replace(`"choice":2`, `"choice":3`)) is none
  expect json.try_decode<Order>(chosen.replace("true", "false")) is none
}

test "starting the sample gives a new id to each dish but those that are there already" {
  var order = sample_order()
  order.start_sample()
  expect order == sample_order()

  order.remove_dish(6)
  order.put_dish(Dish { ..order.dishes[0], name: "Wraps" })
  order.start_sample()
  expect order.dishes.map(dish => dish.id) == [10, 11, 8, 9]
}

test "an older order opens as it was, and its sample's groups still count as the same" {
  saved = json.encode(sample_order()).replace(`,"sample_ids":[]`, "")
  expect not saved.contains("sample_ids")
  var order = json.decode<Order>(saved)
  expect order == sample_order()
  order.start_sample()
  expect order == sample_order()
}

// One group or dish, followed from when it's made. `in_sample` is its place there, if it's from it.
data Entry { serial: Int, name: Text, in_sample: Int? }

// The groups' ids and names, and then the dishes'.
fn listed(order: Order) -> List<(Int, Text)> {
  order.groups.map(it => (it.id, it.name)) + order.dishes.map(it => (it.id, it.name))
}

// A form finds its group or dish by id, however long it has been open.
test "an id means one group or dish for good, and each keeps its id" (seed: u32) {
  sample = listed(sample_order())
  var rng = random.new(seed), order = sample_order(), serial = sample.size
  var entries = List.filled_by(9, at => Entry { serial: at, name: sample[at].1, in_sample: at })
  var past = List<(Order, List<Entry>)>(), ids = Map<Int, Int>(), serials = Map<Int, Int>()
  for _ in 0..30 {
    expect listed(order).map(it => it.1) == entries.map(it => it.name)
    for at, (id, _) in listed(order) {
      expect ids.get_or_insert(entries[at].serial, id) == id
      expect serials.get_or_insert(id, entries[at].serial) == entries[at].serial
    }

    // Every name is one of the sample's, since those are the ones that could be mistaken.
    name = sample[rng.below(9)].1
    (groups, is_free) = (order.groups.size, not order.dishes.any(it => it.name == name))
    at = rng.below(max(entries.size, 1))
    past.push((order, entries))
    match rng.below(8) {
      0 | 1 => {
        order.start_sample()
        entries = List.filled_by(9, place => {
          entries.first_where(it => it.in_sample == place and it.name == sample[place].1)
            else Entry { serial: serial + place, name: sample[place].1, in_sample: place }
        })
      }
      2 if at < groups => {
        order.put_group(Group { ..order.groups[at], name })
        entries[at].name = name
      }
      2 if at < entries.size and is_free => {
        order.put_dish(Dish { ..order.dishes[at - groups], name })
        entries[at].name = name
      }
      3 if at < entries.size => {
        id = listed(order)[at].0
        if at < groups { order.remove_group(id) } else { order.remove_dish(id) }
        _ = entries.remove(at)
      }
      4 => {
        order.put_group(Group { id: new_id, name, count: 1 })
        entries.insert(groups, Entry { serial, name, in_sample: none })
      }
      5 if is_free => {
        order.put_dish(Dish { id: new_id, name, price: 1, per_tray: 1, trays: 1 })
        entries.push(Entry { serial, name, in_sample: none })
      }
      6 => {
        order.start_blank()
        entries.clear()
      }
      else => {
        // This is an undo, of any number of steps.
        (earlier, earlier_entries) = past[rng.below(past.size)]
        order.restore(earlier)
        entries = earlier_entries
      }
    }

    serial += 9
    order = json.decode<Order>(json.encode(order))
  }
}
