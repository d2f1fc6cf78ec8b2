import ./crew { Group, Subgroup }
import ./order { Dish, Order, new_id }

pub const production = "The Long Way Down, day 14"

// What a first visit shows. It has 66 portions for 58 people, and enough for each diet taken alone,
// but seven people rely on the six portions of curry.
pub fn sample_order() -> Order {
  // `start_sample` gives the dishes new ids, which a choice of one wouldn't follow.
  claim every group in result.groups { group.choice is none }

  var order = Order()
  order.production = production
  order.caterer = "Second Helping Catering"
  order.delivery = 45
  order.tax_rate = 9.5
  for group in groups { order.put_group(group) }
  for dish in dishes { order.put_dish(dish) }
  order
}

const groups: List<Group> = [
  Group {
    id: new_id,
    name: "Grips and electrics",
    count: 21,
    of_whom: [Subgroup { count: 3, also: [:halal] }],
  },
  Group {
    id: new_id,
    name: "Cast and directors",
    count: 14,
    of_whom: [Subgroup { count: 1, also: [:nut_free] }],
  },
  Group {
    id: new_id,
    name: "Vegetarians",
    count: 12,
    needs: [:vegetarian],
    of_whom: [Subgroup { count: 2, also: [:gluten_free] }],
  },
  Group { id: new_id, name: "Hair and makeup", count: 5, needs: [:vegan] },
  Group {
    id: new_id,
    name: "Camera crew",
    count: 6,
    of_whom: [Subgroup { count: 1, also: [:vegetarian] }],
    eats_last: true,
  },
]

const dishes: List<Dish> = [
  Dish { id: new_id, name: "Beef short ribs", price: 186, per_tray: 12, trays: 2 },
  Dish {
    id: new_id,
    name: "Chicken shawarma",
    price: 142.50,
    per_tray: 12,
    trays: 2,
    marks: [:gluten_free, :nut_free, :halal],
  },
  Dish {
    id: new_id,
    name: "Spinach lasagna",
    price: 98,
    per_tray: 12,
    trays: 1,
    marks: [:vegetarian, :nut_free, :shellfish_free],
  },
  Dish {
    id: new_id,
    name: "Chickpea curry",
    price: 54,
    per_tray: 6,
    trays: 1,
    marks: [:vegetarian, :vegan, :gluten_free, :dairy_free],
  },
]
