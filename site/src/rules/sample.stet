import ./crew { Group, Subgroup }
import ./order { Dish, Order }

pub const production = "The Long Way Down, day 14"

// What a first visit shows. It has 66 portions for 58 people, and enough for each diet taken alone,
// but seven people rely on the six portions of curry.
pub fn sample_order() -> Order {
  Order {
    production,
    caterer: "Second Helping Catering",
    groups: [
      Group {
        id: 1,
        name: "Grips and electrics",
        count: 21,
        of_whom: [Subgroup { count: 3, also: [:halal] }],
      },
      Group {
        id: 2,
        name: "Cast and directors",
        count: 14,
        of_whom: [Subgroup { count: 1, also: [:nut_free] }],
      },
      Group {
        id: 3,
        name: "Vegetarians",
        count: 12,
        needs: [:vegetarian],
        of_whom: [Subgroup { count: 2, also: [:gluten_free] }],
      },
      Group { id: 4, name: "Hair and makeup", count: 5, needs: [:vegan] },
      Group {
        id: 5,
        name: "Camera crew",
        count: 6,
        of_whom: [Subgroup { count: 1, also: [:vegetarian] }],
        eats_last: true,
      },
    ],
    dishes: [
      Dish { id: 6, name: "Beef short ribs", price: 186, per_tray: 12, trays: 2 },
      Dish {
        id: 7,
        name: "Chicken shawarma",
        price: 142.50,
        per_tray: 12,
        trays: 2,
        marks: [:gluten_free, :nut_free, :halal],
      },
      Dish {
        id: 8,
        name: "Spinach lasagna",
        price: 98,
        per_tray: 12,
        trays: 1,
        marks: [:vegetarian, :nut_free, :shellfish_free],
      },
      Dish {
        id: 9,
        name: "Chickpea curry",
        price: 54,
        per_tray: 6,
        trays: 1,
        marks: [:vegetarian, :vegan, :gluten_free, :dairy_free],
      },
    ],
    delivery: 45,
    tax_rate: 9.5,
    next_id: 10,
  }
}
