// Whole orders, from tiny to the largest, for the tests of the rules and of the page.
import random
import ./crew { Group, Subgroup }
import ./diets { Need }
import ./order { Dish, Limits, Order, Price, Trays, Usd, new_id }

pub fn order_of(groups: [Group], dishes: [Dish]) -> Order {
  var order = Order()
  for it in groups { order.put_group(it) }
  for it in dishes { order.put_dish(it) }
  order
}

pub fn group(name: Str, count: Int, needs: List<Need> = [], eats_last: Bool = false) -> Group {
  Group { id: new_id, name, count, needs, eats_last }
}

// A group for each headcount and diet, where their names don't matter.
pub fn numbered_groups(sizes: [(Int, List<Need>)]) -> List<Group> {
  List.filled_by(sizes.size, at => group("Group {at}", sizes[at].0, sizes[at].1))
}

pub fn dish(
  name: Str,
  price: Price,
  per_tray: Int,
  marks: List<Need> = [],
  limits: Limits = Limits {},
  trays: Trays = 0,
) -> Dish {
  Dish { id: new_id, name, price, per_tray, trays, marks, limits }
}

// One tray of a dish whose price doesn't matter.
pub fn one_tray(name: Str, portions: Int, marks: List<Need> = []) -> Dish {
  dish(name, 50, portions, marks, trays: 1)
}

pub fn two_hundred() -> Order {
  order_of(
    numbered_groups([
      (140, []),
      (24, [:vegetarian]),
      (9, [:vegan]),
      (11, [:gluten_free]),
      (13, [:halal]),
      (3, [:vegetarian, :gluten_free]),
    ]),
    [
      dish("Ribs", 186, 12, [:gluten_free], Limits { least: 3 }),
      dish("Shawarma", 142.50, 12, [:gluten_free, :halal]),
      dish("Salmon", 210, 10, [:gluten_free]),
      dish("Ziti", 130, 20, [], Limits { most: 3 }),
      dish("Lasagna", 98, 12, [:vegetarian], Limits { most: 4 }),
      dish("Peppers", 88, 8, [:vegetarian, :gluten_free]),
      dish("Noodles", 105, 10, [:vegetarian, :vegan]),
      dish("Curry", 78, 6, [:vegetarian, :vegan, :gluten_free, :halal]),
    ],
  )
}

// A shoot that's hard to search. Its trays are nearly the same size, and its portions cost within
// `spread` cents of each other. Each of the first eight dishes lacks a different mark, so people
// can rely on any set of them.
pub fn hard_shoot(seed: u32, people: Int, dishes: Int, spread: Int) -> Order {
  var rng = random.new(seed)
  (diets, fussiness, sizes) = (1 + rng.below(200), 1 + rng.below(7), 1 + rng.below(3))
  var groups = List.filled_by(diets, _ => {
    spared = Need.all[rng.below(8)]
    (people / diets, Need.all.filter(need => need != spared and rng.below(8) < fussiness))
  })

  groups.push((people % diets, []))
  menu = List.filled_by(dishes, at => {
    per_tray = 6 + rng.below(sizes)
    marks = Need.all.filter(need => if at < 8 { Int(need) != at } else { rng.below(4) > 0 })
    dish("Dish {at}", Usd.units(per_tray * 800 + rng.below(per_tray * spread + 1)), per_tray, marks)
  })

  // A group has at most 999 people.
  sizes_to_enter = groups.flat_map(((count, needs)) => {
    List.filled_by(count.ceil_div(999), at => (min(count - at * 999, 999), needs))
  })

  order_of(numbered_groups(sizes_to_enter), menu)
}

// Groups of ten, each with this many "of whom" lines of one person, and 30 dishes with one mark
// each.
pub fn crowded_shoot(groups: Int, lines: Int, trays: Int) -> Order {
  var order = Order()
  for i in 0..groups {
    of_whom = List.filled_by(lines, line => Subgroup { count: 1, also: [Need.all[(i + line) % 8]] })
    order.put_group(Group { id: new_id, name: "Group {i}", count: 10, of_whom })
  }

  for j in 0..30 {
    order.put_dish(
      dish("Dish {j}", Usd.units((100 + j) * 100), 12, [Need.all[j % 8]], trays: trays)
    )
  }

  order
}
