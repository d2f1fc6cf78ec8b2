import random

const plenty = 1_000_000_000

// Tries every number of trays of every item.
fn best_by_trying_all(items: [Item], demands: [Demand]) -> Basket? {
  var all: List<List<Int>> = [[]]
  for item in items {
    all = all.flat_map(counts => List.filled_by(item.room + 1, trays => counts + [trays]))
  }

  places = List.filled_by(items.size, at => at)
  all
    .filter(counts => demands.all(demand => {
      places.filter(at => demand.items[at]).sum(at => counts[at] * items[at].per_tray)
        >= demand.portions
    }))
    .map(counts => Basket {
      cost: places.sum(at => counts[at] * items[at].price),
      count: counts.sum(),
      trays: places.sorted_by(at => items[at].rank).map(at => counts[at]),
    })
    .min_by(it => (it.cost, it.count, it.trays.map(trays => -trays)))
}

// Prices and sizes are small, so that orders often tie.
fn drawn(seed: u32) -> (List<Item>, List<Demand>) {
  var rng = random.new(seed)
  size = rng.below(6)
  items = List.filled_by(size, rank => {
    Item { rank, price: rng.below(5), per_tray: 1 + rng.below(4), room: rng.below(5) }
  })

  demands = List.filled_by(rng.below(6), _ => {
    Demand { items: List.filled_by(size, _ => rng.below(4) > 0), portions: rng.below(12) - 2 }
  })

  (items.sorted_by(item => item.rate()), demands)
}

test "it finds what trying every order finds, ties included" (seed: u32) {
  (items, demands) = drawn(seed)
  best = best_by_trying_all(items, demands)
  found = search(items, demands, plenty, plenty)
  expect found.is_complete and found.best == best
  if best is some(basket) {
    expect search(items, demands, basket.cost, plenty).best == best
    expect items.is_empty() or search(items, demands, basket.cost - 1, plenty).best is none
  }
}

test "a search that's cut short says so" (seed: u32) {
  (items, demands) = drawn(seed)
  found = search(items, demands, plenty, each(0, 500, 1000, 3000))
  expect not found.is_complete or found.best == best_by_trying_all(items, demands)
}
