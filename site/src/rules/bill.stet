// What the production pays.
import fields
import ./crew { Group }
import ./order { Order, Price, Trays, TraySize, Usd }

pub data Line {
  dish_id: Int,
  name: Text,
  per_tray: TraySize,
  trays: Trays,
  price: Price,
  amount: Usd,
}

pub Line is fields.Fields

pub data Bill { lines: List<Line>, food: Usd, tax: Usd, delivery: Usd, total: Usd }

pub fn bill_for(order: Order) -> Bill {
  claim every line in result.lines {
    line.trays > 0 and line.amount.units == line.price.units * line.trays
  }

  claim result.lines.map(line => (line.dish_id, line.name, line.per_tray, line.trays, line.price))
    == order.dishes
      .filter(dish => dish.trays > 0)
      .map(dish => (dish.id, dish.name, dish.per_tray, dish.trays, dish.price))
  claim result.food.units == result.lines.sum(line => line.amount.units)

  // Every tray that's ordered is charged for, and only once.
  claim result.food.units == order.dishes.sum(dish => dish.price.units * dish.trays)

  // The tax is on the food, and is within half a cent of exact. A rate's unit is 0.001%.
  claim -50_000 < result.tax.units * 100_000 - result.food.units * order.tax_rate.units <= 50_000
  claim result.delivery == order.delivery
  claim result.total.units == result.food.units + result.tax.units + result.delivery.units

  var lines = List<Line>()
  for dish in order.dishes {
    if dish.trays == 0 { continue }
    lines.push(Line {
      dish_id: dish.id,
      name: dish.name,
      per_tray: dish.per_tray,
      trays: dish.trays,
      price: dish.price,
      amount: dish.price * dish.trays,
    })
  }

  food = lines.sum(line => line.amount)
  tax = food.mul_div(order.tax_rate.units, 100_000, :half_up) else panic("tax is at most 100%")
  Bill { lines, food, tax, delivery: order.delivery, total: food + tax + order.delivery }
}

// Two orders that differ only in their choices have the same bill, and the same cost per head.
pub proof fn choices_cost_nothing(order: Order, other: Order) {
  require other.dishes == order.dishes and other.details() == order.details()
  require other.groups.size == order.groups.size and every at, group in order.groups {
    other.groups[at] == Group { ..group, choice: other.groups[at].choice }
  }

  claim bill_for(other) == bill_for(order) and other.headcount() == order.headcount()
}

pub fn Bill.per_head(self, headcount: Int) -> Usd? {
  claim (result is none) == (headcount <= 0)

  // It's within half a cent of exact.
  claim if result is some(share) {
    -headcount <= 2 * (share.units * headcount - @total.units) <= headcount
  }

  if headcount > 0 { @total.div(headcount, :half_up) } else { none }
}
