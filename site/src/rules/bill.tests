import ./order { Dish }
import ./sample { sample_order }

test "the sample's bill" {
  bill = bill_for(sample_order())
  expect bill.lines.map(line => line.amount) == [372, 285, 98, 54]

  // The exact tax is 76.855, and half a cent rounds up.
  expect (bill.food, bill.tax, bill.delivery, bill.total) == (809, 76.86, 45, 930.86)
  expect bill.per_head(58) == some(16.05)
  expect bill.per_head(0) is none
}

test "a dish with no trays isn't on the bill" {
  var order = sample_order()
  order.set_trays(7, 0)
  expect bill_for(order).lines.map(line => line.dish_id) == [6, 8, 9]
}

test "the largest line that can be entered" {
  var order = Order()
  order.tax_rate = 100
  order.put_dish(Dish { id: 1, name: "Caviar", price: 99_999.99, per_tray: 200, trays: 999 })
  expect bill_for(order).total == 199_799_980.02
}
