// Orders at the limit of 2,000 groups, in a real browser.
import json
import test_tabs { becomes_true, css, open_tab }
import ../page_helpers { store_order }
import ../rules/crew { Group }
import ../rules/order { Usd }
import ../rules/order_helpers { crowded_shoot }

with test_tabs

test "2,000 groups with two lines each open, and their trays are worked out" {
  set_time_limit(300s)
  tab = open_tab("/")

  // Asking this moves the test to Chromium, before the order is opened.
  _ = tab.memory()
  store_order(tab, crowded_shoot(2000, lines: 2, trays: 56))
  expect tab.texts(css(".verdict h2, #bill .total dd")) == ["Everyone eats", "$192,360.00"]
  expect tab.texts(css(".verdict p"))[0]
    == "There's a suitable portion for each person, with 160 left over."

  tab.click(css(".verdict > button:not(.suggestion)"))
  expect becomes_true(5s, () => tab.count(css("dialog .primary")) == 1)
  tab.click(css("dialog .primary"))
  [headline, total] = tab.texts(css(".verdict h2, #bill .total dd")) else panic("there are two")
  cost = Usd.read(total.replace("$", "").replace(",", "")) else panic("it's an amount")
  expect headline == "Everyone eats" and 168_250 <= cost < 192_360
}

// What the page holds for such an order, beyond what it holds for the sample.
fn memory_for(groups: Int, is_short: Bool, eats_last: Bool) -> Int {
  var order = crowded_shoot(groups, lines: 2, trays: groups / if is_short { 50 } else { 25 })
  for group in copy order.groups { order.put_group(Group { ..group, eats_last }) }
  tab = open_tab("/", browser: "for {groups}")
  before = tab.memory()
  store_order(tab, order)
  tab.memory() - before
}

test "four times the groups take no more than about four times the memory" {
  set_time_limit(300s)
  (is_short, eats_last) = each((false, false), (true, false), (false, true))
  expect memory_for(200, is_short, eats_last) < 5 * memory_for(50, is_short, eats_last)
}
