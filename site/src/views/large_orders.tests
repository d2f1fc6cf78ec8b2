// Orders at the limit of 2,000 groups, in a real browser.
import json
import test_tabs { becomes_true, css, open_tab }
import ../rules/order { Usd }
import ../rules/shoots { crowded_shoot }

with test_tabs

test "2,000 groups with two lines each open, and their trays are worked out" {
  set_time_limit(300s)
  tab = open_tab("/")

  // Asking this moves the test to Chromium, before the order is opened.
  _ = tab.memory()
  tab.store(:local, "order", json.encode(crowded_shoot(2000, lines: 2, trays: 56)))
  expect tab.texts(css(".verdict h2, #bill .total dd")) == ["Everyone eats", "$192,360.00"]
  expect tab.texts(css(".verdict p"))[0]
    == "There's a suitable portion for each person, with 160 left over."

  tab.click(css(".verdict > button:not(.suggestion)"))
  expect becomes_true(5s, () => tab.count(css("dialog .primary")) == 1)
  tab.click(css("dialog .primary"))
  [headline, total] = tab.texts(css(".verdict h2, #bill .total dd")) else panic("there are two")
  cost = Usd.read(total.replace("$", "").replace(",", "")) else panic("it's an amount")
  expect headline == "Everyone eats" and 168_250 <= cost < 192_360
}
