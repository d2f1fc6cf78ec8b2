// Wording that several views share.
import locale
import ../rules/order { Dish, Usd }

pub fn dollars(amount: Usd) -> Text { locale.money(amount, "USD") }
pub fn people(count: Int) -> Text { count.with_noun("person", "people") }
pub fn portions(count: Int) -> Text { count.with_noun("portion", "portions") }
pub fn trays(count: Int) -> Text { count.with_noun("tray", "trays") }

// A party's share of each dish, such as "6 Beef short ribs, 7 Chicken shawarma".
pub fn helpings(shares: [Size], dishes: [Dish]) -> Text {
  var parts = List<Text>()
  for at, share in shares {
    if share > 0 { parts.push("{share} {dishes[at].name}") }
  }

  parts.join(", ")
}
