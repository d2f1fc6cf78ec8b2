// Wording that several views share.
import locale
import ../rules/order { Usd }

pub fn dollars(amount: Usd) -> Text { locale.money(amount, "USD") }
pub fn people(count: Int) -> Text { count.with_noun("person", "people") }
pub fn portions(count: Int) -> Text { count.with_noun("portion", "portions") }
pub fn trays(count: Int) -> Text { count.with_noun("tray", "trays") }

// What goes before each item of a list in a sentence, as in "Ann, Bo, and Cy".
pub fn joints(count: Size) -> List<Text> {
  locale.list(List.filled(count, "|")).split('|').list().map(joint => Text(joint))
}
