// Wording that several views share.
import locale
import ../rules/order { Usd }

pub fn dollars(amount: Usd) -> Text { locale.money(amount, "USD") }
pub fn people(count: Int) -> Text { count.with_noun("person", "people") }
pub fn portions(count: Int) -> Text { count.with_noun("portion", "portions") }
pub fn trays(count: Int) -> Text { count.with_noun("tray", "trays") }

// What goes before each item of a list in a sentence. For "Ann, Bo, and Cy", the first three are
// "", ", " and ", and ".
pub fn joints(count: Size) -> List<Text> {
  // `locale.list` knows how the person's language joins a list, but it only joins text, and each of
  // our items is markup, with its name laid out apart. So it's given a stand-in for each item, and
  // this keeps what it puts between them.
  stand_in = "|"
  locale.list(List.filled(count, stand_in)).split_text(stand_in).list().map(joint => Text(joint))
}
