// The production's itemized bill.
import ../desk
import ../rules/order { Percent }
import ./dish_table { DishTable }
import ./name { Name }
import ./words { dollars }

pub view BillItems() {
  charges = desk.charges

  <DishTable
    label="Items"
    rows={charges.lines}
    id_of={line => line.dish_id}
    headings={[("trays", "Trays"), ("price", "Each"), ("amount", "Amount")]}
    empty="Nothing is ordered yet."
  >
    view name(line) {
      <span>
        <Name text={line.name}/> " " <small class="muted">"(serves {line.per_tray})"</small>
      </span>
    }
    view figure(line, field, plain) {
      match field {
        "price" => "{dollars(line.price)}"
        "amount" => "{dollars(line.amount)}"
        else => "{plain}"
      }
    }
  </DishTable>
  <dl class="sums">
    <div><dt>"Food"</dt><dd>{dollars(charges.food)}</dd></div>
    <div>
      <dt>"Tax on food, {percent(desk.current.tax_rate)}"</dt><dd>{dollars(charges.tax)}</dd>
    </div>
    <div><dt>"Delivery"</dt><dd>{dollars(charges.delivery)}</dd></div>
    <div class="total"><dt>"Total"</dt><dd>{dollars(charges.total)}</dd></div>
  </dl>
  if charges.per_head(desk.current.headcount()) is some(amount) {
    <p class="muted per-head">
      "About {dollars(amount)} a head, for {words.people(desk.current.headcount())}."
    </p>
  }
}

// A rate always has three decimal places, and the zeros at their end aren't worth printing.
fn percent(rate: Percent) -> Text {
  var text = "{rate}"
  while text.ends_with("0") { text.truncate(text.size - 1) }
  if text.ends_with(".") { text.truncate(text.size - 1) }
  "{text}%"
}

expect [percent(0), percent(9.5), percent(8.875), percent(100)] == ["0%", "9.5%", "8.875%", "100%"]
