// The production's itemized bill.
import extra/data_table
import ../desk
import ../rules/order { Percent }
import ./name { Name }
import ./words { dollars }

// A printed table can't be turned to its next page.
pub const every_row = data_table.Query { page_size: 0xffff_ffff }

pub view BillItems() {
  live columns = [
    data_table.column("name", "Dish", sortable: false, cell_class: "wrap"),
    data_table.column("trays", "Trays", sortable: false),
    data_table.column("price", "Each", sortable: false),
    data_table.column("amount", "Amount", sortable: false),
  ]
  live table = data_table.table(desk.charges.lines, line => "{line.dish_id}", @columns, every_row)

  charges = desk.charges

  <data_table.Table table={@table} label="Items" empty="Nothing is ordered yet." cards={false}>
    view cell(line, field) {
      match field {
        "name" => <span>
          <Name text={line.name}/> " " <small class="muted">"(serves {line.per_tray})"</small>
        </span>
        "trays" => "{line.trays}"
        "price" => "{dollars(line.price)}"
        else => "{dollars(line.amount)}"
      }
    }
  </data_table.Table>
  <dl class="sums">
    <div><dt>"Food"</dt><dd>{dollars(charges.food)}</dd></div>
    <div>
      <dt>"Tax on food, {percent(desk.current.tax_rate)}"</dt><dd>{dollars(charges.tax)}</dd>
    </div>
    <div><dt>"Delivery"</dt><dd>{dollars(charges.delivery)}</dd></div>
    <div class="total"><dt>"Total"</dt><dd>{dollars(charges.total)}</dd></div>
  </dl>
  if charges.per_head(desk.current.headcount()) is some(amount) {
    <p class="muted per-head">
      "About {dollars(amount)} a head, for {words.people(desk.current.headcount())}."
    </p>
  }
}

// A rate always has three decimal places, and the zeros at their end aren't worth printing.
fn percent(rate: Percent) -> Text {
  var text = "{rate}"
  while text.ends_with("0") { text.truncate(text.size - 1) }
  if text.ends_with(".") { text.truncate(text.size - 1) }
  "{text}%"
}

expect [percent(0), percent(9.5), percent(8.875), percent(100)] == ["0%", "9.5%", "8.875%", "100%"]
