// The parts of the bill that aren't food.
import unicode
import ../desk
import ../rules/order { Percent, Price }
import ./forms { FormButtons, FormDialog }

var is_open = false

pub fn open() { @is_open = true }

pub view DetailsDialog() {
  if @is_open {
    <FormDialog title="Production and charges" on.close={@is_open = false}>
      <DetailsForm on.close={@is_open = false}/>
    </FormDialog>
  }
}

view DetailsForm(on.close) {
  var production = desk.current.production
  var caterer = desk.current.caterer
  var day = desk.current.day
  var delivery: Price? = desk.current.delivery
  var tax_rate: Percent? = desk.current.tax_rate

  fn save() {
    desk.set_details(
      unicode.trim(@production),
      unicode.trim(@caterer),
      @day,
      @delivery else 0,
      @tax_rate else 0,
    )
    on.close()
  }

  <form on.submit={save()}>
    <label>"Production" <input value={edit @production} maxlength="80" autofocus/></label>
    <label>"Caterer" <input value={edit @caterer} maxlength="80"/></label>
    <div class="fields">
      <label>"Shoot date" <input type="date" value={edit @day}/></label>
      <label>"Delivery ($)" <input inputmode="decimal" value={edit @delivery}/></label>
      <label>"Tax on food (%)" <input inputmode="decimal" value={edit @tax_rate}/></label>
    </div>
    <FormButtons on.close={on.close()}/>
  </form>
}
