// The parts of the bill that aren't food.
import unicode
import ../desk
import ../rules/order { Details, Outdated, Percent, Price }
import ./forms { AmountField, Field, FormButtons, FormDialog, OutdatedAlert }

// The details as they were when their form opened.
var opened: Details? = none

pub fn open() { @opened = desk.current.details() }

pub view DetailsDialog() {
  if @opened is some(details) {
    <FormDialog title="Production and charges" on.close={@opened = none}>
      <DetailsForm details={details} on.close={@opened = none}/>
    </FormDialog>
  }
}

view DetailsForm(details: Details, on.close) {
  var production = details.production
  var caterer = details.caterer
  var day = details.day
  var is_outdated = false

  fn save(delivery: Price?, tax_rate: Percent?) {
    edited = Details {
      production: unicode.trim(@production),
      caterer: unicode.trim(@caterer),
      day: @day,
      delivery: delivery else 0,
      tax_rate: tax_rate else 0,
    }

    desk.save_details(edited, details) catch Outdated(_) {
      @is_outdated = true
      return
    }

    on.close()
  }

  // allow(unchecked-edit): `save_details` refuses details that have changed since the form opened.
  <form on.submit={save(form)}>
    <label>"Production" <input value={edit @production} maxlength="80" autofocus/></label>
    <label>"Caterer" <input value={edit @caterer} maxlength="80"/></label>
    <div class="fields">
      <Field label="Shoot date"><input type="date" value={edit @day}/></Field>
      <AmountField label="Delivery ($)" name="delivery" start="{details.delivery}" prefix="$"/>
      <AmountField label="Tax on food (%)" name="tax_rate" start="{details.tax_rate}" suffix="%"/>
    </div>
    if @is_outdated { <OutdatedAlert/> }
    <FormButtons on.close={on.close()}/>
  </form>
}
