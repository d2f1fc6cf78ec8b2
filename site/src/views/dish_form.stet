import unicode
import ../desk
import ../rules/order { Dish, Limits, NameTaken, Outdated, Price, Trays, TraySize, new_id }
import ./forms { AmountField, CountField, FormButtons, FormDialog, NeedPicker, OutdatedAlert }
import ./name { Name }

// The dish as it was when its form opened.
var opened: Dish? = none

pub fn open(dish: Dish) { @opened = dish }

pub fn open_new() {
  open(Dish { id: new_id, name: "", price: 0, per_tray: 12, trays: 1 })
}

pub view DishDialog() {
  if @opened is some(dish) {
    <FormDialog
      title={if dish.id == new_id { "New dish" } else { "Edit dish" }}
      on.close={@opened = none}
    >
      <DishForm key={dish.id} dish={dish} on.close={@opened = none}/>
    </FormDialog>
  }
}

const max_name_length = 60

type Refusal = outdated | name_taken(Text) | least_above_most

view DishForm(dish: Dish, on.close) {
  var name = dish.name
  var marks = dish.marks
  var refusal: Refusal? = none

  // A new dish's price starts blank, so that it can't reach the bill as free by an oversight.
  first_price = if dish.id == new_id { "" } else { "{dish.price}" }

  // A name may be over the limit by the number that it was given, and must still be editable.
  name_length = max(max_name_length, dish.name.utf16_size())

  fn save(price: Price, per_tray: TraySize, trays: Trays, least: Trays?, most: Trays?) {
    if (least, most) is (some(low), some(high)) and low > high {
      @refusal = :least_above_most
      return
    }

    edited = Dish {
      id: dish.id,
      name: unicode.trim(@name),
      price,
      per_tray,
      trays,
      marks: @marks,
      limits: Limits { least, most },
    }

    desk.save_dish(edited, dish) catch e {
      @refusal = match e {
        Outdated(_) => Refusal.outdated
        NameTaken(other) => Refusal.name_taken(other.name)
      }

      return
    }

    on.close()
  }

  fn remove() {
    desk.remove_dish(dish.id)
    on.close()
  }

  // allow(unchecked-edit): `save_dish` refuses a dish that has changed since the form opened.
  <form on.submit={save(form)}>
    <label>
      "Dish name"
      <input value={edit @name} required pattern=".*\\S.*" maxlength={name_length} autofocus/>
    </label>
    <div class="fields">
      <AmountField label="Price per tray ($)" name="price" start={first_price} prefix="$" required/>
      <CountField label="Portions per tray" name="per_tray" value={dish.per_tray} required/>
      <CountField label="Trays to order" name="trays" value={dish.trays} required/>
    </div>
    <div class="fields">
      <CountField label="At least" name="least" value={dish.limits.least}/>
      <CountField label="At most" name="most" value={dish.limits.most}/>
    </div>
    <small class="muted">
      "In trays, for suggestions and for working out the trays. Blank means no limit."
    </small>
    <NeedPicker legend="Diets that it suits" needs={edit @marks}/>
    <small class="muted">
      "Tick every one that applies. Nobody gets this dish unless all their needs are ticked."
    </small>
    if @marks.has(:vegan) and not @marks.has(:vegetarian) {
      <p class="alert warning">
        "Vegetarians won't be matched to it unless you tick Vegetarian too."
      </p>
    }
    match @refusal {
      some(:outdated) => <OutdatedAlert/>
      some(:name_taken(other)) => <p class="alert danger taken" role="alert">
        <span>
          "Not saved, because there's already a dish named “"
          <Name text={other}/>
          "”. Give this one another name."
        </span>
      </p>
      some(:least_above_most) => <p class="alert danger" role="alert">
        "Not saved, because “At least” is above “At most”."
      </p>
      none => {}
    }
    <FormButtons can_remove={dish.id != new_id} on.remove={remove()} on.close={on.close()}/>
  </form>
}
