// The parts that the forms share.
import unicode
import widgets/dialog
import ../rules/diets { Need }

// A stray click outside doesn't close it, since that would lose a half-filled form.
pub view FormDialog(title: Str, on.close, children: view()) {
  <dialog.AlertDialog class="form-dialog" role="dialog" aria-label={title} on.close={on.close()}>
    <h2>{title}</h2>
    children()
  </dialog.AlertDialog>
}

pub view NeedPicker(legend: Str, edit needs: List<Need>, shows_legend: Bool = true) {
  fn set(need: Need, is_on: Bool) {
    @needs = Need.all.filter(it => if it == need { is_on } else { @needs.has(it) })
  }

  <fieldset class="needs">
    <legend class.sr-only={not shows_legend}>{legend}</legend>
    for need in Need.all {
      <label>
        <input type="checkbox" checked={@needs.has(need)} on.change={set(need, checked)}/>
        {need.label}
      </label>
    }
  </fieldset>
}

// A number that may be typed with its unit, as in "$54" or "9.5%". Its form reads it by name and
// without the unit, so it can still have commas, or the decimal mark of the person's language.
pub view AmountField(label: Str, start: Str, prefix: Str = "", suffix: Str = "", ...input) {
  var typed: Text = start

  <Field label={label}>
    <input
      inputmode="decimal"
      value={edit @typed}
      form-value={without_unit(@typed, prefix, suffix)}
      ...
    />
  </Field>
}

pub view CountField(label: Str, ...input) {
  <Field label={label}><input inputmode="numeric" .../></Field>
}

// A form puts a field's message after its label, and this keeps the two in one cell of a row.
pub view Field(label: Str, children: view()) {
  <div><label>{label} children()</label></div>
}

fn without_unit(typed: Str, prefix: Str, suffix: Str) -> Text {
  entry = unicode.trim(typed)
  rest = entry.strip_prefix(prefix) else entry
  number = unicode.trim(rest.strip_suffix(suffix) else rest)

  // A unit by itself is a mistake, and not a blank.
  if number.is_empty() { entry } else { number }
}

pub view OutdatedAlert() {
  <p class="alert danger" role="alert">
    "Not saved, because another tab has changed this. Cancel, and open it again to see how."
  </p>
}

pub view FormButtons(can_remove: Bool = false, on.remove, on.close) {
  <footer>
    if can_remove {
      <button type="button" class="ghost danger remove" on.click={on.remove()}>"Remove"</button>
    }
    <button type="button" on.click={on.close()}>"Cancel"</button>
    <button class="primary">"Save"</button>
  </footer>
}
