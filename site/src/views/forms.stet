// The parts that the forms share.
import widgets/dialog
import ../rules/diets { Need }

// A stray click outside doesn't close it, since that would lose a half-filled form.
pub view FormDialog(title: Str, on.close, children: view()) {
  <dialog.AlertDialog class="form-dialog" role="dialog" aria-label={title} on.close={on.close()}>
    <h2>{title}</h2>
    children()
  </dialog.AlertDialog>
}

pub view NeedPicker(legend: Str, edit needs: List<Need>, shows_legend: Bool = true) {
  fn set(need: Need, is_on: Bool) {
    @needs = Need.all.filter(it => if it == need { is_on } else { @needs.has(it) })
  }

  <fieldset class="needs">
    <legend class.sr-only={not shows_legend}>{legend}</legend>
    for need in Need.all {
      <label>
        <input type="checkbox" checked={@needs.has(need)} on.change={set(need, checked)}/>
        {need.label}
      </label>
    }
  </fieldset>
}

pub view OutdatedAlert() {
  <p class="alert danger" role="alert">
    "Not saved, because another tab has changed this. Cancel, and open it again to see how."
  </p>
}

pub view FormButtons(can_remove: Bool = false, on.remove, on.close) {
  <footer>
    if can_remove {
      <button type="button" class="ghost danger remove" on.click={on.remove()}>"Remove"</button>
    }
    <button type="button" on.click={on.close()}>"Cancel"</button>
    <button class="primary">"Save"</button>
  </footer>
}
