// This file keeps one rule: a suggestion does just what it said when it was pressed, or nothing.
// The wording is in suggestion_label.stet, and can be changed without knowing any of this.
//
// Between a press and its release, a typed number or another tab can change the order, and so the
// suggestions. Four things keep the rule then, and each is marked below with its number.
//
// 1. A button only ever stands for one suggestion. If that changes, the button is replaced.
// 2. A number that's being typed counts once its field loses the focus, which could move the button
//    from under the pointer. So the focus stays where it is until the press is over.
// 3. That number is saved first, and the suggestion is then taken just if it's still offered.
// 4. Taking one suggestion puts another under the pointer, which a double click mustn't take too.
import browser
import ../desk
import ../rules/suggestions { Suggestion }
import ./dish_form
import ./suggestion_label { SuggestionLabel }

// At most one button drops a tray. When (1) replaces it, this finds the new one for the keyboard.
const drop_button_id: HtmlName = "drop-tray"

pub view SuggestionButtons() {
  // (1) The key is the whole suggestion, and not its rank.
  for rank, suggestion in desk.offered key suggestion {
    <SuggestionButton suggestion={suggestion} is_first={rank == 0}/>
  }
}

view SuggestionButton(suggestion: Suggestion, is_first: Bool) {
  var button: HTMLElement? = none
  var is_pressed = false

  // (2) `.prevent` stops the press from taking the focus. This takes it afterward, whether the
  // press ends in a click or slides off the button.
  fn end_press() {
    @is_pressed = false
    if @button is some(button) { button.focus(prevent_scroll: true) }
  }

  fn click(click_count: Int) {
    end_press()

    // (4) Only the first click counts.
    if click_count < 2 { take_if_still_offered(suggestion) }
  }

  <button
    id={if suggestion is :drop_tray(_, _) { drop_button_id } else { none }}
    class="plain suggestion"
    class.best={is_first and suggestion is :add_trays(_, _, _, _)}
    on.mount={@button = element}
    on.mousedown.prevent={@is_pressed = true}
    on.mouseleave={if @is_pressed { end_press() }}
    on.click={click(event.click_count)}
  >
    <SuggestionLabel suggestion={suggestion}/>
  </button>
}

action take_if_still_offered(suggestion: Suggestion) {
  queue if running

  // (3) The field's change is handled only after the click that caused it, so this waits for that.
  // The desk then checks the suggestion against the newest saved order, in `Suggestion.apply`.
  await next_draw()
  desk.take_suggestion(suggestion)
  match suggestion {
    :add_trays(_, _, _, _) => {}
    :drop_tray(_, _) => if desk.offered is [:drop_tray(_, _)] { Window.focus(drop_button_id) }
    // The desk has changed nothing for this one, but has brought `offered` up to date.
    :add_dish(dish) => if desk.offered.has(suggestion) { dish_form.open(dish) }
  }
}
