// The order that's open, which is saved in the browser, and all that follows from it.
import storage
import extra/undo { History }
import widgets/toasts
import ./rules/bill { bill_for }
import ./rules/cheapest { Proposal }
import ./rules/crew { Group }
import ./rules/hold_back
import ./rules/order { Details, Dish, Order, Trays }
import ./rules/sample { sample_order }
import ./rules/suggestions { Suggestion, suggestions_for }

// Undoing past another tab's change would erase that tab's work.
live store = storage.slot("order", sample_order(), on.outside_change: forget_history())
var history = History<Order>.new()

pub live current = @store.value
pub live plan = @current.plan_as_chosen()
pub live held = hold_back.parties_to_hold(@plan)
pub live offered = suggestions_for(@current)
pub live charges = bill_for(@current)
pub live is_unreadable = @store.is_unreadable
pub live can_undo = @history.can_undo()
pub live can_redo = @history.can_redo()

pub fn set_trays(dish_id: Int, trays: Trays) { change(it => it.set_trays(dish_id, trays)) }
pub fn take_suggestion(suggestion: Suggestion) { change(it => suggestion.apply(edit it)) }
pub fn apply_proposal(proposal: Proposal) { change(it => proposal.apply(edit it)) }
pub fn save_dish(dish: Dish, seen: Dish) { change(it => it.save_dish(dish, seen)) }
pub fn save_group(group: Group, seen: Group) { change(it => it.save_group(group, seen)) }

pub fn save_details(details: Details, seen: Details) {
  change(it => it.save_details(details, seen))
}

pub fn remove_dish(id: Int) { change(it => it.remove_dish(id), notice: "Dish removed") }

pub fn remove_group(id: Int) { change(it => it.remove_group(id), notice: "Group removed") }

const cleared = "The last order was cleared"

pub fn start_blank() { change(it => it.start_blank(), notice: cleared) }
pub fn start_sample() { change(it => it.start_sample(), notice: cleared) }
pub fn start_next_day() { change(it => it = it.next_day(), notice: cleared) }

pub fn undo_change() {
  offer_undo.stop()
  var restored = copy @current
  if @history.undo(edit restored) { restore(restored) }
}

pub fn redo_change() {
  var restored = copy @current
  if @history.redo(edit restored) { restore(restored) }
}

fn restore(order: Order) {
  shown = copy @current
  _ = save(it => if it == shown { it.restore(order) })
}

// Changes the newest saved order, and returns that as it was. It may not be the one that's shown,
// since a tab that's frozen doesn't hear another's saves.
fn save<E>(make_change: pure fn(edit Order) fails E) -> Order fails E {
  shown = copy @current
  before = @store.change(it => {
    newest = copy it
    make_change(edit it)
    newest
  })

  if before != shown { forget_history() }
  before
}

// A change that has a `notice` throws something away, so its toast offers to take it back.
fn change<E>(make_change: pure fn(edit Order) fails E, notice: Str? = none) fails E {
  before = save(make_change)
  if @current == before { return }
  @history.record(before)
  if notice is some(text) { offer_undo(text) } else { offer_undo.stop() }
}

// This is stopped by any later step, so that its button can't undo the wrong one.
action offer_undo(notice: Text) {
  restart if running

  if await toasts.show_with_button(notice, "Put it back") { undo_change() }
}

fn forget_history() {
  offer_undo.stop()
  @history.clear()
}
