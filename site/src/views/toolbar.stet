import icons { Icon }
import widgets/menus
import ../desk
import ../rules/order { Order }
import ../rules/sample { sample_order }

pub view Toolbar() {
  <div class="row">
    <button
      class="ghost icon"
      aria-label="Undo"
      data-tip="Undo"
      disabled={not desk.can_undo}
      on.click={desk.undo_change()}
    >
      <Icon name={icons.undo_2}/>
    </button>
    <button
      class="ghost icon"
      aria-label="Redo"
      data-tip="Redo"
      disabled={not desk.can_redo}
      on.click={desk.redo_change()}
    >
      <Icon name={icons.redo_2}/>
    </button>
    <menus.Menu>
      view label() { "New order" <Icon name={icons.chevron_down}/> }
      <menus.MenuItem on.click={desk.start_next_day()}>
        "Same crew and menu, no trays"
      </menus.MenuItem>
      <menus.MenuItem on.click={desk.start_blank()}>"Blank order"</menus.MenuItem>
      <menus.MenuItem on.click={desk.start_sample()}>"Sample order"</menus.MenuItem>
    </menus.Menu>
    <button on.click={Window.print()}><Icon name={icons.printer}/>"Print"</button>
  </div>
}
