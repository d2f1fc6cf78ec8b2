import widgets/shortcuts { Command }
import widgets/toasts
import widgets/tooltips
import ./desk
import ./views/crew_list { CrewList }
import ./views/details_form { DetailsDialog }
import ./views/dish_form { DishDialog }
import ./views/dish_list { DishList }
import ./views/group_form { GroupDialog }
import ./views/hold_sheet { HoldSummary }
import ./views/paperwork { Paperwork }
import ./views/rehearsal { Rehearsal }
import ./views/slate { Slate }
import ./views/verdict { Verdict }
import ./views/work_out { WorkOutDialog }

// With more than this, it takes a noticeable time just to open a dialog over the page.
const many_parties = 500

type Shortcut = undo | redo

live commands = [
  Command { id: Shortcut.undo, label: "Undo", keys: "mod+z" },
  Command { id: Shortcut.redo, label: "Redo", keys: "mod+shift+z" },
]

fn run(shortcut: Shortcut) {
  match shortcut {
    :undo => desk.undo_change()
    :redo => desk.redo_change()
  }
}

view Page() {
  var listener = shortcuts.Listener()

  <div class="page" on.keydown={if @listener.press(event, @commands) is some(id) { run(id) }}>
    <Slate/>
    <main class.resting={work_out.is_open and desk.plan.parties.size > many_parties}>
      if desk.is_unreadable {
        <p class="alert warning">"Your saved order couldn't be read, so this is the sample."</p>
      }
      <div class="planner screen-only">
        <div class="column rail">
          <Verdict/>
          <HoldSummary/>
        </div>
        <CrewList/>
        <DishList/>
      </div>
      <Rehearsal/>
      <Paperwork/>
    </main>
    <DetailsDialog/>
    <GroupDialog/>
    <DishDialog/>
    <WorkOutDialog/>
    <tooltips.Tooltips/>
    <toasts.ToastList class="screen-only"/>
  </div>
}
