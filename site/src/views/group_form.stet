import icons { Icon }
import unicode
import ../desk
import ../rules/crew { Group, Headcount, Subgroup }
import ../rules/diets { Need }
import ../rules/order { Outdated, new_id }
import ./forms { FormButtons, FormDialog, NeedPicker, OutdatedAlert }

// The group as it was when its form opened.
var opened: Group? = none

pub fn open(group: Group) { @opened = group }
pub fn open_new() { open(Group { id: new_id, name: "", count: 1 }) }

pub view GroupDialog() {
  if @opened is some(group) {
    <FormDialog
      title={if group.id == new_id { "New group" } else { "Edit group" }}
      on.close={@opened = none}
    >
      <GroupForm key={group.id} group={group} on.close={@opened = none}/>
    </FormDialog>
  }
}

// An "of whom" line, which may be half filled in.
data Line { key id: Int, count: Headcount?, also: List<Need> }

fn problem_with(count: Headcount?, needs: [Need], lines: [Line]) -> Text? {
  listed = lines.sum(line => Int(line.count else 0))
  if count is some(people) and listed > people {
    return "These lines come to {listed} people, but the group has only {people}."
  }

  at = try lines.find_where(line => diets.suits(needs, line.also))
  "Tick what else the people on line {at + 1} need, or remove that line."
}

view GroupForm(group: Group, on.close) {
  var name = group.name
  var count: Headcount? = if group.id == new_id { none } else { group.count }
  var needs = group.needs
  var eats_last = group.eats_last
  var picked = group.choice
  var lines = List.filled_by(group.of_whom.size, id => Line {
    id,
    count: group.of_whom[id].count,
    also: group.of_whom[id].also,
  })

  var next_line_id: Int = group.of_whom.size
  var was_refused = false
  var is_outdated = false
  live problem = problem_with(@count, @needs, @lines)

  // Another tab may remove the dish while the form is open.
  live choice: Int? = if desk.current.dishes.any(dish => dish.id == @picked) {
    @picked
  } else {
    none
  }

  fn add_line() {
    @lines.push(Line { id: @next_line_id, count: 1, also: [] })
    @next_line_id += 1
    @was_refused = false
  }

  fn save() {
    @was_refused = @problem is not none
    if @count is some(count) and not @was_refused {
      of_whom = @lines.filter_map(line => Subgroup { count: try line.count, also: line.also })
      edited = Group {
        id: group.id,
        name: unicode.trim(@name),
        count,
        needs: @needs,
        of_whom,
        eats_last: @eats_last,
        choice: @choice,
      }

      desk.save_group(edited, group) catch Outdated(_) {
        @is_outdated = true
        return
      }

      on.close()
    }
  }

  fn remove() {
    desk.remove_group(group.id)
    on.close()
  }

  <form on.submit={save()}>
    <div class="fields">
      <label>
        "Group name" <input value={edit @name} required pattern=".*\\S.*" maxlength="60" autofocus/>
      </label>
      <label>"How many people" <input inputmode="numeric" value={edit @count} required/></label>
    </div>
    <NeedPicker legend="All of them need" needs={edit @needs}/>
    for at, line in @lines {
      <OfWhom
        line={edit @lines[at]}
        number={at + 1}
        on.remove={@lines.retain(it => it.id != line.id)}
      />
    }
    if @lines.size > 1 {
      <small class="muted">
        "Put each person on one line only, with all their extra needs ticked."
      </small>
    }
    if @was_refused and @problem is some(problem) {
      <p class="alert danger" role="alert">{problem}</p>
    }
    <div>
      <button type="button" on.click={add_line()}>
        <Icon name={icons.plus}/>"Some of them have other needs"
      </button>
    </div>
    <label>
      <input type="checkbox" role="switch" checked={edit @eats_last}/>
      "They eat last, so hold their portions back"
    </label>
    if @eats_last {
      <label>
        "Box for them"
        <select value={@choice} on.change={@picked = value}>
          <option value="">"Anything"</option>
          for dish in desk.current.dishes { <option value={dish.id}>{dish.name}</option> }
        </select>
      </label>
      <small class="muted">
        "Those whom it suits get it as far as it goes, unless that would leave someone short."
      </small>
    }
    if @is_outdated { <OutdatedAlert/> }
    <FormButtons can_remove={group.id != new_id} on.remove={remove()} on.close={on.close()}/>
  </form>
}

view OfWhom(edit line: Line, number: Int, on.remove) {
  <div class="of-whom">
    <div class="row">
      "Of whom"
      <input
        inputmode="numeric"
        aria-label="People on line {number}"
        value={edit @line.count}
        required
      />
      "also need"
      <button
        type="button"
        class="ghost icon small end"
        aria-label="Remove line {number}"
        on.click={on.remove()}
      >
        <Icon name={icons.x}/>
      </button>
    </div>
    <NeedPicker legend="Other needs on line {number}" needs={edit @line.also} shows_legend={false}/>
  </div>
}
