// Whether everyone eats. If they don't, it says who is short, why, and what to add.
import icons { Icon }
import ../desk
import ../rules/diets
import ../rules/shortage { Shortage, shortages }
import ./name { Name }
import ./suggestion_buttons { SuggestionButtons }
import ./words
import ./work_out

live hungry = desk.plan.hungry.sum()
live headcount = desk.current.headcount()
live is_fed = @hungry == 0 and @headcount > 0

live headline = if @headcount == 0 {
  "Nobody to feed yet"
} else if @hungry == 0 {
  "Everyone eats"
} else {
  "{words.people(@hungry)} left short"
}

pub view Verdict() {
  <section
    id="verdict"
    class="tile verdict"
    class.short={@hungry > 0}
    class.fed={@is_fed}
    tabindex="-1"
  >
    <h2 aria-live="polite">
      <Icon name={if @hungry > 0 { icons.triangle_alert } else { icons.utensils }}/>
      {@headline}
    </h2>
    if @headcount == 0 {
      <p>"Add the groups from the call sheet, and then some trays."</p>
    } else {
      if @hungry == 0 { <AllFed/> } else { <ShortageNotes/> }
      // Taking a suggestion can move this under the pointer, in the middle of a double click.
      <button on.click={if event.click_count < 2 { work_out.open() }}>
        <Icon name={icons.calculator}/>"Work out the trays"
      </button>
      if @hungry > 0 { <h3>"To fix it"</h3> }
      <SuggestionButtons/>
    }
  </section>
}

// Where the verdict has scrolled out of sight, this keeps its headline beside the trays.
pub view VerdictPill() {
  <a class="pill" class.short={@hungry > 0} class.fed={@is_fed} href="#verdict">{@headline}</a>
}

view AllFed() {
  <p>
    "There's a suitable portion for each person, with {desk.plan.spare.sum().with_commas()} left over."
  </p>
  if desk.held.has(true) {
    <p>"Hold back the portions below, and it won't matter who gets there first."</p>
  }
}

// However many are short, this list scrolls by itself and leaves the fixes in sight.
view ShortageNotes() {
  all = shortages(desk.plan)
  unsuited = all.filter(it => it.dishes.is_empty()).flat_map(it => it.parties)

  <div class="shortages" role="group" aria-label="Who's short" tabindex="0">
    if not unsuited.is_empty() {
      <ShortageNote class="unsuited" parties={unsuited}>
        "Nothing on order suits them."
      </ShortageNote>
    }
    for i, shortage in all key i {
      if shortage.dishes.is_empty() { continue }
      <ShortageNote parties={shortage.parties}><Reason shortage={shortage}/></ShortageNote>
    }
  </div>
}

view ShortageNote(parties: [Int], children: view(), ...div) {
  <div class="shortage" ...>
    <ul class="bare">
      for at in parties {
        if desk.plan.hungry[at] == 0 { continue }
        party = desk.plan.parties[at]
        <li>
          <strong><Name text={party.name}/> ": {desk.plan.hungry[at]} short"</strong>
          " ({diets.describe(party.needs)})"
        </li>
      }
    </ul>
    <p class="muted">children()</p>
  </div>
}

view Reason(shortage: Shortage) {
  "{words.people(shortage.people)} rely on the {words.portions(shortage.portions)} "
  if shortage.dishes.size > 1 and shortage.portions == desk.current.portions() {
    "in the whole order"
  } else {
    for i, at in shortage.dishes key at {
      if i == 0 { "of " } else { " and " }
      <Name text={desk.current.dishes[at].name}/>
    }
  }
  "."
}
