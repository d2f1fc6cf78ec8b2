// Whether everyone eats. If they don't, it says who is short, why, and what to add.
import icons { Icon }
import ../desk
import ../rules/advice { TopUp }
import ../rules/diets
import ../rules/shortage { Shortage, shortages }
import ./dish_form
import ./words
import ./work_out

live hungry = desk.plan.hungry.sum()
live headcount = desk.current.headcount()
live is_fed = @hungry == 0 and @headcount > 0

live headline = if @headcount == 0 {
  "Nobody to feed yet"
} else if @hungry == 0 {
  "Everyone eats"
} else {
  "{words.people(@hungry)} left short"
}

pub view Verdict() {
  <section
    id="verdict"
    class="tile verdict"
    class.short={@hungry > 0}
    class.fed={@is_fed}
    tabindex="-1"
  >
    <h2 aria-live="polite">
      <Icon name={if @hungry > 0 { icons.triangle_alert } else { icons.utensils }}/>
      {@headline}
    </h2>
    if @headcount == 0 {
      <p>"Add the groups from the call sheet, and then some trays."</p>
    } else {
      if @hungry == 0 { <AllFed/> } else { <WhoIsShort/> }
      // Taking a suggestion can move this under the pointer, in the middle of a double click.
      <button on.click={if event.click_count < 2 { work_out.open() }}>
        <Icon name={icons.calculator}/>"Work out the trays"
      </button>
      if @hungry == 0 { <SpareTray/> } else { <Fixes/> }
    }
  </section>
}

// Where the verdict has scrolled out of sight, this keeps its headline beside the trays.
pub view VerdictPill() {
  <a class="pill" class.short={@hungry > 0} class.fed={@is_fed} href="#verdict">{@headline}</a>
}

view AllFed() {
  <p>
    "There's a suitable portion for each person, with {desk.plan.spare.sum().with_commas()} left over."
  </p>
  if desk.held.has(true) {
    <p>"Hold back the portions below, and it won't matter who gets there first."</p>
  }
}

view SpareTray() {
  if advice.spare_tray(desk.current) is some(dish) {
    <Suggestion on.accept={desk.take_suggestion(dish, dish.trays - 1)}>
      <Icon name={icons.minus}/>
      <strong>"Drop 1 tray of {dish.name}"</strong>
      <small>"Saves {words.dollars(dish.price)}, and still feeds everyone"</small>
    </Suggestion>
  }
}

// However many are short, this list scrolls by itself and leaves the fixes in sight.
view WhoIsShort() {
  all = shortages(desk.plan)
  unsuited = all.filter(it => it.dishes.is_empty()).flat_map(it => it.parties)

  <div class="shortages" role="group" aria-label="Who's short" tabindex="0">
    if not unsuited.is_empty() {
      <ShortageNote class="unsuited" parties={unsuited} reason="Nothing on order suits them."/>
    }
    for i, shortage in all key i {
      if shortage.dishes.is_empty() { continue }
      <ShortageNote parties={shortage.parties} reason={reason_for(shortage)}/>
    }
  </div>
}

view ShortageNote(parties: [Int], reason: Str, ...div) {
  <div class="shortage" ...>
    <ul class="bare">
      for at in parties {
        if desk.plan.hungry[at] == 0 { continue }
        party = desk.plan.parties[at]
        <li>
          <strong>"{party.name}: {desk.plan.hungry[at]} short"</strong>
          " ({diets.describe(party.needs)})"
        </li>
      }
    </ul>
    <p class="muted">{reason}</p>
  </div>
}

fn reason_for(shortage: Shortage) -> Text {
  names = shortage.dishes.map(at => desk.current.dishes[at].name)
  is_everything = names.size > 1 and shortage.portions == desk.current.portions()
  food = if is_everything { "in the whole order" } else { "of {names.join(" and ")}" }
  "{words.people(shortage.people)} rely on the {words.portions(shortage.portions)} {food}."
}

view Fixes() {
  <h3>"To fix it"</h3>
  for rank, top_up in advice.shortlist(desk.current) key top_up.dish.id {
    <TopUpButton top_up={top_up} is_best={rank == 0}/>
  }
  for i, dish in advice.missing_dishes(desk.current) key i {
    <Suggestion on.accept={dish_form.open(dish)}>
      <Icon name={icons.chef_hat}/>
      <strong>
        if dish.marks.is_empty() {
          "Add a main dish"
        } else {
          "Add a dish that's {diets.describe(dish.marks)}"
        }
      </strong>
      <small>"{words.trays(dish.trays)} of {words.portions(dish.per_tray)} would do"</small>
    </Suggestion>
  }
}

view TopUpButton(top_up: TopUp, is_best: Bool) {
  dish = top_up.dish
  who = if top_up.feeds == @hungry { "everyone" } else { "{top_up.feeds} more" }

  <Suggestion is_best={is_best} on.accept={desk.take_suggestion(dish, dish.trays + top_up.extra)}>
    <Icon name={icons.plus}/>
    <strong>"Add {words.trays(top_up.extra)} of {dish.name}"</strong>
    <small>"Feeds {who}, for {words.dollars(top_up.cost)}"</small>
  </Suggestion>
}

// Taking one suggestion puts another under the pointer, which a double click mustn't take too.
view Suggestion(is_best: Bool = false, on.accept, children: view()) {
  <button
    class="plain suggestion"
    class.best={is_best}
    on.click={if event.click_count < 2 { on.accept() }}
  >
    children()
  </button>
}
