// The groups, with a figure for each person and what they're matched to.
import icons { Icon }
import ../desk
import ../rules/crew { Group, Party }
import ../rules/diets
import ../rules/lists { positions }
import ./colors
import ./group_form
import ./name { Name }

const max_figures = 60

// The positions in the plan of each group's parties.
live parties_by_group = positions_by_group(desk.plan.parties)

fn positions_by_group(parties: [Party]) -> Map<Int, List<Int>> {
  var found = Map<Int, List<Int>>()
  for at, party in parties { found.get_or_insert(party.group_id, []).push(at) }
  found
}

pub view CrewList() {
  <section class="column" aria-labelledby="crew-title" tabindex="-1">
    <header>
      <h2 id="crew-title">"Who's eating"</h2>
      <button on.click={group_form.open_new()}><Icon name={icons.plus}/>"Add group"</button>
    </header>
    if desk.current.groups.is_empty() {
      <p class="empty">
        "Nobody yet. Add a group, such as twelve vegetarians, two of whom also avoid gluten."
      </p>
    }
    for group in desk.current.groups {
      <GroupCard
        group={group}
        parties={@parties_by_group.get(group.id) else panic("every group has a party")}
      />
    }
  </section>
}

view GroupCard(group: Group, parties: [Int]) {
  <article
    class="tile group group-{colors.color_of(group.id)}"
    on.pointerenter={colors.spotlight(group.id)}
    on.pointerleave={colors.spotlight(none)}
  >
    <header>
      <h3><Name text={group.name}/> " " <span class="muted">"· {group.count}"</span></h3>
      if group.eats_last { <span class="badge">"Eats last"</span> }
      <button
        class="ghost icon small"
        aria-label="Edit {group.name}"
        on.click={group_form.open(group)}
      >
        <Icon name={icons.pencil}/>
      </button>
    </header>
    if desk.current.dishes.first_where(it => it.id == group.choice) is some(dish) {
      <small class="choice">"Box for them: " <strong><Name text={dish.name}/></strong></small>
    }
    for line, at in parties key line {
      (party, hungry) = (desk.plan.parties[at], desk.plan.hungry[at])
      <div class="party">
        <Figures fed={party.count - hungry} hungry={hungry}/>
        <p>
          "{party.count} × {diets.describe(party.needs)}"
          if hungry < party.count {
            <span class="muted">" → " <Helpings shares={desk.plan.shares[at]}/></span>
          }
          if hungry > 0 { <strong class="danger">" · {hungry} short"</strong> }
        </p>
      </div>
    }
  </article>
}

// A party's share of each dish, such as "6 Beef short ribs, 7 Chicken shawarma".
view Helpings(shares: [Size]) {
  for i, at in positions(shares.size).filter(at => shares[at] > 0) key at {
    if i > 0 { ", " }
    "{shares[at]} " <Name text={desk.current.dishes[at].name}/>
  }
}

// The words beside these give the same numbers, so a screen reader skips them.
pub view Figures(fed: Int, hungry: Int) {
  <div class="figures" aria-hidden="true">
    for _ in 0..min(fed, max_figures) { <i class="figure"></i> }
    if fed > max_figures { <small>"+{fed - max_figures}"</small> }
    for _ in 0..min(hungry, max_figures) { <i class="figure hungry"></i> }
    if hungry > max_figures { <small class="danger">"+{hungry - max_figures}"</small> }
  </div>
}
