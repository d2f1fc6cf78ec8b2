// Shows what a free-for-all could do to each party, beside what the plan gives them.
import widgets/tabs
import ../desk
import ../rules/diets
import ../rules/rush { Risk }
import ../rules/serving { Serving }
import ./colors
import ./crew_list { Figures }
import ./name { Name }
import ./trays { TrayPicture }
import ./words

pub view Rehearsal() {
  var chosen: Int? = none
  live risks = rush.risks(desk.plan).sorted_by(risk => -risk.missing)
  live shown = @risks.get(@risks.find_where(risk => risk.party == @chosen) else 0)

  if desk.current.headcount() == 0 or desk.current.portions() == 0 { return }
  <section class="column rehearsal screen-only" aria-labelledby="rehearsal-title">
    <hgroup>
      <h2 id="rehearsal-title">"What if others reach their tray first?"</h2>
      <p>
        "People take what looks good. This is the worst that the line could go, if you held nothing back."
      </p>
    </hgroup>
    if @shown is some(shown) {
      <div class="tile stage">
        <tabs.Tabs
          id="risks"
          class="risks"
          aria-label="Who's at risk"
          is_vertical={true}
          items={@risks.map(risk => risk.party)}
          selected={shown.party}
          on.select={@chosen = value}
        >
          view label(at) { <PartyName at={at}/> }
        </tabs.Tabs>
        <tabs.Panel id="risks" class="panel"><Takes key={shown.party} risk={shown}/></tabs.Panel>
      </div>
    } else {
      <p class="tile">"Nobody who has a portion can lose it to someone ahead of them."</p>
    }
  </section>
}

view PartyName(at: Int) {
  party = desk.plan.parties.get(at) else return

  <span class="name group-{colors.color_of(party.group_id)}">
    <Name text={party.name}/> " " <small>{diets.describe(party.needs)}</small>
  </span>
}

view Takes(risk: Risk) {
  <div class="takes">
    <Take
      title="Take 1: nothing is held back"
      plan={rush.played_out(desk.plan, risk)}
      held={desk.held.map(_ => false)}
      at={risk.party}
    />
    <Take
      title="Take 2: with the hold-back sheet"
      plan={desk.plan}
      held={desk.held}
      at={risk.party}
    />
  </div>
}

// How one party fares, and who has the portions of the dishes that suit it.
view Take(title: Str, plan: Serving, held: [Bool], at: Int) {
  (party, hungry) = (plan.parties[at], plan.hungry[at])

  <div class="take group-{colors.color_of(party.group_id)}">
    <h3>{title}</h3>
    <p class="outcome" class.danger={hungry > 0} class.success={hungry == 0}>
      if hungry > 0 {
        "No lunch for {hungry} of {party.count}"
      } else {
        "Lunch for {party.count} of {party.count}"
      }
    </p>
    <Figures fed={party.count - hungry} hungry={hungry}/>
    for position, dish in desk.current.dishes {
      if dish.trays == 0 or not plan.can_eat(at, position) { continue }
      <h4><Name text={dish.name}/></h4>
      <TrayPicture plan={plan} dish={position} per_tray={dish.per_tray} held={held}/>
    }
  </div>
}
