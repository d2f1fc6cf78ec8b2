// What the servers keep off the buffet.
import fields
import ../desk
import ../rules/crew { Party }
import ../rules/diets
import ../rules/hold_back
import ../rules/lists { positions }
import ./dish_table { DishTable }
import ./name { Name }
import ./some_of { SomeOf }
import ./words

// The portions that are boxed for one party, with its share of each dish.
data Hold { key at: Int, party: Party, portions: Int, shares: List<Size> }

data DishCount { id: Int, name: Text, marks: Text, ordered: Int, held: Int, put_out: Int }
DishCount is fields.Fields

live holds = positions(desk.held.size)
  .map(at => {
    shares = desk.plan.shares[at]
    Hold { at, party: desk.plan.parties[at], portions: shares.sum(), shares }
  })
  .filter(hold => desk.held[hold.at] and hold.portions > 0)

live for_latecomers = @holds.filter(hold => hold.party.eats_last)
live for_diets = @holds.filter(hold => not hold.party.eats_last)

fn total(holds: [Hold]) -> Int { holds.sum(hold => hold.portions) }

fn dish_counts() -> List<DishCount> {
  buffet = hold_back.buffet(desk.plan, desk.held)
  var counts = List<DishCount>()
  for at, dish in desk.current.dishes {
    if dish.trays == 0 { continue }
    (ordered, put_out) = (dish.portions(), buffet[at].portions)
    counts.push(DishCount {
      id: dish.id,
      name: dish.name,
      marks: if dish.marks.is_empty() { "no special diets" } else { diets.describe(dish.marks) },
      ordered,
      held: ordered - put_out,
      put_out,
    })
  }

  counts
}

pub view HoldSummary() {
  if @holds.is_empty() { return }
  <section class="tile summary">
    <h3>"Portions to hold back"</h3>
    for group in desk.current.groups {
      held = total(@for_latecomers.filter(hold => hold.party.group_id == group.id))
      if held > 0 {
        <p><b>"{held} "</b><span>"for " <Name text={group.name}/> ", who eat last"</span></p>
      }
    }
    if not @for_diets.is_empty() {
      <p>
        <b>"{total(@for_diets)} "</b><span>"for diets whose trays others could empty first"</span>
      </p>
    }
    <a href="#hold-back">"See the hold-back sheet"</a>
  </section>
}

pub view HoldList() {
  hungry = desk.plan.hungry.sum()

  if hungry > 0 {
    <p class="alert danger">
      <span>"This order leaves {words.people(hungry)} without lunch: " <GoingWithout/> "."</span>
    </p>
  }
  <Labels title="For those who eat last" holds={@for_latecomers}/>
  <Labels title="For diets that could run out" holds={@for_diets}/>
  if @holds.is_empty() { <p>"There's nothing to hold back."</p> }
  <DishCounts/>
  if hungry == 0 and not @holds.is_empty() {
    <p class="muted promise">
      "Box and label these before the line opens. Everyone else can then take one portion of anything that suits them, in any order."
    </p>
  }
}

view GoingWithout() {
  for i, at in positions(desk.plan.parties.size).filter(at => desk.plan.hungry[at] > 0) key at {
    if i > 0 { ", " }
    <SomeOf party={desk.plan.parties[at]} count={desk.plan.hungry[at]}/>
  }
}

view Labels(title: Str, holds: [Hold]) {
  if holds.is_empty() { return }
  <div>
    <h4>"{title}: {words.portions(total(holds))}"</h4>
    for at, dish in desk.current.dishes {
      portions = holds.sum(hold => hold.shares[at])
      if portions == 0 { continue }
      <h5>"{portions} " <Name text={dish.name}/></h5>
      <ul class="bare labels">
        for hold in holds {
          if hold.shares[at] == 0 { continue }
          <li>
            <span>
              <strong>"{hold.shares[at]}"</strong>
              " for " <Name text={hold.party.name}/> " "
              <small class="muted">"({diets.describe(hold.party.needs)})"</small>
            </span>
          </li>
        }
      </ul>
    }
  </div>
}

view DishCounts() {
  <DishTable
    label="Portions by dish"
    rows={dish_counts()}
    id_of={count => count.id}
    headings={[("ordered", "Portions"), ("held", "Hold"), ("put_out", "Put out")]}
    empty="Nothing is ordered yet."
  >
    view name(count) {
      // The marks go under the name, since a column of their own would crowd out the counts.
      <span>
        <Name text={count.name}/> " " <small class="muted marks">"({count.marks})"</small>
      </span>
    }
  </DishTable>
}
