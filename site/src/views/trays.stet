// A picture of one dish's trays, with each portion in the color of whoever gets it.
import ../rules/crew { Party }
import ../rules/pans
import ../rules/serving { Serving }
import ./colors
import ./name { Name }

// `held` says for each party whether its portions are kept off the buffet.
pub view TrayPicture(plan: Serving, dish: Int, per_tray: Size, held: [Bool]) {
  <div class="pans" aria-hidden="true">
    for i, pan in pans.pans_of(plan, dish, per_tray) key i {
      <div
        class="pan"
        class.stacked={pan.copies > 1}
        class.crowded={per_tray > 48}
        style.--columns={pans.columns_for(per_tray)}
      >
        for j, place in pan.places key j {
          if place is some(party) {
            <Portion party={plan.parties[party]} is_held={held[party]} position={j}/>
          } else {
            <i class="portion spare"></i>
          }
        }
        if pan.copies > 1 { <b>"×{pan.copies}"</b> }
      </div>
    }
  </div>
  <Legend plan={plan} dish={dish} held={held}/>
}

view Portion(party: Party, is_held: Bool, position: Int) {
  <i
    class="portion taken group-{colors.color_of(party.group_id)}"
    class.held={is_held}
    class.dimmed={colors.is_dimmed(party.group_id)}
    style.animation-delay="{min(position, 24) * 20}ms"
  ></i>
}

data Helping { key group_id: Int, name: Text, portions: Int = 0, held: Int = 0 }

fn helpings_by_group(plan: Serving, dish: Int, held: [Bool]) -> List<Helping> {
  var groups = Map<Int, Helping>()
  for at, party in plan.parties {
    share = plan.shares[at][dish]
    if share == 0 { continue }
    edit helping =
      groups.get_or_insert(party.group_id, Helping { group_id: party.group_id, name: party.name })
    helping.portions += share
    if held[at] { helping.held += share }
  }

  groups.values()
}

view Legend(plan: Serving, dish: Int, held: [Bool]) {
  <ul class="bare legend">
    for helping in helpings_by_group(plan, dish, held) {
      <li class="group-{colors.color_of(helping.group_id)}">
        <i class="portion" class.held={helping.held == helping.portions}></i>
        <span>
          "{helping.portions} " <Name text={helping.name}/>
          if helping.held == helping.portions {
            " (held)"
          } else if helping.held > 0 {
            " ({helping.held} held)"
          }
        </span>
      </li>
    }
    if plan.spare[dish] > 0 {
      <li><i class="portion spare"></i>"{plan.spare[dish]} left over"</li>
    }
  </ul>
}
