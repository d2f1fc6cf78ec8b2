// Who eats what, for an order.
part of order

// Who eats what, if nothing is chosen. Its dishes are in the same positions as the order's.
pub fn Order.plan(self) -> Serving {
  claim result.parties == crew.parties_of(@groups)
  claim result.offers.size == @dishes.size
  claim every at, dish in @dishes {
    result.offers[at].portions == dish.trays * dish.per_tray
      and result.offers[at].marks == dish.marks
  }

  claim matching.is_best(result) and matching.is_fair(result) and bottleneck.is_explained(result)

  offers = @dishes.map(dish => Offer { portions: dish.portions(), marks: dish.marks })
  matching.best_serving(crew.parties_of(@groups), offers)
}

// Who eats what, with the choices. The same people eat as in `plan`, which is all that advice
// needs.
pub fn Order.plan_as_chosen(self) -> Serving {
  claim boxes.feeds_the_same(@plan(), result)
  claim boxes.follows(result, result.parties.map(party => @choice_for(party)))
  claim if every group in @groups { group.choice is none } { result == @plan() }

  // Whatever is chosen, everyone who can be fed is, and the verdict's figures add up.
  claim matching.is_best(result) and matching.is_fair(result) and bottleneck.is_explained(result)

  // Nothing is left over that suits someone who's short.
  claim every party, hungry in result.hungry { hungry == 0 or rush.is_stranded(result, party) }

  plan = @plan()
  served = boxes.with_choices(plan, plan.parties.map(party => @choice_for(party)))
  proof bottleneck.same_hunger_is_explained(plan, served)
  served
}

// The position of the dish that was chosen for the party's group.
fn Order.choice_for(self, party: Party) -> Int? {
  claim every group in @groups {
    if group.id == party.group_id {
      match result {
        some(at) => 0 <= at < @dishes.size and @dishes[at].id == group.choice
        none => group.choice is none
      }
    }
  }

  group = try @groups.first_where(it => it.id == party.group_id)
  @dishes.find_where(dish => dish.id == group.choice)
}
