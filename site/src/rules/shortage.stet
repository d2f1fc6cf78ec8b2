// Why people are left short.
import ./matching { positions }
import ./serving { Serving }

// These parties can eat only these dishes, and there are more people than portions. Which of them
// goes without can be a matter of choice, but how many do is not.
pub data Shortage { parties: List<Int>, dishes: List<Int>, people: Int, portions: Int }

// Every party that a best serving leaves hungry is in just one of these.
pub fn shortages(plan: Serving) -> List<Shortage> {
  var found = List<Shortage>()
  for party, hungry in plan.hungry {
    if hungry > 0 and not found.any(it => it.parties.has(party)) {
      found.push(shortage_around(plan, party))
    }
  }

  found
}

// Spreads from a hungry party to its dishes, to the others who have or want those, and so on.
fn shortage_around(plan: Serving, first: Int) -> Shortage {
  var parties: List<Int> = [first]
  loop {
    dishes = positions(plan.offers.size).filter(dish => {
      plan.offers[dish].portions > 0 and parties.any(party => plan.can_eat(party, dish))
    })

    rivals = positions(plan.parties.size).filter(party => {
      party == first or dishes.any(dish => competes_for(plan, party, dish))
    })

    if rivals.size == parties.size {
      people = parties.sum(party => plan.parties[party].count)
      portions = dishes.sum(dish => plan.offers[dish].portions)
      return Shortage { parties, dishes, people, portions }
    }

    parties = rivals
  }
}

fn competes_for(plan: Serving, party: Int, dish: Int) -> Bool {
  plan.shares[party][dish] > 0 or (plan.hungry[party] > 0 and plan.can_eat(party, dish))
}
