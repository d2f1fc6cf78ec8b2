// Why people are left short.
import ./matching { positions }
import ./serving { Serving }

// These parties can eat only these dishes, and there are more people than portions. Which of them
// goes without can be a matter of choice, but how many do is not.
pub data Shortage { parties: List<Int>, dishes: List<Int>, people: Int, portions: Int }

// Every party that a best serving leaves hungry is in just one of these.
pub fn shortages(plan: Serving) -> List<Shortage> {
  is_hungry = plan.hungry.map(hungry => hungry > 0)

  // All who are caught up in any shortage are found first. One of them may link two hungry parties,
  // by having the dish of one and being able to eat that of the other.
  var unplaced = spread(plan, is_hungry, is_hungry)
  var found = List<Shortage>()
  for first, hungry in plan.hungry {
    if hungry == 0 or not unplaced[first] { continue }
    members = spread(plan, List.filled_by(unplaced.size, party => party == first), unplaced)
    unplaced = List.filled_by(unplaced.size, party => unplaced[party] and not members[party])
    found.push(shortage_of(plan, members))
  }

  found
}

// Spreads from some parties to their dishes, to anyone who has those and any of the `rivals` who
// could eat them, and so on.
fn spread(plan: Serving, start: [Bool], rivals: [Bool]) -> List<Bool> {
  var members = start.list()
  loop {
    dishes = dishes_for(plan, members)
    more = List.filled_by(members.size, party => {
      members[party] or dishes.any(dish => {
        plan.shares[party][dish] > 0 or (rivals[party] and plan.can_eat(party, dish))
      })
    })

    if more == members { return members }
    members = more
  }
}

// The dishes on order that suit any of these parties.
fn dishes_for(plan: Serving, members: [Bool]) -> List<Int> {
  parties = positions(members.size).filter(party => members[party])
  positions(plan.offers.size).filter(dish => {
    plan.offers[dish].portions > 0 and parties.any(party => plan.can_eat(party, dish))
  })
}

fn shortage_of(plan: Serving, members: [Bool]) -> Shortage {
  parties = positions(members.size).filter(party => members[party])
  dishes = dishes_for(plan, members)
  people = parties.sum(party => plan.parties[party].count)
  portions = dishes.sum(dish => plan.offers[dish].portions)
  Shortage { parties, dishes, people, portions }
}
