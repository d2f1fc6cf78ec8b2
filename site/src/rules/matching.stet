// Matches portions to people. This is a maximum flow: each party in turn gets a sensible first
// helping, and then swaps make room for any of them who are left out, until no chain of swaps can.
import ./crew { Party }
import ./serving { Offer, Serving }

part matching_proof

// No way of serving the same trays to the same people leaves fewer of them hungry.
pub spec fn is_best(plan: Serving) -> Bool {
  every other: Serving {
    if other.is_same_lunch(plan) { plan.hungry.sum() <= other.hungry.sum() }
  }
}

pub fn best_serving(parties: [Party], offers: [Offer]) -> Serving {
  claim identical(result.parties, parties) and identical(result.offers, offers)
  claim is_best(result)

  // If the trays can feed everyone, this finds a way.
  claim every other: Serving {
    if other.is_same_lunch(result) and other.hungry.sum() == 0 { result.hungry.sum() == 0 }
  }

  claim terminates
  claim never panics except ["deep recursion"]

  // Each party starts with the dishes that have the fewest marks. So the people who eat anything
  // get the chicken, and leave the vegan curry for those who need it.
  dishes = positions(offers.size).sorted_by(dish => offers[dish].marks.size)

  var plan = Serving(parties, offers)
  var gone = List.filled(offers.size, false)
  for party in turns(parties) {
    serve_first_choices(edit plan, party, dishes)
    feed_by_swaps(edit plan, edit gone, party)
  }

  plan
}

// Those with the most needs choose first, and then those who eat last.
fn turns(parties: [Party]) -> List<Int> {
  positions(parties.size).sorted_by(at => (-parties[at].needs.size, not parties[at].eats_last, at))
}

fn serve_first_choices(edit plan: Serving, party: Int, dishes: [Int]) {
  for dish in dishes {
    if plan.hungry[party] == 0 { break }
    if plan.can_eat(party, dish) {
      plan.give(party, dish, min(plan.hungry[party], plan.spare[dish]))
    }
  }
}

pub fn positions(size: Size) -> List<Int> { List.filled_by(size, i => i) }

// The search has tried every dish that this party can eat.
spec fn is_cornered(plan: Serving, tried: [Bool], party: Int) -> Bool {
  require 0 <= party < plan.parties.size and tried.size == plan.offers.size

  every dish in 0..tried.size {
    if plan.can_eat(party, dish) { tried[dish] }
  }
}

// The dish is all gone, and nobody who has it can swap to one that's untried.
spec fn is_dead_end(plan: Serving, tried: [Bool], dish: Int) -> Bool {
  require 0 <= dish < plan.offers.size and tried.size == plan.offers.size

  plan.spare[dish] == 0 and every party in 0..plan.parties.size {
    if plan.shares[party][dish] > 0 { is_cornered(plan, tried, party) }
  }
}

spec fn is_stuck(plan: Serving, tried: [Bool]) -> Bool {
  tried.size == plan.offers.size
    and (every dish in 0..tried.size {
      if tried[dish] { is_dead_end(plan, tried, dish) }
    })
    and every party in 0..plan.parties.size {
      if plan.hungry[party] > 0 { is_cornered(plan, tried, party) }
    }
}

// Feeds as many more of the party as swaps can make room for. A dish that was no use to one party
// is no use to the next, so it's marked as `gone` and never searched again.
fn feed_by_swaps(edit plan: Serving, edit gone: List<Bool>, party: Int) {
  while plan.hungry[party] > 0 {
    var tried = gone
    if find_room(edit plan, edit tried, party) is some(dish) {
      plan.give(party, dish, min(plan.hungry[party], plan.spare[dish]))
    } else {
      gone = tried
      return
    }
  }
}

// Finds an untried dish that suits `party` and has a portion to spare, if need be by moving those
// who have it to another dish, and so on down a chain. Nobody who was fed goes without.
fn find_room(edit plan: Serving, edit tried: List<Bool>, party: Int) -> Int? {
  proved require 0 <= party < plan.parties.size and tried.size == plan.offers.size
  decreases untried(tried)
  claim plan.is_same_lunch(old plan) and tried.size == (old tried).size
  claim untried(tried) <= untried(old tried)
  claim plan.hungry == (old plan).hungry
  claim every p in 0..plan.parties.size {
    every d in 0..tried.size {
      if (old tried)[d] { plan.shares[p][d] == (old plan).shares[p][d] }
    }
  }

  claim match result {
    some(dish) => 0 <= dish < tried.size
      and not (old tried)[dish]
      and plan.can_eat(party, dish)
      and plan.spare[dish] > 0
    none => identical(plan, old plan)
      and is_cornered(plan, tried, party)
      and adds_dead_ends(plan, old tried, tried)
  }

  for dish in 0..plan.offers.size {
    invariant identical(plan, old plan) and adds_dead_ends(plan, old tried, tried)
    invariant untried(tried) <= untried(old tried)
    invariant every d in 0..dish {
      if plan.can_eat(party, d) { tried[d] }
    }

    if tried[dish] or not plan.can_eat(party, dish) { continue }
    if plan.spare[dish] > 0 { return dish }
    tried[dish] = true
    spec marked = tried
    for eater in 0..plan.parties.size {
      invariant identical(plan, old plan) and adds_dead_ends(plan, marked, tried)
      invariant every p in 0..eater {
        if plan.shares[p][dish] > 0 { is_cornered(plan, tried, p) }
      }

      if plan.shares[eater][dish] > 0 and find_room(edit plan, edit tried, eater) is some(instead) {
        moved = min(plan.shares[eater][dish], plan.spare[instead])
        plan.give(eater, dish, -moved)
        plan.give(eater, instead, moved)
        return dish
      }
    }
  }

  none
}

spec fn untried(tried: [Bool]) -> Int { tried.count(is_tried => not is_tried) }

// All that had been tried still has, and the dishes that have been tried since are dead ends.
spec fn adds_dead_ends(plan: Serving, earlier: [Bool], tried: [Bool]) -> Bool {
  earlier.size == tried.size and tried.size == plan.offers.size and every dish in 0..tried.size {
    if earlier[dish] {
      tried[dish]
    } else if tried[dish] {
      is_dead_end(plan, tried, dish)
    } else {
      true
    }
  }
}
