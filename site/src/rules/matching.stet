// Matches portions to people. This is a maximum flow: each party in turn gets a sensible first
// helping, and then swaps make room for any of them who are left out, until no chain of swaps can.
import ./bottleneck { total_among }
import ./crew { Party }
import ./lists { positions }
import ./serving { Offer, Serving }

part matching_proof

// No way of serving the same trays to the same people leaves fewer of them hungry.
pub spec fn is_best(plan: Serving) -> Bool {
  every other: Serving {
    if other.is_same_lunch(plan) { plan.hungry.sum() <= other.hungry.sum() }
  }
}

// Those with more needs choose first, then those who eat last, and then those higher on the list.
pub spec fn chooses_before(parties: [Party], a: Int, b: Int) -> Bool {
  require 0 <= a < parties.size and 0 <= b < parties.size

  if parties[a].needs.size != parties[b].needs.size {
    parties[a].needs.size > parties[b].needs.size
  } else if parties[a].eats_last != parties[b].eats_last {
    parties[a].eats_last
  } else {
    a < b
  }
}

// This party, and all who choose before it.
pub spec fn up_to(parties: [Party], party: Int) -> List<Bool> {
  require 0 <= party < parties.size

  List.filled_by(parties.size, other => other == party or chooses_before(parties, other, party))
}

// No way of serving the trays feeds more of these parties, even if everyone else goes without.
pub spec fn is_best_for(plan: Serving, who: [Bool]) -> Bool {
  require who.size == plan.parties.size

  every other: Serving {
    if other.is_same_lunch(plan) {
      total_among(plan.hungry, who) <= total_among(other.hungry, who)
    }
  }
}

// Nobody goes short for the sake of someone who chooses after them.
pub spec fn is_fair(plan: Serving) -> Bool {
  every party in 0..plan.parties.size { is_best_for(plan, up_to(plan.parties, party)) }
}

pub fn best_serving(parties: [Party], offers: [Offer]) -> Serving {
  claim identical(result.parties, parties) and identical(result.offers, offers)
  claim is_best(result)
  claim is_fair(result)
  claim bottleneck.is_explained(result)

  // If the trays can feed everyone, this finds a way.
  claim every other: Serving {
    if other.is_same_lunch(result) and other.hungry.sum() == 0 { result.hungry.sum() == 0 }
  }

  claim terminates
  claim never panics except ["deep recursion"]

  // Each party starts with the dishes that have the fewest marks. So the people who eat anything
  // get the chicken, and leave the vegan curry for those who need it.
  dishes = positions(offers.size).sorted_by(dish => offers[dish].marks.size)

  var plan = Serving(parties, offers)
  var gone = List.filled(offers.size, false)
  queue = turns(parties)
  spec var served = List.filled(parties.size, false)
  for turn, party in queue {
    invariant is_stuck(plan, gone, served)
    invariant every p in 0..parties.size { served[p] == queue[..turn].has(p) }
    invariant every p in 0..parties.size {
      if served[p] { is_best_for(plan, up_to(parties, p)) }
    }

    spec before = plan
    serve_first_helping(edit plan, party, dishes)
    feed_by_swaps(edit plan, edit gone, party)
    prove every p in 0..parties.size { served[p] == chooses_before(parties, p, party) }
    proof earlier_turns_stand(before, plan, party)
    spec served = up_to(parties, party)
    proof stuck_is_best_for(plan, gone, served)
  }

  proof stuck_is_best(plan, gone, served)
  plan
}

fn turns(parties: [Party]) -> List<Int> {
  claim every party in result { 0 <= party < parties.size }
  claim every party in 0..parties.size { result.has(party) }
  claim every later in 0..result.size {
    every earlier in 0..later { chooses_before(parties, result[earlier], result[later]) }
  }

  positions(parties.size).sorted_by(at => (-parties[at].needs.size, not parties[at].eats_last, at))
}

fn serve_first_helping(edit plan: Serving, party: Int, dishes: [Int]) {
  proved require 0 <= party < plan.parties.size
  proved require every dish in dishes { 0 <= dish < plan.offers.size }
  claim feeds_only(old plan, plan, party)
  claim every dish, spare in (old plan).spare {
    if spare == 0 { is_untouched(old plan, plan, dish) }
  }

  for dish in dishes {
    if plan.hungry[party] == 0 { break }
    if plan.can_eat(party, dish) {
      plan.give(party, dish, min(plan.hungry[party], plan.spare[dish]))
    }
  }
}

// The search has tried every dish that this party can eat.
spec fn is_cornered(plan: Serving, tried: [Bool], party: Int) -> Bool {
  require 0 <= party < plan.parties.size and tried.size == plan.offers.size

  every dish in 0..tried.size {
    if plan.can_eat(party, dish) { tried[dish] }
  }
}

// The dish is all gone, and nobody who has it can swap to one that's untried.
spec fn is_dead_end(plan: Serving, tried: [Bool], dish: Int) -> Bool {
  require 0 <= dish < plan.offers.size and tried.size == plan.offers.size

  plan.spare[dish] == 0 and every party in 0..plan.parties.size {
    if plan.shares[party][dish] > 0 { is_cornered(plan, tried, party) }
  }
}

spec fn are_dead_ends(plan: Serving, tried: [Bool]) -> Bool {
  tried.size == plan.offers.size and every dish in 0..tried.size {
    if tried[dish] { is_dead_end(plan, tried, dish) }
  }
}

// No swap can help the parties that have been `served`, and the others have nothing yet.
spec fn is_stuck(plan: Serving, tried: [Bool], served: [Bool]) -> Bool {
  are_dead_ends(plan, tried)
    and served.size == plan.parties.size
    and every party, hungry in plan.hungry {
      if served[party] {
        hungry == 0 or is_cornered(plan, tried, party)
      } else {
        hungry == plan.parties[party].count
      }
    }
}

spec fn feeds_only(before: Serving, after: Serving, party: Int) -> Bool {
  after.is_same_lunch(before)
    and every other, hungry in before.hungry { other == party or after.hungry[other] == hungry }
}

spec fn is_untouched(before: Serving, after: Serving, dish: Int) -> Bool {
  require after.is_same_lunch(before) and 0 <= dish < before.offers.size

  after.spare[dish] == before.spare[dish] and every party in 0..before.parties.size {
    after.shares[party][dish] == before.shares[party][dish]
  }
}

// Feeds as many more of the party as swaps can make room for. A dish that was no use to one party
// is no use to the next, so it's marked as `gone` and never searched again.
fn feed_by_swaps(edit plan: Serving, edit gone: List<Bool>, party: Int) {
  proved require 0 <= party < plan.parties.size and are_dead_ends(plan, gone)
  claim feeds_only(old plan, plan, party)
  claim are_dead_ends(plan, gone) and adds_dead_ends(plan, old gone, gone)
  claim plan.hungry[party] == 0 or is_cornered(plan, gone, party)

  while plan.hungry[party] > 0 {
    invariant feeds_only(old plan, plan, party) and are_dead_ends(plan, gone)
    decreases plan.hungry[party]

    var tried = gone
    if find_room(edit plan, edit tried, party) is some(dish) {
      plan.give(party, dish, min(plan.hungry[party], plan.spare[dish]))
    } else {
      gone = tried
      return
    }
  }
}

// Finds an untried dish that suits `party` and has a portion to spare, if need be by moving those
// who have it to another dish, and so on down a chain. Nobody who was fed goes without.
fn find_room(edit plan: Serving, edit tried: List<Bool>, party: Int) -> Int? {
  proved require 0 <= party < plan.parties.size and tried.size == plan.offers.size
  decreases untried(tried)
  claim plan.is_same_lunch(old plan) and tried.size == (old tried).size
  claim untried(tried) <= untried(old tried)
  claim plan.hungry == (old plan).hungry
  claim every d in 0..tried.size {
    if (old tried)[d] { is_untouched(old plan, plan, d) }
  }

  claim match result {
    some(dish) => 0 <= dish < tried.size
      and not (old tried)[dish]
      and plan.can_eat(party, dish)
      and plan.spare[dish] > 0
    none => identical(plan, old plan)
      and is_cornered(plan, tried, party)
      and adds_dead_ends(plan, old tried, tried)
  }

  for dish in 0..plan.offers.size {
    invariant identical(plan, old plan) and adds_dead_ends(plan, old tried, tried)
    invariant untried(tried) <= untried(old tried)
    invariant every d in 0..dish {
      if plan.can_eat(party, d) { tried[d] }
    }

    if tried[dish] or not plan.can_eat(party, dish) { continue }
    if plan.spare[dish] > 0 { return dish }
    tried[dish] = true
    spec marked = tried
    for eater in 0..plan.parties.size {
      invariant identical(plan, old plan) and adds_dead_ends(plan, marked, tried)
      invariant every p in 0..eater {
        if plan.shares[p][dish] > 0 { is_cornered(plan, tried, p) }
      }

      if plan.shares[eater][dish] > 0 and find_room(edit plan, edit tried, eater) is some(instead) {
        moved = min(plan.shares[eater][dish], plan.spare[instead])
        plan.give(eater, dish, -moved)
        plan.give(eater, instead, moved)
        return dish
      }
    }
  }

  none
}

spec fn untried(tried: [Bool]) -> Int { tried.count(is_tried => not is_tried) }

// All that had been tried still has, and the dishes that have been tried since are dead ends.
spec fn adds_dead_ends(plan: Serving, earlier: [Bool], tried: [Bool]) -> Bool {
  earlier.size == tried.size and tried.size == plan.offers.size and every dish in 0..tried.size {
    if earlier[dish] {
      tried[dish]
    } else if tried[dish] {
      is_dead_end(plan, tried, dish)
    } else {
      true
    }
  }
}
