// Which portions to keep off the buffet, so that everyone else can be left to help themselves.
import ./crew { Party }
import ./crowd { crowd_of }
import ./rush
import ./serving { Offer, Serving }

part hold_back_proof

// With these portions held, as many of the party eat as the plan feeds, in whatever order the rest
// come and whatever they choose.
pub spec fn is_safe_with(plan: Serving, held: [Bool], party: Int) -> Bool {
  require held.size == plan.parties.size and 0 <= party < held.size

  rush.strands_at_most(queue(plan, held), buffet(plan, held), party, plan.hungry[party])
}

// Those who eat last, and any others who are held among the first `count` parties.
pub spec fn held_so_far(plan: Serving, held: [Bool], count: Int) -> List<Bool> {
  require held.size == plan.parties.size

  List.filled_by(held.size, at => plan.parties[at].eats_last or (at < count and held[at]))
}

// For each party, whether its share of the plan is kept back for it.
pub fn parties_to_hold(plan: Serving) -> List<Bool> {
  claim result.size == plan.parties.size
  claim every at, party in plan.parties {
    if party.eats_last { result[at] }
  }

  claim every at, is_held in result { is_held or is_safe_with(plan, result, at) }

  // Nothing is held without cause. Anyone else who's held could be stranded if only those who eat
  // last were, and still could once those above them on the list are.
  claim every at, party in plan.parties {
    if result[at] and not party.eats_last {
      not is_safe_with(plan, held_so_far(plan, result, 0), at)
        and not is_safe_with(plan, held_so_far(plan, result, at), at)
    }
  }

  claim terminates

  // One pass is enough, since holding a party's portions never puts another at risk.
  var held = plan.parties.map(party => party.eats_last)
  spec latecomers = held

  // These follow who's held, since working them out afresh for each party would be slow.
  var in_line = crowd_of(queue(plan, held)), offers = buffet(plan, held)
  for at in 0..plan.parties.size {
    invariant held.size == plan.parties.size and held == held_so_far(plan, held, at)
    invariant crowd.are_alike(in_line, queue(plan, held)) and identical(offers, buffet(plan, held))

    // Those who've been passed over stay safe, whoever is held after them.
    invariant every p in 0..at { held[p] or is_safe_with(plan, held, p) }
    invariant every p in 0..held.size {
      if not latecomers[p] and is_safe_with(plan, latecomers, p) {
        not held[p] and is_safe_with(plan, held, p)
      }
    }

    // Those who've been held were at risk when their turn came.
    invariant every p in 0..at {
      if held[p] and not latecomers[p] { not is_safe_with(plan, held_so_far(plan, held, p), p) }
    }

    if held[at] { continue }
    (party, boxed) = (plan.parties[at], plan.shares[at].sum())
    left = rush.left_for(party, in_line, offers)
    prove left == rush.worst_for(queue(plan, held), buffet(plan, held), at).spare.sum()
    if left < boxed {
      spec before = held
      proof holding_endangers_nobody(plan, held, at)
      proof holding_takes_out(plan, held, at)
      held[at] = true
      crowd.leave(edit in_line, party.needs, boxed)
      offers = List.filled_by(offers.size, dish => Offer {
        ..offers[dish],
        portions: offers[dish].portions - plan.shares[at][dish],
      })

      prove every p in 0..=at { held_so_far(plan, held, p) == held_so_far(plan, before, p) }
    }
  }

  prove held_so_far(plan, held, 0) == latecomers
  held
}

// The people who help themselves. Those who are short still come, and may take someone else's
// portion, unless they eat last.
pub fn queue(plan: Serving, held: [Bool]) -> List<Party> {
  require held.size == plan.parties.size
  claim result.size == held.size
  claim every at, party in plan.parties {
    result[at].needs == party.needs and if party.eats_last { result[at].count == 0 }
  }

  // Nobody stays away. Each person who doesn't eat last is in the line, or has a portion held.
  claim every at, party in plan.parties {
    boxed = if held[at] { plan.shares[at].sum() } else { 0 }
    party.eats_last or result[at].count + boxed == party.count
  }

  claim never panics

  List.filled_by(held.size, at => {
    party = plan.parties[at]
    unserved = if held[at] { plan.hungry[at] } else { party.count }
    Party { ..party, count: if party.eats_last { 0 } else { unserved } }
  })
}

// What goes out on the table, which is everything that isn't held.
pub fn buffet(plan: Serving, held: [Bool]) -> List<Offer> {
  require held.size == plan.parties.size
  claim result.size == plan.offers.size

  // No portion is both held back and put out.
  claim every dish, offer in plan.offers {
    result[dish].marks == offer.marks
      and result[dish].portions + held_of(plan, held, dish, held.size) == offer.portions
  }

  claim never panics

  List.filled_by(plan.offers.size, dish => Offer {
    ..plan.offers[dish],
    portions: put_out(plan, held, dish),
  })
}

// The portions of a dish that are held for the first `count` parties.
pub spec fn held_of(plan: Serving, held: [Bool], dish: Int, count: Int) -> Int {
  require 0 <= count <= held.size
    and held.size == plan.parties.size
    and 0 <= dish < plan.offers.size

  if count == 0 { return 0 }
  held_of(plan, held, dish, count - 1)
    + if held[count - 1] { plan.shares[count - 1][dish] } else { 0 }
}

fn put_out(plan: Serving, held: [Bool], dish: Int) -> Size {
  require held.size == plan.parties.size and 0 <= dish < plan.offers.size
  claim result == plan.offers[dish].portions - held_of(plan, held, dish, held.size)
  claim never panics

  var portions: Int = plan.offers[dish].portions
  for party, row in plan.shares {
    invariant serving.column_total(plan.shares[party..], dish)
      <= portions
      <= plan.offers[dish].portions

    if held[party] { portions -= row[dish] }
  }

  portions
}
