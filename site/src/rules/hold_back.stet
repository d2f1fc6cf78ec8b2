// Which portions to keep off the buffet, so that everyone else can be left to help themselves.
import ./crew { Party }
import ./rush
import ./serving { Offer, Serving }

// For each party, whether its share of the plan is kept back for it.
pub fn parties_to_hold(plan: Serving) -> List<Bool> {
  claim result.size == plan.parties.size
  claim every at, party in plan.parties {
    if party.eats_last { result[at] }
  }

  // The others all find something, in whatever order they come and whatever they choose.
  claim every at, is_held in result {
    is_held or rush.is_safe(queue(plan, result), buffet(plan, result), at)
  }

  var held = plan.parties.map(party => party.eats_last)
  loop {
    invariant every p, party in plan.parties {
      if party.eats_last { held[p] }
    }

    var is_settled = true
    for at in 0..plan.parties.size {
      invariant if is_settled {
        every p in 0..at {
          held[p] or rush.is_safe(queue(plan, held), buffet(plan, held), p)
        }
      }

      if not held[at] and not has_enough(queue(plan, held), buffet(plan, held), at) {
        held[at] = true
        is_settled = false
      }
    }

    if is_settled { return held }
  }
}

fn has_enough(parties: [Party], offers: [Offer], party: Int) -> Bool {
  require 0 <= party < parties.size
  claim if result { rush.is_safe(parties, offers, party) }

  rush.worst_for(parties, offers, party).spare.sum() >= parties[party].count
}

// The people who help themselves: all whom the plan feeds, unless their portions are held.
pub fn queue(plan: Serving, held: [Bool]) -> List<Party> {
  require held.size == plan.parties.size
  claim result.size == held.size
  claim every at, party in plan.parties {
    result[at].needs == party.needs
      and result[at].count == if held[at] { 0 } else { party.count - plan.hungry[at] }
  }

  claim never panics

  List.filled_by(held.size, at => {
    party = plan.parties[at]
    Party { ..party, count: if held[at] { 0 } else { party.count - plan.hungry[at] } }
  })
}

// What goes out on the table, which is everything that isn't held.
pub fn buffet(plan: Serving, held: [Bool]) -> List<Offer> {
  require held.size == plan.parties.size
  claim result.size == plan.offers.size

  // No portion is both held back and put out.
  claim every dish, offer in plan.offers {
    result[dish].marks == offer.marks
      and result[dish].portions + held_of(plan, held, dish, held.size) == offer.portions
  }

  claim never panics

  List.filled_by(plan.offers.size, dish => Offer {
    ..plan.offers[dish],
    portions: put_out(plan, held, dish),
  })
}

// The portions of a dish that are held for the first `count` parties.
pub spec fn held_of(plan: Serving, held: [Bool], dish: Int, count: Int) -> Int {
  require 0 <= count <= held.size
    and held.size == plan.parties.size
    and 0 <= dish < plan.offers.size

  if count == 0 { return 0 }
  held_of(plan, held, dish, count - 1)
    + if held[count - 1] { plan.shares[count - 1][dish] } else { 0 }
}

fn put_out(plan: Serving, held: [Bool], dish: Int) -> Size {
  require held.size == plan.parties.size and 0 <= dish < plan.offers.size
  claim result == plan.offers[dish].portions - held_of(plan, held, dish, held.size)
  claim never panics

  var portions: Int = plan.offers[dish].portions
  for party, row in plan.shares {
    invariant serving.column_total(plan.shares[party..], dish)
      <= portions
      <= plan.offers[dish].portions

    if held[party] { portions -= row[dish] }
  }

  portions
}
