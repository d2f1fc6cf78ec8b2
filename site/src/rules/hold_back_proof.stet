// Why holding more never makes the queue less safe.
part of hold_back

proof fn holding_endangers_nobody(plan: Serving, held: [Bool], extra: Int) {
  require held.size == plan.parties.size and 0 <= extra < held.size and not held[extra]
  require not plan.parties[extra].eats_last

  spec more = held.with_item_at(extra, true)
  claim every party in 0..held.size {
    if party != extra and is_safe_with(plan, held, party) { is_safe_with(plan, more, party) }
  } by {
    prove every so_far: Serving {
      if rush.strands(so_far, queue(plan, more), buffet(plan, more), party) {
        so_far.hungry[party] <= plan.hungry[party] or not is_safe_with(plan, held, party)
      }
    } by {
      could_strand_anyway(plan, held, extra, party, so_far)
    }
  }
}

// Had their portions not been held, the `extra` party could have come first and taken those same
// ones.
proof fn could_strand_anyway(plan: Serving, held: [Bool], extra: Int, party: Int, so_far: Serving) {
  require held.size == plan.parties.size and 0 <= extra < held.size and not held[extra]
  require 0 <= party < held.size and party != extra and not plan.parties[extra].eats_last

  spec more = held.with_item_at(extra, true)

  require rush.strands(so_far, queue(plan, more), buffet(plan, more), party)

  claim so_far.hungry[party] <= plan.hungry[party] or not is_safe_with(plan, held, party)

  prove every dish in 0..plan.offers.size {
    held_of(plan, more, dish, held.size)
      == held_of(plan, held, dish, held.size) + plan.shares[extra][dish]
  }

  unheld = so_far.joined_by(extra, plan.shares[extra], queue(plan, held), buffet(plan, held))
  prove rush.strands(unheld, queue(plan, held), buffet(plan, held), party)
}

// Holding a party's portions takes them off the buffet, and as many of the party out of the line.
proof fn holding_takes_out(plan: Serving, held: [Bool], extra: Int) {
  require held.size == plan.parties.size and 0 <= extra < held.size and not held[extra]
  require not plan.parties[extra].eats_last

  spec more = held.with_item_at(extra, true)
  claim every dish, offer in buffet(plan, held) {
    buffet(plan, more)[dish].portions == offer.portions - plan.shares[extra][dish]
  }

  claim every menu: List<Offer> {
    gone = if crowd.is_suited(plan.parties[extra].needs, menu) {
      0
    } else {
      plan.shares[extra].sum()
    }

    crowd.unsuited(queue(plan, more), menu) == crowd.unsuited(queue(plan, held), menu) - gone
  }

  prove every dish in 0..plan.offers.size {
    held_of(plan, more, dish, held.size)
      == held_of(plan, held, dish, held.size) + plan.shares[extra][dish]
  }

  prove queue(plan, more) == queue(plan, held).with_item_at(extra, queue(plan, more)[extra])
}
