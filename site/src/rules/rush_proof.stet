// Why the worst rush that's found can happen, and no rush is worse.
part of rush

// `worst` is a best serving of just the party's dishes, to everyone else.
spec fn is_worst(parties: [Party], offers: [Offer], party: Int, worst: Serving) -> Bool {
  0 <= party < parties.size
    and matching.is_best(worst)
    and identical(worst.parties, parties.with_item_at(party, Party { ..parties[party], count: 0 }))
    and worst.offers.size == offers.size
    and every dish, offer in offers {
      identical(worst.offers[dish].marks, offer.marks)
        and worst.offers[dish].portions
          == if diets.suits(offer.marks, parties[party].needs) { offer.portions } else { 0 }
    }
}

proof fn none_is_worse(parties: [Party], offers: [Offer], party: Int, worst: Serving) {
  require is_worst(parties, offers, party, worst)
  claim every so_far: Serving {
    if strands(so_far, parties, offers, party) {
      so_far.hungry[party] <= parties[party].count - worst.spare.sum()
    }
  } by {
    stranding_shows(so_far, party, worst)
  }
}

// If the party is stranded, then what the others took from its dishes is a rival to `worst`, and
// leaves only what the party has eaten.
proof fn stranding_shows(so_far: Serving, party: Int, worst: Serving) {
  require is_worst(so_far.parties, so_far.offers, party, worst) and is_stranded(so_far, party)
  claim so_far.hungry[party] <= so_far.parties[party].count - worst.spare.sum()

  rival = so_far.without(party, worst.offers)
  prove rival.spare == so_far.shares[party]
  prove rival.is_same_lunch(worst)
  serving.balances(rival)
  serving.balances(worst)
}

// The others eat as they do in `worst`, and then the party finishes what's left of its dishes.
proof fn worst_can_happen(parties: [Party], offers: [Offer], party: Int, worst: Serving) {
  require is_worst(parties, offers, party, worst)

  spec missing = parties[party].count - worst.spare.sum()
  claim missing <= 0 or any so_far: Serving {
    strands(so_far, parties, offers, party) and so_far.hungry[party] == missing
  }

  if missing > 0 {
    so_far = worst.joined_by(party, worst.spare, parties, offers)
    prove strands(so_far, parties, offers, party) and so_far.hungry[party] == missing
  }
}

// `quick` is a best serving of the party's dishes, to a crowd that's like the rest of the line.
proof fn crowd_leaves_as_much(line: [Party], offers: [Offer], party: Int, quick: Serving) {
  require 0 <= party < line.size and bottleneck.is_explained(quick)
  require identical(quick.offers, relied_on(offers, line[party].needs))
  require every menu: List<Offer> {
    gone = if crowd.is_suited(line[party].needs, menu) { 0 } else { line[party].count }
    crowd.unsuited(quick.parties, menu) == crowd.unsuited(line, menu) - gone
  }

  claim quick.spare.sum() == worst_for(line, offers, party).spare.sum()

  crowd.leave_as_much(quick, worst_for(line, offers, party))
}
