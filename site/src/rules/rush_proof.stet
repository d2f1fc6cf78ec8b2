// Why a party that the worst rush leaves enough for is safe in every rush.
part of rush

// `worst` is a best serving of just the party's dishes, to everyone else.
spec fn is_worst(parties: [Party], offers: [Offer], party: Int, worst: Serving) -> Bool {
  0 <= party < parties.size
    and matching.is_best(worst)
    and identical(worst.parties, parties.with_item_at(party, Party { ..parties[party], count: 0 }))
    and worst.offers.size == offers.size
    and every dish, offer in offers {
      identical(worst.offers[dish].marks, offer.marks)
        and worst.offers[dish].portions
          == if diets.suits(offer.marks, parties[party].needs) { offer.portions } else { 0 }
    }
}

proof fn enough_is_safe(parties: [Party], offers: [Offer], party: Int, worst: Serving) {
  require is_worst(parties, offers, party, worst)
  claim if worst.spare.sum() >= parties[party].count { is_safe(parties, offers, party) }

  prove every so_far: Serving {
    if identical(so_far.parties, parties)
        and identical(so_far.offers, offers)
        and is_stranded(so_far, party) {
      worst.spare.sum() < parties[party].count
    }
  } by {
    stranding_shows(so_far, party, worst)
  }
}

// If the party is stranded, then what the others took from its dishes is a rival to `worst`, and
// leaves only what the party has eaten.
proof fn stranding_shows(so_far: Serving, party: Int, worst: Serving) {
  require is_worst(so_far.parties, so_far.offers, party, worst) and is_stranded(so_far, party)
  claim worst.spare.sum() < so_far.parties[party].count

  rival = so_far.without(party, worst.offers)
  prove rival.spare == so_far.shares[party]
  prove rival.is_same_lunch(worst)
  serving.balances(rival)
  serving.balances(worst)
}
