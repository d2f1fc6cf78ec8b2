// What can happen at a buffet where people come in any order, and take any dish that suits them.
import ./crew { Party }
import ./diets
import ./matching
import ./serving { Offer, Serving }

part rush_proof

// However the queue has gone so far, anyone in this party who hasn't eaten finds a portion that
// suits them.
pub spec fn is_safe(parties: [Party], offers: [Offer], party: Int) -> Bool {
  require 0 <= party < parties.size

  every so_far: Serving {
    if identical(so_far.parties, parties) and identical(so_far.offers, offers) {
      not is_stranded(so_far, party)
    }
  }
}

pub spec fn is_stranded(so_far: Serving, party: Int) -> Bool {
  require 0 <= party < so_far.parties.size

  so_far.hungry[party] > 0 and every dish in 0..so_far.offers.size {
    if so_far.can_eat(party, dish) { so_far.spare[dish] == 0 }
  }
}

// The worst that the others can do to a party: they all come first, and take as much as they can
// from the dishes that it relies on. The result has no portions of any other dish, so what's spare
// is what the party finds.
pub fn worst_for(parties: [Party], offers: [Offer], party: Int) -> Serving {
  require 0 <= party < parties.size
  claim if result.spare.sum() >= parties[party].count { is_safe(parties, offers, party) }

  var others = parties.list()
  others[party].count = 0
  relied_on = offers.map(offer => {
    if diets.suits(offer.marks, parties[party].needs) {
      offer
    } else {
      Offer { ..offer, portions: 0 }
    }
  })

  worst = matching.best_serving(others, relied_on)
  proof enough_is_safe(parties, offers, party, worst)
  worst
}

// `missing` of the party go without, if the queue goes as `worst` does.
pub data Risk { party: Int, missing: Int, worst: Serving }

// Who could lose a lunch that the plan gives them, if nothing is held back. Those who eat last can
// only get ahead of each other.
pub fn risks(plan: Serving) -> List<Risk> {
  var found = List<Risk>()
  for at, party in plan.parties {
    ahead = plan.parties.map(other => {
      if other.eats_last and not party.eats_last { Party { ..other, count: 0 } } else { other }
    })

    worst = worst_for(ahead, plan.offers, at)
    left = worst.spare.sum()
    if left < plan.shares[at].sum() {
      found.push(Risk { party: at, missing: party.count - left, worst })
    }
  }

  found
}
