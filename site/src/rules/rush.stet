// What can happen at a buffet where people come in any order, and take any dish that suits them.
import ./crew { Party }
import ./diets
import ./matching
import ./serving { Offer, Serving }

part rush_proof

// However the queue has gone so far, anyone in this party who hasn't eaten finds a portion that
// suits them.
pub spec fn is_safe(parties: [Party], offers: [Offer], party: Int) -> Bool {
  require 0 <= party < parties.size

  every so_far: Serving {
    if identical(so_far.parties, parties) and identical(so_far.offers, offers) {
      not is_stranded(so_far, party)
    }
  }
}

pub spec fn is_stranded(so_far: Serving, party: Int) -> Bool {
  require 0 <= party < so_far.parties.size

  so_far.hungry[party] > 0 and every dish in 0..so_far.offers.size {
    if so_far.can_eat(party, dish) { so_far.spare[dish] == 0 }
  }
}

// Some way that the queue can go strands this many of the party, and none strands more.
pub spec fn is_most_stranded(parties: [Party], offers: [Offer], party: Int, count: Int) -> Bool {
  require 0 <= party < parties.size

  (any so_far: Serving {
    strands(so_far, parties, offers, party) and so_far.hungry[party] == count
  }) and strands_at_most(parties, offers, party, count)
}

// However the queue goes, no more than this many of the party are stranded.
pub spec fn strands_at_most(parties: [Party], offers: [Offer], party: Int, count: Int) -> Bool {
  require 0 <= party < parties.size

  every so_far: Serving {
    if strands(so_far, parties, offers, party) { so_far.hungry[party] <= count }
  }
}

pub spec fn strands(so_far: Serving, parties: [Party], offers: [Offer], party: Int) -> Bool {
  require 0 <= party < parties.size

  identical(so_far.parties, parties)
    and identical(so_far.offers, offers)
    and is_stranded(so_far, party)
}

// The worst that the others can do to a party: they all come first, and take as much as they can
// from the dishes that it relies on. The result has no portions of any other dish, so what's spare
// is what the party finds.
pub fn worst_for(parties: [Party], offers: [Offer], party: Int) -> Serving {
  require 0 <= party < parties.size
  claim is_safe(parties, offers, party) == (result.spare.sum() >= parties[party].count)
  claim is_safe(parties, offers, party)
    or is_most_stranded(parties, offers, party, parties[party].count - result.spare.sum())

  var others = parties.list()
  others[party].count = 0
  relied_on = offers.map(offer => {
    if diets.suits(offer.marks, parties[party].needs) {
      offer
    } else {
      Offer { ..offer, portions: 0 }
    }
  })

  worst = matching.best_serving(others, relied_on)
  proof none_is_worse(parties, offers, party, worst)
  proof worst_can_happen(parties, offers, party, worst)
  worst
}

// How the worst rush ends: the others eat as in `worst_for`, and the party finishes what they
// leave.
fn played_out(parties: [Party], offers: [Offer], party: Int) -> Serving {
  proved require 0 <= party < parties.size and not is_safe(parties, offers, party)
  claim strands(result, parties, offers, party)
  claim is_most_stranded(parties, offers, party, result.hungry[party])

  others = worst_for(parties, offers, party)
  others.joined_by(party, others.spare, parties, offers)
}

// `missing` of the party go without, if the queue goes as `worst` does.
pub data Risk { party: Int, missing: Int, worst: Serving }

// Who could lose a lunch that the plan gives them, if nothing is held back.
pub fn risks(plan: Serving) -> List<Risk> {
  claim every risk in result { is_real(plan, risk) }
  claim every risk in result { shows(risk.worst, risk.party, risk.missing) }
  claim every at in 0..plan.parties.size {
    can_lose_nothing(plan, at) or any risk in result { risk.party == at }
  }

  var found = List<Risk>()
  for at, party in plan.parties {
    line = in_line_with(plan.parties, party)
    left = worst_for(line, plan.offers, at).spare.sum()
    if left < plan.shares[at].sum() {
      worst = played_out(line, plan.offers, at)
      found.push(Risk { party: at, missing: party.count - left, worst })
    }
  }

  found
}

// Those who eat last can only get ahead of each other.
fn in_line_with(parties: [Party], party: Party) -> List<Party> {
  claim result.size == parties.size
  claim every at, other in parties {
    can_get_ahead = party.eats_last or not other.eats_last
    result[at].needs == other.needs
      and result[at].count == if can_get_ahead { other.count } else { 0 }
  }

  parties.map(other => {
    if other.eats_last and not party.eats_last { Party { ..other, count: 0 } } else { other }
  })
}

// Just this many of the party go without, and nothing that suits them is left over.
spec fn shows(worst: Serving, party: Int, missing: Int) -> Bool {
  0 <= party < worst.parties.size and worst.hungry[party] == missing and is_stranded(worst, party)
}

spec fn is_real(plan: Serving, risk: Risk) -> Bool {
  0 <= risk.party < plan.parties.size
    and risk.missing > plan.hungry[risk.party]
    and is_most_stranded(
      in_line_with(plan.parties, plan.parties[risk.party]),
      plan.offers,
      risk.party,
      risk.missing,
    )
}

spec fn can_lose_nothing(plan: Serving, party: Int) -> Bool {
  require 0 <= party < plan.parties.size

  line = in_line_with(plan.parties, plan.parties[party])
  strands_at_most(line, plan.offers, party, plan.hungry[party])
}
