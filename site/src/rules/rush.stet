// What can happen at a buffet where people come in any order, and take any dish that suits them.
import ./bottleneck
import ./crew { Party }
import ./crowd { crowd_of }
import ./diets { Need }
import ./matching
import ./serving { Offer, Serving }

part rush_proof

// However the queue has gone so far, anyone in this party who hasn't eaten finds a portion that
// suits them.
pub spec fn is_safe(parties: [Party], offers: [Offer], party: Int) -> Bool {
  require 0 <= party < parties.size

  every so_far: Serving {
    if identical(so_far.parties, parties) and identical(so_far.offers, offers) {
      not is_stranded(so_far, party)
    }
  }
}

pub spec fn is_stranded(so_far: Serving, party: Int) -> Bool {
  require 0 <= party < so_far.parties.size

  so_far.hungry[party] > 0 and every dish in 0..so_far.offers.size {
    if so_far.can_eat(party, dish) { so_far.spare[dish] == 0 }
  }
}

// Some way that the queue can go strands this many of the party, and none strands more.
pub spec fn is_most_stranded(parties: [Party], offers: [Offer], party: Int, count: Int) -> Bool {
  require 0 <= party < parties.size

  (any so_far: Serving {
    strands(so_far, parties, offers, party) and so_far.hungry[party] == count
  }) and strands_at_most(parties, offers, party, count)
}

// However the queue goes, no more than this many of the party are stranded.
pub spec fn strands_at_most(parties: [Party], offers: [Offer], party: Int, count: Int) -> Bool {
  require 0 <= party < parties.size

  every so_far: Serving {
    if strands(so_far, parties, offers, party) { so_far.hungry[party] <= count }
  }
}

pub spec fn strands(so_far: Serving, parties: [Party], offers: [Offer], party: Int) -> Bool {
  require 0 <= party < parties.size

  identical(so_far.parties, parties)
    and identical(so_far.offers, offers)
    and is_stranded(so_far, party)
}

// The worst that the others can do to a party: they all come first, and take as much as they can
// from the dishes that it relies on. The result has no portions of any other dish, so what's spare
// is what the party finds.
pub fn worst_for(parties: [Party], offers: [Offer], party: Int) -> Serving {
  require 0 <= party < parties.size
  claim is_safe(parties, offers, party) == (result.spare.sum() >= parties[party].count)
  claim is_safe(parties, offers, party)
    or is_most_stranded(parties, offers, party, parties[party].count - result.spare.sum())

  var others = parties.list()
  others[party].count = 0
  worst = matching.best_serving(others, relied_on(offers, parties[party].needs))
  proof none_is_worse(parties, offers, party, worst)
  proof worst_can_happen(parties, offers, party, worst)
  worst
}

fn relied_on(offers: [Offer], needs: [Need]) -> List<Offer> {
  offers.map(offer => {
    if diets.suits(offer.marks, needs) { offer } else { Offer { ..offer, portions: 0 } }
  })
}

// The portions that a party finds after the worst rush. It's as quick for a long line as for a
// short one, since it matches only the line's crowd.
pub fn left_for(party: Party, in_line: [Party], offers: [Offer]) -> Int {
  claim every line: List<Party> {
    every at, it in line {
      if crowd.are_alike(in_line, line) and it.needs == party.needs and it.count == party.count {
        result == worst_for(line, offers, at).spare.sum()
      }
    }
  }

  claim terminates

  var others = in_line.list()
  crowd.leave(edit others, party.needs, party.count)
  worst = matching.best_serving(others, relied_on(offers, party.needs))
  prove every line: List<Party> {
    every at, it in line {
      if crowd.are_alike(in_line, line) and it.needs == party.needs and it.count == party.count {
        worst.spare.sum() == worst_for(line, offers, at).spare.sum()
      }
    }
  } by {
    crowd_leaves_as_much(line, offers, at, worst)
  }

  worst.spare.sum()
}

// `missing` of the party go without, if the queue goes as badly as it can.
pub data Risk { party: Int, missing: Int }

// Who could lose a lunch that the plan gives them, if nothing is held back.
pub fn risks(plan: Serving) -> List<Risk> {
  claim every risk in result { is_real(plan, risk) }
  claim every at in 0..plan.parties.size {
    can_lose_nothing(plan, at) or any risk in result { risk.party == at }
  }

  early = crowd_of(in_line_with(plan.parties, eats_last: false))
  everyone = crowd_of(in_line_with(plan.parties, eats_last: true))
  var found = List<Risk>()
  for at, party in plan.parties {
    left = left_for(party, if party.eats_last { everyone } else { early }, plan.offers)
    prove left
      == worst_for(in_line_with(plan.parties, party.eats_last), plan.offers, at).spare.sum()
    if left < plan.shares[at].sum() { found.push(Risk { party: at, missing: party.count - left }) }
  }

  found
}

// How the worst rush ends for a party that's at risk: the others eat as in `worst_for`, and the
// party finishes what they leave.
pub fn played_out(plan: Serving, risk: Risk) -> Serving {
  require 0 <= risk.party < plan.parties.size

  spec its_line = in_line_with(plan.parties, plan.parties[risk.party].eats_last)

  // It can happen, and leaves nothing over that suits those who go without.
  claim if is_real(plan, risk) {
    strands(result, its_line, plan.offers, risk.party) and result.hungry[risk.party] == risk.missing
  }

  line = in_line_with(plan.parties, plan.parties[risk.party].eats_last)
  others = worst_for(line, plan.offers, risk.party)
  if others.spare.sum() >= line[risk.party].count { panic("a party that's safe has no risk") }
  others.joined_by(risk.party, others.spare, line, plan.offers)
}

// Those who eat last can only get ahead of each other.
fn in_line_with(parties: [Party], eats_last: Bool) -> List<Party> {
  claim result.size == parties.size
  claim every at, other in parties {
    can_get_ahead = eats_last or not other.eats_last
    result[at].needs == other.needs
      and result[at].count == if can_get_ahead { other.count } else { 0 }
  }

  parties.map(other => {
    if other.eats_last and not eats_last { Party { ..other, count: 0 } } else { other }
  })
}

spec fn is_real(plan: Serving, risk: Risk) -> Bool {
  0 <= risk.party < plan.parties.size
    and risk.missing > plan.hungry[risk.party]
    and is_most_stranded(
      in_line_with(plan.parties, plan.parties[risk.party].eats_last),
      plan.offers,
      risk.party,
      risk.missing,
    )
}

spec fn can_lose_nothing(plan: Serving, party: Int) -> Bool {
  require 0 <= party < plan.parties.size

  line = in_line_with(plan.parties, plan.parties[party].eats_last)
  strands_at_most(line, plan.offers, party, plan.hungry[party])
}
