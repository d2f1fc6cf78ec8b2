// Who has had how much of what. A Serving can't be made or changed in a way that breaks its rules.
import ./crew { Party }
import ./diets { Need }

part serving_boxes_proof, serving_queue_proof

// All that's been ordered of one dish.
pub data Offer { portions: Size, marks: List<Need> }

// A party or a dish is known by its position, and `shares[party][dish]` is a number of portions.
pub type Serving {
  pub readonly parties: List<Party>,
  pub readonly offers: List<Offer>,
  pub readonly shares: List<List<Size>>,
  pub readonly hungry: List<Size>,
  pub readonly spare: List<Size>,
}
  claim @shares.size == @parties.size and @hungry.size == @parties.size
  claim @spare.size == @offers.size and every row in @shares { row.size == @offers.size }
  // No portion is counted for two people: each is either one person's, or spare.
  claim every dish, offer in @offers {
    column_total(@shares, dish) + @spare[dish] == offer.portions
  }
  // Each person either has one portion, or is counted as hungry.
  claim every party, row in @shares { row.sum() + @hungry[party] == @parties[party].count }
  // Nobody is matched to a dish unless it's marked as suiting all their needs.
  claim every party, row in @shares {
    every dish, share in row {
      if share > 0 { diets.suits(@offers[dish].marks, @parties[party].needs) }
    }
  }

pub spec fn column_total(shares: [List<Size>], dish: Int) -> Int {
  shares.sum(row => row.get(dish) else 0)
}

// Nobody has been served yet.
pub fn Serving.new(parties: [Party], offers: [Offer]) -> Serving {
  claim identical(result.parties, parties) and identical(result.offers, offers)

  Serving {
    parties,
    offers,
    shares: List.filled(parties.size, List.filled(offers.size, Size(0))),
    hungry: parties.map(party => party.count),
    spare: offers.map(offer => offer.portions),
  }
}

pub spec fn Serving.is_same_lunch(self, other: Serving) -> Bool {
  identical(@parties, other.parties) and identical(@offers, other.offers)
}

pub fn Serving.can_eat(self, party: Int, dish: Int) -> Bool {
  require 0 <= party < @parties.size and 0 <= dish < @offers.size

  diets.suits(@offers[dish].marks, @parties[party].needs)
}

// Gives a party more of a dish, or takes some back if `portions` is negative.
pub fn Serving.give(edit self, party: Int, dish: Int, portions: Int) {
  proved require 0 <= party < @parties.size and 0 <= dish < @offers.size and @can_eat(party, dish)
  proved require -@shares[party][dish] <= portions <= min(@hungry[party], @spare[dish])
  claim @is_same_lunch(old self)
  claim @hungry == (old @hungry).with_item_at(party, old @hungry[party] - portions)
  claim @spare == (old @spare).with_item_at(dish, old @spare[dish] - portions)

  @shares[party][dish] += portions
  @hungry[party] -= portions
  @spare[dish] -= portions
}

// Adds a second sitting, at which some who are still hungry share what's spare.
pub fn Serving.plus(self, rest: Serving) -> Serving {
  proved require rest.parties.size == @parties.size and rest.offers.size == @offers.size
  proved require every at, party in rest.parties {
    party.needs == @parties[at].needs and party.count <= @hungry[at]
  }

  proved require every at, offer in rest.offers {
    offer.marks == @offers[at].marks and offer.portions == @spare[at]
  }

  claim result.is_same_lunch(self)
  claim every party in 0..@parties.size {
    result.hungry[party] == @hungry[party] - rest.parties[party].count + rest.hungry[party]
      and every dish in 0..@offers.size {
        result.shares[party][dish] == @shares[party][dish] + rest.shares[party][dish]
      }
  }

  shares = List.filled_by(@parties.size, party => {
    List.filled_by(@offers.size, dish => Size(@shares[party][dish] + rest.shares[party][dish]))
  })

  Serving {
    parties: @parties,
    offers: @offers,
    shares,
    hungry: List.filled_by(@parties.size, party => Size(@hungry[party] - rest.shares[party].sum())),
    spare: rest.spare,
  }
}

// The same serving at a larger lunch, where more of one party have come and eaten `row`.
pub fn Serving.joined_by(
  self,
  party: Int,
  row: List<Size>,
  parties: List<Party>,
  offers: List<Offer>,
) -> Serving {
  proved require 0 <= party < @parties.size
  proved require parties.size == @parties.size
    and offers.size == @offers.size
    and row.size == offers.size
  proved require @parties[party].count + row.sum() <= parties[party].count
  proved require every at, it in parties {
    it.needs == @parties[at].needs and (at == party or it.count == @parties[at].count)
  }

  proved require every dish, offer in offers {
    offer.marks == @offers[dish].marks
      and (row[dish] == 0 or @can_eat(party, dish))
      and row[dish] <= @spare[dish] + offer.portions - @offers[dish].portions
  }

  claim identical(result.parties, parties) and identical(result.offers, offers)
  claim result.hungry
    == @hungry.with_item_at(party, parties[party].count - @shares[party].sum() - row.sum())
  claim every dish, offer in offers {
    result.spare[dish] == @spare[dish] + offer.portions - @offers[dish].portions - row[dish]
  }

  eaten = added(@shares[party], row)
  var shares = copy @shares, hungry = copy @hungry
  shares[party] = eaten
  hungry[party] = parties[party].count - eaten.sum()

  Serving {
    parties,
    offers,
    shares,
    hungry,
    spare: List.filled_by(
      offers.size,
      d => Size(@spare[d] + offers[d].portions - @offers[d].portions - row[d]),
    ),
  }
}

fn added(row: List<Size>, more: List<Size>) -> List<Size> {
  proved require row.size == more.size
    and every dish, share in row { share + more[dish] <= 1 << 56 }
  claim result.size == row.size and result.sum() == row.sum() + more.sum()
  claim every dish, share in row { result[dish] == share + more[dish] }

  List.filled_by(row.size, dish => Size(row[dish] + more[dish]))
}
