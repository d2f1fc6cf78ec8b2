// One serving as a part of another, for the proof in boxes_proof.stet that no more could be boxed.
// It's a part of this module because no other can make a Serving.
part of serving

// Each party has all that it has in `earlier`, and perhaps more.
pub spec fn Serving.includes(self, earlier: Serving) -> Bool {
  @is_same_lunch(earlier) and every party, row in earlier.shares {
    every dish, share in row { share <= @shares[party][dish] }
  }
}

// Just what's been served since `earlier`, out of what was spare then.
pub spec fn Serving.minus(self, earlier: Serving) -> Serving {
  require @includes(earlier)
  claim result.parties.size == @parties.size and result.offers.size == @offers.size
  claim every at, party in result.parties {
    party.needs == @parties[at].needs and party.count == earlier.hungry[at] - @hungry[at]
  }

  claim every at, offer in result.offers {
    offer.marks == @offers[at].marks and offer.portions == earlier.spare[at]
  }

  claim every hungry in result.hungry { hungry == 0 }
  claim every party, row in result.shares {
    every dish, share in row { share == @shares[party][dish] - earlier.shares[party][dish] }
  }

  shares = List.filled_by(@parties.size, party => taken_from(@shares[party], earlier.shares[party]))
  prove every dish in 0..@offers.size {
    column_total(shares, dish) == column_total(@shares, dish) - column_total(earlier.shares, dish)
  }

  Serving {
    parties: List.filled_by(@parties.size, at => Party {
      ..@parties[at],
      count: Size(shares[at].sum()),
    }),
    offers: List.filled_by(@offers.size, at => Offer {
      ..@offers[at],
      portions: earlier.spare[at],
    }),
    shares,
    hungry: List.filled(@parties.size, Size(0)),
    spare: @spare,
  }
}

spec fn taken_from(row: List<Size>, less: List<Size>) -> List<Size> {
  require row.size == less.size and every dish, share in row { less[dish] <= share }
  claim result.size == row.size and result.sum() == row.sum() - less.sum()
  claim every dish, share in row { result[dish] == share - less[dish] }

  List.filled_by(row.size, dish => Size(row[dish] - less[dish]))
}
