// Facts about any serving, for the proofs in rush_proof.stet and crowd_proof.stet of how badly a
// queue can go.
part of serving

// As many portions have gone as people have eaten.
pub proof fn balances(it: Serving) {
  claim it.offers.sum(offer => offer.portions) - it.spare.sum()
    == it.parties.sum(party => party.count) - it.hungry.sum()

  dishes = range_list(0, it.offers.size)

  sum_by_rows_or_columns(
    it.shares,
    dishes,
    (row, dish) => row.get(dish) else 0,
    row => row.sum(),
    dish => column_total(it.shares, dish),
  )
  prove every n in 0..=it.offers.size {
    it.offers[..n].sum(offer => offer.portions) - it.spare[..n].sum()
      == range_list(0, n).sum(dish => column_total(it.shares, dish))
  }
}

// The same serving, as if one party had stayed away and only the `kept` dishes had been ordered.
pub spec fn Serving.without(self, party: Int, kept: List<Offer>) -> Serving {
  require 0 <= party < @parties.size and kept.size == @offers.size
  require every dish, offer in kept {
    identical(offer.marks, @offers[dish].marks)
      and (offer.portions == 0 or offer.portions == @offers[dish].portions)
  }

  claim identical(result.parties, @parties.with_item_at(party, Party {
    ..@parties[party],
    count: 0,
  }))

  claim identical(result.offers, kept)
  claim every dish, offer in kept {
    result.spare[dish] == if offer.portions == 0 { 0 } else { @spare[dish] + @shares[party][dish] }
  }

  parties = @parties.with_item_at(party, Party { ..@parties[party], count: 0 })
  narrowed = @shares.map(row => kept_part(row, kept))
  prove every dish, offer in kept {
    column_total(narrowed, dish)
      == if offer.portions == 0 { 0 } else { column_total(@shares, dish) }
  }

  shares = narrowed.with_item_at(party, List.filled(kept.size, Size(0)))
  Serving {
    parties,
    offers: kept,
    shares,
    hungry: List.filled_by(parties.size, p => Size(parties[p].count - shares[p].sum())),
    spare: List.filled_by(kept.size, d => Size(kept[d].portions - column_total(shares, d))),
  }
}

spec fn kept_part(row: List<Size>, kept: List<Offer>) -> List<Size> {
  require row.size == kept.size
  claim result.size == row.size and result.sum() <= row.sum()
  claim every dish, offer in kept {
    result[dish] == if offer.portions == 0 { 0 } else { row[dish] }
  }

  List.filled_by(row.size, dish => if kept[dish].portions == 0 { Size(0) } else { row[dish] })
}
