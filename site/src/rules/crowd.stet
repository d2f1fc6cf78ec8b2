// Everyone in a line, counted by diet. How much they can eat between them doesn't depend on whose
// groups they're in, and there are far fewer diets than there can be parties.
import ./bottleneck
import ./crew { Party }
import ./diets { Need }
import ./matching
import ./serving { Offer, Serving }

part crowd_proof

// Whichever dishes are put out, as many in each line can eat none of them.
pub spec fn are_alike(line: [Party], other: [Party]) -> Bool {
  every menu: List<Offer> { unsuited(line, menu) == unsuited(other, menu) }
}

pub spec fn unsuited(line: [Party], menu: [Offer]) -> Int {
  line.sum(party => if is_suited(party.needs, menu) { 0 } else { party.count })
}

pub spec fn is_suited(needs: [Need], menu: [Offer]) -> Bool {
  any offer in menu { diets.suits(offer.marks, needs) }
}

// One party for each diet, in the order that the diets first come in the line.
pub fn crowd_of(line: [Party]) -> List<Party> {
  claim are_alike(result, line)
  claim terminates

  var crowd = List<Party>()
  var places = Map<List<Need>, Size>()
  for done, party in line {
    invariant are_alike(crowd, line[..done])
    invariant every needs, at in places { at < crowd.size and crowd[at].needs == needs }

    match places.get(party.needs) {
      some(at) => crowd[at].count += party.count
      none => {
        places[party.needs] = crowd.size
        crowd.push(party)
      }
    }
  }

  crowd
}

// Some people with these needs leave the crowd, which has to have them.
pub fn leave(edit crowd: List<Party>, needs: [Need], count: Size) {
  claim every menu: List<Offer> {
    unsuited(crowd, menu)
      == unsuited(old crowd, menu) - if is_suited(needs, menu) { 0 } else { count }
  }

  claim terminates

  at = crowd.find_where(it => it.needs == needs) else panic("the crowd has every diet in its line")
  crowd[at].count -= count
}
