// Quick guesses at a cheap order, and at which dishes could run short together. Nothing rests on
// these being right, since cheapest.stet checks whatever it takes from them.
import ./crew { Party }
import ./crowd { crowd_of }
import ./diets
import ./lists { positions }
import ./matching
import ./order { Dish, Trays }
import ./serving { Offer }
import ./shortage

// With no more dishes than this, every set of them is taken to be scarce.
const few_dishes = 8

pub type Guesser {
  dishes: List<Dish>,

  // All who have the same diet are one party here, which keeps the matching quick.
  crowd: List<Party>,

  // Sets of dishes, as a Bool for each. It grows as guesses leave people short.
  pub readonly scarce: Set<List<Bool>>,

  // Roughly how much work has been done, in the steps that covering.stet counts.
  pub readonly steps: Int = 0,
}

pub fn Guesser.new(parties: [Party], dishes: [Dish]) -> Guesser {
  crowd = crowd_of(parties)
  scarce = if dishes.size <= few_dishes {
    List.filled_by(
      1 << dishes.size,
      bits => List.filled_by(dishes.size, at => (bits >> at) & 1 == 1),
    )
  } else {
    crowd.map(party => dishes.map(dish => diets.suits(dish.marks, party.needs)))
  }

  Guesser { dishes, crowd, scarce: Set.of(scarce) }
}

// Trays that feed everyone and are close to these, which may not.
pub fn Guesser.near(edit self, trays: [Trays]) -> List<Trays> {
  if @hungry_with(trays) == 0 { return trays }
  enough = @trimmed(@dishes.map(dish => dish.most()), trays)
  @trimmed(enough, @dishes.map(dish => dish.least()))
}

// Lowers each dish as far as still feeds everyone, from the dearest portion down. That would give
// the cheapest order, if trays could be split.
fn Guesser.trimmed(edit self, take trays: List<Trays>, lowest: [Trays]) -> List<Trays> {
  dearest_first =
    positions(@dishes.size).sorted_by(at => -@dishes[at].price.units * 1000 / @dishes[at].per_tray)
  for at in dearest_first {
    if trays[at] == lowest[at] { continue }
    trays[at] = lowest[at]
    hungry = @hungry_with(trays)
    trays[at] += hungry.ceil_div(@dishes[at].per_tray)
  }

  trays
}

// Matching one party to one dish takes about this many steps.
const steps_to_match = 100

fn Guesser.hungry_with(edit self, trays: [Trays]) -> Int {
  offers = positions(@dishes.size)
    .map(at => Offer { portions: trays[at] * @dishes[at].per_tray, marks: @dishes[at].marks })
  plan = matching.best_serving(@crowd, offers)
  for it in shortage.shortages(plan) {
    @scarce.add(positions(offers.size).map(dish => it.parties.any(at => plan.can_eat(at, dish))))
  }

  @steps += steps_to_match * @crowd.size * @dishes.size
  plan.hungry.sum()
}
