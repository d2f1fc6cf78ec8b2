// Parties and offers for the tests of the rules, and a slow model of the line at the buffet.
import random
import ./crew { Party }
import ./diets { Need }
import ./serving { Offer }

pub fn party(count: Size, needs: List<Need> = [], eats_last: Bool = false) -> Party {
  Party { group_id: 0, name: "", count, needs, eats_last }
}

pub fn offer(portions: Size, marks: List<Need> = []) -> Offer { Offer { portions, marks } }

// Generated lunches have few people and only three needs, so that parties often compete.
pub type Few = Int where 0 <= it <= 3
pub data SmallDiet { is_vegetarian: Bool, is_gluten_free: Bool, is_halal: Bool }
pub data SmallLunch { parties: [(Few, SmallDiet, Bool); 4], offers: [(Few, SmallDiet); 4] }

fn SmallDiet.needs(self) -> List<Need> {
  var needs = List<Need>()
  if @is_vegetarian { needs.push(:vegetarian) }
  if @is_gluten_free { needs.push(:gluten_free) }
  if @is_halal { needs.push(:halal) }
  needs
}

pub fn SmallLunch.people(self) -> List<Party> {
  @parties.map(((count, diet, eats_last)) => party(count, diet.needs(), eats_last))
}

pub fn SmallLunch.food(self) -> List<Offer> {
  @offers.map(((portions, diet)) => offer(portions, diet.needs()))
}

// A generated SmallLunch seldom has a chain of diets that compete, so these are drawn to have one.
// Most parties have a need or two, each dish suits several diets, and the food is often short.
pub fn tight_lunches(seed: u32) -> List<(List<Party>, List<Offer>)> {
  var rng = random.new(seed)
  List.filled_by(50, _ => {
    parties = List.filled_by(5, _ => {
      needs = Need.all[..4].filter(_ => rng.below(3) == 0)
      party(rng.below(4), needs, eats_last: rng.below(3) == 0)
    })

    offers =
      List.filled_by(4, _ => offer(rng.below(5), Need.all[..4].filter(_ => rng.below(5) < 3)))
    (parties, offers)
  })
}

// Plays out every order of arrival and every choice of dish, one person at a time. For each party,
// this gives the most of them who can be left with nothing that suits them.
pub fn most_stranded(parties: [Party], offers: [Offer]) -> List<Int> {
  var most = List.filled(parties.size, 0)
  var seen = Set<(List<Int>, List<Int>)>()
  var states: List<(List<Int>, List<Int>)> = [
    (parties.map(it => Int(it.count)), offers.map(it => Int(it.portions))),
  ]
  while states.pop() is some((waiting, left)) {
    if seen.has((waiting, left)) { continue }
    seen.add((waiting, left))
    for at, it in parties {
      if waiting[at] == 0 { continue }
      var can_eat = false
      for dish, food in offers {
        if left[dish] == 0 or not it.needs.all(need => food.marks.has(need)) { continue }
        can_eat = true
        states.push((one_less(waiting, at), one_less(left, dish)))
      }

      if not can_eat { most[at] = max(most[at], waiting[at]) }
    }
  }

  most
}

fn one_less(take counts: List<Int>, at: Int) -> List<Int> {
  counts[at] -= 1
  counts
}
