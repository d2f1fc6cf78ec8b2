// Small lunches for the tests of the rules.
import ./crew { Party }
import ./diets { Need }
import ./serving { Offer }

pub fn party(count: Size, needs: List<Need> = [], eats_last: Bool = false) -> Party {
  Party { group_id: 0, name: "", count, needs, eats_last }
}

pub fn offer(portions: Size, marks: List<Need> = []) -> Offer { Offer { portions, marks } }

// Generated lunches have few people and only three needs, so that parties often compete.
pub type Few = Int where 0 <= it <= 3
pub data SmallDiet { is_vegetarian: Bool, is_gluten_free: Bool, is_halal: Bool }
pub data SmallLunch { parties: [(Few, SmallDiet, Bool); 4], offers: [(Few, SmallDiet); 4] }

fn SmallDiet.needs(self) -> List<Need> {
  var needs = List<Need>()
  if @is_vegetarian { needs.push(:vegetarian) }
  if @is_gluten_free { needs.push(:gluten_free) }
  if @is_halal { needs.push(:halal) }
  needs
}

pub fn SmallLunch.people(self) -> List<Party> {
  @parties.map(((count, diet, eats_last)) => party(count, diet.needs(), eats_last))
}

pub fn SmallLunch.food(self) -> List<Offer> {
  @offers.map(((portions, diet)) => offer(portions, diet.needs()))
}
