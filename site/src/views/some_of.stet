import ../rules/crew { Party }
import ../rules/diets
import ./name { Name }

// Some of a party, as in "2 of Vegetarians (vegetarian, gluten-free)".
pub view SomeOf(party: Party, count: Int) {
  "{count} of " <Name text={party.name}/> " ({diets.describe(party.needs)})"
}
