// What people need from a dish, and when a dish suits them.

pub table Need   | label: Str {
  vegetarian     | "Vegetarian"
  vegan          | "Vegan"
  gluten_free    | "Gluten-free"
  dairy_free     | "Dairy-free"
  nut_free       | "Nut-free"
  shellfish_free | "Shellfish-free"
  halal          | "Halal"
  kosher         | "Kosher"
}

// Only the caterer's own marks count. No mark implies another, since a wrong guess could hurt
// someone: a vegan dish may still be unsafe for a milk allergy.
pub fn suits(marks: [Need], needs: [Need]) -> Bool {
  claim result == every need in needs { marks.has(need) }

  needs.all(need => marks.has(need))
}

// The needs that are in either list, once each and in the usual order.
pub fn combined(some_needs: [Need], more: [Need]) -> List<Need> {
  claim every need: Need { result.has(need) == (some_needs.has(need) or more.has(need)) }
  claim has_no_repeats(result)

  Need.all.filter(need => some_needs.has(need) or more.has(need))
}

pub spec fn has_no_repeats(needs: [Need]) -> Bool {
  every later in 0..needs.size {
    every earlier in 0..later { needs[earlier] != needs[later] }
  }
}

// A diet as it's written inside a sentence, such as "vegetarian, gluten-free".
pub fn describe(needs: [Need]) -> Text {
  if needs.is_empty() { return "no restrictions" }
  needs.map(need => need.label.lower_ascii()).join(", ")
}

expect suits([], []) and suits([:halal, :nut_free], [:nut_free])
expect not suits([:vegetarian], [:vegetarian, :gluten_free])
expect not suits([:vegan], [:dairy_free])
expect combined([:halal, :vegan], [:vegan, :nut_free]) == [:vegan, :nut_free, :halal]
expect describe([:vegetarian, :gluten_free]) == "vegetarian, gluten-free"
