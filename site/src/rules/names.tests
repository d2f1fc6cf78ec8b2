fn are_same(a: Str, b: Str) -> Bool { name_key(a) == name_key(b) }

test are_same {
  "Spinach lasagna", "  spinach   LASAGNA " => true
  "Pad thai", "\u{a0}Pad\t\u{a0}thai"       => true
  "Crème brûlée", "CRÈME BRÛLÉE"            => true
  "Crème", "Cre\u{300}me"                   => true
  "Weißwurst", "WEISSWURST"                 => true
  "Pâté", "Pate"                            => false
  "Pot pie", "Potpie"                       => false
  "Soup", "Soup #2"                         => false
}
