fn are_same(a: Str, b: Str) -> Bool { name_key(a) == name_key(b) }

test are_same {
  "Spinach lasagna", "  spinach   LASAGNA " => true
  "Pad thai", "\u{a0}Pad\t\u{a0}thai"       => true
  "Crème brûlée", "CRÈME BRÛLÉE"            => true
  "Crème", "Cre\u{300}me"                   => true
  "Weißwurst", "WEISSWURST"                 => true
  "Pâté", "Pate"                            => false
  "Pot pie", "Potpie"                       => false
  "Soup", "Soup #2"                         => false
}

test told_apart {
  ["Soup", "soup", "Soup #2", "Soup"]     => ["Soup", "soup #3", "Soup #2", "Soup #4"]
  ["Soup", "Soup", "SOUP  #2", "Soup #2"] => ["Soup", "Soup #3", "SOUP  #2", "Soup #2 #2"]
  ["Soup #3", "Soup", "Soup", "Soup"]     => ["Soup #3", "Soup", "Soup #2", "Soup #4"]
  ["Soup", "Stew", "Stew", "Soup"]        => ["Soup", "Stew", "Stew #2", "Soup #2"]
  ["", ""]                                => ["", " #2"]
}

// Names that often clash, with each other and with the numbers that they'd be given.
table Sample   | text: Str {
  plain        | "Soup"
  lower        | "soup"
  spaced       | " Soup "
  second       | "Soup #2"
  second_again | "SOUP  #2"
  third        | "Soup #3"
  nested       | "Soup #2 #2"
  other        | "Stew"
}

// The rule in the owner's words, for names in ASCII.
fn model(names: [Text]) -> List<Text> {
  var now = names.list()
  for at, name in names {
    if not has_name(now[..at], name) { continue }
    var number = 2
    while has_name(now, "{name} #{number}") { number += 1 }
    now[at] = "{name} #{number}"
  }

  now
}

fn has_name(names: [Text], name: Str) -> Bool {
  names.any(it => it.lower_ascii().words().list() == name.lower_ascii().words().list())
}

test "each repeat gets the lowest number that no other dish has" (samples: [Sample; 8]) {
  names: List<Text> = samples.map(it => "{it.text}")
  expect told_apart(names) == model(names)
  expect told_apart(told_apart(names)) == told_apart(names)
}
