// A server knows a dish only by its name, so no two may have the same one.
import unicode

// Names have the same key if they differ only in capitals or in extra spaces.
pub fn name_key(name: Str) -> Text { unicode.name_key(unicode.words(name).join(" ")) }

// Numbers each name that repeats an earlier one, from the top down, as in "Soup #2".
pub fn told_apart(names: [Text]) -> List<Text> {
  claim result.size == names.size
  claim every later, name in result {
    every earlier in 0..later { name_key(result[earlier]) != name_key(name) }
  }

  claim every at, name in names {
    if any earlier in 0..at { name_key(names[earlier]) == name_key(name) } {
      any number: Int { number >= 2 and result[at] == numbered(name, number) }
    } else {
      result[at] == name
    }
  }

  var in_use = Set<Text>()
  for at, name in names {
    invariant every it in names[..at] { in_use.has(name_key(it)) }

    in_use.add(name_key(name))
  }

  var seen = Set<Text>()
  var apart = List<Text>()
  for at, name in names {
    invariant apart.size == at
    invariant every it in names { in_use.has(name_key(it)) }
    invariant every it in apart { in_use.has(name_key(it)) }
    invariant every it in names[..at] { seen.has(name_key(it)) }
    invariant every key in seen {
      any it in names[..at] { name_key(it) == key }
    }

    // A numbered name is unlike all that were given, so no later one that's kept can repeat it.
    invariant every it in apart {
      seen.has(name_key(it)) or every given in names { name_key(given) != name_key(it) }
    }

    // So those that are done stay apart.
    invariant every later, it in apart {
      every earlier in 0..later { name_key(apart[earlier]) != name_key(it) }
    }

    invariant every done, it in apart {
      if any earlier in 0..done { name_key(names[earlier]) == name_key(names[done]) } {
        any number: Int { number >= 2 and it == numbered(names[done], number) }
      } else {
        it == names[done]
      }
    }

    if seen.add(name_key(name)) {
      apart.push(name)
    } else {
      var number = 2
      while in_use.has(name_key(numbered(name, number))) { number += 1 }
      in_use.add(name_key(numbered(name, number)))
      apart.push(numbered(name, number))
    }
  }

  apart
}

fn numbered(name: Str, number: Int) -> Text { "{name} #{number}" }
