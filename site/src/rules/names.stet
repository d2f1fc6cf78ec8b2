// A server knows a dish only by its name, so no two may have the same one.
import unicode

// Names have the same key if they differ only in capitals or in extra spaces.
pub fn name_key(name: Str) -> Text { unicode.name_key(unicode.words(name).join(" ")) }
