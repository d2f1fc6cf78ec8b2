// A name that the caterer entered. It's laid out apart from the text around it, so that one which
// is written from right to left stands where an English one would, and moves nothing.
pub view Name(text: Str) {
  <bdi>{without_breaks(text)}</bdi>
}

// Pasted text can have these unseen marks, which would end the <bdi> early or keep it open.
const breaks = "\u{1c}\u{1d}\u{1e}\u{85}\u{2066}\u{2067}\u{2068}\u{2069}"

fn without_breaks(name: Str) -> Text {
  var text: Text = name
  for mark in breaks.chars { text = text.replace("{mark}", "") }
  text
}
