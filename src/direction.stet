// Keeps a name that's written from right to left, as in Urdu, from taking the figures beside it
// along.

// Unicode sets these blocks aside for right-to-left scripts.
fn is_right_to_left(c: Char) -> Bool {
  c is '\u{590}'..='\u{8ff}' | '\u{fb1d}'..='\u{fdff}' | '\u{fe70}'..='\u{fefc}'
    | '\u{10800}'..='\u{10fff}' | '\u{1e800}'..='\u{1efff}'
}

fn is_isolate(c: Char) -> Bool { c is '\u{2066}'..='\u{2069}' }

fn can_turn_text(c: Char) -> Bool {
  is_right_to_left(c) or is_isolate(c) or c is '\u{200f}' | '\u{202a}'..='\u{202e}'
}

// Wraps a name in an isolate, and drops any of its own, which could undo that. Other names are left
// bare, since a simple renderer may draw an isolate as a box.
pub fn isolated(name: Str) -> Text {
  if not name.chars.any(c => can_turn_text(c)) { return name }

  var wrapped = "\u{2068}"
  for c in name.chars {
    if not is_isolate(c) { wrapped.push_char(c) }
  }

  wrapped + "\u{2069}"
}
