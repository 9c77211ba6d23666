// Fits the name of a team or a batter into the room that there is for it.
import unicode
import ./direction { isolated }
import ./svg { text_width }

// Returns as much of the start of `words` as leaves room for an ellipsis.
fn beginning(words: Str, size: Int, room: Int) -> Text {
  var kept = "", width = text_width("…", 100)
  for grapheme in unicode.graphemes(words) {
    width += text_width(grapheme, 100)
    if width * size > room * 100 { break }
    kept.add(grapheme)
  }

  kept.trim_end()
}

fn cut_short(words: Str, size: Int, room: Int) -> Text {
  if text_width(words, size) <= room { words } else { "{beginning(words, size, room)}…" }
}

// Returns `name` from the word in which it parts from `rival`. Of what they share, it keeps only
// about as much as fits in `room`.
fn from_difference(name: Str, rival: Str, size: Int, room: Int) -> Text {
  own = unicode.graphemes(name).list()
  other = unicode.graphemes(rival).list()
  var start = 0, width = 0
  while start < own.size and other.get(start) == own[start] { start += 1 }

  while start > 0 and width < room {
    start -= 1
    if own[start] == " " { break }
    width += text_width(own[start], size)
  }

  own[start..].join("")
}

// Cuts a name short, with an ellipsis, if it's wider than `room`. If what's left could be taken for
// `rival`, who is the other team or the batter's partner, it's cut in the middle instead.
pub fn fitted(name: Str, rival: Str, size: Int, room: Int) -> Text {
  if text_width(name, size) <= room or not rival.starts_with(beginning(name, size, room)) {
    return isolated(cut_short(name, size, room))
  }

  ending = cut_short(from_difference(name, rival, size, room / 4), size, room * 2 / 3)
  isolated("{beginning(name, size, room - text_width(ending, size))}…{ending}")
}

// Names that are shown together, and so have to be told apart. They're sorted, which puts each
// beside the one that's most like it.
pub type Roster { sorted: List<Text> }

pub fn Roster.new(names: Set<Text>) -> Roster { Roster { sorted: names.keys().sorted() } }

fn shared_bytes(a: Str, b: Str) -> Int {
  var size = 0
  while size < a.size and b.get(size) == a[size] { size += 1 }
  size
}

// Fits one of the roster's names, with the one that's most like it as its rival.
pub fn Roster.fitted(self, name: Str, size: Int, room: Int) -> Text {
  at = @sorted.partition_point(other => other < name)
  neighbors = [at - 1, at + 1].filter_map(place => @sorted.get(place))
  fitted(name, neighbors.max_by(other => shared_bytes(name, other)) else "", size, room)
}
