import ./deliveries { Bowling, Delivery }
import ./game { Format, Innings }

// The first team wins, and the chase has a swing each way. Each team's batters have the teams'
// names.
fn match_between(first: Str, second: Str) -> Game {
  bat = [6, 0, 0, 0, 0, 0].map(runs => Delivery { striker: first, non_striker: second, runs })
  Game {
    format: Format { overs: 1 },
    first: Innings { team: first, deliveries: List.filled(3, Delivery { ..bat[0], runs: 4 }) },
    chase: Innings { team: second, deliveries: bat },
  }
}

test "the headline says which of a club's two teams won" {
  club = "Melbourne University Cricket Club"
  picture = draw(match_between("{club} First XI", "{club} Second XI"), [:score])
  expect picture.contains("First XI won by 6 runs</text>")
}

// Returns each piece of text that has a name in it, if names begin with Q.
fn namings(game: Game) -> List<Text> {
  picture = draw(game, Chart.all)
  pieces = picture.split('>').map(rest => "{rest.cut('<').0}")
  pieces.filter(piece => piece.contains("Q") or piece.contains("…"))
}

const fillers: List<Text> = ["Club ", "W", "i", "東京", "e\u{301}", "Wanniarachchige "]
const endings: List<Text> = ["", "A", "B", " A", " Women", " Club", "1", "11", "京"]

test "two teams, or two partners, are told apart wherever they're named" (
  filler: u8,
  before: u8,
  after: u8,
  differences: (u8, u8),
) {
  word = fillers[filler % fillers.size]
  names = [differences.0, differences.1].map(difference => {
    ending = endings[difference % endings.size]
    "{"Q{word.repeat(before % 64)}{ending}{word.repeat(after % 4 * 20)}".trim()}"
  })

  // A viewer shows a run of spaces as one.
  if names[0].words().list() == names[1].words().list() { return }

  // Swapping the names has to change every place that has one.
  told = namings(match_between(names[0], names[1]))
  swapped = namings(match_between(names[1], names[0]))
  expect told.size >= 15 and told.size == swapped.size
  for at, piece in told { expect piece != swapped[at] }
}

test "a pair with Urdu names keeps its runs beside them" {
  picture = draw(match_between("بابر", "رضوان"), [:partnerships])
  expect picture.contains(">\u{2068}بابر\u{2069} 12<")
  expect picture.contains(">\u{2068}رضوان\u{2069} 0<")
}

// These are letters of right-to-left scripts, and controls that can turn the text after them.
const turners: List<Char> =
  "بשދ\u{fb56}\u{fe91}\u{10d00}\u{1e900}\u{200f}\u{202b}\u{202e}".char_list()

const bystanders: List<Char> = "a .)\u{202c}\u{2066}\u{2067}\u{2068}\u{2069}".char_list()

test "no name can turn the words and figures around it" (picks: List<u8>, is_long: Bool) {
  alphabet = turners + bystanders
  letters = picks.map(pick => "{alphabet[pick % alphabet.size]}").join("")
  name = letters.repeat(if is_long { 30 } else { 1 })
  var game = match_between("Q{name}a", "{name}b")
  game.first.deliveries[0].dismissed = game.first.team
  game.first.deliveries[0].bowling =
    Frozen.of(Bowling { bowler: "{name}c", how: some(:caught("{name}d")) })

  // Direction stays inside an isolate, which U+2066 to U+2068 open and U+2069 closes.
  var depth = 0
  for c in draw(game, Chart.all).chars {
    if c is '\u{2066}'..='\u{2068}' { depth += 1 }
    if c is '\u{2069}' { depth = max(depth - 1, 0) }
    if turners.has(c) { expect depth > 0 }
    if c is '0'..='9' | '<' { expect depth == 0 }
  }
}
