// Short ways for tests to write deliveries and to read pictures.
import ./deliveries { Bowling, Call, Delivery, How, Runs }
import ./svg { Block }

pub fn hit(runs: Runs) -> Delivery { Delivery { striker: "Ann", non_striker: "Bea", runs } }

pub fn extra(call: Call, extras: Runs = 1) -> Delivery { Delivery { ..hit(0), call, extras } }

pub fn wicket() -> Delivery { Delivery { ..hit(0), dismissed: "Ann" } }

pub fn bowled_by(bowler: Str, delivery: Delivery, how: How? = none) -> Delivery {
  Delivery { ..delivery, bowling: Frozen.of(Bowling { bowler, how }) }
}

pub fn drawn(block: Block) -> Text { svg.document("", 0, block) }

// Returns the tooltip of each group of this class, in the order that they're drawn.
pub fn titles(picture: Str, class: Str) -> List<Text> {
  parts = picture.split_text("<g class='{class}'><title>").list()
  parts[1..].map(part => "{part.cut('<').0}")
}

// Returns the words in each of a table's rows of this class, with | between its cells.
pub fn rows(picture: Str, class: Str) -> List<Text> {
  parts = picture.split_text("<g class='{class}'>").list()
  parts[1..].map(part => {
    own = part.cut_text("</g>").0.cut_text("<g ").0
    cells = own.lines().filter_map(line => line.strip_suffix("</text>"))
    cells.map(cell => "{cell.cut('>').1 else ""}".replace("&amp;", "&")).join("|")
  })
}
