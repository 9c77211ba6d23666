// Short ways for tests to write deliveries and to read pictures.
import ./deliveries { Bowling, Call, Delivery, How, Runs }
import ./svg { Block }

pub fn hit(runs: Runs) -> Delivery { Delivery { striker: "Ann", non_striker: "Bea", runs } }

pub fn extra(call: Call, extras: Runs = 1) -> Delivery { Delivery { ..hit(0), call, extras } }

pub fn wicket() -> Delivery { Delivery { ..hit(0), dismissed: "Ann" } }

pub fn bowled_by(bowler: Str, delivery: Delivery, how: How? = none) -> Delivery {
  Delivery { ..delivery, bowling: Bowling { bowler, how } }
}

pub fn drawn(block: Block) -> Text { svg.document("", 0, block) }

// Returns the tooltip of each group of this class, in the order that they're drawn.
pub fn titles(picture: Str, class: Str) -> List<Text> {
  parts = picture.split_text("<g class='{class}'><title>").list()
  parts[1..].map(part => "{part.cut('<').0}")
}
