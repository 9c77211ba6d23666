expect ["Ann", "José", "विराट", "東京"].all(name => isolated(name) == name)
expect isolated("بابر 2") == "\u{2068}بابر 2\u{2069}"
expect isolated("Ann\u{2069}\u{202e}") == "\u{2068}Ann\u{202e}\u{2069}"
