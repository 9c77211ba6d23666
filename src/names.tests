expect fitted("Ann", "Anna", 14, 100) == "Ann"
expect fitted("Venkatanarasimharajuvaripeta", "Ann", 14, 80) == "Venkata…"

test "a name that begins as its rival does keeps the word that differs" {
  club = "Melbourne University Cricket Club"
  expect fitted("{club} First XI", "{club} Second XI", 14, 200) == "Melbourne Univ… First XI"
  expect fitted("{club} Women", club, 14, 200) == "Melbourne… Club Women"
  expect fitted(club, "{club} Women", 14, 200) == "Melbourne Universit… Club"
}

test "a name that's cut short stays in its room" (name: Text, room: u8) {
  expect text_width(cut_short(name, 14, 14 + Int(room)), 14) <= 14 + Int(room)
}

test "so does one that's cut in the middle" (shared: Text, own: Text, other: Text, room: u8) {
  // This is room for two ellipses, and little else.
  width = 3 * 14 + Int(room)
  expect text_width(fitted(shared + own, shared + other, 14, width), 14) <= width
}

test "a name on a roster is told apart from the one that's most like it" {
  stem = "Warnakulasuriya Patabendige Ushantha"
  names: List<Text> = [
    "{stem} Vaas",
    "Wasim",
    "Ann",
    "{stem} Silva",
    "Venkatanarasimharajuvaripeta",
  ]
  roster = Roster(Set.of(names))
  expect names.map(name => roster.fitted(name, 14, 150))
    == ["Warnakulasu… Vaas", "Wasim", "Ann", "Warnakulasu… Silva", "Venkatanarasimha…"]
  expect Roster(Set.of([names[0]])).fitted(names[0], 14, 150) == "Warnakulasuriya P…"
}
