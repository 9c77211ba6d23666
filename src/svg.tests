expect fitted("Ann", 14, 100) == "Ann"
expect fitted("Venkatanarasimharajuvaripeta", 14, 80) == "Venkata…"

test "a fitted name stays in its room" (name: Text, room: u8) {
  expect text_width(fitted(name, 14, 14 + Int(room)), 14) <= 14 + Int(room)
}

test "a name can't break the file" {
  picture = document("<A&B>\u{1}", 10, Block { height: 10, shapes: [text(0, 0, "</text>")] })
  expect picture.contains("<title>&lt;A&amp;B&gt;\u{fffd}</title>")
  expect picture.contains(">&lt;/text&gt;</text>")
}
