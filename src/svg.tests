test "a name can't break the file" {
  picture = document("<A&B>\u{1}", 10, Block { height: 10, shapes: [text(0, 0, "</text>")] })
  expect picture.contains("<title>&lt;A&amp;B&gt;\u{fffd}</title>")
  expect picture.contains(">&lt;/text&gt;</text>")
}
