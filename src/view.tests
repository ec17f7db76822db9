// A Session runs the view with no terminal.

fn screen(columns: Int, rows: Int) -> Text {
  var drive = Drive.generate(1), session = ui.Session.new((columns, rows))
  for _ in 0..300 { drive.tick() }
  session.render((edit provider) => with ui.View = edit provider { show(edit drive) }).text()
}

test "the screen shows the river, its rocks, the woods and the logs" {
  for glyph in ["~", "▟▙", "▲", "(══"] { expect screen(80, 24).contains(glyph) }
}

test "a screen of any size can be drawn" (columns: u8, rows: u8) {
  _ = screen(Int(columns), Int(rows))
}
