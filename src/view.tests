// A Session runs the view with no terminal.
import random

fn screen(columns: Int, rows: Int) -> Text {
  var rng = random.new(1), session = ui.Session.new((columns, rows))
  river = River.generate(edit rng)
  session.render((edit provider) => with ui.View = edit provider { show(river) }).text()
}

test "the screen shows the river, its rocks and the woods" {
  for glyph in ["~", "▟▙", "▲"] { expect screen(80, 24).contains(glyph) }
}

test "a screen of any size can be drawn" (columns: u8, rows: u8) {
  _ = screen(Int(columns), Int(rows))
}
