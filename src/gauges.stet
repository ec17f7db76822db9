// What's around the river: the status line, the map at the side and the line of news.
import extra/tui { Color, Frame, Run, Style }
import ./app { App }
import ./driver { full_balance }
import ./flood { crest }
import ./game { Game }
import ./grid { Direction }
import ./paint
import ./pile { Pile }
import ./wording

pub const map_columns = 7

const dim = Style { dim: true }
const alarm = Style { color: paint.alarm_text, background: paint.alarm_background, bold: true }

table arrow(direction: Direction) -> Str {
  :left  => "←"
  :up    => "↑"
  :down  => "↓"
  :right => "→"
}

fn bar(amount: Int, full: Int, cells: Int) -> Text {
  filled = (amount * cells).ceil_div(full)
  "█".repeat(filled) + "░".repeat(cells - filled)
}

pub fn status(game: Game) -> List<Run> {
  drive = game.drive
  seconds = game.seconds_left()
  water_color: Color = if drive.water > crest * 2 / 3 { :red } else { :cyan }
  var runs: List<Run> = [
    Run { text: " Delivered ", style: dim },
    Run { text: "{drive.delivered.with_commas()} ft".pad_end(11), style: Style { bold: true } },
    Run { text: "Water ", style: dim },
    Run { text: bar(drive.water, crest, 10), style: Style { color: water_color } },
    Run { text: "  Time ", style: dim },
    Run { text: "{seconds / 60}:{(seconds % 60).zero_pad(2)}" },
    Run { text: "  Safe ", style: dim },
  ]

  for direction in Direction.all {
    is_safe =
      game.driver.can_act() and game.driver.aim(drive.river, drive.afloat, direction) is not none
    text = if is_safe { "{arrow(direction)} " } else { "· " }
    runs.push(Run { text, style: Style { color: :green, bold: is_safe } })
  }

  runs.push(Run { text: " {drive.river.rows[game.driver.spot.cell.y].reach.title}" })
  runs
}

// The second status line, which only the ice jams have.
pub fn round_status(app: App) -> List<Run> {
  var runs: List<Run> = [
    Run { text: " {wording.round_title(app)}".pad_end(22), style: Style { bold: true } },
  ]
  if app.game.tests_left is some(left) {
    runs.push(Run { text: "Tests left ", style: dim })
    runs.push(Run { text: "{left}".pad_end(6) })
  }

  seconds = app.game.seconds_stuck()
  if seconds > 0 {
    runs.push(Run { text: " {wording.stuck_countdown(seconds)} ", style: alarm })
  }

  runs
}

// The row where a pile is caught.
pub fn front(game: Game, found: Pile) -> Int {
  found.members.map(at => game.drive.afloat[at].bottom()).max() else panic("a pile has a log")
}

// The news line, and what goes ahead of the keys on the line below it.
pub data NewsLines { first: Run, below: Run? }

// The most urgent thing to say. A flood is announced along with the nearest pile. Other news can
// fill its whole line, so then the flood goes below it.
pub fn news(game: Game, piles: [Pile]) -> NewsLines {
  is_flooding = game.drive.is_flooding()
  below: Run? = if is_flooding {
    Run { text: " {wording.flood_alarm} ", style: alarm }
  } else {
    none
  }

  balance = game.driver.balance
  if game.driver.can_act() and balance < full_balance {
    warning = " {wording.rolling} {bar(balance, full_balance, 15)} "
    return NewsLines { first: Run { text: warning, style: alarm }, below }
  }

  if game.notice() is some(notice) {
    style = Style { color: :yellow, bold: true }
    return NewsLines { first: Run { text: " {wording.notice(notice)}", style }, below }
  }

  y = game.driver.spot.cell.y
  nearest = piles.min_by(found => (not found.is_jam(), (front(game, found) - y).abs()))
    else return NewsLines { first: Run { text: " {wording.no_trouble(game)}" }, below }

  var text = " {wording.trouble(nearest.members.size, front(game, nearest) - y)} "
  if is_flooding { text.add("  {wording.flooding} ") }
  style = if nearest.is_jam() { alarm } else { Style { color: :yellow } }
  NewsLines { first: Run { text, style }, below: none }
}

table crowd(logs: Int) -> Str {
  0     => "    "
  1..=2 => " -  "
  3..=5 => " == "
  else  => "===="
}

// The whole river in miniature, from the dam at the top to the mill at the bottom.
pub fn draw_map(edit frame: Frame, game: Game, piles: [Pile]) {
  if frame.rows < 2 { return }
  length = game.drive.river.rows.size
  lines = frame.rows - 1
  water = Style { color: paint.map_timber, background: paint.map_water }
  for line in 0..lines {
    logs = game.drive.afloat.count(log => log.y * lines / length == line)
    frame.put(1, line, "│{crowd(logs)}│", water)
  }

  for found in piles.sorted_by(each => each.is_jam()) {
    (text, style) = if found.is_jam() {
      ("JAM!", alarm)
    } else {
      ("snag", Style { ..water, color: :yellow })
    }

    frame.put(2, front(game, found) * lines / length, text, style)
  }

  frame.put(0, game.driver.spot.cell.y * lines / length, "▶", Style { bold: true })
  frame.put(2, lines, "MILL", Style { bold: true })
}
