// What the game says, apart from the labels on the gauges and the map. Each line fits in 80
// columns.
import ./app { App }
import ./game { Game }
import ./mode { Mode }
import ./news { Notice }
import ./pile { Reading }
import ./score { Score }

pub const key_line = " Arrows hop   z x shove   t test strain   Space pry   p pause, help   q quit"

table mode_title(mode: Mode) -> Str {
  :drive    => "Spring Log Drive"
  :ice_jams => "Ice Jams"
}

pub fn instructions_title(app: App) -> Text { "{mode_title(app.mode())}: river {app.river_number}" }

// With their last line, the instructions have to fit in 56 columns and 18 rows, which is all that a
// dialog has on a 60 by 20 screen.
const drive_instructions = """
  The ice is out. Bring the winter's timber down to the
  mill before the high water ends. Your score is the board
  feet delivered.

  Arrows, hjkl  Hop, over two cells of water at most. On
                the bank, up and down follow the shore.
  z  x          Shove left or right with your pole.
  t             Test the log under you for strain.
  Space         Pry the log under you.

  The big red pines wedge on rocks and sand, and others
  stack up behind. The strain runs downstream, from log to
  log, and the one that bears the most is the key. Pry it
  before the water tops the banks, and then run: a
  tumbling log throws you if you stand still. Stepping
  stones lead out to every rock and bar.
  """

const ice_jam_instructions = """
  Five jams stand above the mill, and you have three
  minutes for each. The water floods after one. Your score
  is the board feet delivered.

  Arrows, hjkl  Hop, over two cells of water at most.
  z  x          Shove left or right with your pole.
  t             Test the log under you, 3 times a round.
  Space         Pry the log under you with your peavey.

  Read the pile. A log rests on what's directly below it,
  and the key is the wedged log that the most others press
  on. Pry it, and then run: a tumbling log throws you if
  you stand still. Prying another of the jam's wedged logs
  adds half the gauge to the water, and sticks your peavey
  for eight seconds.
  """

pub fn instructions(app: App) -> Text {
  (body, start, switch) = match app.mode() {
    :drive => (drive_instructions, "Enter drive on", "i ice jams")
    :ice_jams => (
      ice_jam_instructions,
      if app.has_begun { "Enter go on" } else { "Enter start" },
      "i the drive",
    )
  }

  keys = if app.has_begun { "{start}" } else { "{start}     {switch}" }
  "{body}\n\n{keys}     p pause     q quit"
}

table verdict(percent_delivered: Int) -> Str {
  100     => "Every stick! They'll be singing about this drive."
  90..=99 => "A fine drive. The mill will run all summer."
  60..=89 => "A fair drive, though the river took its share."
  1..=59  => "A thin year. The boss has little to say to you."
  else    => "The saws stand idle."
}

fn timber_lines(score: Score) -> Text {
  rows = [
    ("Delivered", score.delivered),
    ("Lost to floods", score.lost),
    ("Left on the river", score.left()),
  ]

  var text = ""
  for (title, feet) in rows {
    text.add("{title.pad_end(20)}{feet.with_commas().pad_start(7)} board feet\n")
  }

  text
}

fn count_line(title: Str, count: Int) -> Text { "{title.pad_end(20)}{"{count}".pad_start(7)}\n" }

pub fn round_title(app: App) -> Text { "Round {app.round_number()} of {app.round_count()}" }

pub fn round_panel_title(app: App) -> Text { "{round_title(app)} is over" }

pub fn round_panel(game: Game) -> Text {
  score = Score.of([game])
  timber_lines(score)
    + count_line("Wrong pries", score.wrong_pries)
    + "\nEnter next round     q quit"
}

fn round_table(rounds: [Game]) -> Text {
  var text = "Board feet  Delivered    Lost    Left  Wrong pries\n"
  for at, game in rounds { text.add(round_line("Round {at + 1}", Score.of([game]))) }
  text + round_line("Total", Score.of(rounds)) + "\n"
}

fn round_line(title: Str, score: Score) -> Text {
  feet = [score.delivered, score.lost, score.left()].map(each => each.with_commas().pad_start(8))
  "{title.pad_end(13)}{feet.join("")}{"{score.wrong_pries}".pad_start(13)}\n"
}

pub fn tally_title(app: App) -> Text { "The mill's tally: river {app.river_number}" }

pub fn tally(app: App) -> Text {
  rounds = app.rounds()
  total = Score.of(rounds)
  var text = match app.mode() {
    :drive => timber_lines(total)
    :ice_jams => round_table(rounds)
  }

  text.add(count_line("Dunkings", total.dunkings) + "\n")
  text.add(verdict(if total.cut == 0 { 100 } else { 100 * total.delivered / total.cut }))
  text + "\n\nn next river     r this one again     q quit"
}

pub fn parting_score(app: App) -> Text {
  total = Score.of(app.rounds())
  feet = "{total.delivered.with_commas()} of {total.cut.with_commas()} board feet"
  match app.mode() {
    :drive => "River {app.river_number}: you delivered {feet}."
    :ice_jams => "River {app.river_number}, ice jams: you delivered {feet}."
  }
}

pub fn notice(what: Notice) -> Text {
  match what {
    :missed => "Nothing there but snowmelt. You strike out for the bank."
    :thrown => "The log rolls you under! Keep hopping when the timber is running."
    :no_log_underfoot => "Get onto a log first."
    :no_log_at_pole => "There's no log within your pole's reach on that side."
    :no_room => "There's no room to shove it that way."
    :too_heavy => "There's too much weight on it for a pole."
    :already_free => "This one is floating free."
    :pinned => "It won't budge: it's resting on other logs. Look farther downstream."
    :gave => "It's giving way! Run for the bank!"
    :wrong_pry => "Wrong pry! That isn't the key. The water leaps, and your peavey is stuck."
    :peavey_stuck => "Your peavey is stuck. You can still hop, shove and test."
    :freed_one => "That log is away, and nothing else goes with it."
    :hauled(count) => "She hauls! {logs(count)} let go at once."
    :tested(_, reading) => strain(reading)
    :no_tests_left => "No tests left. Read the pile."
    :work_to_do => "There's still work to do."
  }
}

fn strain(reading: Reading) -> Text {
  match reading {
    :loose => "No strain. This one is floating free."
    :pinned(0) => "Slack. Nothing presses on it, and it rests on logs downstream."
    :pinned(count) => "It creaks under {logs(count)}, and passes the strain on downstream."
    :wedged(0) => "It's aground, but nothing presses on it."
    :wedged(count) => "It's wedged, and groans under {logs(count)}. Another bears more."
    :key(count) => "It sings under {logs(count)}. This is the key log! Pry it with Space."
  }
}

pub const rolling = "It's rolling! Hop!"

pub fn stuck_countdown(seconds: Int) -> Text { "Peavey stuck {seconds}s" }

pub const flood_alarm = "FLOOD!"
pub const flooding = "{flood_alarm} It's taking your logs."

// No log is held. The river is clear too, unless timber is still stacked.
pub fn no_trouble(game: Game) -> Text {
  count = game.drive.afloat.size + game.drive.stacked.size
  if game.drive.is_clear() and not game.is_over() {
    "Running clear, with {logs(count)} to go. Press f to skip ahead."
  } else {
    "The drive is running clear, with {logs(count)} to go."
  }
}

// `rows_below` is how far downstream of the driver the pile is caught.
pub fn trouble(count: Int, rows_below: Int) -> Text {
  place = match rows_below {
    -6..=6 => "here"
    _ if rows_below > 0 => "{rows_below} rows downstream ↓"
    else => "{-rows_below} rows upstream ↑"
  }

  if count == 1 { "A log is aground {place}" } else { "JAM of {logs(count)} {place}" }
}

fn logs(count: Int) -> Text { count.with_noun("log", "logs") }
