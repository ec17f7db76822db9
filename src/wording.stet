// What the game says. Each line fits in 80 columns.
import ./game { Game, Notice }
import ./pile { Reading }

pub const instructions = """
  The ice is out. Bring the winter's timber down to the mill before
  the high water ends. Your score is the board feet delivered.

  Arrows, hjkl  Hop to the nearest footing, over two cells of water
                at most. On the bank, up and down follow the shore.
  z  x          Shove left or right with your pole.
  t             Test the log under you for strain.
  Space         Pry the log under you.

  The big red pines wedge on rocks and sand, and others stack up
  behind them. The strain runs downstream, from log to log, and the
  one that bears the most is the key. Pry it before the water tops
  the banks, and then run: a tumbling log throws you if you stand
  still. Stepping stones lead out to every rock and bar.

  Enter drive on     p pause     q quit
  """

table verdict(percent_delivered: Int) -> Str {
  100     => "Every stick! They'll be singing about this drive."
  90..=99 => "A fine drive. The mill will run all summer."
  60..=89 => "A fair drive, though the river took its share."
  1..=59  => "A thin year. The boss has little to say to you."
  else    => "The saws stand idle."
}

pub fn tally(game: Game) -> Text {
  drive = game.drive
  rows = [
    ("Delivered", drive.delivered),
    ("Lost to floods", drive.lost),
    ("Left on the river", drive.cut - drive.delivered - drive.lost),
  ]

  var text = ""
  for (title, feet) in rows {
    text.add("{title.pad_end(20)}{feet.with_commas().pad_start(7)} board feet\n")
  }

  text.add("{"Dunkings".pad_end(20)}{"{game.driver.dunkings}".pad_start(7)}\n\n")
  text.add(verdict(if drive.cut == 0 { 100 } else { 100 * drive.delivered / drive.cut }))
  text + "\n\nn next river     r this one again     q quit"
}

pub fn score(river_number: u32, game: Game) -> Text {
  feet = "{game.drive.delivered.with_commas()} of {game.drive.cut.with_commas()} board feet"
  "River {river_number}: you delivered {feet}."
}

pub fn notice(what: Notice) -> Text {
  match what {
    :missed => "Nothing there but snowmelt. You strike out for the bank."
    :thrown => "The log rolls you under! Keep hopping when the timber is running."
    :no_log_underfoot => "Get onto a log first."
    :no_log_at_pole => "There's no log within your pole's reach on that side."
    :no_room => "There's no room to shove it that way."
    :too_heavy => "There's too much weight on it for a pole."
    :already_free => "This one is floating free."
    :pinned => "It won't budge: it's resting on other logs. Look farther downstream."
    :gave => "It's giving way! Run for the bank!"
    :wrong_pry => "Wrong pry! That isn't the key. The water leaps, and your peavey is stuck."
    :peavey_stuck => "Your peavey is stuck. You can still hop, shove and test."
    :freed_one => "That log is away, and nothing else goes with it."
    :hauled(count) => "She hauls! {logs(count)} let go at once."
    :tested(_, reading) => strain(reading)
    :no_tests_left => "No tests left. Read the pile."
  }
}

fn strain(reading: Reading) -> Text {
  match reading {
    :loose => "No strain. This one is floating free."
    :pinned(0) => "Slack. Nothing presses on it, and it rests on logs downstream."
    :pinned(count) => "It creaks under {logs(count)}, and passes the strain on downstream."
    :wedged(0) => "It's aground, but nothing presses on it."
    :wedged(count) => "It's wedged, and groans under {logs(count)}. Another bears more."
    :key(count) => "It sings under {logs(count)}. This is the key log! Pry it with Space."
  }
}

pub const flooding = "FLOOD! It's taking your logs."

pub fn all_clear(count: Int) -> Text { "The drive is running clear, with {logs(count)} to go." }

// `rows_below` is how far downstream of the driver the pile is caught.
pub fn trouble(count: Int, rows_below: Int) -> Text {
  place = match rows_below {
    -6..=6 => "here"
    _ if rows_below > 0 => "{rows_below} rows downstream ↓"
    else => "{-rows_below} rows upstream ↑"
  }

  if count == 1 { "A log is aground {place}" } else { "JAM of {logs(count)} {place}" }
}

fn logs(count: Int) -> Text { count.with_noun("log", "logs") }
