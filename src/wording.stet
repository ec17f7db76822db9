// What the game says. Each line fits in 80 columns.
import ./game { Notice }
import ./pile { Reading }

pub fn notice(what: Notice) -> Text {
  match what {
    :missed => "Nothing there but snowmelt. You strike out for the bank."
    :thrown => "The log rolls you under! Keep hopping when the timber is running."
    :no_log_underfoot => "Get onto a log first."
    :no_log_at_pole => "There's no log within your pole's reach on that side."
    :no_room => "There's no room to shove it that way."
    :too_heavy => "There's too much weight on it for a pole."
    :already_free => "This one is floating free."
    :pinned => "It won't budge: it's resting on other logs. Look farther downstream."
    :gave => "It's giving way! Run for the bank!"
    :washed_away => "The river is over its banks, and carrying your logs off into the woods!"
    :freed_one => "That log is away, and nothing else goes with it."
    :hauled(count) => "She hauls! {logs(count)} let go at once."
    :tested(_, reading) => strain(reading)
  }
}

fn strain(reading: Reading) -> Text {
  match reading {
    :loose => "No strain. This one is floating free."
    :pinned(0) => "Slack. Nothing presses on it, and it rests on logs downstream."
    :pinned(count) => "It creaks under {logs(count)}, and passes the strain on downstream."
    :wedged(0) => "It's aground, but nothing presses on it."
    :wedged(count) => "It's wedged, and groans under {logs(count)}. Another bears more."
    :key(count) => "It sings under {logs(count)}. This is the key log! Pry it with Space."
  }
}

pub fn all_clear(count: Int) -> Text { "The drive is running clear, with {logs(count)} to go." }

// `rows_below` is how far downstream of the driver the pile is caught.
pub fn trouble(count: Int, rows_below: Int) -> Text {
  place = match rows_below {
    -6..=6 => "here"
    _ if rows_below > 0 => "{rows_below} rows downstream ↓"
    else => "{-rows_below} rows upstream ↑"
  }

  if count == 1 { "A log is aground {place}" } else { "JAM of {logs(count)} {place}" }
}

fn logs(count: Int) -> Text { count.with_noun("log", "logs") }
