// What the game says. Each line fits in 80 columns.
import ./game { Notice }

pub fn notice(what: Notice) -> Text {
  match what {
    :missed => "Nothing there but snowmelt. You strike out for the bank."
    :thrown => "The log rolls you under! Keep hopping when the timber is running."
    :no_log_underfoot => "Get onto a log first."
    :already_free => "This one is floating free."
    :pinned => "It won't budge: it's resting on other logs. Look farther downstream."
    :gave => "It's giving way! Run for the bank!"
    :freed_one => "That log is away, and nothing else goes with it."
    :hauled(logs) => "She hauls! {logs} logs let go at once."
  }
}
