// How the current moves a log that nothing holds. It steers logs around what's ahead, so they only
// run aground when they're too big to steer, or too crowded.
import random { Rng }
import ./river { River, Terrain }
import ./timber { Timber }

// How many rows ahead, and how many cells to each side, the current finds a way.
const look_ahead = 5
const look_aside = 8

// How many moves a log hangs back for, before it gives up and runs aground. Without that, two logs
// could block each other in a funnel forever, with no key log to free.
const patience = 12

const slack_width = 2
const running_speed = 55

// In hundredths of a row for each tick. Narrow water is fast, and so is midstream.
pub fn speed(river: River, log: Timber) -> Int {
  if log.is_running() { return running_speed + 3 * (log.id % 4) }
  row = river.rows[log.y]
  from_middle = ((log.x + log.right()) / 2 - row.middle()).abs()
  9 + 240 / row.width() - 10 * from_middle / row.width() + log.id % 4
}

// Whether `log` would be clear of the others. It may be a moved copy of one of them.
pub fn has_room(logs: [Timber], log: Timber) -> Bool {
  logs.all(other => other.id == log.id or not other.overlaps(log))
}

// Whether any ground that `matters` is under the log, or within `rows` below it.
fn meets(river: River, log: Timber, rows: Int, matters: fn(Terrain) -> Bool) -> Bool {
  for y in log.y..=log.bottom() + rows {
    for x in log.x..=log.right() {
      if matters(river.terrain(x, y)) { return true }
    }
  }

  false
}

pub fn is_in_open_water(river: River, log: Timber) -> Bool {
  log.y > 0 and not meets(river, log, 0, terrain => terrain.stops_logs)
}

// A run ends only in open water, so that a freed log can't fall back on what it was pried off.
pub fn has_run_out(river: River, log: Timber) -> Bool {
  :running(past_row) = log.motion else return false
  log.y > past_row and not meets(river, log, 2, terrain => terrain.stops_logs)
}

// Whether the next `rows` are clear of all that this log is steered around.
fn is_lane_clear(river: River, log: Timber, rows: Int) -> Bool {
  not meets(river, log, rows, terrain => {
    if log.is_big_pine() or log.is_running() { terrain is :bank } else { terrain.stops_logs }
  })
}

fn toward_middle(river: River, log: Timber) -> Int {
  row = river.rows[min(log.bottom() + look_ahead, river.boom_row())]
  if (log.x + log.right()) / 2 <= row.middle() { 1 } else { -1 }
}

// Which way the nearest clear lane is.
fn way_around(river: River, log: Timber) -> Int {
  inward = toward_middle(river, log)
  for distance in 1..=look_aside {
    for dx in [inward, -inward] {
      if is_lane_clear(river, log.moved(dx * distance, 0), look_ahead) { return dx }
    }
  }

  inward
}

// The moves that a log tries before going straight on, best first.
fn swerves(river: River, log: Timber, edit rng: Rng) -> List<Timber> {
  claim every swerve in result { swerve.id == log.id and swerve.length == log.length }

  if not is_lane_clear(river, log, look_ahead) {
    dx = way_around(river, log)
    var moves: List<Timber> = [log.moved(dx, 1), log.moved(dx, 0)]
    if log.lie is :across {
      for pivot in 0..log.length { moves.push(log.turned(pivot)) }
    }

    return moves
  }

  // With a clear lane it wanders a little, and tends to swing broadside. A big pine keeps to
  // the deep water in midstream.
  inward = toward_middle(river, log)
  wander = match rng.below(100) {
    0..=8 => log.moved(inward, 1)
    9..=14 if not log.is_big_pine() => log.moved(-inward, 1)
    15..=16 if log.lie is :along => log.turned(log.length / 2)
    17 if not log.is_big_pine() => log.turned(log.length / 2)
    else => return []
  }

  if is_lane_clear(river, wander, look_ahead) { [wander] } else { [] }
}

// A run can carry a log up onto the ground, and from there it slides back toward midstream.
fn slide_off(river: River, logs: [Timber], log: Timber) -> Timber {
  for dx in [toward_middle(river, log), 0] {
    slid = Timber { ..log.moved(dx, 1), balks: 0 }
    if has_room(logs, slid) { return slid }
  }

  log
}

// The water beside a pile is slack, and there it doesn't turn any log from rocks and sand. That's
// how a jam comes to hang on several logs.
fn is_in_slack_water(logs: [Timber], is_held: [Bool], log: Timber) -> Bool {
  for at, other in logs {
    is_beside = other.x - slack_width <= log.right() and log.x <= other.right() + slack_width
    if is_held[at] and is_beside and (other.y - log.bottom()).abs() <= look_ahead { return true }
  }

  false
}

// Where a log that nothing holds goes next, which may be where it is.
pub fn next_place(
  river: River,
  logs: [Timber],
  is_held: [Bool],
  log: Timber,
  edit rng: Rng,
) -> Timber {
  claim result.id == log.id and result.length == log.length
  claim has_room(logs, result) or (result.x, result.y, result.lie) == (log.x, log.y, log.lie)

  ahead = Timber { ..log.moved(0, 1), balks: 0 }
  can_go_ahead = has_room(logs, ahead)
  if can_go_ahead and log.balks >= patience { return ahead }
  if not is_lane_clear(river, log, 0) { return slide_off(river, logs, log) }

  is_unsteered = not log.is_running() and is_in_slack_water(logs, is_held, log)
  if is_unsteered
      and can_go_ahead
      and not meets(river, log, look_ahead, terrain => terrain is :bank) {
    return ahead
  }

  balks = if can_go_ahead { log.balks + 1 } else { log.balks }
  for swerve in swerves(river, log, edit rng) {
    can_float = if log.is_running() { swerve.y > 0 } else { is_in_open_water(river, swerve) }
    if can_float and is_lane_clear(river, swerve, 1) and has_room(logs, swerve) {
      return Timber { ..swerve, balks: if swerve.y > log.y { 0 } else { balks } }
    }
  }

  if can_go_ahead and is_lane_clear(river, ahead, 1) { ahead } else { Timber { ..log, balks } }
}
