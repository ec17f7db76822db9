// What holds what. Nothing here is stored: it's all worked out from where the logs lie, so the
// player can work it out from the screen. A log is named by its position in `logs`.
import ./river { River }
import ./timber { Timber }

// Marks the logs in `bases`, and each log that rests on a marked one.
fn pressing_on(logs: [Timber], bases: [Bool]) -> List<Bool> {
  require bases.size == logs.size

  var marked = copy bases, is_growing = true
  while is_growing {
    is_growing = false
    for below in 0..logs.size {
      if not marked[below] { continue }
      for above in 0..logs.size {
        if not marked[above] and logs[above].rests_on(logs[below]) {
          marked[above] = true
          is_growing = true
        }
      }
    }
  }

  marked
}

// Marks the logs that the current can't move.
pub fn held(river: River, logs: [Timber]) -> List<Bool> {
  pressing_on(logs, logs.map(log => log.is_aground(river)))
}

// Marks the log `at`, and all that press on it, directly or through others.
pub fn load(logs: [Timber], at: Size) -> List<Bool> {
  pressing_on(logs, List.filled_by(logs.size, other => other == at))
}

// How many other logs press on this one.
pub fn strain(logs: [Timber], at: Size) -> Int { load(logs, at).count(is_on => is_on) - 1 }

// Whether a log is held by the ground alone, so that there's room to pry it off.
pub fn is_wedged(river: River, logs: [Timber], at: Size) -> Bool {
  is_held = held(river, logs)
  for below, log in logs {
    if is_held[below] and logs[at].rests_on(log) { return false }
  }

  logs[at].is_aground(river)
}

// Held logs that are joined by resting on one another. A single stranded log is a pile of one.
pub data Pile { members: List<Size> }

pub fn Pile.is_jam(self) -> Bool { @members.size > 1 }

// The log under the most strain. A log bears more than any that rests on it, so this one is always
// wedged. There are several only if they tie.
pub fn Pile.key_logs(self, logs: [Timber]) -> List<Size> {
  most = @members.map(at => strain(logs, at)).max() else panic("a pile has a log")
  @members.filter(at => strain(logs, at) == most)
}

pub fn piles(river: River, logs: [Timber]) -> List<Pile> {
  var is_left = held(river, logs), found = List<Pile>()
  for first in 0..logs.size {
    if not is_left[first] { continue }
    is_left[first] = false

    var members: List<Size> = [first], next = 0
    while next < members.size {
      member = logs[members[next]]
      next += 1
      for at, log in logs {
        if is_left[at] and (log.rests_on(member) or member.rests_on(log)) {
          is_left[at] = false
          members.push(at)
        }
      }
    }

    found.push(Pile { members })
  }

  found
}

// What a driver feels by testing a log. `strain` is how many logs press on it.
pub type Reading = loose | pinned(strain: Int) | wedged(strain: Int) | key(strain: Int)

pub fn read_strain(river: River, logs: [Timber], at: Size) -> Reading {
  found = piles(river, logs)
  pile = found.first_where(pile => pile.members.has(at)) else return :loose
  if pile.is_jam() and pile.key_logs(logs).has(at) { return :key(strain(logs, at)) }
  if is_wedged(river, logs, at) { :wedged(strain(logs, at)) } else { :pinned(strain(logs, at)) }
}
