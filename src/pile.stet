// What holds what. Nothing here is stored: it's all worked out from where the logs lie, so the
// player can work it out from the screen. A log is named by its position in `logs`.
import ./river { River }
import ./timber { Timber }

// Whether a chain of logs, each resting on the next, leads from `above` down to `base`. This is
// what the claims mean by one log pressing on another. Every log presses on itself.
pub spec fn presses_on(logs: [Timber], above: Int, base: Int) -> Bool {
  require 0 <= above < logs.size
  decreases 1000 - logs[above].y

  above == base or any next in 0..logs.size {
    logs[above].rests_on(logs[next]) and presses_on(logs, next, base)
  }
}

spec fn presses_on_any(logs: [Timber], above: Int, bases: [Bool]) -> Bool {
  require 0 <= above < logs.size, bases.size == logs.size

  any base in 0..logs.size { bases[base] and presses_on(logs, above, base) }
}

// Every base is marked, and nothing is marked without a reason.
spec fn is_justified(logs: [Timber], bases: [Bool], marked: [Bool]) -> Bool {
  bases.size == logs.size and marked.size == logs.size and every at in 0..logs.size {
    (marked[at] or not bases[at]) and (presses_on_any(logs, at, bases) or not marked[at])
  }
}

// Whatever rests on a marked log among the first `count` is marked too.
spec fn has_spread(logs: [Timber], marked: [Bool], count: Int) -> Bool {
  marked.size == logs.size and count <= logs.size and every below in 0..count {
    every above in 0..logs.size {
      if marked[below] and logs[above].rests_on(logs[below]) { marked[above] }
    }
  }
}

proof fn marks_climb(logs: [Timber], marked: [Bool], above: Int, base: Int) {
  require has_spread(logs, marked, logs.size), 0 <= above < logs.size, 0 <= base < logs.size
  claim if marked[base] and presses_on(logs, above, base) { marked[above] }
  decreases 1000 - logs[above].y

  prove every next in 0..logs.size {
    if logs[above].rests_on(logs[next]) and marked[base] and presses_on(logs, next, base) {
      marked[next]
    }
  } by {
    if logs[above].rests_on(logs[next]) { marks_climb(logs, marked, next, base) }
  }
}

// Marks the logs in `bases`, and each log that rests on a marked one.
fn pressing_on(logs: [Timber], bases: [Bool]) -> List<Bool> {
  require bases.size == logs.size
  claim result.size == logs.size
  claim every at in 0..logs.size { result[at] == presses_on_any(logs, at, bases) }

  var marked = copy bases, is_growing = true
  while is_growing {
    decreases marked.count(is_marked => not is_marked) + one_if(is_growing)
    invariant is_justified(logs, bases, marked)

    // A pass that marks nothing shows that there's nothing left to mark.
    invariant is_growing or has_spread(logs, marked, logs.size)

    is_growing = false
    for below in 0..logs.size {
      // The same holds for the part of the pass that's done.
      invariant is_growing or has_spread(logs, marked, below)

      if not marked[below] { continue }
      for above in 0..logs.size {
        invariant is_growing or has_spread(logs, marked, below)

        if not marked[above] and logs[above].rests_on(logs[below]) {
          marked[above] = true
          is_growing = true
        }
      }
    }
  }

  prove every at in 0..logs.size {
    every base in 0..logs.size {
      if marked[base] and presses_on(logs, at, base) { marked[at] }
    }
  } by {
    marks_climb(logs, marked, at, base)
  }

  marked
}

// Marks the logs that the current can't move.
pub fn held(river: River, logs: [Timber]) -> List<Bool> {
  claim result.size == logs.size
  claim every at in 0..logs.size {
    result[at]
      == any base in 0..logs.size { logs[base].is_aground(river) and presses_on(logs, at, base) }
  }

  pressing_on(logs, logs.map(log => log.is_aground(river)))
}

// Marks the log `at`, and all that press on it, directly or through others.
pub fn load(logs: [Timber], at: Size) -> List<Bool> {
  require at < logs.size
  claim result.size == logs.size
  claim every other in 0..logs.size { result[other] == presses_on(logs, other, at) }

  pressing_on(logs, List.filled_by(logs.size, other => other == at))
}

// Marks the logs that nothing would hold if the log `pried` were off the ground.
pub fn held_only_by(river: River, logs: [Timber], pried: Size) -> List<Bool> {
  require pried < logs.size
  claim result.size == logs.size
  claim every at in 0..logs.size {
    result[at] == (presses_on(logs, at, pried) and not is_held_elsewhere(river, logs, at, pried))
  }

  other_bases = List.filled_by(logs.size, at => at != pried and logs[at].is_aground(river))
  is_held_by_others = pressing_on(logs, other_bases)
  is_on_pried = load(logs, pried)
  List.filled_by(logs.size, at => is_on_pried[at] and not is_held_by_others[at])
}

pub spec fn is_held_elsewhere(river: River, logs: [Timber], at: Int, pried: Int) -> Bool {
  require 0 <= at < logs.size

  any base in 0..logs.size {
    base != pried and logs[base].is_aground(river) and presses_on(logs, at, base)
  }
}

// How many other logs press on this one.
pub fn strain(logs: [Timber], at: Size) -> Int {
  require at < logs.size
  claim result >= 0
  claim result + 1 == range_list(0, logs.size)
    .count(other => 0 <= other < logs.size and presses_on(logs, other, at))

  load(logs, at).count(is_on => is_on) - 1
}

// A player who follows the strain is always led downstream, toward the key.
pub proof fn strain_grows_downstream(logs: [Timber], above: Size, below: Size) {
  require above < logs.size, below < logs.size, logs[above].rests_on(logs[below])
  claim strain(logs, above) < strain(logs, below)

  prove every at in 0..logs.size {
    if presses_on(logs, at, above) { presses_on(logs, at, below) and logs[at].y <= logs[above].y }
  } by {
    load_passes_down(logs, at, above, below)
  }
}

proof fn load_passes_down(logs: [Timber], at: Int, above: Int, below: Int) {
  require 0 <= at < logs.size, 0 <= above < logs.size, 0 <= below < logs.size
  require logs[above].rests_on(logs[below])
  claim if presses_on(logs, at, above) {
    presses_on(logs, at, below) and logs[at].y <= logs[above].y
  }

  decreases 1000 - logs[at].y

  prove every next in 0..logs.size {
    if logs[at].rests_on(logs[next]) and presses_on(logs, next, above) {
      presses_on(logs, next, below) and logs[next].y <= logs[above].y
    }
  } by {
    if logs[at].rests_on(logs[next]) { load_passes_down(logs, next, above, below) }
  }
}

// Whether a log is held by the ground alone, so that there's room to pry it off.
pub fn is_wedged(river: River, logs: [Timber], at: Size) -> Bool {
  require at < logs.size

  // A held log can always be pried, unless it rests on another held log.
  claim result
    == (held(river, logs)[at] and every below in 0..logs.size {
      not (logs[at].rests_on(logs[below]) and held(river, logs)[below])
    })

  is_held = held(river, logs)
  for below, log in logs {
    if is_held[below] and logs[at].rests_on(log) { return false }
  }

  logs[at].is_aground(river)
}

// This is why a wedged log goes when it's lifted off the ground.
pub proof fn nothing_else_holds_a_wedged_log(river: River, logs: [Timber], at: Size) {
  require at < logs.size
  claim if is_wedged(river, logs, at) { not is_held_elsewhere(river, logs, at, at) }
}

// Held logs that are joined by resting on one another. A single stranded log is a pile of one.
pub data Pile { members: List<Size> }

pub fn Pile.is_jam(self) -> Bool { @members.size > 1 }

// The log under the most strain. There are several only if they tie.
pub fn Pile.key_logs(self, logs: [Timber]) -> List<Size> {
  proved require @members.size > 0, every member in @members { member < logs.size }
  claim never panics
  claim terminates
  claim result.size > 0
  claim every at: Size {
    result.has(at)
      == (@members.has(at) and every other in @members { strain(logs, other) <= strain(logs, at) })
  }

  most = @members.map(at => strain(logs, at)).max() else panic("a pile has a log")
  @members.filter(at => strain(logs, at) == most)
}

spec fn touch(logs: [Timber], a: Int, b: Int) -> Bool {
  0 <= a < logs.size
    and 0 <= b < logs.size
    and (logs[a].rests_on(logs[b]) or logs[b].rests_on(logs[a]))
}

// The members are all of one piece, since each after the first touches an earlier one.
spec fn are_joined(logs: [Timber], members: [Size]) -> Bool {
  members.size > 0 and every later in 1..members.size {
    any earlier in 0..later { touch(logs, members[earlier], members[later]) }
  }
}

// Takes the log `first` out of those that are left, along with all that are joined to it.
fn gather(logs: [Timber], edit is_left: [Bool], first: Size) -> Pile {
  require is_left.size == logs.size, first < logs.size, is_left[first]
  claim result.members.has(first) and are_joined(logs, result.members)
  claim every member in result.members { member < logs.size and (old is_left)[member] }
  claim every at in 0..logs.size {
    result.members.count_of(at) + one_if(is_left[at]) == one_if((old is_left)[at])
  }

  claim every member in result.members {
    every at in 0..logs.size { not (is_left[at] and touch(logs, member, at)) }
  }

  is_left[first] = false
  var members: List<Size> = [first], next = 0
  while next < members.size {
    decreases is_left.count(is_so => is_so) + members.size - next
    invariant every at in 0..logs.size {
      members.count_of(at) + one_if(is_left[at]) == one_if((old is_left)[at])
    }

    // Nothing that's left touches a member that has had its turn.
    invariant every done in 0..next {
      every at in 0..logs.size { not (is_left[at] and touch(logs, members[done], at)) }
    }

    member = logs[members[next]]
    spec total = is_left.count(is_so => is_so) + members.size
    for at, log in logs {
      invariant is_left.count(is_so => is_so) + members.size == total

      if is_left[at] and (log.rests_on(member) or member.rests_on(log)) {
        is_left[at] = false
        members.push(at)
      }
    }

    next += 1
  }

  Pile { members }
}

spec fn one_if(is_so: Bool) -> Int {
  if is_so { 1 } else { 0 }
}

// Whether these held logs are of one piece, and no other held log touches them.
pub spec fn is_a_pile(logs: [Timber], is_held: [Bool], members: [Size]) -> Bool {
  is_held.size == logs.size and are_joined(logs, members) and every member in members {
    member < logs.size and is_held[member] and every at in 0..logs.size {
      if is_held[at] and touch(logs, member, at) { members.has(at) }
    }
  }
}

pub fn piles(river: River, logs: [Timber]) -> List<Pile> {
  claim never panics
  claim terminates
  claim every pile in result { is_a_pile(logs, held(river, logs), pile.members) }

  // Each held log is in one pile, once.
  claim every at in 0..logs.size {
    result.sum(pile => pile.members.count_of(at)) == one_if(held(river, logs)[at])
  }

  var is_left = held(river, logs), found = List<Pile>()
  spec is_held = is_left
  for first in 0..logs.size {
    invariant every at in 0..first { not is_left[at] }
    invariant every at in 0..logs.size {
      found.sum(pile => pile.members.count_of(at)) + one_if(is_left[at]) == one_if(is_held[at])
    }

    // The piles so far are whole, so a log that's left touches none of them.
    invariant every a in 0..logs.size {
      every b in 0..logs.size {
        if is_left[a] and is_held[b] and touch(logs, a, b) { is_left[b] }
      }
    }

    if is_left[first] { found.push(gather(logs, edit is_left, first)) }
  }

  found
}

// A log bears more than any that rests on it, so a key log rests on none that's held.
pub proof fn a_key_log_is_wedged(river: River, logs: [Timber], pile: Pile, key: Size) {
  require piles(river, logs).has(pile), pile.key_logs(logs).has(key)
  claim key < logs.size and is_wedged(river, logs, key)

  prove every below in 0..logs.size {
    not (logs[key].rests_on(logs[below]) and held(river, logs)[below])
  } by {
    if logs[key].rests_on(logs[below]) { strain_grows_downstream(logs, key, below) }
  }
}

// What a driver feels by testing a log. `strain` is how many logs press on it.
pub type Reading = loose | pinned(strain: Int) | wedged(strain: Int) | key(strain: Int)

pub fn read_strain(river: River, logs: [Timber], at: Size) -> Reading {
  require at < logs.size

  // Testing a log tells the truth about it.
  claim match result {
    :loose => not held(river, logs)[at]
    :pinned(felt) =>
      felt == strain(logs, at) and held(river, logs)[at] and not is_wedged(river, logs, at)
    :wedged(felt) | :key(felt) => felt == strain(logs, at) and is_wedged(river, logs, at)
  }

  claim (result is :key(_))
    == any pile in piles(river, logs) { pile.members.size > 1 and pile.key_logs(logs).has(at) }

  found = piles(river, logs)
  pile = found.first_where(pile => pile.members.has(at)) else return :loose
  if pile.is_jam() and pile.key_logs(logs).has(at) {
    proof a_key_log_is_wedged(river, logs, pile, at)
    return :key(strain(logs, at))
  }

  if is_wedged(river, logs, at) { :wedged(strain(logs, at)) } else { :pinned(strain(logs, at)) }
}

// Whether a log is wedged in a jam, and isn't one of that jam's keys.
pub fn is_lesser_wedge(river: River, logs: [Timber], at: Size) -> Bool {
  require at < logs.size

  read_strain(river, logs, at) is :wedged(_)
    and piles(river, logs).any(pile => pile.is_jam() and pile.members.has(at))
}
