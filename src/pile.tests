import ./grid { Cell }
import ./pictures { letters, logs_in, river_in, two_rocks }

fn marked(logs: [Timber], marks: [Bool]) -> Text { letters(logs.filter(log => marks[log.id])) }

fn key_letters(picture: Str) -> List<Text> {
  logs = logs_in(picture)
  piles(river_in(picture), logs).map(pile => letters(pile.key_logs(logs).map(at => logs[at])))
}

test "a log is held by the ground, or by a held log that it rests on" {
  logs = logs_in(two_rocks)
  expect marked(logs, held(river_in(two_rocks), logs)) == "ABCDE"
}

test "strain counts the logs that press on one, through any others" {
  logs = logs_in(two_rocks)
  expect marked(logs, load(logs, 0)) == "ACDE"
  expect List.filled_by(5, at => strain(logs, at)) == [3, 1, 1, 0, 0]
}

test "the key log is the one under the most strain" { expect key_letters(two_rocks) == ["A"] }

test "logs that only lie side by side are separate piles" {
  picture = """
    #CCC.....#
    #AAABBB..#
    ##...:...#
    """
  expect key_letters(picture) == ["A", "B"]
  expect piles(river_in(picture), logs_in(picture)).map(pile => pile.is_jam()) == [true, false]
}

test "logs that bear the same strain are both keys" {
  expect key_letters("#..CCCC..#\n#AAA..BBB#\n#.*....*.#") == ["AB"]
}

test "a log that's on a rock and on another log is pinned, not wedged" {
  picture = "#.BBBB..#\n#.*.AAA.#\n#....*..#"
  expect is_wedged(river_in(picture), logs_in(picture), 0)
  expect not is_wedged(river_in(picture), logs_in(picture), 1)
}

test "a test tells the key log from a lesser wedge, a pinned log and a loose one" {
  readings = [0, 1, 2, 6].map(at => read_strain(river_in(two_rocks), logs_in(two_rocks), at))
  expect readings == [:key(3), :wedged(1), :pinned(1), :loose]
}

type Small = Int where 0 <= it < 9

data Placing { x: Small, y: Small, lie: timber.Lie, length: timber.Length }

fn cells_of(log: Timber) -> List<Cell> { List.filled_by(log.length, offset => log.cell(offset)) }

// The model knows nothing of resting. It lets the current push every log, and then holds back any
// that would hit the ground or a log that's been held back, cell by cell.
fn stuck_in_model(river: River, logs: [Timber]) -> List<Bool> {
  var is_stuck = List.filled(logs.size, false), solid = Set<Cell>()
  for _ in 0..logs.size {
    for at, log in logs {
      pushed = cells_of(Timber { ..log, y: log.y + 1 }).filter(cell => not cells_of(log).has(cell))
      if pushed.any(cell => solid.has(cell) or river.terrain(cell.x, cell.y).stops_logs) {
        is_stuck[at] = true
        solid.extend(cells_of(log))
      }
    }
  }

  is_stuck
}

test "any heap agrees with the model, and its key logs are wedged" (placings: List<Placing>) {
  river = river_in("#..............#\n".repeat(8) + "#..*.....*.....#\n#.....:......###")
  var logs = List<Timber>()
  for placing in placings {
    log = Timber {
      id: logs.size,
      x: placing.x + 1,
      y: placing.y,
      lie: placing.lie,
      length: placing.length,
    }

    if not cells_of(log).any(cell => logs.any(other => other.covers(cell))) { logs.push(log) }
  }

  is_held = held(river, logs)
  expect is_held == stuck_in_model(river, logs)

  // Taking a wedged log away frees, in the model, the same logs that it's said to hold alone.
  for pried in 0..logs.size {
    if not is_wedged(river, logs, pried) { continue }
    var is_still_stuck = stuck_in_model(river, logs[..pried] + logs[pried + 1..])
    is_still_stuck.insert(pried, false)
    freed = List.filled_by(logs.size, at => is_held[at] and not is_still_stuck[at])
    expect held_only_by(river, logs, pried) == freed
  }

  found = piles(river, logs)
  for at in 0..logs.size {
    expect found.count(pile => pile.members.has(at)) == if is_held[at] { 1 } else { 0 }
  }

  for pile in found {
    expect pile.key_logs(logs).all(key => is_wedged(river, logs, key))
  }
}
