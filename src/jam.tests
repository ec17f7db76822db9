fn wedged_logs(drive: Drive) -> List<Timber> {
  drive.afloat.filter(log => pile.is_wedged(drive.river, drive.afloat, log.id))
}

fn key_logs(drive: Drive) -> List<Timber> {
  drive.afloat.filter(log => pile.read_strain(drive.river, drive.afloat, log.id) is :key(_))
}

test "each round is one standing jam, with one key that frees three others" (seed: u32) {
  set_time_limit(120s)
  for round, (count, wedges) in [(10, 2), (14, 3), (18, 3), (22, 4), (26, 5)] {
    var drive = generate(seed, round)
    logs = copy drive.afloat
    expect logs.size == count and drive.stacked.is_empty()
    expect pile.piles(drive.river, logs).map(found => found.members.size) == [count]
    expect wedged_logs(drive).size >= wedges
    expect 0 < logs.count(log => log.lie is :along) < count
    for log in logs {
      expect current.is_in_open_water(drive.river, log) and drive.river.boom_row() - log.y <= 40
    }

    keys = key_logs(drive)
    expect keys.size == 1 and drive.pry(keys[0].id) == :gave
    for _ in 0..14 { _ = drive.tick() }
    expect drive.tick() >= 4
  }
}

test "the river's number decides the jams" {
  round = each(0..5)
  expect generate(7, round).afloat == generate(7, round).afloat
  expect generate(7, round).afloat != generate(8, round).afloat
}

type Shortcut =
  | downstream
  | upstream
  | longest
  | midstream
  | shortest
  | outermost
  | leftmost
  | lowest_top
  | highest_foot

// The shortcut picks the log that ranks lowest.
fn Shortcut.rank(self, river: River, log: Timber) -> Int {
  row = river.rows[log.y]
  from_midstream = (log.x + log.right() - row.left - row.right).abs()
  match self {
    :downstream => -log.bottom()
    :upstream => log.y
    :longest => -log.length
    :midstream => from_midstream
    :shortest => log.length
    :outermost => -from_midstream
    :leftmost => log.x
    :lowest_top => -log.y
    :highest_foot => log.bottom()
  }
}

test "no shortcut finds the key in more than half the jams of rivers 1 to 100" {
  set_time_limit(120s)
  var hits = Map<Shortcut, Int>()
  for seed in 1..=100 {
    for round in 0..5 {
      drive = generate(seed, round)
      wedges = wedged_logs(drive)
      key = key_logs(drive)[0]
      for shortcut in Shortcut.all {
        picked = wedges.min_by(log => (shortcut.rank(drive.river, log), log.x))
        if picked == key { hits.increment(shortcut) }
      }
    }
  }

  expect hits.all((_, count) => count <= 250)
}
