// Whole drives, played by a bot that has only the player's moves.
import random
import ./bot { route }
import ./drive { Drive }
import ./driver { Driver, full_balance }
import ./game { Game }
import ./grid { Cell, Direction, Side }
import ./helpers { biggest_piles_key, expect_sound, held_logs, wait }
import ./pictures { game_in, two_rocks }
import ./pile
import ./river { River }
import ./timber { Timber }

// Every key log of every pile is reached from either bank, with no help from timber that happens to
// be drifting by.
fn expect_keys_within_reach(game: Game) {
  river = game.drive.river
  logs = held_logs(game.drive)
  for at in pile.piles(river, logs).flat_map(found => found.key_logs(logs)) {
    key = logs[at]
    for side in Side.all {
      start = Driver.new(river, logs, Cell { x: river.rows[key.y].shore(side), y: key.y })
      expect route(river, logs, start, cell => key.covers(cell)) is not none
    }
  }
}

fn Drive.log(self, id: Int) -> read Timber? { @afloat.first_where(log => log.id == id) }

fn is_in_same_place(a: Timber, b: Timber) -> Bool { (a.x, a.y, a.lie) == (b.x, b.y, b.lie) }

// Follows a copy of the drive from just after `key` is pried. The logs that it alone held all get
// past where it was, or fetch up on another pile. The other held logs stay put, unless a flood
// takes them.
fn expect_it_goes(take drive: Drive, key: Timber) {
  for _ in 0..14 { _ = drive.tick() }
  before = copy drive
  at_key = before.afloat.find_where(log => log.id == key.id) else panic("a pried log waits")
  was_held = pile.held(before.river, before.afloat)
  is_freed = pile.held_only_by(before.river, before.afloat, at_key)
  expect is_freed[at_key]

  var going = Set<Int>(), staying = List<Timber>()
  for at, log in before.afloat {
    if is_freed[at] { going.add(log.id) } else if was_held[at] { staying.push(log) }
  }

  // A long jam unravels from the front, so its tail can take over half a minute.
  for _ in 0..600 {
    if going.is_empty() { break }
    _ = drive.tick()
    for at, is_held in pile.held(drive.river, drive.afloat) {
      log = drive.afloat[at]
      if is_held or log.y > key.bottom() + 1 { _ = going.swap_remove(log.id) }
    }
  }

  expect going.is_empty()
  if drive.log(key.id) is some(now) and now.y <= key.y {
    // It may slide off the bank and onto a pile beside it, but it mustn't just wedge again.
    expect not is_in_same_place(now, key) and not now.is_aground(drive.river)
  }

  for log in staying {
    if drive.log(log.id) is some(now) {
      expect is_in_same_place(now, log)
    } else {
      expect drive.lost > before.lost
    }
  }
}

// The bot takes `delay` ticks to get to each jam. Returns how many key logs it freed.
fn play(edit game: Game, delay: Int) -> Int {
  var freed = 0
  while not game.is_over() {
    wait(edit game, 5)
    if biggest_piles_key(game.drive) is none { continue }
    wait(edit game, delay)
    expect_sound(game.drive)
    key = biggest_piles_key(game.drive) else continue
    expect_keys_within_reach(game)

    // It may still be swimming, or out on a log with nothing near.
    if not game.driver.can_act() { continue }
    hops = route(game.drive.river, game.drive.afloat, game.driver, cell => key.covers(cell))
      else continue
    for hop in hops { game.hop(hop) }
    if game.is_over() { break }
    game.pry()
    expect game.notice() == :gave
    expect_it_goes(game.drive, key)

    wait(edit game, 16)
    freed += 1
  }

  freed
}

test "a quick driver clears every jam, and brings the whole drive in" (seed: u16) {
  set_time_limit(120s)
  var game = Game.generate(seed)
  _ = play(edit game, 30)
  expect game.drive.is_finished()
}

test "a late driver clears jams that have grown old, and brings in what's left" (seed: u16) {
  set_time_limit(120s)
  var game = Game.generate(seed), rng = random.new(seed)
  wait(edit game, rng.between(200, 1000))
  _ = play(edit game, 30)
  expect game.drive.is_finished()
}

test "a driver who's slow to every jam can still reach and free each key log" (seed: u16) {
  set_time_limit(120s)
  var game = Game.generate(seed), rng = random.new(seed)
  expect play(edit game, rng.between(100, 600)) > 0
}

test "there's plenty to do, and dawdling costs timber" {
  for seed in 1..=3 {
    var quick = Game.generate(seed), slow = copy quick, idle = copy quick
    expect play(edit quick, 30) >= 5
    _ = play(edit slow, 300)
    wait(edit idle, 5000)
    expect quick.drive.delivered > slow.drive.delivered > idle.drive.delivered
  }
}

// All the ground that hops lead to from the end of the dam, when there's no timber on the river.
fn ground_within_reach(river: River) -> Set<Cell> {
  start = Cell { x: 0, y: 0 }
  var reached = Set.of([start]), waiting: List<Cell> = [start]
  while waiting.pop() is some(from) {
    walker = Driver.new(river, [], from)
    for direction in Direction.all {
      aimed = walker.aim(river, [], direction) else continue
      if not reached.has(aimed.cell) { waiting.push(aimed.cell) }
      reached.add(aimed.cell)
    }
  }

  reached
}

fn expect_no_wedge_out_of_reach(river: River) {
  reached = ground_within_reach(river)
  for y in 1..river.boom_row() {
    for x in river.rows[y].left..=river.rows[y].right {
      foot = Cell { x, y }
      log = Timber { id: 0, x, y: y - 2, lie: :along, length: 3 }
      if not log.is_aground(river) { continue }
      expect Direction.all.any(direction => {
        from = foot.toward(direction, -1)
        reached.has(from) and Driver.new(river, [], from).aim(river, [log], direction)?.cell == foot
      })
    }
  }
}

// A key log is always aground, so this covers the jams that no bot happens to meet.
test "wherever a log could run aground, it's a step from ground that can be reached" (seed: u32) {
  set_time_limit(120s)
  expect_no_wedge_out_of_reach(Drive.generate(seed).river)
  for round in 0..5 {
    expect_no_wedge_out_of_reach(Game.ice_jam(seed, round).drive.river)
  }
}

// Presses keys at random, though it mostly looks before it hops.
fn mash(edit game: Game, seed: Int, presses: Int) {
  var rng = random.new(seed), landed_at = -full_balance - 1
  for _ in 0..presses {
    was_dry = game.driver.can_act()
    match rng.below(12) {
      0 => game.pry()
      1 => game.test_strain()
      2 | 3 => game.shove(Side.all[rng.below(2)])
      4..=7 => {
        direction = Direction.all[rng.below(4)]
        is_safe = game.driver.aim(game.drive.river, game.drive.afloat, direction) is not none
        if is_safe or rng.chance(0.05) { game.hop(direction) }
        landed_at = if is_safe and was_dry { game.ticks } else { -full_balance - 1 }
      }
      else => wait(edit game, rng.between(1, 4))
    }

    if game.ticks <= landed_at + full_balance { expect game.driver.can_act() }
    cell = game.driver.spot.cell
    expect game.drive.river.contains(cell)
    match game.driver.spot.footing {
      :log(id, _) => expect game.drive.afloat.any(log => log.id == id and log.covers(cell))
      :ground | :shivering(_) => expect game.drive.river.terrain(cell.x, cell.y) != :water
      :swimming(_) => {}
    }
  }

  expect_sound(game.drive)
}

test "whatever keys are pressed, a dry driver has something to stand on" (seed: u32) {
  set_time_limit(120s)
  var on_a_river = Game.generate(seed)
  var on_a_jam = game_in(two_rocks, 8, 6)
  mash(edit on_a_river, seed, 1000)
  mash(edit on_a_jam, seed, 300)

  var in_a_round = Game.ice_jam(seed, seed % 5)
  mash(edit in_a_round, seed, 1000)
}

// Takes a few hops that all land in the picture that's on the screen now, while the river goes on
// for up to half a second.
fn expect_a_run_of_hops_is_dry(take game: Game, edit rng: random.Rng) {
  river = copy game.drive.river
  picture = copy game.drive.afloat
  var planner = copy game.driver, ticks_left = 5
  for _ in 0..4 {
    ways = Direction.all.filter(way => planner.aim(river, picture, way) is not none)
    direction = rng.choice(ways) else return
    _ = planner.hop(river, picture, direction)

    delay = rng.below(ticks_left + 1)
    ticks_left -= delay
    wait(edit game, delay)
    dunkings = game.driver.dunkings
    game.hop(direction)
    expect game.driver.dunkings == dunkings
  }
}

test "any hops that the screen shows a way for are dry, for half a second" (seed: u32) {
  set_time_limit(120s)
  var game = Game.generate(seed), rng = random.new(seed)
  wait(edit game, rng.below(100))
  for log in game.drive.afloat {
    for offset in [0, log.length - 1] {
      expect_a_run_of_hops_is_dry(Game.new(game.drive, log.cell(offset)), edit rng)
    }
  }
}

// These figures pin the drive's rules, so a change to any of them is likely to show here.
test "the same play on rivers 1 to 3 gives the same times, scores and dunkings" {
  var outcomes = List<(Int, Int, Int, Int)>()
  for seed in 1..=3 {
    var game = Game.generate(seed)
    mash(edit game, seed, 500)
    _ = play(edit game, 200)
    outcomes.push((game.ticks, game.drive.delivered, game.drive.lost, game.driver.dunkings))
  }

  expect outcomes == [(2829, 11190, 2930, 10), (2155, 9920, 4200, 5), (2389, 10710, 3410, 8)]
}

test "a driver who pries only keys brings in a whole round, dry" (seed: u32) {
  set_time_limit(120s)
  var game = Game.ice_jam(seed, seed % 5)
  expect_keys_within_reach(game)
  bot.clear_round(edit game)
  expect game.drive.delivered == game.drive.cut
  expect game.driver.dunkings == 0 and game.wrong_pries == 0
}

// The logs that a test would say "groan": each is wedged and bears others, but isn't a key.
fn groaning_logs(drive: Drive) -> List<Timber> {
  var wedges = List<Timber>()
  for at, log in drive.afloat {
    if pile.read_strain(drive.river, drive.afloat, at) is :wedged(strain) and strain > 0 {
      wedges.push(log)
    }
  }

  wedges
}

test "a driver who first makes every wrong pry can still clear the round, dry" (seed: u32) {
  set_time_limit(120s)
  var game = Game.ice_jam(seed, seed % 5), rng = random.new(seed)
  while not game.is_over() and rng.choice(groaning_logs(game.drive)) is some(log) {
    bot.pry_and_run(edit game, log)
    expect_keys_within_reach(game)
    expect_sound(game.drive)
  }

  bot.clear_round(edit game)
  expect game.wrong_pries > 0 and game.drive.is_finished() and game.driver.dunkings == 0
}

test "left alone, a round's jam stands until the flood has taken it apart" {
  var game = Game.ice_jam(7, each(0..5))
  start = copy game.drive.afloat
  wait(edit game, 599)
  expect game.drive.afloat == start and game.drive.lost == 0
  game.tick()
  expect game.drive.lost > 0

  while not game.is_over() { game.tick() }
  left = game.drive.afloat
  expect game.ticks == 1800 and game.drive.delivered == 0 and game.wrong_pries == 0
  expect left.all(log => start.has(log))
  expect not pile.piles(game.drive.river, left).any(found => found.is_jam())
  expect_sound(game.drive)
}

fn timber_and_water(drive: Drive) -> (List<Timber>, Int, Int, Int) {
  (drive.afloat, drive.delivered, drive.lost, drive.water)
}

// Presses f in one copy of the game, and waits in another.
fn expect_f_is_like_waiting(game: Game) {
  var skipped = copy game, waited = copy game
  skipped.skip_ahead()
  while not waited.is_over() and held_logs(waited.drive).is_empty() { waited.tick() }

  expect skipped.ticks == waited.ticks and skipped.seconds_stuck() == waited.seconds_stuck()
  expect skipped.driver.dunkings == game.driver.dunkings
  if game.driver.can_act() {
    expect skipped.driver.can_act() and skipped.driver.balance == full_balance
  }

  if game.driver.spot.footing is :log(id, _) and skipped.drive.log(id) is not none {
    expect skipped.driver.spot.footing == game.driver.spot.footing
  }

  // They stay the same, so nothing that's hidden differs either.
  for _ in 0..20 {
    expect timber_and_water(skipped.drive) == timber_and_water(waited.drive)
    skipped.tick()
    waited.tick()
  }
}

// The driver stays on each pried log, and so is in turn rolling, swimming, shivering and ashore.
test "f leaves the timber and the clock as waiting would, whenever the river is clear" (seed: u16) {
  set_time_limit(120s)
  var game = if seed % 2 == 0 { Game.generate(seed) } else { Game.ice_jam(seed, seed % 5) }
  var rng = random.new(seed), skips = 0
  while not game.is_over() {
    if biggest_piles_key(game.drive) is some(key) {
      game = Game.new(game.drive, key.cell(0))
      game.pry()
    } else if game.drive.stacked.is_empty() {
      expect_f_is_like_waiting(game)
      skips += 1
    }

    wait(edit game, rng.between(15, 35))
  }

  expect skips > 0
}
