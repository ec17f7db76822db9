// Whole drives, played by a bot that has only the player's moves.
import random
import ./driver { Driver, full_balance }
import ./game { Game }
import ./grid { Cell, Direction, Side }
import ./pictures { drive_in, two_rocks }
import ./pile
import ./river { River }
import ./timber { Timber, board_feet }

// The fewest dry hops that take `start` onto `goal`, while the logs keep still.
fn route(river: River, logs: [Timber], start: Driver, goal: Timber) -> List<Direction>? {
  var visited = Set.of([start.spot]), queue = Deque<(Driver, List<Direction>)>()
  queue.push_back((start, []))
  while queue.pop_front() is some((walker, hops)) {
    if goal.covers(walker.spot.cell) { return hops }
    for direction in Direction.all {
      aimed = walker.aim(river, logs, direction) else continue
      if visited.has(aimed) { continue }
      visited.add(aimed)

      var next = copy walker
      expect next.hop(river, logs, direction) == :landed and next.spot == aimed
      queue.push_back((next, hops + [direction]))
    }
  }

  none
}

fn wait(edit game: Game, ticks: Int) {
  for _ in 0..ticks { game.tick() }
}

fn held_logs(game: Game) -> List<Timber> {
  logs = game.drive.afloat
  pile.piles(game.drive.river, logs).flat_map(found => found.members).map(at => logs[at])
}

// The key log of the biggest pile.
fn next_job(game: Game) -> Timber? {
  logs = game.drive.afloat
  piles = pile.piles(game.drive.river, logs)
  biggest = try piles.max_by(found => found.members.size)
  logs[biggest.key_logs(logs)[0]]
}

// It's reached from either bank, with no help from timber that happens to be drifting by.
fn expect_within_reach(game: Game, key: Timber) {
  river = game.drive.river
  logs = held_logs(game)
  for side in Side.all {
    start = Driver.new(river, logs, Cell { x: river.rows[key.y].shore(side), y: key.y })
    expect route(river, logs, start, key) is not none
  }
}

fn expect_sound(game: Game) {
  drive = game.drive
  for at, log in drive.afloat {
    expect not drive.afloat[..at].any(other => other.overlaps(log))
  }

  on_the_way = drive.afloat.map(log => log.length) + drive.stacked
  expect drive.delivered + drive.lost + on_the_way.sum(length => board_feet(length)) == drive.cut
}

// The bot takes `delay` ticks to get to each jam. Returns how many key logs it freed.
fn play(edit game: Game, delay: Int) -> Int {
  var freed = 0
  while not game.is_over() {
    wait(edit game, 5)
    if next_job(game) is none { continue }
    wait(edit game, delay)
    expect_sound(game)
    key = next_job(game) else continue
    expect_within_reach(game, key)

    // It may still be swimming, or out on a log with nothing near.
    if not game.driver.can_act() { continue }
    hops = route(game.drive.river, game.drive.afloat, game.driver, key) else continue
    for hop in hops { game.hop(hop) }
    if game.is_over() { break }
    game.pry()
    expect game.notice() == :gave

    wait(edit game, 16)
    freed += 1
  }

  freed
}

test "a quick driver clears every jam, and brings the whole drive in" (seed: u16) {
  set_time_limit(120s)
  var game = Game.generate(seed)
  _ = play(edit game, 30)
  expect game.drive.is_finished()
}

test "there's plenty to do, and dawdling costs timber" {
  for seed in 1..=3 {
    var quick = Game.generate(seed), slow = copy quick, idle = copy quick
    expect play(edit quick, 30) >= 5
    _ = play(edit slow, 300)
    wait(edit idle, 5000)
    expect quick.drive.delivered > slow.drive.delivered > idle.drive.delivered
  }
}

// Presses keys at random, though it mostly looks before it hops.
fn mash(edit game: Game, seed: Int, presses: Int) {
  var rng = random.new(seed), landed_at = -full_balance - 1
  for _ in 0..presses {
    was_dry = game.driver.can_act()
    match rng.below(12) {
      0 => game.pry()
      1 => game.test_strain()
      2 | 3 => game.shove(Side.all[rng.below(2)])
      4..=7 => {
        direction = Direction.all[rng.below(4)]
        is_safe = game.driver.aim(game.drive.river, game.drive.afloat, direction) is not none
        if is_safe or rng.chance(0.05) { game.hop(direction) }
        landed_at = if is_safe and was_dry { game.ticks } else { -full_balance - 1 }
      }
      else => wait(edit game, rng.between(1, 4))
    }

    if game.ticks <= landed_at + full_balance { expect game.driver.can_act() }
    cell = game.driver.spot.cell
    expect game.drive.river.contains(cell)
    match game.driver.spot.footing {
      :log(id, _) => expect game.drive.afloat.any(log => log.id == id and log.covers(cell))
      :ground | :shivering(_) => expect game.drive.river.terrain(cell.x, cell.y) != :water
      :swimming(_) => {}
    }
  }

  expect_sound(game)
}

test "whatever keys are pressed, a dry driver has something to stand on" (seed: u32) {
  set_time_limit(120s)
  var on_a_river = Game.generate(seed)
  var on_a_jam = Game.new(drive_in(two_rocks), Cell { x: 8, y: 6 })
  mash(edit on_a_river, seed, 1000)
  mash(edit on_a_jam, seed, 300)
}
