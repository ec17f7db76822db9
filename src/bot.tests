// Gets about the river with only the player's moves, for tests.
import ./driver { Driver }
import ./game { Game }
import ./grid { Cell, Direction }
import ./helpers { biggest_piles_key }
import ./river { River }
import ./timber { Timber }

// The fewest dry hops that take `start` to a goal, while the logs keep still.
pub fn route(
  river: River,
  logs: [Timber],
  start: Driver,
  is_goal: fn(Cell) -> Bool,
) -> List<Direction>? {
  var visited = Set.of([start.spot]), queue = Deque<(Driver, List<Direction>)>()
  queue.push_back((start, []))
  while queue.pop_front() is some((walker, hops)) {
    if is_goal(walker.spot.cell) { return hops }
    for direction in Direction.all {
      aimed = walker.aim(river, logs, direction) else continue
      if visited.has(aimed) { continue }
      visited.add(aimed)

      var next = copy walker
      expect next.hop(river, logs, direction) == :landed and next.spot == aimed
      queue.push_back((next, hops + [direction]))
    }
  }

  none
}

// Makes five hops a second toward a goal, while the river goes on. With no way there yet, it keeps
// its feet by any hop that lands. It gives up after ten seconds.
pub fn go(edit game: Game, is_goal: fn(Cell) -> Bool) {
  for _ in 0..50 {
    if is_goal(game.driver.spot.cell) { return }
    river = game.drive.river
    logs = game.drive.afloat
    hops = route(river, logs, game.driver, is_goal)
      else Direction.all.filter(way => game.driver.aim(river, logs, way) is not none)
    game.hop(hops[0])
    game.tick()
    game.tick()
  }
}

// Goes out to a wedged log, tests it, pries it and runs for the bank.
pub fn pry_and_run(edit game: Game, log: Timber) {
  go(edit game, cell => log.covers(cell))
  game.test_strain()
  game.pry()
  settled_at = game.ticks + 40
  river = copy game.drive.river
  while not game.is_over() {
    go(edit game, cell => river.terrain(cell.x, cell.y) is :bank)
    is_ashore = game.driver.spot.footing is :ground
    if is_ashore and game.ticks >= settled_at and game.seconds_stuck() == 0 { return }
    game.tick()
  }
}

// Pries key logs until the round is over.
pub fn clear_round(edit game: Game) { pry_keys_until(edit game, _ => false) }

// The same, but it stops early once it `is_done`.
pub fn pry_keys_until(edit game: Game, is_done: fn(Game) -> Bool) {
  while not game.is_over() and not is_done(game) {
    game.tick()
    key = biggest_piles_key(game.drive) else continue
    pry_and_run(edit game, key)
  }
}
