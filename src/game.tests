import random
import ./app { App }
import ./current
import ./helpers { held_logs, running_letters, wait }
import ./pictures { game_in, letters, logs_in, river_in, two_rocks, with_run_out }
import ./river { River }
import ./timber { Timber }
import ./wording

fn Game.place(self) -> (Int, Int) { (@driver.spot.cell.x, @driver.spot.cell.y) }

test "a hop steps along a log, or clears two cells of water" {
  var game = game_in(two_rocks, 4, 6)
  game.hop(:right)
  expect game.place() == (5, 6)
  game.hop(:right)
  expect game.place() == (7, 6)
  game.hop(:up)
  game.hop(:down)
  game.hop(:left)
  game.hop(:left)
  game.hop(:up)
  game.hop(:up)
  expect game.place() == (4, 2) and game.driver.dunkings == 0
}

test "a hop from a log into open water is a dunking, and the driver swims to the bank" {
  var game = game_in(two_rocks, 9, 6)
  game.hop(:down)
  expect game.driver.spot.footing is :swimming(_) and game.driver.dunkings == 1

  game.hop(:up)
  expect game.place() == (9, 7)
  wait(edit game, 50)
  expect game.place() == (11, 7) and game.driver.can_act()
}

test "nobody leaps from firm ground into open water, or off the map" {
  var game = game_in(two_rocks, 0, 11)
  game.hop(:right)
  game.hop(:left)
  expect game.place() == (0, 11) and game.driver.can_act()
}

test "on the bank, up and down follow the shore" {
  var game = game_in("###....#\n##.....#\n#......#\n##.....#", 2, 0)
  for place in [(1, 1), (0, 2), (1, 3), (1, 3)] {
    game.hop(:down)
    expect game.place() == place
  }
}

test "a log carries the driver to the mill, where the driver steps onto the boom" {
  var game = game_in(with_run_out("#============#\n#....AAAA....#"), 6, 1)
  wait(edit game, 30)
  expect game.drive.afloat[0].covers(game.driver.spot.cell) and game.place().1 > 5
  wait(edit game, 200)
  expect game.place().1 == game.drive.river.boom_row() and game.driver.can_act()
}

test "a hop catches a log that has just drifted out of reach" {
  var game = game_in(
    with_run_out("#============#\n#....AAAA....#\n#.....*......#\n#............#\n#....BBBB....#"),
    5,
    1,
  )
  while game.drive.afloat[1].y == 4 { game.tick() }
  game.hop(:down)
  expect game.driver.spot.footing is :log(1, _)
    and game.drive.afloat[1].covers(game.driver.spot.cell)
}

test "two quick hops can go by the same picture, and an old one doesn't count" {
  picture = "#============#\n#....AAAA....#\n#.....*......#\n#............#\n#......BBBB..#"
  var quick = game_in(with_run_out(picture), 7, 1)
  while quick.drive.afloat[1].y == 4 { quick.tick() }
  wait(edit quick, 4)
  var slow = copy quick, astray = copy quick

  quick.hop(:right)
  quick.hop(:down)
  expect quick.driver.spot.footing == :log(1, 1)

  for direction in [Direction.left, :left, :down] { astray.hop(direction) }
  expect astray.notice() == :missed

  slow.tick()
  slow.hop(:down)
  expect slow.notice() == :missed
}

test "a game starts on a log" (seed: u32) {
  expect Game.generate(seed).driver.spot.footing is :log(_, _)
}

const small_jam = """
  #============#
  #.CCCC.......#
  #...BBBB.....#
  #.....AAAA...#
  #......*..o..#
  """

test "a driver who pries the key log and runs for the bank stays dry" {
  var game = game_in(with_run_out(small_jam), 6, 3)
  game.pry()
  expect game.notice() == :gave
  for direction in [Direction.up, :left, :left, :up, :left, :left, :left] {
    wait(edit game, 2)
    game.hop(direction)
  }

  wait(edit game, 2)
  expect game.notice() == :hauled(3)
  wait(edit game, 200)
  expect game.driver.dunkings == 0 and game.drive.is_finished() and game.notice() is none
}

test "a running log throws a driver who stands still, but not one who keeps stepping" {
  var still = game_in(with_run_out(small_jam), 7, 3), nimble = copy still
  still.pry()
  wait(edit still, 35)
  expect still.driver.dunkings == 1 and still.notice() == :thrown

  nimble.pry()
  while not nimble.drive.is_finished() {
    wait(edit nimble, driver.full_balance)
    log = nimble.drive.afloat.first_where(log => log.id == 0) else break
    is_at_start = nimble.driver.spot.cell == log.cell(0)
    if log.lie is :across {
      nimble.hop(if is_at_start { :right } else { :left })
    }

    if log.lie is :along {
      nimble.hop(if is_at_start { :down } else { :up })
    }
  }

  expect nimble.driver.dunkings == 0
}

test "prying needs a wedged log underfoot" {
  var game = game_in(small_jam + "\n#============#", 7, 4)
  game.pry()
  expect game.notice() == :no_log_underfoot
  game.hop(:up)
  game.hop(:up)
  game.pry()
  expect game.notice() == :pinned
}

test "a tested log is marked until it's freed" {
  var game = game_in(with_run_out(small_jam), 6, 3)
  game.test_strain()
  expect game.notice() == :tested(0, :key(2))
  wait(edit game, 100)
  expect game.tested == [0]
  game.pry()
  wait(edit game, 20)
  expect game.tested == []
}

test "poling a big pine aside takes the driver along, and saves a jam" {
  picture = "#============#\n#...AAAAAA...#\n#............#\n#...*........#"
  var game = game_in(with_run_out(picture), 6, 1)
  for _ in 0..4 { game.shove(:right) }
  expect game.place() == (9, 1) and game.notice() == :no_room
  wait(edit game, 250)
  expect game.drive.is_finished()
}

test "from the bank, a pole pushes off a stranded log that it can reach" {
  var game = game_in(with_run_out("#============#\n#AAA.........#\n##...........#"), 0, 1)
  game.shove(:left)
  expect game.notice() == :no_log_at_pole
  game.shove(:right)
  wait(edit game, 250)
  expect game.drive.is_finished() and game.place() == (0, 1)
}

test "a pole can't move a log that's holding others" {
  var game = game_in(with_run_out(small_jam), 6, 3)
  game.shove(:right)
  expect game.notice() == :too_heavy and game.place() == (6, 3)
}

test "the game ends when the high water does, even with a log still stranded" {
  var game = game_in(with_run_out(small_jam), 0, 0)
  wait(edit game, season_ticks - 1)
  expect not game.is_over() and game.seconds_left() == 1
  wait(edit game, 10)
  expect game.is_over() and game.seconds_left() == 0 and game.drive.delivered == 0
}

test "a rock is no refuge from a run" {
  var game = game_in(with_run_out(small_jam), 7, 3)
  game.pry()
  game.hop(:down)
  expect game.driver.spot.footing == :ground
  wait(edit game, 20)
  expect game.driver.spot.footing is :log(0, _) and game.driver.dunkings == 0
}

test "a stranded log that's pried and then shoved off just floats away" {
  var game = game_in(with_run_out("#============#\n#AAA.........#\n##...........#"), 2, 1)
  game.pry()
  game.shove(:right)
  wait(edit game, 250)
  expect game.drive.is_finished() and game.driver.dunkings == 0
}

test "a flood takes the logs around the driver, but not the one underfoot" {
  picture = "#============#\n#..BBBB.CCC..#\n#.....AAAA...#\n#......*..o..#"
  (x, left) = each((3, "AB"), (6, "AB"), (8, "AC"), (10, "AC"))
  var game = game_in(with_run_out(picture), x, 1)
  wait(edit game, 700)
  expect letters(game.drive.afloat) == left and game.place() == (x, 1)
  expect game.drive.lost > 0 and game.drive.delivered == 0
}

test "a hop at the log that has just swept the driver off a rock isn't a dunking" {
  picture = "#============#" + "\n#............#".repeat(3) + "\n#.....AAAA...#\n#......*..o..#"
  var game = game_in(with_run_out(picture), 7, 4)
  game.pry()
  game.hop(:down)
  while game.driver.spot.footing is :ground { game.tick() }

  // The last picture of the driver on the rock is from 1 to 5 ticks old.
  wait(edit game, each(0..5))
  game.hop(:up)
  expect game.driver.dunkings == 0 and game.driver.spot.footing is :log(0, _)
}

test "a hop at wood isn't a dunking when a shove has just carried the driver past it" {
  picture = "#============#\n#..BBB.......#\n#...*........#\n#............#\n#....AAAA....#"
  var game = game_in(with_run_out(picture), 5, 4)
  game.shove(:right)
  wait(edit game, each(0..=5))
  game.hop(:up)
  expect game.driver.dunkings == 0 and game.place() == (5, 1)
}

test "two quick hops by one picture are dry, even if the first meets a log that has drifted in" {
  picture = """
    #============#
    #....C.......#
    #....C.......#
    #....C.......#
    #.AAA..B.....#
    #..*...B.....#
    #......B.....#
    #......*.....#
    """

  // The player means to hop across to B, and then step down it.
  var game = game_in(with_run_out(picture), 4, 4)
  while game.drive.afloat[2].y == 1 { game.tick() }
  game.hop(:right)
  expect game.driver.spot.footing == :log(2, 2)
  game.hop(:down)
  expect game.driver.dunkings == 0 and game.place() == (7, 5)
}

test "a hop onto a running log is good for a second and a half" {
  var game = game_in(with_run_out(small_jam), 7, 3)
  game.pry()
  wait(edit game, 15)
  game.hop(:right)
  wait(edit game, 15)
  expect game.driver.can_act()
  game.tick()
  expect game.notice() == :thrown
}

test "a burst of shoves remembers each picture once" {
  var game = game_in(with_run_out("#============#\n#....AAAA....#"), 6, 1)
  for _ in 0..200 {
    for side in Side.all { game.shove(side) }
  }

  expect game.driver.glimpses.size == 2
}

test "a round of the ice jams ends after three minutes" {
  var game = game_in(with_run_out(small_jam), 0, 0, :ice_jams)
  expect game.seconds_left() == 180
  wait(edit game, 1799)
  expect not game.is_over()
  game.tick()
  expect game.is_over() and game.seconds_left() == 0
}

fn Game.hop_along(edit self, directions: [Direction]) {
  for direction in directions { @hop(direction) }
}

test "a round has three tests, and a loose log or one that's been tested is free" {
  var game = game_in(two_rocks, 3, 2, :ice_jams)
  game.test_strain()
  game.test_strain()
  expect game.tests_left == 2
  game.hop(:down)
  game.test_strain()
  expect game.tests_left == 1
  game.hop_along([:down, :down, :right])
  game.test_strain()
  expect game.tests_left == 0 and game.tested == [4, 2, 3]

  game.hop(:down)
  game.test_strain()
  expect game.notice() == :no_tests_left and game.tested == [4, 2, 3]
  game.hop(:down)
  game.test_strain()
  expect game.notice() == :tested(6, :loose)
  game.hop_along([:up, :up])
  game.test_strain()
  expect game.notice() == :tested(3, :pinned(0))

  game.hop(:down)
  game.pry()
  expect game.notice() == :gave
}

test "a log that's tested just as its run ends keeps its mark through a shove" {
  picture = with_run_out("#============#\n#...BBB......#\n#..AAAAA.....#\n#...*........#")
  var logs = logs_in(picture)
  logs[1].motion = :running(15)
  drive = Drive.new(river_in(picture), logs, [], random.new(1))
  var game = Game.new(drive, logs[1].cell(0))
  game.test_strain()
  game.shove(:right)
  expect game.place() == (5, 1) and game.tested == [1]
  game.tick()
  expect game.tested == [1]
}

test "a tested log that's shoved off its rock and straight back costs another test" {
  var game =
    game_in(with_run_out("#============#\n#..AAA.......#\n#..*.........#"), 4, 1, :ice_jams)
  game.test_strain()
  game.shove(:left)
  game.shove(:right)
  expect game.tested == [0]

  game.shove(:right)
  game.shove(:left)
  expect game.tested == []
  game.test_strain()
  expect game.tests_left == 1
}

// Every held log is marked before each step, as wedges are pried and logs shoved at random.
test "a mark stays just while its log is held, and the current hasn't moved it" (seed: u16) {
  set_time_limit(120s)
  var rng = random.new(seed)
  opening = jam.generate(seed, 2 + seed % 3)

  // A log that's about to move when it's freed can be caught again within the tick.
  logs = opening.afloat.map(log => Timber { ..log, progress: rng.below(100) })
  var drive = Drive.new(opening.river, logs, [], random.new(seed), :ice_jams)
  for _ in 0..300 {
    before = held_logs(drive)
    log = rng.choice(before) else break
    var game = Game.new(drive, log.cell(0))
    game.tested = before.map(each => each.id)
    if rng.chance(0.3) { game.pry() }
    is_shove = rng.chance(0.1)
    if is_shove { game.shove(Side.all[rng.below(2)]) } else { game.tick() }

    after = held_logs(game.drive)
    for was in before {
      is_kept = after.any(now => {
        has_let_go = now.is_running() or (now.x, now.y) != (was.x, was.y)
        now.id == was.id and (is_shove or not has_let_go)
      })

      expect game.tested.has(was.id) == is_kept
    }

    drive = game.drive
  }
}

// A is the key. B alone holds G, and both hold D and F.
const two_wedges = """
  #============#
  #.EEE.FFF....#
  #.CCC.DDDGGG.#
  #..AAAA.BBB..#
  #..o*....*.o.#
  """

test "a wrong pry adds half the gauge, lets none out, and sticks the peavey for eight seconds" {
  var game = game_in(with_run_out(two_wedges), 8, 3, :ice_jams)
  wait(edit game, 120)
  expect game.drive.water == 200
  game.pry()
  expect game.notice() == :wrong_pry and game.drive.water == 700 and game.seconds_stuck() == 8

  game.hop(:left)
  wait(edit game, 14)
  expect running_letters(game.drive) == ""
  game.tick()
  expect running_letters(game.drive) == "BG" and game.drive.water == 725

  wait(edit game, 55)
  game.pry()
  expect game.notice() == :peavey_stuck and game.drive.afloat[0].motion == :floating
  game.test_strain()
  expect game.notice() == :tested(0, :key(4))
  game.shove(:left)
  expect game.notice() == :too_heavy
  wait(edit game, 9)
  expect game.seconds_stuck() == 1
  game.tick()

  var idle = copy game
  game.pry()
  expect game.notice() == :gave and game.wrong_pries == 1

  wait(edit idle, 99)
  expect idle.drive.water < 1000
  idle.tick()
  expect idle.ticks == 300 and idle.drive.water == 1000
}

test "a tested log that stays held while others are freed is still free to test" {
  var game = game_in(with_run_out(two_wedges), 8, 3, :ice_jams)
  game.test_strain()
  game.hop(:left)
  game.pry()
  game.hop(:right)
  wait(edit game, 15)
  expect running_letters(game.drive) == "ACE" and game.tested == [1]
  game.test_strain()
  expect game.notice() == :tested(1, :key(3)) and game.tests_left == 2
}

test "in the drive, a lesser wedge can be pried at no cost" {
  var game = game_in(with_run_out(two_wedges), 8, 3)
  game.pry()
  expect game.notice() == :gave and game.drive.water == 0 and game.seconds_stuck() == 0
}

test "Space that's held down on the key isn't wrong, and the water drops as in the drive" {
  var game = game_in(with_run_out(two_wedges), 4, 3, :ice_jams)
  wait(edit game, 196)
  for _ in 0..15 {
    game.pry()
    game.tick()
  }

  // Three logs of seven let out 150 of 350, and then it rises for a tick.
  game.pry()
  expect running_letters(game.drive) == "ACE" and game.drive.water == 201 and game.wrong_pries == 0
}

test "Space isn't wrong on a pinned log, a loose one, a stranded one, or either of two that tie" {
  picture = """
    #============#
    #..CCCC......#
    #AAA..BBB.EEE#
    #.*....*...*.#
    #..DDD.......#
    """
  (x, y, notice) = each(
    (3, 1, Notice.pinned),
    (3, 4, Notice.already_free),
    (10, 2, Notice.gave),
    (1, 2, Notice.gave),
    (6, 2, Notice.gave),
  )

  var game = game_in(with_run_out(picture), x, y, :ice_jams)
  game.pry()
  expect game.notice() == notice and game.wrong_pries == 0 and game.drive.water == 0
}

test "when the first key leaves two jams, the smaller one's key isn't wrong" {
  picture = """
    #============#
    #JJJ.........#
    #III.........#
    #HHH.........#
    #GGG......NNN#
    #..DDDD.EEE..#
    #BBB.AAAA.CCC#
    #.*.o.*..o.*.#
    """
  var game = game_in(with_run_out(picture), 8, 6, :ice_jams)
  game.pry()
  game.hop(:right)
  wait(edit game, 200)
  logs = game.drive.afloat
  expect pile.read_strain(game.drive.river, logs, 0) == :key(5)
  game.test_strain()
  expect game.notice() == :tested(2, :key(2))
  game.pry()
  expect game.notice() == :gave and game.wrong_pries == 0
}

test "skipping to the end of a drive adds its last three logs to the tally" {
  pond = River.stretch(26, 80)
  var logs = List<Timber>(), others = copy Drive.generate(2).stacked
  for (x, length) in [(10, 3), (14, 4), (19, 5)] {
    logs.push(Timber { id: logs.size, x, y: 20, lie: :across, length })
    _ = others.remove(others.find(length) else panic("the cut has every length"))
  }

  // The rest of the winter's cut is well ahead of them.
  for at, length in others {
    logs.push(Timber { id: logs.size, x: 6 + 6 * (at % 4), y: 79 - at / 4, lie: :across, length })
  }

  var game = Game.new(Drive.new(pond, logs, [], random.new(1)), Cell { x: 0, y: 0 })
  while game.drive.afloat[..3].all(log => log.bottom() < pond.boom_row() - 5) { game.tick() }
  game.ticks = season_ticks - 120 * ticks_per_second
  expect game.drive.delivered == 13_620 and not game.is_over()

  var waited = copy game
  while not waited.is_over() { waited.tick() }
  game.skip_ahead()
  expect game.is_over() and game.ticks == waited.ticks
  tally = wording.tally(App { river_number: 2, game, is_paused: false })
  expect tally.contains("Delivered            14,120 board feet")
  expect tally.contains("Left on the river         0 board feet")
}

test "skipping works with a stuck peavey, costs no test, and leaves a rider on the boom" {
  picture = "#============#\n#.CCC.DDD....#\n#..AAAA.BBB..#\n#..o*....*.o.#"
  var game = game_in(with_run_out(picture), 6, 2, :ice_jams)
  game.pry()
  game.hop(:right)
  game.pry()
  wait(edit game, 15)
  expect game.seconds_stuck() > 0

  game.skip_ahead()
  expect game.is_over() and game.drive.delivered == 430
  expect game.wrong_pries == 1 and game.tests_left == 3 and game.driver.dunkings == 0
  expect game.place() == (8, game.drive.river.boom_row()) and game.driver.spot.footing == :ground
}

const pine_above_a_rock = """
  #============#
  #...AAAAAA...#
  #.BBB........#
  #............#
  #............#
  #............#
  #.....*......#
  """

test "a hop at wood that was on the screen just before f is dry, for half a second" {
  var game = game_in(with_run_out(pine_above_a_rock), 4, 1)
  game.skip_ahead()
  expect game.ticks > 5 and game.driver.aim(game.drive.river, game.drive.afloat, :down) is none

  (ticks, dunkings) = each((0, 0), (5, 0), (6, 1))
  wait(edit game, ticks)
  game.hop(:down)
  expect game.driver.dunkings == dunkings
}

test "a swimmer goes on swimming through the time that's skipped" {
  var skipped = game_in(with_run_out(pine_above_a_rock), 9, 1)
  skipped.hop(:right)
  var waited = copy skipped
  skipped.skip_ahead()
  wait(edit waited, skipped.ticks)
  expect skipped.driver.spot == waited.driver.spot and skipped.place() == (13, 1)
  expect skipped.driver.dunkings == 1
}

test "f skips ahead with a whole winter's cut crowded below the dam" (seed: u16) {
  set_time_limit(120s)
  winter = Drive.generate(seed)
  var logs = List<Timber>(), rng = random.new(seed)
  while winter.stacked.get(logs.size) is some(length) {
    lie: timber.Lie = if rng.chance(0.3) { :along } else { :across }
    log = Timber { id: logs.size, x: rng.between(2, 33), y: rng.between(1, 40), lie, length }
    if current.is_in_open_water(winter.river, log)
        and not log.is_aground(winter.river)
        and current.has_room(logs, log) {
      logs.push(log)
    }
  }

  var skipped = Game.new(Drive.new(winter.river, logs, [], rng), logs[0].cell(0))
  var waited = copy skipped
  skipped.skip_ahead()
  while waited.drive.is_clear() and not waited.is_over() { waited.tick() }
  expect skipped.ticks == waited.ticks > 0 and skipped.drive.afloat == waited.drive.afloat
}

test "a refusal to skip lasts as long as other news, and gives way to the next" {
  var game = game_in(with_run_out(small_jam), 7, 3, :ice_jams)
  game.skip_ahead()
  wait(edit game, notice_ticks - 1)
  expect game.notice() == :work_to_do
  game.tick()
  expect game.notice() is none

  game.skip_ahead()
  game.pry()
  expect game.notice() == :gave
}

test "a skip takes back a refusal, and the news that it covered has the rest of its time" {
  picture = """
    #============#
    #AAA..BBBBBB.#
    ##...........#
    #............#
    #.......*....#
    """
  var game = game_in(with_run_out(picture), 2, 1)
  game.test_strain()
  for _ in 0..each(1, 3) { game.skip_ahead() }
  game.shove(:right)
  expect game.notice() == :work_to_do

  game.skip_ahead()
  expect game.ticks > 0 and game.notice() == :tested(0, :wedged(0))
  wait(edit game, 49 - game.ticks)
  expect game.notice() == :tested(0, :wedged(0))
  game.tick()
  expect game.notice() is none
}
