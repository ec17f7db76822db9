import ./helpers { expect_sound, held_logs, running_letters }
import ./pictures { drive_in, letters, two_rocks, with_run_out }

fn Drive.run(edit self, ticks: Int) {
  for _ in 0..ticks { _ = @tick() }
}

fn Drive.held_letters(self) -> Text { letters(held_logs(self).sorted_by(log => log.id)) }

test "a log drifts to the mill, and counts once" {
  var drive = drive_in(with_run_out("#============#\n#...AAAA.....#"))
  drive.run(20)
  expect drive.afloat[0].y > 3 and drive.delivered == 0
  drive.run(200)
  expect drive.is_finished() and drive.delivered == 160
}

const above_a_rock = """
  #============#
  #...AAAAAA...#
  #............#
  #............#
  #............#
  #.....*......#
  """

test "the current takes an ordinary log around a rock, but a big pine wedges on it" {
  var ordinary = drive_in(with_run_out(above_a_rock.replace("AAAAAA", ".AAAA.")))
  ordinary.run(300)
  expect ordinary.is_finished()

  var big = drive_in(with_run_out(above_a_rock))
  big.run(300)
  expect big.held_letters() == "A" and big.afloat[0].y == 4
}

test "a pile stays put while loose logs go by" {
  var drive = drive_in(two_rocks)
  pile_before = copy drive.afloat[..5]
  drive.run(200)
  expect drive.afloat[..5] == pile_before and not drive.afloat.any(log => log.id == 6)
}

test "logs that crowd a funnel either get through or wedge" {
  var drive = drive_in(with_run_out("""
    #============#
    #CCCCCCDDDDDD#
    #AAAAAABBBBBB#
    #............#
    ##..........##
    ###........###
    ####......####
    """))
  drive.run(600)
  expect drive.held_letters() == letters(drive.afloat)
}

type Seed = Int where 0 <= it < 100_000

test "left alone, a drive jams, with its logs apart and all accounted for" (seed: Seed) {
  var drive = Drive.generate(seed)
  for _ in 0..30 {
    drive.run(30)
    expect_sound(drive)
    for log in drive.afloat { expect current.is_in_open_water(drive.river, log) }
  }

  expect pile.piles(drive.river, drive.afloat).any(found => found.is_jam())
}

// Pries a log, and returns how many let go.
fn Drive.free(edit self, at: Size) -> Int {
  expect @pry(at) == :gave
  @run(loosening_ticks - 1)
  expect running_letters(self) == ""
  @tick()
}

test "freeing a log releases just the logs that it was holding" {
  picture = with_run_out("""
    #============#
    #.EEE...FFF..#
    #.CCC.DDDD...#
    #..AAAA.BBB..#
    #...*....*...#
    """)

  // D rests on both A and B, so it stays, with F, until both have gone.
  var drive = drive_in(picture)
  expect drive.free(0) == 3
  expect running_letters(drive) == "ACE" and drive.held_letters() == "BDF"
  drive.run(200)
  expect letters(drive.afloat) == "BDF" and drive.delivered == 160 + 90 + 90

  expect drive.free(0) == 3
  drive.run(200)
  expect drive.is_finished() and drive.delivered == drive.cut
}

test "a pried log stays if another has lodged under it by the time it lets go" {
  var drive = drive_in(with_run_out("""
    #============#
    #.CCC........#
    #..AAAA......#
    #..*...BBB...#
    #.....*......#
    """))
  expect drive.pry(0) == :gave and drive.shove(1, :left) == :moved
  drive.run(loosening_ticks - 1)
  expect drive.tick() == 0 and running_letters(drive) == "" and drive.held_letters() == "ABC"
}

test "a log that rests on others can't be pried, and a loose one needn't be" {
  var drive = drive_in(two_rocks)
  expect drive.pry(3) == :pinned and drive.pry(6) == :already_free
  drive.run(50)
  expect drive.held_letters().starts_with("ABCDE")
}

test "a log that's wedged on the bank comes free, even with another pile hemming it in" {
  var drive = drive_in(with_run_out("""
    #============#
    #AAAAB.......#
    ##...B.......#
    ###..B.......#
    ###..B.......#
    ###..*.......#
    """))
  expect drive.free(0) == 1
  drive.run(300)
  expect letters(drive.afloat) == "B"
}

const tower = """
  #============#
  #...CCC......#
  #....BBBB....#
  #.....AAAA...#
  #......*.....#
  """

test "the water rises behind a jam, but not behind one stranded log, and falls when it's freed" {
  var stranded = drive_in(with_run_out("#============#\n#.....AAAA...#\n#......*.....#"))
  stranded.run(100)
  expect stranded.water == 0

  var drive = drive_in(with_run_out(tower))
  drive.run(100)
  expect drive.water == 200
  _ = drive.free(0)
  expect drive.water == 0
}

test "a flood takes logs from the tail of the jam" {
  var drive = drive_in(with_run_out(tower))
  drive.run(499)
  expect drive.lost == 0
  drive.run(1)
  expect letters(drive.afloat) == "AB" and drive.lost == 90
  drive.run(500)
  expect letters(drive.afloat) == "A" and drive.water == 0
}

test "a flood spares the log that the driver is on" {
  var drive = drive_in(with_run_out(tower))
  for _ in 0..600 { _ = drive.tick(Cell { x: 4, y: 1 }) }
  expect drive.lost == 0
}

test "beside a pile the water is slack, and an ordinary log wedges too" {
  picture = """
    #============#
    #.......BBBB.#
    #............#
    #..AAAA......#
    #...*....*...#
    """
  var drive = drive_in(with_run_out(picture))
  drive.run(100)
  expect drive.held_letters() == "AB"
}

test "no log is launched aground" (seed: Seed) {
  var drive = Drive.generate(seed)
  for _ in 0..100 {
    drive.run(1)
    expect not drive.afloat.any(log => log.y == 1 and log.is_aground(drive.river))
  }
}

test "an ice jam of any size fills the gauge steadily in a minute, and then floods" {
  var drive = drive_in(each(with_run_out(tower), two_rocks), :ice_jams)
  for tick in 1..=600 {
    expect drive.lost == 0
    drive.run(1)
    expect drive.water == 1000 * tick / 600
  }

  expect drive.lost > 0
  drive.run(200)
  expect drive.water == 0 and not drive.is_finished()
}

test "the river isn't clear until a jam's pried key, or a stranded log, has let go" {
  var drive = drive_in(with_run_out(each(tower, "#============#\n#.....AAAA...#\n#......*.....#")))
  expect not drive.is_clear() and drive.pry(0) == :gave
  for _ in 0..loosening_ticks {
    expect not drive.is_clear()
    drive.run(1)
  }

  expect drive.is_clear() and not drive.is_finished()
}
