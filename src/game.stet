// One drive and its driver. There are no ports here, so the caller says when a tick has passed.
import ./drive { Drive }
import ./driver { Driver }
import ./grid { Cell, Direction }

pub const ticks_per_second = 10

// The drive has been under way for this long when the player joins it.
const head_start_ticks = 150

pub type Game {
  pub readonly drive: Drive,
  pub readonly driver: Driver,
  pub readonly ticks: Int = 0,
}

pub fn Game.new(take drive: Drive, start: Cell) -> Game {
  driver = Driver.new(drive.river, drive.afloat, start)
  Game { drive, driver }
}

// The driver starts on a log near the head of the drive.
pub fn Game.generate(seed: Int) -> Game {
  var drive = Drive.generate(seed)
  for _ in 0..head_start_ticks { drive.tick() }

  log = drive.afloat.get(drive.afloat.size / 4) else panic("the head start launches some logs")
  start = log.cell(1)
  Game.new(drive, start)
}

pub fn Game.tick(edit self) {
  @ticks += 1
  @driver.glimpse(@drive.afloat)
  @drive.tick()
  @driver.ride(@drive.river, @drive.afloat)
  @driver.tick(@drive.river)
}

pub fn Game.hop(edit self, direction: Direction) {
  _ = @driver.hop(@drive.river, @drive.afloat, direction)
}
