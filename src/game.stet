// One drive, or one round of the ice jams, and its driver. There are no ports here, so the caller
// says when a tick has passed.
import ./drive { Drive, has_id }
import ./driver { Driver, Glimpse, has_wood_ahead }
import ./grid { Cell, Direction, Side }
import ./jam
import ./news { News, Notice, notice_ticks }
import ./pile

part late_hop

pub const ticks_per_second = 10

// The drive has been under way for this long when the player joins it.
const head_start_ticks = 220

// The spring high water lasts this long. Timber that isn't at the mill by then is left to rot.
const season_ticks = 8 * 60 * ticks_per_second

// A round of the ice jams is shorter.
const round_ticks = 3 * 60 * ticks_per_second

const tests_per_round = 3

// How long a wrong pry leaves the peavey stuck.
const stuck_ticks = 8 * ticks_per_second

// The held log that was just tested, whose load is lit up until a tick.
data Light { id: Int, until: Int }

pub type Game {
  pub readonly drive: Drive,
  pub readonly driver: Driver,
  pub readonly ticks: Int = 0,
  // The same, without those that were skipped. The half second for a late hop goes by these.
  ticks_shown: Int = 0,
  // The ids of the held logs that have been tested, whose strain stays on show.
  pub readonly tested: List<Int> = [],
  // This is none in the drive, which doesn't count tests.
  pub readonly tests_left: Size?,
  pub readonly wrong_pries: Int = 0,
  // The tick from which the peavey is free.
  stuck_until: Int = 0,
  news: News = News.new(),
  light: Light? = none,
}
  // A driver who's on a log is on one that's afloat, and is where its wood is.
  claim @driver.spot.is_among(@drive.afloat)
  // That holds after a late hop too, since the logs in its picture are this drive's.
  claim every seen in @driver.glimpses {
    every log in seen.logs { @drive.has_launched(log) }
  }
  // The peavey is never more than eight seconds from being free.
  claim @stuck_until <= @ticks + 8 * ticks_per_second
  // The drive has none of the ice jams' limits.
  claim if @drive.mode is :drive {
    @tests_left is none and @wrong_pries == 0 and @stuck_until <= @ticks
  }

pub fn Game.new(take drive: Drive, start: Cell) -> Game {
  driver = Driver.new(drive.river, drive.afloat, start)
  tests_left: Size? = if drive.mode is :ice_jams { tests_per_round } else { none }
  Game { drive, driver, tests_left }
}

// The driver starts on a log near the head of the drive.
pub fn Game.generate(seed: Int) -> Game {
  var drive = Drive.generate(seed)
  for _ in 0..head_start_ticks { _ = drive.tick() }

  log = drive.afloat.get(drive.afloat.size / 4) else panic("the head start launches some logs")
  start = log.cell(1)
  Game.new(drive, start)
}

// A round of the ice jams, counting from 0. The driver starts on the bank.
pub fn Game.ice_jam(seed: Int, round: Size) -> Game {
  drive = jam.generate(seed, round)
  start = jam.viewpoint(drive.river)
  Game.new(drive, start)
}

fn Game.time_limit(self) -> Int {
  match @drive.mode {
    :drive => season_ticks
    :ice_jams => round_ticks
  }
}

pub fn Game.seconds_left(self) -> Int { (@time_limit() - @ticks).ceil_div(ticks_per_second) }

pub fn Game.is_over(self) -> Bool { @drive.is_finished() or @ticks >= @time_limit() }

// What's on the screen.
spec fn Game.picture(self) -> Glimpse {
  Glimpse { logs: @drive.afloat, from: @driver.spot, tick: @ticks_shown }
}

pub fn Game.tick(edit self) {
  // A dry driver stays on the same log, flood or no flood, until it reaches the mill.
  claim if old @driver.spot.footing is :log(id, _) and @driver.can_act() {
    @driver.spot.footing == old @driver.spot.footing or has_id(@drive.milled, id)
  }

  // Time alone dunks nobody, except one who has run out of balance on a running log.
  claim if (old @driver).can_act() and not @driver.can_act() {
    old @driver.balance <= 0
      and any log in @drive.afloat { log.is_running() and log.covers(@driver.spot.cell) }
  }

  claim @driver.balance >= old @driver.balance - 1 or @driver.balance == driver.full_balance

  // The picture that was on the screen joins those of the last half second.
  claim if (old self).is_over() {
    identical(self, old self)
  } else {
    @ticks == old @ticks + 1
      and @ticks_shown == old @ticks_shown + 1
      and @driver.glimpses.has((old self).picture())
      and every seen in old @driver.glimpses {
        if @ticks_shown - seen.tick <= ticks_per_second / 2 { @driver.glimpses.has(seen) }
      }
  }

  if @is_over() { return }
  @driver.glimpse(@drive.afloat, @ticks_shown)
  @ticks_shown += 1
  @driver.forget_old_glimpses(@ticks_shown)
  @advance()
}

// A tick of the clock, the river and the driver, whether it's shown or skipped.
fn Game.advance(edit self) {
  @ticks += 1
  released = @drive.tick(@driver.spot.cell)
  prove @driver.spot.fits(@drive.afloat)
  @driver.ride(@drive.river, @drive.afloat)
  if released > 0 {
    @tell(if released > 1 { :hauled(released) } else { :freed_one })
  }

  @forget_freed_logs(is_after_tick: true)
  was_dry = @driver.can_act()
  @driver.tick(@drive.river, @drive.afloat)
  if was_dry and not @driver.can_act() { @tell(:thrown) }
}

pub fn Game.hop(edit self, direction: Direction) {
  claim if has_wood_ahead(@drive.afloat, old @driver.spot.cell, direction)
      or (old @driver).saw_wood_ahead(direction) {
    @driver.can_act() == (old @driver).can_act()
  }

  // From a log, a hop at wood really goes that way, and no farther than three cells.
  claim if old @driver.spot.footing is :log(_, _)
      and has_wood_ahead(@drive.afloat, old @driver.spot.cell, direction) {
    any distance in 1..=3 {
      @driver.spot.cell.x == (old @driver.spot.cell).x + direction.dx * distance
        and @driver.spot.cell.y == (old @driver.spot.cell).y + direction.dy * distance
    }
  }

  // Whatever it lands on, the driver has a second and a half before it can throw them.
  claim if @driver.can_act() and @driver.spot != old @driver.spot {
    @driver.balance >= ticks_per_second * 3 / 2
  }

  if @driver.hop(@drive.river, @drive.afloat, direction) is :dunked { @tell(:missed) }
}

// A test's lights go on with its news, and out with any other, except a refusal to skip.
fn Game.tell(edit self, notice: Notice) {
  @news.add(notice, @ticks)
  @light = match notice {
    :tested(id, reading) if reading is not :loose => Light { id, until: @ticks + notice_ticks }
    :work_to_do => @light
    else => none
  }
}

pub fn Game.notice(self) -> Notice? {
  // Both of these say that the peavey is stuck, so they show only while its countdown does.
  claim if result is some(:peavey_stuck | :wrong_pry) { @seconds_stuck() > 0 }

  notice = try @news.at(@ticks)
  if (notice is :peavey_stuck | :wrong_pry) and @seconds_stuck() == 0 { none } else { notice }
}

// The id of the held log that was just tested, whose load is lit up.
pub fn Game.just_tested(self) -> Int? {
  light = try @light
  if @ticks < light.until { light.id } else { none }
}

// This is 0 if the peavey is free.
pub fn Game.seconds_stuck(self) -> Int { max(@stuck_until - @ticks, 0).ceil_div(ticks_per_second) }

// Prying takes the driver's whole weight, so it's done from the log itself.
pub fn Game.pry(edit self) {
  // A stuck peavey does nothing but say so.
  claim if old @stuck_until > @ticks {
    @notice() == :peavey_stuck and identical(self, Game { ..old self, news: @news, light: none })
  }

  // Prying a key log is never wrong. With a free peavey it works, whatever has been spent.
  claim if @driver.underfoot(old @drive.afloat) is some(at)
      and pile.read_strain(@drive.river, old @drive.afloat, at) is :key(_) {
    @wrong_pries == old @wrong_pries
      and @stuck_until == old @stuck_until
      and @drive.water == old @drive.water
      and (@stuck_until > @ticks or @drive.afloat[at].motion is :loosening(_, _))
  }

  // Only a wrong pry sticks the peavey.
  claim if @notice() == :wrong_pry and @driver.can_act() {
    @wrong_pries == old @wrong_pries + 1 and @seconds_stuck() == 8
  } else {
    @wrong_pries == old @wrong_pries and @stuck_until == old @stuck_until
  }

  if @ticks < @stuck_until { return @tell(:peavey_stuck) }
  if not @driver.can_act() { return }
  at = @driver.underfoot(@drive.afloat) else return @tell(:no_log_underfoot)
  outcome = @drive.pry(at)
  if outcome is :wrong {
    @wrong_pries += 1
    @stuck_until = @ticks + stuck_ticks
  }

  @tell(match outcome {
    :gave => :gave
    :wrong => :wrong_pry
    :pinned => :pinned
    :already_free => :already_free
  })
}

// Skips the wait on a clear river, until a log is held or play is over.
pub fn Game.skip_ahead(edit self) {
  // It spends the clock, but never dunks anyone, uses a test or counts as a wrong pry.
  claim @driver.dunkings == old @driver.dunkings
  claim if (old @driver).can_act() { @driver.can_act() }
  claim @wrong_pries == old @wrong_pries and @tests_left == old @tests_left

  // Wherever the driver is, a clear river goes on, with the clock, until a log is held or play is
  // over. No flood comes unseen. With any other river, only the news changes, and the refusal just
  // covers what was there.
  claim if (old self).is_over() {
    identical(self, old self)
  } else if (old @drive).is_clear() {
    old @ticks < @ticks <= @time_limit()
      and (@is_over() or not @drive.is_clear())
      and @drive.lost == old @drive.lost
      and @driver.balance == driver.full_balance
  } else {
    @notice() == :work_to_do
      and identical(self, Game { ..old self, news: @news })
      and @news.without(:work_to_do).latest == (old @news).without(:work_to_do).latest
  }

  if @is_over() { return }
  if not @drive.is_clear() { return @tell(:work_to_do) }

  // An earlier refusal is no longer true.
  @news = @news.without(:work_to_do)
  @driver.glimpse(@drive.afloat, @ticks_shown)

  // The player can't hop meanwhile, so no log may throw the driver.
  @driver.steady()
  while @drive.is_clear() and not @is_over() {
    @advance()
    @driver.steady()
  }
}

pub fn Game.shove(edit self, side: Side) {
  if not @driver.can_act() { return }
  at = @driver.at_pole(@drive.afloat, side) else return @tell(:no_log_at_pole)
  @driver.glimpse(@drive.afloat, @ticks_shown)
  match @drive.shove(at, side) {
    :moved => {
      @driver.ride(@drive.river, @drive.afloat)
      @forget_freed_logs(is_after_tick: false)
    }
    :blocked => @tell(:no_room)
    :under_strain => @tell(:too_heavy)
  }
}

pub fn Game.test_strain(edit self) {
  // Where tests are counted, each number that's put on show costs one, and nothing else does.
  claim if old @tests_left is some(had) {
    @tests_left is some(left) and left + @tested.size == had + (old @tested).size
  } else {
    @tests_left is none
  }

  // A held log is read only if it's been paid for, and is refused only when no tests are left.
  claim if @driver.underfoot(@drive.afloat) is some(at) {
    id = @drive.afloat[at].id
    is_held = pile.held(@drive.river, @drive.afloat)[at]
    if is_held and not (old @tested).has(id) and old @tests_left == 0 {
      @notice() == :no_tests_left and @tested == old @tested
    } else {
      @notice() == :tested(id, pile.read_strain(@drive.river, @drive.afloat, at))
        and (if is_held { @tested.has(id) } else { @tested == old @tested })
    }
  }

  if not @driver.can_act() { return }
  at = @driver.underfoot(@drive.afloat) else return @tell(:no_log_underfoot)
  id = @drive.afloat[at].id
  reading = pile.read_strain(@drive.river, @drive.afloat, at)
  if reading is not :loose and not @tested.has(id) {
    if @tests_left is some(left) {
      if left == 0 { return @tell(:no_tests_left) }
      @tests_left = left - 1
    }

    @tested.push(id)
  }

  @tell(:tested(id, reading))
}

// Drops the test of each log that has been freed. Within one tick, a log can let go and be caught
// again, but it doesn't stop running until the next. A shove sets nothing running, so then a held
// log that's still running was tested after it was caught.
fn Game.forget_freed_logs(edit self, is_after_tick: Bool) {
  if @tested.is_empty() { return }
  is_held = pile.held(@drive.river, @drive.afloat)
  @tested = @tested.filter(id => {
    at = @drive.afloat.find_where(log => log.id == id) else return false
    has_just_let_go = is_after_tick and @drive.afloat[at].is_running()
    is_held[at] and not has_just_let_go
  })
}
