// The river driver: where the player's feet are, and where a hop takes them.
import ./grid { Cell, Direction, Side }
import ./river { River, hop_reach, map_width }
import ./timber { Timber }

// For how many ticks a hop still goes by a picture that has left the screen. The logs can move
// between the eye and the finger, and that mustn't dunk anyone.
const grace_ticks = 5

// How long the driver can keep their feet on a running log. Each hop starts this again.
pub const full_balance = 15

const pole_reach = 3
const stroke_ticks = 3
const shiver_ticks = 20

// `ticks` counts down to the next stroke, or to being able to move again.
pub type Footing = ground | log(id: Int, offset: Int) | swimming(ticks: Int) | shivering(ticks: Int)

pub data Spot { cell: Cell, footing: Footing }

pub type Hop = landed | balked | dunked

// A picture that has left the screen. `from` is where a hop that goes by it starts: where it showed
// the driver, and then wherever each hop would have landed in it. That's none after a hop that it
// had no landing for, since the player can't have been going by it.
pub data Glimpse { logs: List<Timber>, from: Spot?, tick: Int }

pub type Driver {
  pub readonly spot: Spot,
  pub readonly balance: Int = full_balance,
  pub readonly dunkings: Int = 0,
  // The pictures of the last few ticks, newest first.
  pub readonly glimpses: List<Glimpse> = [],
}

pub fn Driver.new(river: River, logs: [Timber], cell: Cell) -> Driver {
  Driver { spot: spot_at(river, logs, cell) else panic("a driver starts on wood or ground") }
}

pub fn Driver.can_act(self) -> Bool { @spot.footing is :ground | :log(_, _) }

fn Spot.on(log: Timber, cell: Cell) -> Spot {
  Spot { cell, footing: :log(log.id, cell.x - log.x + cell.y - log.y) }
}

// Whether a footing on a log is a place on one of `logs`, and `cell` is where that is.
pub spec fn Spot.is_among(self, logs: [Timber]) -> Bool {
  :log(id, offset) = @footing else return true
  any log in logs {
    log.id == id and log.is_at(@cell.x, @cell.y) and offset == @cell.x - log.x + @cell.y - log.y
  }
}

// Whether a footing on a log is within its length, if `logs` has that log.
pub spec fn Spot.fits(self, logs: [Timber]) -> Bool {
  :log(id, offset) = @footing else return true
  every log in logs { log.id != id or 0 <= offset < log.length }
}

// What there is to stand on at `cell`. Wood is on top of anything else.
fn spot_at(river: River, logs: [Timber], cell: Cell) -> Spot? {
  if logs.first_where(log => log.covers(cell)) is some(log) { return Spot.on(log, cell) }

  is_firm = river.contains(cell) and river.terrain(cell.x, cell.y) is not :water
  if is_firm { Spot { cell, footing: :ground } } else { none }
}

// The same footing, with the logs where `logs` has them. It's none if its log isn't there.
fn Spot.among(self, logs: [Timber]) -> Spot? {
  :log(id, offset) = @footing else return self
  log = try logs.first_where(log => log.id == id)
  Spot { cell: log.cell(offset), footing: @footing }
}

spec fn has_footing(
  river: River,
  logs: [Timber],
  from: Cell,
  direction: Direction,
  distance: Int,
) -> Bool {
  x = from.x + direction.dx * distance
  y = from.y + direction.dy * distance
  is_firm = 0 <= x < map_width and 0 <= y < river.rows.size and river.rows[y].cells[x] is not :water
  is_firm or any log in logs { log.is_at(x, y) }
}

// A hop comes down on the nearest wood or ground.
fn landing(river: River, logs: [Timber], from: Cell, direction: Direction) -> Spot? {
  claim every distance in 1..=3 {
    is_nearest = has_footing(river, logs, from, direction, distance)
      and every nearer in 1..distance { not has_footing(river, logs, from, direction, nearer) }
    is_nearest
      == (result is some(spot)
        and spot.cell.x == from.x + direction.dx * distance
        and spot.cell.y == from.y + direction.dy * distance)
  }

  for distance in 1..=hop_reach {
    if spot_at(river, logs, from.toward(direction, distance)) is some(spot) { return spot }
  }

  none
}

// On the bank, up and down follow the shore, so that a held key doesn't run off a bend.
fn along_the_shore(river: River, from: Cell, dy: Int) -> Spot? {
  row = river.rows[from.y]
  next = try river.rows.get(from.y + dy)
  side = row.nearer_side(from.x)
  x = (from.x + next.shore(side) - row.shore(side)).clamp(0, map_width - 1)
  Spot { cell: Cell { x, y: from.y + dy }, footing: :ground }
}

fn Spot.aim(self, river: River, logs: [Timber], direction: Direction) -> Spot? {
  is_on_bank = @footing is not :log(_, _) and river.terrain(@cell.x, @cell.y) is :bank
  if is_on_bank
      and direction.dy != 0
      and along_the_shore(river, @cell, direction.dy) is some(spot) {
    return spot
  }

  landing(river, logs, @cell, direction)
}

// Where a hop would land, going by the river as it is now.
pub fn Driver.aim(self, river: River, logs: [Timber], direction: Direction) -> Spot? {
  @spot.aim(river, logs, direction)
}

fn Glimpse.aim(self, river: River, direction: Direction) -> Spot? {
  (try @from).aim(river, @logs, direction)
}

// Where a hop would have landed a moment ago.
fn Driver.late_aim(self, river: River, direction: Direction) -> Spot? {
  for seen in @glimpses {
    if seen.aim(river, direction) is some(spot) { return spot }
  }

  none
}

pub spec fn has_wood_ahead(logs: [Timber], from: Cell, direction: Direction) -> Bool {
  any log in logs {
    any distance in 1..=3 {
      log.is_at(from.x + direction.dx * distance, from.y + direction.dy * distance)
    }
  }
}

pub spec fn Glimpse.has_wood_ahead(self, direction: Direction) -> Bool {
  @from is some(from) and has_wood_ahead(@logs, from.cell, direction)
}

pub spec fn Driver.saw_wood_ahead(self, direction: Direction) -> Bool {
  any seen in @glimpses { seen.has_wood_ahead(direction) }
}

// Firm ground gives time to look before leaping, so only a hop from a log can end in the water.
pub fn Driver.hop(edit self, river: River, logs: [Timber], direction: Direction) -> Hop {
  // Wood within reach keeps the driver dry, whether it's there now or was a moment ago.
  claim if (old self).can_act() and has_wood_ahead(logs, (old @spot).cell, direction) { @can_act() }
  claim if (old self).can_act() and (old self).saw_wood_ahead(direction) { @can_act() }
  claim (result is :dunked) == ((old self).can_act() and not @can_act())
  claim (result is :dunked) == (@dunkings != old @dunkings)

  // From a log, such a hop isn't just refused.
  claim if old @spot.footing is :log(_, _) and has_wood_ahead(logs, (old @spot).cell, direction) {
    result is :landed
  }

  claim if result is :landed { @balance == full_balance }
  claim if result is :balked { @spot == old @spot }

  // Nobody is dunked by a hop from firm ground.
  claim if old @spot.footing is :ground { @can_act() }

  if not @can_act() { return :balked }

  if (@aim(river, logs, direction) else @late_aim(river, direction)) is some(aimed) {
    for edit seen in @glimpses { seen.from = seen.aim(river, direction) }
    @spot = aimed.among(logs) else return :balked
    @balance = full_balance
    return :landed
  }

  if @spot.footing is :ground { return :balked }
  splash = @spot.cell.toward(direction, 1)
  if not river.contains(splash) { return :balked }
  @fall_in(splash)
  :dunked
}

pub fn Driver.steady(edit self) { @balance = full_balance }

fn Driver.fall_in(edit self, cell: Cell) {
  @spot = Spot { cell, footing: :swimming(stroke_ticks) }
  @dunkings += 1
}

// Call this before anything moves the logs. Any number of keys can come in one tick, so a picture
// that's already there isn't kept twice.
pub fn Driver.glimpse(edit self, logs: [Timber], now: Int) {
  seen = Glimpse { logs: copy logs, from: @spot, tick: now }
  if not @glimpses.has(seen) { @glimpses.insert(0, seen) }
}

pub fn Driver.forget_old_glimpses(edit self, now: Int) {
  @glimpses.retain(seen => now - seen.tick <= grace_ticks)
}

// Keeps the driver on a log that has moved. When it goes under the boom, the driver steps up.
pub fn Driver.ride(edit self, river: River, logs: [Timber]) {
  claim @can_act() == (old self).can_act() and @balance == old @balance
  claim if (old @spot).fits(logs) { @spot.is_among(logs) }
  claim if old @spot.footing is :log(id, _) and any log in logs { log.id == id } {
    @spot.footing == old @spot.footing
  }

  on_the_boom = Spot { cell: Cell { x: @spot.cell.x, y: river.boom_row() }, footing: :ground }
  @spot = @spot.among(logs) else on_the_boom

  // Only the bank and the planks are out of a run's way. Elsewhere, the driver has to climb aboard.
  cell = @spot.cell
  if @spot.footing is not :ground or river.terrain(cell.x, cell.y) is :bank | :planks { return }
  if logs.first_where(log => log.is_running() and log.covers(cell)) is some(log) {
    @spot = Spot.on(log, cell)
  }
}

// The position in `logs` of the log that the driver is on.
pub fn Driver.underfoot(self, logs: [Timber]) -> Size? {
  if @can_act() { logs.find_where(log => log.covers(@spot.cell)) } else { none }
}

// The log that a shove moves: the one that the driver rides, or from the ground, the nearest one
// on that side.
pub fn Driver.at_pole(self, logs: [Timber], side: Side) -> Size? {
  if @underfoot(logs) is some(at) { return at }
  for distance in 1..=pole_reach {
    cell = Cell { ..@spot.cell, x: @spot.cell.x + side.dx * distance }
    if logs.find_where(log => log.covers(cell)) is some(at) { return at }
  }

  none
}

pub spec fn Driver.is_on_a_running_log(self, logs: [Timber]) -> Bool {
  @spot.footing is :log(id, _) and any log in logs { log.id == id and log.motion is :running(_) }
}

pub fn Driver.tick(edit self, river: River, logs: [Timber]) {
  // Only a running log costs balance, a tick at a time, and it throws nobody until that's run out.
  claim if (old self).is_on_a_running_log(logs) {
    @balance == old @balance - 1 and @can_act() == (old @balance > 0)
  } else {
    @balance == full_balance and (@spot == old @spot or not (old self).can_act())
  }

  is_rolling = @spot.footing is :log(id, _) and logs.any(log => log.id == id and log.is_running())
  @balance = if is_rolling { @balance - 1 } else { full_balance }
  match @spot.footing {
    :ground => {}
    :log(_, _) => if @balance < 0 { @fall_in(@spot.cell) }
    :swimming(0) => @swim(river)
    :swimming(ticks) => @spot.footing = :swimming(ticks - 1)
    :shivering(0) => @spot.footing = :ground
    :shivering(ticks) => @spot.footing = :shivering(ticks - 1)
  }
}

// A swimmer makes for the nearer bank, and climbs out on the first firm ground.
fn Driver.swim(edit self, river: River) {
  edit cell = @spot.cell
  if river.terrain(cell.x, cell.y) is :water { cell.x += river.rows[cell.y].nearer_side(cell.x).dx }
  is_out = river.terrain(cell.x, cell.y) is not :water
  @spot.footing = if is_out { :shivering(shiver_ticks) } else { :swimming(stroke_ticks) }
}
