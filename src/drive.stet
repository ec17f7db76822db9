// The winter's timber on its way from the landing to the mill.
import random { Rng }
import ./current
import ./flood { Level }
import ./grid { Cell, Side }
import ./mode { Mode }
import ./pile
import ./river { River }
import ./timber { Length, Timber, board_feet }

// The winter's ordinary logs, as how many there are of each length.
const winter_cut: [(Length, Int)] = [(3, 36), (4, 34), (5, 16)]

// Big pines are spread evenly through it, so that trouble starts early and keeps coming.
const big_pines = 4
const logs_between_pines = 20

// The chance on each tick that the landing rolls in another log.
const launch_chance = 0.18

// How long a pried log groans before it goes, and how far below it the pile then runs.
const loosening_ticks = 15
const run_rows = 14

// While the river is over its banks, it takes a log this often.
const washout_ticks = 12

// A `wrong` pry gives too, but at a cost.
pub type Pry = gave | wrong | pinned | already_free

pub type Shove = moved | blocked | under_strain

pub type Drive {
  pub readonly mode: Mode,
  pub readonly river: River,
  pub readonly afloat: List<Timber>,
  // The logs that are still stacked at the landing.
  pub readonly stacked: List<Length>,
  // In board feet: all the timber that there is, what has reached the mill, and what floods took.
  pub readonly cut: Int,
  pub readonly delivered: Int = 0,
  pub readonly lost: Int = 0,
  pub readonly water: Level = 0,
  ticks_in_jam: Size = 0,
  ticks_in_flood: Int = 0,
  next_id: Int,
  rng: Rng,
  // The logs that have been delivered, each where it was when it was counted.
  pub readonly milled: ProofOnly<List<Timber>> = proof_only([]),
}
  // No timber vanishes or counts twice.
  claim @delivered
      + @lost
      + @afloat.sum(log => board_feet(log.length))
      + @stacked.sum(length => board_feet(length))
    == @cut
  // The score is the timber that reached the mill's boom, and none of that is still on the river.
  claim @delivered == @milled.sum(log => board_feet(log.length))
  claim every log in @milled {
    log.bottom() >= @river.boom_row() and log.id < @next_id and not has_id(@afloat, log.id)
  }
  // Logs are solid, and an id names only one.
  claim are_apart(@afloat), every log in @afloat { log.id < @next_id }

pub spec fn has_id(logs: [Timber], id: Int) -> Bool {
  any log in logs { log.id == id }
}

spec fn has_pried_log(logs: [Timber]) -> Bool {
  any log in logs { log.motion is :loosening(_, _) }
}

spec fn is_all_adrift(river: River, logs: [Timber]) -> Bool {
  every log in logs { not log.is_aground(river) }
}

pub spec fn are_apart(logs: [Timber]) -> Bool {
  every a in 0..logs.size {
    every b in 0..logs.size {
      a == b or (logs[a].id != logs[b].id and not logs[a].overlaps(logs[b]))
    }
  }
}

// Whether these are the same logs in the same order, wherever they now lie.
spec fn are_same_logs(before: [Timber], after: [Timber]) -> Bool {
  before.size == after.size
    and every at, log in before { after[at].id == log.id and after[at].length == log.length }
}

pub fn Drive.new(
  take river: River,
  take afloat: List<Timber>,
  take stacked: List<Length>,
  rng: Rng,
  mode: Mode = :drive,
) -> Drive {
  proved require are_apart(afloat)

  cut = afloat.sum(log => board_feet(log.length)) + stacked.sum(length => board_feet(length))
  next_id = afloat.map(log => log.id + 1).max() else 0
  Drive { mode, river, afloat, stacked, cut, next_id, rng }
}

pub fn Drive.generate(seed: Int) -> Drive {
  var rng = random.new(seed)
  var stacked = winter_cut.flat_map(((length, count)) => List.filled(count, length))
  rng.shuffle(edit stacked)
  for pine in 0..big_pines {
    stacked.insert(stacked.size - 4 - pine * (logs_between_pines + 1), 6)
  }

  river = River.generate(edit rng)
  Drive.new(river, [], stacked, rng)
}

pub fn Drive.is_finished(self) -> Bool { @afloat.is_empty() and @stacked.is_empty() }

pub fn Drive.is_flooding(self) -> Bool { @water == flood.crest }

// A pried log is still aground, so it's held until it lets go.
pub fn Drive.is_clear(self) -> Bool {
  claim result
    == (@stacked.is_empty() and every at in 0..@afloat.size { not pile.held(@river, @afloat)[at] })

  @stacked.is_empty() and not @afloat.any(log => log.is_aground(@river))
}

// Whether `log` could be one of this drive's, now or earlier. Its id will never name a log of
// another length.
pub spec fn Drive.has_launched(self, log: Timber) -> Bool {
  log.id < @next_id and every other in @afloat { other.id != log.id or other.length == log.length }
}

// Whether every log afloat is either new, or one that `earlier` had.
pub spec fn Drive.follows(self, earlier: Drive) -> Bool {
  @next_id >= earlier.next_id and every log in @afloat {
    log.id >= earlier.next_id
      or any was in earlier.afloat { was.id == log.id and was.length == log.length }
  }
}

// Returns how many logs let go. `spared` is where the driver is, and a flood never takes the log
// that's there.
pub fn Drive.tick(edit self, spared: Cell? = none) -> Int {
  // A log that drifts to the boom is counted at once, and only a flood loses timber.
  claim every log in @afloat { log.bottom() < @river.boom_row() or log.id == old @next_id }
  claim @lost == old @lost or @water == flood.crest
  claim if is_all_adrift(@river, old @afloat) { @lost == old @lost }

  // The driver's log leaves the river only at the mill.
  claim every log in old @afloat {
    if spared is some(cell) and log.is_at(cell.x, cell.y) {
      has_id(@afloat, log.id) or has_id(@milled, log.id)
    }
  }

  // A pile never breaks by itself. Unless a log has been pried or there's a flood, each held log
  // stays where it is, and isn't running.
  claim if not has_pried_log(old @afloat) and @water < flood.crest {
    every at, log in old @afloat {
      if pile.held(@river, old @afloat)[at] and log.bottom() < @river.boom_row() {
        @afloat.has(Timber { ..log, motion: :floating })
      }
    }
  }

  claim @follows(old self)

  released = @loosen()
  @move_water()
  if @time_flood() { @wash_away(spared) }
  @flow()
  @deliver()
  if @rng.chance(launch_chance) { @launch() }
  released
}

// A pole can move a log one cell sideways, unless it's holding others back.
pub fn Drive.shove(edit self, at: Size, side: Side) -> Shove {
  require at < @afloat.size

  // A pole is no way to break a jam. It leaves alone a held log that another rests on, and every
  // log but the one that it pushes.
  claim if pile.held(@river, old @afloat)[at]
      and any log in old @afloat { log.rests_on((old @afloat)[at]) } {
    @afloat == old @afloat
  }

  claim @afloat.size == (old @afloat).size
    and every other, log in old @afloat { other == at or @afloat[other] == log }

  prove every above in 0..@afloat.size {
    if @afloat[above].rests_on(@afloat[at]) { pile.strain(@afloat, at) > 0 }
  } by {
    if @afloat[above].rests_on(@afloat[at]) { pile.strain_grows_downstream(@afloat, above, at) }
  }

  if pile.held(@river, @afloat)[at] and pile.strain(@afloat, at) > 0 { return :under_strain }
  shoved = @afloat[at].moved(side.dx, 0)
  can_move = current.is_in_open_water(@river, shoved) and current.has_room(@afloat, shoved)
  if not can_move { return :blocked }

  @afloat[at] = shoved

  // It may be off the ground now, with nothing left to let go of.
  if shoved.motion is :loosening(_, _) { @afloat[at].motion = :floating }
  :moved
}

// Any wedged log can be pried, whether or not it's the key.
pub fn Drive.pry(edit self, at: Size) -> Pry {
  require at < @afloat.size
  claim (result is :gave | :wrong) == pile.is_wedged(@river, old @afloat, at)
  claim if result is :gave | :wrong {
    @afloat[at].motion is :loosening(_, _)
  } else {
    @afloat == old @afloat
  }

  // Nothing moves yet, and no other log is touched.
  claim @afloat.size == (old @afloat).size and every other, log in old @afloat {
    @afloat[other] == if other == at { Timber { ..log, motion: @afloat[at].motion } } else { log }
  }

  // Holding the key down doesn't put off the moment when it lets go.
  claim if (old @afloat)[at].motion is :loosening(_, _) { @afloat == old @afloat }

  // The log that a test calls the key never refuses, and is never wrong.
  claim if pile.read_strain(@river, old @afloat, at) is :key(_) { result is :gave }

  // Only the ice jams have wrong pries. One starts loosening a log of a jam that isn't its key.
  claim (result is :wrong)
    == (@mode is :ice_jams
      and (old @afloat)[at].motion is :floating
      and @afloat[at].motion is :loosening(_, _)
      and pile.read_strain(@river, old @afloat, at) is not :key(_)
      and any found in pile.piles(@river, old @afloat) {
        found.members.size > 1 and found.members.has(at)
      })

  // It adds half the gauge now, and will let none out.
  claim @water
    == if result is :wrong { min(old @water + flood.crest / 2, flood.crest) } else { old @water }
  claim if (old @afloat)[at].motion is :floating
      and @afloat[at].motion is :loosening(_, lets_out_water) {
    lets_out_water == (result is :gave)
  }

  if not pile.held(@river, @afloat)[at] { return :already_free }
  if not pile.is_wedged(@river, @afloat, at) { return :pinned }
  if @afloat[at].motion is not :floating { return :gave }

  is_wrong = @mode is :ice_jams and pile.is_lesser_wedge(@river, @afloat, at)
  @afloat[at].motion = :loosening(loosening_ticks, not is_wrong)
  if not is_wrong { return :gave }

  @water = flood.after_wrong_pry(@water)
  :wrong
}

// Counts down the logs that have been pried. Returns how many logs let go.
fn Drive.loosen(edit self) -> Int {
  claim @afloat.size == (old @afloat).size
  claim every at, log in old @afloat { @afloat[at] == Timber { ..log, motion: @afloat[at].motion } }
  claim has_pried_log(old @afloat) or @afloat == old @afloat
  claim if is_all_adrift(@river, old @afloat) { is_all_adrift(@river, @afloat) }

  var released = 0
  for at in 0..@afloat.size {
    invariant has_pried_log(old @afloat) or @afloat == old @afloat

    :loosening(ticks, lets_out_water) = @afloat[at].motion else continue
    if ticks > 1 {
      @afloat[at].motion = :loosening(ticks - 1, lets_out_water)
    } else {
      released += @let_go(at, lets_out_water)
    }
  }

  released
}

// Lifts a log off the ground, along with all that it alone was holding. Returns how many go.
fn Drive.let_go(edit self, pried: Size, lets_out_water: Bool) -> Int {
  require pried < @afloat.size
  claim @afloat.size == (old @afloat).size

  // A log is set running if it pressed on the pried one and nothing else holds it. No other is
  // touched, except that the pried one stops loosening.
  claim every at, log in old @afloat {
    is_released = pile.presses_on(old @afloat, at, pried)
      and not pile.is_held_elsewhere(@river, old @afloat, at, pried)
    if is_released {
      @afloat[at].is_running()
    } else {
      @afloat[at] == if at == pried { Timber { ..log, motion: :floating } } else { log }
    }
  }

  claim if pile.is_wedged(@river, old @afloat, pried) { @afloat[pried].is_running() }
  claim lets_out_water or @water == old @water

  proof pile.nothing_else_holds_a_wedged_log(@river, @afloat, pried)
  is_going = pile.held_only_by(@river, @afloat, pried)
  released = is_going.count(goes => goes)
  if lets_out_water and released > 0 {
    @water = flood.after_release(@water, released, pile.held(@river, @afloat).count(is_on => is_on))
  }

  // The log itself stays if another has lodged under it since it was pried.
  running = timber.Motion.running(@afloat[pried].bottom() + run_rows)
  @afloat[pried].motion = :floating
  for at in 0..@afloat.size {
    if is_going[at] { @afloat[at].motion = running }
  }

  released
}

// Raises the water while there's a jam, and otherwise lowers it.
fn Drive.move_water(edit self) {
  claim if is_all_adrift(@river, @afloat) { not @is_flooding() }

  jammed = pile.piles(@river, @afloat).sum(found => found.members.size - 1)
  @water = match @mode {
    :drive => flood.next_level(@water, jammed)
    :ice_jams => flood.next_steady_level(@water, jammed, @ticks_in_jam)
  }

  @ticks_in_jam = if jammed > 0 { @ticks_in_jam + 1 } else { 0 }
}

// Counts this tick if there's a flood, and returns whether it's time for that to take a log.
fn Drive.time_flood(edit self) -> Bool {
  claim if result { @is_flooding() }

  // The count is 1 on a flood's first tick, so it takes a log at once, and none while it's 0.
  @ticks_in_flood = if @is_flooding() { @ticks_in_flood + 1 } else { 0 }
  @ticks_in_flood % washout_ticks == 1
}

// The flood takes the farthest upstream of the jammed logs that hold nothing, so that it never
// frees another.
fn Drive.wash_away(edit self, spared: Cell?) {
  claim @follows(old self) and @delivered == old @delivered
  claim every log in old @afloat {
    is_spared = spared is some(cell) and log.is_at(cell.x, cell.y)
    if is_spared or any other in old @afloat { other.rests_on(log) } { @afloat.has(log) }
  }

  jammed = pile.piles(@river, @afloat).filter(found => found.is_jam()).flat_map(jam => jam.members)
  loose_ends = jammed.filter(at => {
    is_spared = spared is some(cell) and @afloat[at].covers(cell)
    not is_spared and not @afloat.any(other => other.rests_on(@afloat[at]))
  })

  taken = loose_ends.min_by(at => @afloat[at].y) else return
  @lost += board_feet(@afloat.remove(taken).length)
}

fn Drive.flow(edit self) {
  claim are_same_logs(old @afloat, @afloat)

  // The current never moves a log that's held, or sets it running.
  claim every at, log in old @afloat {
    if pile.held(@river, old @afloat)[at] {
      @afloat[at] == if log.is_running() { Timber { ..log, motion: :floating } } else { log }
    }
  }

  is_held = pile.held(@river, @afloat)
  for at in 0..@afloat.size {
    // A run also ends when it fetches up against another pile.
    has_stopped = is_held[at] and @afloat[at].is_running()
    if has_stopped or current.has_run_out(@river, @afloat[at]) { @afloat[at].motion = :floating }
    if not is_held[at] { @drift(at, is_held) }
  }
}

fn Drive.drift(edit self, at: Size, is_held: [Bool]) {
  @afloat[at].progress += current.speed(@river, @afloat[at])
  if @afloat[at].progress < 100 { return }

  @afloat[at].progress -= 100
  @afloat[at] = current.next_place(@river, @afloat, is_held, @afloat[at], edit @rng)
}

fn Drive.deliver(edit self) {
  claim every log in @afloat { log.bottom() < @river.boom_row() }
  claim every log in old @afloat { @afloat.has(log) or @milled.has(log) }
  claim @follows(old self) and @lost == old @lost

  for at in reverse 0..@afloat.size {
    invariant at <= @afloat.size
    invariant every log in old @afloat { @afloat.has(log) or @milled.has(log) }
    invariant @follows(old self)
    invariant every done in at..@afloat.size { @afloat[done].bottom() < @river.boom_row() }

    if @afloat[at].bottom() < @river.boom_row() { continue }
    log = @afloat.remove(at)
    @delivered += board_feet(log.length)
    @milled = proof_only(@milled + [log])
  }
}

// Rolls the next log in below the dam, unless another is in the way.
fn Drive.launch(edit self) {
  claim @follows(old self) and (old @afloat).is_prefix_of(@afloat)

  length = @stacked.last() else return
  row = @river.rows[1]
  var log = Timber { id: @next_id, x: row.left, y: 1, lie: :across, length }
  if not log.is_big_pine() and @rng.chance(0.3) { log.lie = :along }
  log.x += @rng.between(0, row.right - log.right())
  can_float = current.is_in_open_water(@river, log) and not log.is_aground(@river)
  if not can_float or not current.has_room(@afloat, log) { return }

  _ = @stacked.pop()
  @afloat.push(log)
  @next_id += 1
}
