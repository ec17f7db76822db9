// The standing jam that opens a round of the ice jams. Logs are heaped at random until a heap makes
// a fair puzzle.
import random { Rng }
import ./current
import ./drive { Drive, are_apart }
import ./grid { Cell }
import ./pile
import ./river { River, Terrain }
import ./timber { Timber }

// How many logs a jam has, and how many of them at least are wedged.
pub data Plan { logs: Int, wedges: Int }

pub const rounds: [Plan] = [
  Plan { logs: 10, wedges: 2 },
  Plan { logs: 14, wedges: 3 },
  Plan { logs: 18, wedges: 3 },
  Plan { logs: 22, wedges: 4 },
  Plan { logs: 26, wedges: 5 },
]

// The key frees at least this many others.
const min_freed = 3

// A jam and its islands keep between these rows, so that they fit on an 80 by 24 screen.
const top_row = 2
const bottom_row = 20

const first_island_row = 17
const boom_row = 38

// In cells: from one island to the next, and from the outer ones to the banks.
const island_spacing = 4
const margin = 5

// How hard each part of the search tries.
const heaps_per_riverbed = 200
const places_per_tie = 12
const tries_per_place = 20

// The place on the bank from which the whole jam is in view.
pub fn viewpoint(river: River) -> Cell {
  y = (top_row + bottom_row) / 2
  Cell { x: river.rows[y].shore(:left), y }
}

// Whether all the logs are in one jam, whose only key log is `key`.
pub spec fn is_one_jam_on(river: River, logs: [Timber], key: Size) -> Bool {
  pile.piles(river, logs) is [jam] and jam.members.size == logs.size and jam.key_logs(logs) == [key]
}

// `round` counts from 0.
pub fn generate(seed: Int, round: Size) -> Drive {
  require round < rounds.size
  claim result.mode is :ice_jams and result.water == 0
  claim result.afloat.size == rounds[round].logs and result.stacked.is_empty()
  claim any key in 0..result.afloat.size {
    is_one_jam_on(result.river, result.afloat, key)
      and pile.held_only_by(result.river, result.afloat, key).count(goes => goes) >= 1 + 3
  }

  var rng = random.stream(seed, round)
  plan = rounds[round]

  // The key's island is chosen blind, and each riverbed gets many heaps. Otherwise the key would
  // mostly be where a fair heap comes easiest, in midstream or farthest downstream.
  key = rng.below(plan.wedges)
  loop {
    (river, islands) = dig(plan, edit rng)
    for _ in 0..heaps_per_riverbed {
      logs = heap(river, islands, plan, key, edit rng)
      if is_fair(river, logs, plan, key) { return Drive.new(river, logs, [], rng, :ice_jams) }
    }
  }
}

fn is_fair(river: River, logs: [Timber], plan: Plan, key: Size) -> Bool {
  if logs.size != plan.logs { return false }
  [jam] = pile.piles(river, logs) else return false
  jam.members.size == logs.size
    and jam.key_logs(logs) == [key]
    and pile.held_only_by(river, logs, key).count(goes => goes) > min_freed
    and jam.members.count(at => pile.is_wedged(river, logs, at)) >= plan.wedges
    and logs.any(log => log.lie is :across)
    and logs.any(log => log.lie is :along)
}

// Makes a stretch with an island for each wedge, and lists those from left to right.
fn dig(plan: Plan, edit rng: Rng) -> (River, List<Cell>) {
  var river = River.stretch(island_spacing * (plan.wedges - 1) + 1 + 2 * margin, boom_row)
  var islands = List<Cell>()
  for lane in 0..plan.wedges {
    y = rng.between(first_island_row, bottom_row)
    x = river.rows[y].left + margin + island_spacing * lane + rng.between(0, 1)
    terrain: Terrain = if rng.chance(0.25) { :sand } else { :rock }
    side = river.rows[y].nearer_side(x)
    river.add_island(terrain, x, y, [if terrain is :sand { 2 } else { 1 }], side)
    islands.push(Cell { x, y })
  }

  (river, islands)
}

// Lays a log against each island in turn, then a few behind the key, and then the rest wherever
// they tie those piles together. It stops short if it finds no room for one.
fn heap(river: River, islands: [Cell], plan: Plan, key: Size, edit rng: Rng) -> List<Timber> {
  claim are_apart(result)

  var logs = List<Timber>()
  while logs.size < plan.logs {
    invariant are_apart(logs) and every log in logs { log.id < logs.size }

    next = if islands.get(logs.size) is some(island) {
      place_on([island], river, logs, edit rng)
    } else if logs.size < islands.size + min_freed {
      is_on_key = pile.load(logs, key)
      place_on(upstream_edges(logs.filter(log => is_on_key[log.id])), river, logs, edit rng)
    } else {
      place_to_tie(river, logs, edit rng)
    }

    log = next else break
    logs.push(log)
  }

  logs
}

// Of a few places for the next log, the one that rests on the most piles.
fn place_to_tie(river: River, logs: [Timber], edit rng: Rng) -> Timber? {
  claim if result is some(log) { log.id == logs.size and current.has_room(logs, log) }

  edges = upstream_edges(logs)
  piles = pile.piles(river, logs)
  if piles.size == 1 { return place_on(edges, river, logs, edit rng) }

  var places = List<Timber>()
  for _ in 0..places_per_tie {
    if place_on(edges, river, logs, edit rng) is some(log) { places.push(log) }
  }

  places.max_by(log => piles.count(found => found.members.any(at => log.rests_on(logs[at]))))
}

// Looks for room for the next log, directly upstream of one of `cells`.
fn place_on(cells: [Cell], river: River, logs: [Timber], edit rng: Rng) -> Timber? {
  claim if result is some(log) { log.id == logs.size and current.has_room(logs, log) }

  for _ in 0..tries_per_place {
    log = log_above(cells[rng.below(cells.size)], logs.size, edit rng)
    if log.y >= top_row and is_on_water(river, log) and current.has_room(logs, log) { return log }
  }

  none
}

fn upstream_edges(logs: [Timber]) -> List<Cell> {
  var cells = List<Cell>()
  for log in logs {
    for x in log.x..=log.right() { cells.push(Cell { x, y: log.y }) }
  }

  cells
}

// Any log that would lie directly upstream of `support`.
fn log_above(support: Cell, id: Int, edit rng: Rng) -> Timber {
  if rng.chance(0.25) {
    length = rng.between(3, 4)
    Timber { id, x: support.x, y: support.y - length, lie: :along, length }
  } else {
    length = rng.between(3, 6)
    Timber { id, x: support.x - rng.below(length), y: support.y - 1, lie: :across, length }
  }
}

fn is_on_water(river: River, log: Timber) -> Bool {
  for offset in 0..log.length {
    cell = log.cell(offset)
    if river.terrain(cell.x, cell.y) is not :water { return false }
  }

  true
}
