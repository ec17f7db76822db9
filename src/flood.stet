// The water that backs up behind a jam.

// The level at which the river tops its banks.
pub const crest = 1000

pub type Level = Int where 0 <= it <= crest

// The level a tick later. `jammed` is how many logs are caught behind the first in their piles.
pub fn next_level(level: Level, jammed: Size) -> Level {
  if jammed == 0 { max(level - 8, 0) } else { min(level + min(2 + jammed / 15, 4), crest) }
}

// An ice jam of any size fills the gauge in this long.
const ticks_to_fill = 600

// The same in the ice jams, once a jam has stood for `ticks`. The rate isn't a whole number, so
// each tick adds what has come due.
pub fn next_steady_level(level: Level, jammed: Size, ticks: Size) -> Level {
  if jammed == 0 { return next_level(level, 0) }
  due = crest * (ticks + 1) / ticks_to_fill - crest * ticks / ticks_to_fill
  min(level + due, crest)
}

// Breaking part of a jam lets out that part of the water.
pub fn after_release(level: Level, released: Size, held: Size) -> Level {
  require released <= held, held > 0

  level - level * released / held
}

pub fn after_wrong_pry(level: Level) -> Level { min(level + crest / 2, crest) }

expect next_level(0, 0) == 0 and next_level(100, 0) < 100
expect 100 < next_level(100, 1) < next_level(100, 20)
expect next_level(crest - 1, 50) == crest
expect after_release(900, 10, 30) == 600
expect after_wrong_pry(200) == 700 and after_wrong_pry(700) == crest
