// What the player has been told lately. Times are in ticks.
import ./pile

// How long a notice stays in the news, unless another comes.
pub const notice_ticks = 50

// What has just happened, for the view to put into words.
pub type Notice =
  | missed
  | thrown
  | no_log_underfoot
  | no_log_at_pole
  | no_room
  | too_heavy
  | already_free
  | pinned
  | gave
  | wrong_pry
  | peavey_stuck
  | freed_one
  | hauled(logs: Int)
  | tested(id: Int, pile.Reading)
  | no_tests_left
  | work_to_do

pub data Bulletin { notice: Notice, tick: Int }

pub type News {
  pub readonly latest: Bulletin?,
  // What the latest took the place of. It shows again if that one is taken back.
  covered: Bulletin?,
}

pub fn News.new() -> News { News { latest: none, covered: none } }

// A notice that's repeated just starts its time again.
pub fn News.add(edit self, notice: Notice, now: Int) {
  if @latest?.notice != notice { @covered = @latest }
  @latest = Bulletin { notice, tick: now }
}

// The news with `notice` taken back, if that's the latest.
pub fn News.without(self, notice: Notice) -> News {
  if @latest?.notice == notice { News { latest: @covered, covered: none } } else { self }
}

pub fn News.at(self, now: Int) -> Notice? {
  latest = try @latest
  if now - latest.tick < notice_ticks { latest.notice } else { none }
}
