// A sitting at the game: the rounds on this river, and whether play is paused. The drive is a
// single round.
import ./game { Game }
import ./jam
import ./mode { Mode }

pub data App {
  river_number: u32,
  // The rounds that are over, the one that's on, and those still to come.
  played: List<Game> = [],
  game: Game,
  to_come: List<Game> = [],
  is_paused: Bool,
  // This is false until the opening instructions have been put away.
  has_begun: Bool = true,
}

// The first round waits behind the instructions.
pub fn App.new(river_number: u32, mode: Mode = :drive) -> App {
  var to_come: List<Game> = match mode {
    :drive => [Game.generate(river_number)]
    :ice_jams => List.filled_by(jam.rounds.size, round => Game.ice_jam(river_number, round))
  }

  game = to_come.remove(0)
  App { river_number, game, to_come, is_paused: true, has_begun: false }
}

pub fn App.mode(self) -> Mode { @game.drive.mode }

pub fn App.rounds(self) -> List<Game> { @played + [@game] + @to_come }

// This counts from 1.
pub fn App.round_number(self) -> Int { @played.size + 1 }

pub fn App.round_count(self) -> Int { @round_number() + @to_come.size }

pub fn App.switch_mode(edit self) {
  require not @has_begun

  self = App.new(@river_number, if @mode() is :drive { :ice_jams } else { :drive })
}

pub fn App.resume(edit self) {
  @is_paused = false
  @has_begun = true
}

pub fn App.start_next_round(edit self) {
  require not @to_come.is_empty()

  // No round is dropped or counted twice, and nothing carries over from one to the next.
  claim identical(@rounds(), (old self).rounds())
    and @round_number() == (old self).round_number() + 1

  next = @to_come.remove(0)
  @played.push(replace(edit @game, next))
}

pub fn App.start_again(edit self) {
  self = App.new(@river_number, @mode())
  @resume()
}

pub fn App.start_next_river(edit self) {
  @river_number = @river_number +% 1
  @start_again()
}
