// A sitting at the game: the drive that's on, and whether it's paused.
import ./game { Game }

pub data App { river_number: u32, game: Game, is_paused: Bool }

// The first drive waits behind the instructions.
pub fn App.new(river_number: u32) -> App {
  App { river_number, game: Game.generate(river_number), is_paused: true }
}

pub fn App.start_again(edit self) {
  @game = Game.generate(@river_number)
  @is_paused = false
}

pub fn App.start_next_river(edit self) {
  @river_number = @river_number +% 1
  @start_again()
}
