// What several test files do to a game, or ask of a drive.
import ./drive { Drive }
import ./game { Game }
import ./pictures { letters }
import ./pile
import ./timber { Timber, board_feet }

pub fn wait(edit game: Game, ticks: Int) {
  for _ in 0..ticks { game.tick() }
}

// These come a pile at a time.
pub fn held_logs(drive: Drive) -> List<Timber> {
  pile.piles(drive.river, drive.afloat).flat_map(found => found.members).map(at => drive.afloat[at])
}

pub fn running_letters(drive: Drive) -> Text {
  letters(drive.afloat.filter(log => log.is_running()))
}

// The key log of the biggest pile, or none if no log is held.
pub fn biggest_piles_key(drive: Drive) -> Timber? {
  biggest = try pile.piles(drive.river, drive.afloat).max_by(found => found.members.size)
  drive.afloat[biggest.key_logs(drive.afloat)[0]]
}

// No two logs overlap, and all the timber is accounted for.
pub fn expect_sound(drive: Drive) {
  for at, log in drive.afloat {
    expect not drive.afloat[..at].any(other => other.overlaps(log))
  }

  on_the_way = drive.afloat.map(log => log.length) + drive.stacked
  expect drive.delivered + drive.lost + on_the_way.sum(length => board_feet(length)) == drive.cut
}

// A drive that has been left alone until it has a big jam, with the driver on the key log.
pub fn on_a_key_log(seed: Int) -> Game {
  var drive = Drive.generate(seed)
  loop {
    for _ in 0..50 { _ = drive.tick() }
    piles = pile.piles(drive.river, drive.afloat)
    big = piles.first_where(found => found.members.size >= 8) else continue
    return Game.new(drive, drive.afloat[big.key_logs(drive.afloat)[0]].cell(1))
  }
}
