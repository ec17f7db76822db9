// What one round or several have come to so far.
import ./game { Game }

// The timber is in board feet, and `cut` is all of it.
pub data Score { cut: Int, delivered: Int, lost: Int, wrong_pries: Int, dunkings: Int }

pub fn Score.of(rounds: [Game]) -> Score {
  Score {
    cut: rounds.sum(game => game.drive.cut),
    delivered: rounds.sum(game => game.drive.delivered),
    lost: rounds.sum(game => game.drive.lost),
    wrong_pries: rounds.sum(game => game.wrong_pries),
    dunkings: rounds.sum(game => game.driver.dunkings),
  }
}

pub fn Score.left(self) -> Int { @cut - @delivered - @lost }
