// The proof that a late hop is dry. The game never calls any of this.
part of game

// What can happen between seeing wood and hopping at it.
pub type Meanwhile = tick | shove(Side) | pry | test_strain | skip_ahead

// A player who sees wood, and hops at it up to half a second later, isn't dunked by that hop,
// whatever else they've done in between.
pub fn a_late_hop_is_dry(take game: Game, direction: Direction, events: [Meanwhile]) -> Bool {
  require events.count(event => event is :tick) <= ticks_per_second / 2
  proved require has_wood_ahead(game.drive.afloat, game.driver.spot.cell, direction)
  claim result

  spec start = game.ticks_shown
  for done, event in events {
    invariant game.ticks_shown <= start + events[..done].count(each => each is :tick)

    // The wood is still on the screen, or in a picture from the tick when it was seen.
    invariant (game.ticks_shown == start and game.picture().has_wood_ahead(direction))
      or any seen in game.driver.glimpses { seen.tick == start and seen.has_wood_ahead(direction) }

    match event {
      :tick => game.tick()
      :shove(side) => game.shove(side)
      :pry => game.pry()
      :test_strain => game.test_strain()
      :skip_ahead => game.skip_ahead()
    }
  }

  was_dry = game.driver.can_act()
  game.hop(direction)
  game.driver.can_act() == was_dry
}
