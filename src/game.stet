// A season in the tower. This module and those that it imports know nothing about the screen.
import random { Rng }
import ./land { Land }
import ./storm { Storm }

pub type Game { rng: Rng, pub readonly land: Land, pub readonly storm: Storm }

pub fn Game.new(seed: u32) -> Game {
  var rng = random.new(seed)
  land = Land.new(edit rng)
  storm = Storm.new(edit rng, 9)
  Game { rng, land, storm }
}

// Moves time on by one step.
pub fn Game.advance(edit self) { @storm.advance() }
