// A season in the tower. This module and those that it imports know nothing about the screen.
import random { Rng }
import ./land { Land }
import ./morning { Morning }
import ./storm { Storm }

pub type Phase = night(Land, Storm) | morning(Morning)

pub type Game { rng: Rng, pub readonly phase: Phase }

pub fn Game.new(seed: u32) -> Game {
  var rng = random.new(seed)
  land = Land.new(edit rng)
  storm = Storm.new(edit rng, 9)
  Game { rng, phase: :night(land, storm) }
}

// Moves time on by one step.
pub fn Game.advance(edit self) {
  match edit @phase {
    :night(_, storm) => storm.advance()
    :morning(morning) => morning.advance()
  }

  if @phase is :night(land, storm) and storm.is_over() {
    @phase = :morning(Morning.new(edit @rng, land, storm, 3, 0.2))
  }
}
