// A season in the tower. This module and those that it imports know nothing about the screen.
import random { Rng }
import ./crew { Scout, Target }
import ./land { Land, Ridge, bearing_count }
import ./morning { Morning }
import ./replay { Replay }
import ./storm { Storm }

pub type Phase = night(Land, Storm) | morning(Morning) | replay(Replay)

pub type Game {
  rng: Rng,
  pub readonly phase: Phase,
  pub readonly sight: Target = Target { bearing: 120, ridge: :tamarack },
  // The scout whom the player has just tried to send, and who is still out.
  pub readonly refused: Scout? = none,
}

pub fn Game.new(seed: u32) -> Game {
  var rng = random.new(seed)
  land = Land.new(edit rng)
  storm = Storm.new(edit rng, 9)
  Game { rng, phase: :night(land, storm) }
}

// Moves time on by one step.
pub fn Game.advance(edit self) {
  match edit @phase {
    :night(_, storm) => storm.advance()
    :morning(morning) => morning.advance()
    :replay(replay) => replay.wind_by(1)
  }

  if @phase is :night(land, storm) and storm.is_over() {
    @phase = :morning(Morning.new(edit @rng, land, storm, 3, 0.2))
  }

  if @phase is :morning(morning) and morning.is_over() { @phase = :replay(Replay.new(morning)) }
}

// Moves the sight, which stops at the edges of the view.
pub fn Game.aim(edit self, rightward: Int, outward: Int) {
  @sight = Target {
    bearing: (@sight.bearing + rightward).clamp(0, bearing_count - 1),
    ridge: Ridge.all[(Int(@sight.ridge) + outward).clamp(0, Ridge.all.size - 1)],
  }

  @refused = none
}

// Swings the sight to the next strike's bearing, going round at the end. The log has no ridges.
pub fn Game.aim_at_mark(edit self, is_rightward: Bool) {
  :morning(morning) = @phase else return
  direction = if is_rightward { 1 } else { -1 }
  turns = morning.strikes.map(strike => strike.spot.bearing - @sight.bearing)
  if turns.min_by(turn => (turn * direction - 1).floor_mod(bearing_count)) is some(turn) {
    @aim(turn, 0)
  }
}

pub fn Game.send(edit self, scout: Scout) {
  if edit @phase is :morning(morning) {
    @refused = none
    morning.send(scout, @sight) catch _ { @refused = scout }
  }
}

// Sends the first scout who is ready. If none is, it's the one who is due back first who refuses.
pub fn Game.send_anyone(edit self) {
  :morning(morning) = @phase else return
  soonest = Scout.all.min_by(scout => morning.crew.away_on(scout, morning.now)?.returns() else 0)
  @send(soonest else panic("there are scouts"))
}

pub fn Game.wind_replay(edit self, ticks: Int) {
  if edit @phase is :replay(replay) { replay.wind_by(ticks) }
}

pub fn Game.jump_to_sighting(edit self) {
  if edit @phase is :replay(replay) { replay.jump_to_sighting() }
}
