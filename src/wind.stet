// The morning's one wind, which blows across the view.
import math { tau }
import random { Rng }
import ./clock { Tick, noon }

// Meters in a tick, toward the lookout's right.
pub type Speed = Int where -40 <= it <= 40

pub type Wind { pub readonly speeds: List<Speed> } where speeds.size == noon + 1

// The wind swings slowly from side to side, with gusts on top.
pub fn Wind.new(edit rng: Rng) -> Wind {
  prevailing = F64(rng.between(-12, 12))
  swing_ticks = F64(rng.between(300, 500))
  (swing_phase, gust_phase) = (rng.float() * tau, rng.float() * tau)
  Wind.of(tick => {
    swing = (tau * F64(tick) / swing_ticks + swing_phase).sin()
    gust = (tau * F64(tick) / 47.0 + gust_phase).sin()
    (prevailing + 20.0 * swing + 7.0 * gust).to_int(-40, 40)
      else panic("those add up to 39 at most")
  })
}

pub fn Wind.of(speed_at: fn(Int) -> Speed) -> Wind {
  Wind { speeds: List.filled_by(noon + 1, tick => speed_at(tick)) }
}

// How many meters to the right the wind carries anything between two times.
pub fn Wind.drift(self, from: Tick, to: Tick) -> Int {
  require from <= to

  @speeds[from..to].sum()
}
