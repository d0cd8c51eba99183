// The morning after one storm, from dawn until noon.
import random { Rng }
import ./clock { Tick, noon }
import ./fires { Fire }
import ./land { Land }
import ./storm { Storm, Strike }
import ./wind { Wind }
import ./wisps { Puff, Wisp }

pub type Morning {
  pub readonly land: Land,
  pub readonly wind: Wind,
  // The strikes that the storm showed.
  pub readonly strikes: List<Strike>,
  pub readonly fires: List<Fire>,
  mist: List<Wisp>,
  pub readonly now: Tick = 0,
}
  // Every fire begins at a strike that was shown.
  claim every fire in @fires {
    any strike in @strikes { strike.spot == fire.root }
  }

// `dampness` is the part of the hollows that give off mist.
pub fn Morning.new(
  edit rng: Rng,
  take land: Land,
  storm: Storm,
  count: Size,
  dampness: F64,
) -> Morning {
  claim result.strikes == storm.log

  wind = Wind.new(edit rng)
  lit = fires.kindle(edit rng, storm.log, count)

  // Mist beside the strikes keeps a mark in the log from giving the answer away.
  mist = wisps.gather_mist(edit rng, land, dampness, storm.log.map(strike => strike.spot))
  Morning { land, wind, strikes: storm.log, fires: lit, mist }
}

pub fn Morning.advance(edit self) {
  if @now < noon { @now += 1 }
}

pub fn Morning.is_over(self) -> Bool { @now == noon }

// All that the lookout can see in the air at one time.
pub data Air { mist: List<Puff>, smoke: List<Puff>, blazes: List<Puff> }

pub fn Morning.air(self, at: Tick) -> Air {
  claim every puff in result.mist { @land.can_see(puff.spot, puff.height) }
  claim every puff in result.smoke { @land.can_see(puff.spot, puff.height) }
  claim every puff in result.blazes { @land.can_see(puff.spot, puff.height) }

  Air {
    mist: wisps.in_sight(@mist, @land, @wind, at),
    smoke: wisps.in_sight(@fires.flat_map(fire => fire.smoke(fire.runs_at)), @land, @wind, at),
    blazes: wisps.in_sight(@fires.map(fire => fire.blaze()), @land, @wind, at),
  }
}
