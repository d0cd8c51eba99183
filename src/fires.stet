// The trees that the lightning left smoldering.
import random { Rng }
import ./clock { Tick, noon }
import ./land { Spot }
import ./storm { Strike }
import ./wisps { Wisp, draw_length }

// From `wakes_at`, a tree smokes for `breath` ticks, rests, and smokes again. At `runs_at` the fire
// gets into the treetops, and is too much for a scout.
pub data Fire { root: Spot, wakes_at: Tick, breath: Span, rest: Span, runs_at: Tick }

type Span = Int where 1 <= it <= 60

// It smokes by 07:15, for as long at a time as mist rises, rests for 15 minutes at most, and runs
// between 09:20 and 11:20.
pub spec fn Fire.is_fair(self) -> Bool {
  @wakes_at <= 150 and 22 <= @breath <= 34 and @rest <= 30 and 400 <= @runs_at <= 640
}

// How many times likelier a bolt that lingered is to start a fire.
const lingering_odds = 3.0

// Lights `count` of these strikes, or all of them if there are fewer.
pub fn kindle(edit rng: Rng, strikes: [Strike], count: Size) -> List<Fire> {
  claim every fire in result {
    any strike in strikes { strike.spot == fire.root }
  }

  claim every fire in result { fire.is_fair() }
  claim result.size == min(count, strikes.size)

  var unlit = copy strikes, fires = List<Fire>()
  while fires.size < count and not unlit.is_empty() {
    odds = unlit.map(strike => if strike.lingers { lingering_odds } else { 1.0 })
    chosen = rng.weighted(odds) else panic("every strike has a chance")
    fires.push(Fire {
      root: unlit.remove(chosen).spot,
      wakes_at: rng.between(0, 150),
      breath: draw_length(edit rng),
      rest: rng.between(18, 30),
      runs_at: rng.between(400, 640),
    })
  }

  fires
}

// The wisps that the tree gives off until `end`, when it's put out or runs.
pub fn Fire.smoke(self, end: Tick) -> List<Wisp> {
  claim every wisp in result {
    wisp.kind is :smoke and wisp.root == @root and @wakes_at <= wisp.from and wisp.until <= end
  }

  // It keeps coming back: the tree is never quiet for longer than its rest.
  claim every at in @wakes_at..end {
    any wisp in result {
      wisp.from < wisp.until and wisp.from <= at < wisp.until + @rest
    }
  }

  var smoke = List<Wisp>(), from: Int = @wakes_at
  while from < end {
    invariant every at in @wakes_at..min(from, end) {
      any wisp in smoke {
        wisp.from < wisp.until and wisp.from <= at < wisp.until + @rest
      }
    }

    smoke.push(Wisp { kind: :smoke, root: @root, from, until: min(from + @breath, end) })
    from += @breath + @rest
  }

  smoke
}

// The unbroken column of a fire that has run.
pub fn Fire.blaze(self) -> Wisp {
  Wisp { kind: :smoke, root: @root, from: @runs_at, until: noon }
}
