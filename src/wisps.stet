// Wisps of mist and smoke. A wisp is a string of puffs that leave one root for a while. Where a
// puff is follows from the time alone, so any moment of the morning can be shown again.
import random { Rng }
import ./clock { Tick, noon, ticks_per_minute }
import ./land { Bearing, Depth, Height, Land, Spot, distance }
import ./wind { Wind }

pub type Kind = mist | smoke

// Puffs leave the root from `from`, up to but not including `until`.
pub data Wisp { kind: Kind, root: Spot, from: Tick, until: Tick }

// How many ticks one wisp goes on rising, which is the same for mist as for smoke.
pub fn draw_length(edit rng: Rng) -> Int {
  claim 22 <= result <= 34

  rng.between(22, 34)
}

// A puff that the lookout can see. Its density is a percentage. Only this module can make one, and
// it doesn't say whether it's mist or smoke.
pub type Puff { pub readonly spot: Spot, pub readonly height: Height, pub readonly density: Int }

pub const puff_life = 56

// Mist is gone this many ticks after the sun reaches its hollow.
pub const burn_off = 40

// Several puffs leave a root in each tick.
const strand_count = 3
type Strand = Int where 0 <= it < strand_count

// Bearings in a radian.
const bearings_per_radian = 115

// The bearing to which the wind, and a small eddy, have taken a puff since it left its root.
pub spec fn blown_to(root: Spot, wind: Wind, born: Tick, wander: Int, now: Tick) -> Int {
  meters = wind.speeds[min(born, now)..now].sum() + wander * (now - born)
  root.bearing + meters * 115 / distance(root.depth)
}

// Whether this puff left `root` at `born`, and has gone where this wind took it.
pub spec fn Puff.left(self, root: Spot, born: Tick, wind: Wind, now: Tick) -> Bool {
  born <= now < born + puff_life
    and @spot.depth == root.depth
    and any wander in -4..=4 { @spot.bearing == blown_to(root, wind, born, wander, now) }
}

// Whether this puff is one of that wisp's. Mist has none from 20 minutes after the sun reaches it.
pub spec fn Puff.is_from(self, wisp: Wisp, land: Land, wind: Wind, now: Tick) -> Bool {
  (wisp.kind is :smoke or now < land.sun_arrives(wisp.root) + 20 * ticks_per_minute)
    and any born in wisp.from..wisp.until { @left(wisp.root, born, wind, now) }
}

// Whether a puff left this wisp at `born` and has yet to fade, or to be thinned by the sun.
spec fn Wisp.is_whole(self, born: Tick, land: Land, now: Tick) -> Bool {
  @from <= born < @until
    and born <= now < born + puff_life
    and (@kind is :smoke or now <= land.sun_arrives(@root))
}

// Whether a point lies between the edges of the view, with no ground in the way.
spec fn is_in_view(land: Land, bearing: Int, depth: Depth, height: Int) -> Bool {
  Bearing.of(bearing) is some(across)
    and Height.of(height) is some(up)
    and land.can_see(Spot { bearing: across, depth }, up)
}

// Returns the puff that left the root at `born`, unless it's gone or the lookout can't see it.
fn Wisp.puff(self, land: Land, wind: Wind, born: Tick, strand: Strand, now: Tick) -> Puff? {
  // Where the wind and the warm air have taken it by now.
  spec blown = blown_to(@root, wind, born, eddy(@root, born, strand), now)
  spec risen = land.height(@root) + (now - born) * lift(born)
  claim never panics

  // A puff that's returned is this wisp's, is just there, and is in sight.
  claim if result is some(puff) {
    puff.is_from(self, land, wind, now)
      and born <= now
      and (puff.spot.bearing, puff.spot.depth, puff.height) == (blown, @root.depth, risen)
      and land.can_see(puff.spot, puff.height)
  }

  // Nothing else hides a puff but the land, the edge of the view and the sun's work on mist.
  claim if @is_whole(born, land, now) and is_in_view(land, blown, @root.depth, risen) {
    result is some(puff) and puff.density == 100 - (now - born)
  }

  age = now - born
  if not (@from <= born < @until and 0 <= age < puff_life) { return none }
  density = (100 - age) * @strength(land, now) / burn_off
  if density <= 0 { return none }

  sideways = wind.drift(born, now) + eddy(@root, born, strand) * age
  bearing = try Bearing.of(@root.bearing + sideways * bearings_per_radian / distance(@root.depth))
  spot = Spot { bearing, depth: @root.depth }
  prove bearing == blown
  height = land.height(@root) + age * lift(born)
  if land.can_see(spot, height) { Puff { spot, height, density } } else { none }
}

// A puff of mist and a puff of smoke that leave one place together stay together.
pub proof fn mist_and_smoke_move_alike(
  land: Land,
  wind: Wind,
  mist: Wisp,
  born: Tick,
  strand: Strand,
  now: Tick,
) {
  claim if mist.puff(land, wind, born, strand, now) is some(misty) {
    Wisp { ..mist, kind: :smoke }.puff(land, wind, born, strand, now) is some(smoky)
      and smoky.spot == misty.spot
      and smoky.height == misty.height
  }
}

// Until the sun reaches its root, nothing about a puff tells whether it's mist or smoke.
pub proof fn mist_and_smoke_look_alike(
  land: Land,
  wind: Wind,
  wisp: Wisp,
  born: Tick,
  strand: Strand,
  now: Tick,
) {
  require now <= land.sun_arrives(wisp.root)
  claim Wisp { ..wisp, kind: :mist }.puff(land, wind, born, strand, now)
    == Wisp { ..wisp, kind: :smoke }.puff(land, wind, born, strand, now)
}

// This falls from `burn_off` to 0 as the sun dries up mist. The sun does nothing to smoke.
fn Wisp.strength(self, land: Land, now: Tick) -> Int {
  match @kind {
    :mist => burn_off - (now - land.sun_arrives(@root)).clamp(0, burn_off)
    :smoke => burn_off
  }
}

// Meters that a puff rises in a tick. Warmer air lifts it faster, so that later smoke may clear a
// ridge that hid it at dawn.
fn lift(born: Tick) -> Int {
  claim 6 <= result <= 10

  6 + born / 150
}

// A puff's own small wander, in meters a tick, which spreads a wisp as it rises.
fn eddy(root: Spot, born: Tick, strand: Strand) -> Int {
  claim -4 <= result <= 4

  (root.bearing + born * 4 + strand * 3) % 9 - 4
}

// Whether these puffs include all that the lookout can see of this wisp.
pub spec fn Wisp.is_all_in(self, puffs: [Puff], land: Land, wind: Wind, now: Tick) -> Bool {
  @is_in_before(noon + 1, 0, puffs, land, wind, now)
}

// The same, for the puffs that left before one strand of one tick.
spec fn Wisp.is_in_before(
  self,
  tick: Int,
  next: Int,
  puffs: [Puff],
  land: Land,
  wind: Wind,
  now: Tick,
) -> Bool {
  every born in 0..=noon {
    every strand in 0..strand_count {
      if (born < tick or (born == tick and strand < next))
          and @puff(land, wind, born, strand, now) is some(puff) {
        puffs.has(puff)
      }
    }
  }
}

// Returns the puffs of these wisps that the lookout can see.
pub fn in_sight(wisps: [Wisp], land: Land, wind: Wind, now: Tick) -> List<Puff> {
  claim every puff in result { land.can_see(puff.spot, puff.height) }
  claim every puff in result {
    any wisp in wisps { puff.is_from(wisp, land, wind, now) }
  }

  claim every wisp in wisps { wisp.is_all_in(result, land, wind, now) }

  var puffs = List<Puff>()
  for index, wisp in wisps {
    for born in max(wisp.from, now - puff_life + 1)..min(wisp.until, now + 1) {
      invariant every done in 0..index { wisps[done].is_all_in(puffs, land, wind, now) }
      invariant wisp.is_in_before(born, 0, puffs, land, wind, now)

      for strand in 0..strand_count {
        invariant every done in 0..index { wisps[done].is_all_in(puffs, land, wind, now) }
        invariant wisp.is_in_before(born, strand, puffs, land, wind, now)

        if wisp.puff(land, wind, born, strand, now) is some(puff) { puffs.push(puff) }
      }
    }
  }

  puffs
}
