// The night's storm. It plays one beat at a time, and a strike enters the log as it flashes.
import random { Rng }
import ./land { Bearing, Spot, depth_count, depths_per_ridge }

// A bolt that lingers is likelier to leave a tree smoldering.
pub data Strike { spot: Spot, lingers: Bool }

// The beats for which a bolt stays on the screen.
pub fn Strike.length(self) -> Int {
  if @lingers { 14 } else { 6 }
}

// All that the log tells of these strikes.
pub fn bearings(strikes: [Strike]) -> List<Bearing> { strikes.map(strike => strike.spot.bearing) }

pub data Flash { strike: Strike, age: Int }

// The beats of darkness after one bolt, and before the next.
type Lull = Int where 8 <= it <= 18

// The beats of darkness after the last bolt, before the storm has passed.
const last_lull = 15

// Each strike has a stretch of bearings to itself, so that its mark stands clear of the others.
const stretch_count = 18
const stretch_width = 12

pub type StrikeCount = Int where 0 <= it <= stretch_count

pub type Storm {
  // The strikes that have been shown, in order.
  pub readonly log: List<Strike> = [],
  pub readonly beat: Int = 0,
  coming: List<(Lull, Strike)>,
  bolt: Flash? = none,
  dark_for: Int = 0,
}
  claim every method { @follows(old self) }

// All of the storm's strikes, whether or not they've been shown yet.
pub spec fn Storm.strike_count(self) -> Int { @log.size + @coming.size }

// No strike is dropped, and one is only ever logged by putting its bolt on the screen.
pub spec fn Storm.follows(self, earlier: Storm) -> Bool {
  @strike_count() == earlier.strike_count()
    and (@log == earlier.log
      or (@flash() is some(flash) and flash.age == 0 and @log == earlier.log + [flash.strike]))
}

pub fn Storm.new(edit rng: Rng, count: StrikeCount) -> Storm {
  claim result.log.is_empty() and result.strike_count() == count

  var stretches = List.filled_by(stretch_count, index => index + 1)
  rng.shuffle(edit stretches)
  var coming = List<(Lull, Strike)>()
  for index, stretch in stretches[..count] {
    // A strike never lands right on a crest, where it would be unclear which ridge it had hit.
    depth = rng.below(depth_count / depths_per_ridge) * depths_per_ridge + rng.between(1, 5)
    spot = Spot { bearing: stretch * stretch_width + rng.below(4), depth }
    coming.push((rng.between(8, 18), Strike { spot, lingers: index % 2 == 0 }))
  }

  rng.shuffle(edit coming)
  Storm { coming }
}

// The bolt that's on the screen now.
pub fn Storm.flash(self) -> Flash? { @bolt }

pub fn Storm.is_over(self) -> Bool {
  // Every strike has been shown, and the last bolt has gone.
  claim if result { @log.size == @strike_count() and @flash() is none }

  @coming.is_empty() and @bolt is none and @dark_for >= last_lull
}

pub fn Storm.advance(edit self) {
  // A bolt stays for its whole length, and no other takes its place.
  claim if (old self).flash() is some(flash) and flash.age < flash.strike.length() - 1 {
    @flash() == some(Flash { ..flash, age: flash.age + 1 })
  }

  @beat += 1
  if @bolt is some(flash) {
    age = flash.age + 1
    @bolt = if age < flash.strike.length() { Flash { ..flash, age } } else { none }
    return
  }

  @dark_for += 1
  if @coming.last() is some((lull, strike)) and @dark_for >= lull {
    _ = @coming.pop()
    @log.push(strike)
    @bolt = Flash { strike, age: 0 }
    @dark_for = 0
  }
}
