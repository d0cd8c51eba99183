// The country that the tower looks over: four ridges, one behind another, and what they hide.
//
// A place is given as the lookout would give it, by its bearing and by how far out it lies. Heights
// are in meters, and a slope is meters of rise for each kilometer out from the lookout's eye.
import math { pi, tau }
import random { Rng }

// Bearings are half a degree apart, from 210° through due west to 330°.
pub const bearing_count = 240
pub const depths_per_ridge = 8
pub const depth_count = 32
pub const eye_height = 1500
const hollow_width = 2

// The sun touches the highest peaks at 06:20, and reaches the deepest valleys at 09:20.
const first_sun = 40
const last_sun = 400

pub type Bearing = Int where 0 <= it < bearing_count
pub type Depth = Int where 0 <= it < depth_count
pub type Height = Int where -10_000 <= it <= 10_000

// The ground stays low enough that anything rising from it still has a Height.
type Elevation = Int where -9_000 <= it <= 9_000

// Each ridge takes in the valley in front of it, so it runs from one crest to the next.
pub table Ridge | title: Str       | crest_slope: F64 {
  cedar         | "Cedar Ridge"    | -128.0
  tamarack      | "Tamarack Ridge" | -76.0
  granite       | "Granite Ridge"  | -24.0
  divide        | "Far Divide"     | 28.0
}

pub data Spot { bearing: Bearing, depth: Depth }

pub fn Spot.ridge(self) -> Ridge { Ridge.all[@depth / depths_per_ridge] }

// Meters from the tower.
pub fn distance(depth: Depth) -> Int { 4000 + 200 * depth }

pub fn slope_to(depth: Depth, height: Height) -> F64 {
  F64(height - eye_height) * 1000.0 / F64(distance(depth))
}

// The ground along one bearing, from near to far.
type Profile = [Elevation; depth_count]

pub type Land { profiles: List<Profile> } where profiles.size == bearing_count

pub fn Land.height(self, spot: Spot) -> Height { @profiles[spot.bearing][spot.depth] }

// Returns the first ground that a look along this slope meets, or none if it meets the sky.
pub fn Land.ground_seen(self, bearing: Bearing, slope: F64) -> Spot? {
  for depth in 0..depth_count {
    spot = Spot { bearing, depth }
    if slope_to(depth, @height(spot)) >= slope { return spot }
  }

  none
}

// The height of the straight line from the eye to a point, where it passes over `nearer`, is
// eye + (height - eye) * distance(nearer) / distance(depth). This compares the ground with that.
spec fn blocks(land: Land, spot: Spot, height: Height, nearer: Depth) -> Bool {
  ground = land.profiles[spot.bearing][nearer]
  far = distance(spot.depth)
  ground * far > eye_height * far + (height - eye_height) * distance(nearer)
}

// Whether the lookout has a line of sight to the point at this height over a spot.
pub fn Land.can_see(self, spot: Spot, height: Height) -> Bool {
  claim result == every nearer in 0..=spot.depth { not blocks(self, spot, height, nearer) }

  for depth in 0..=spot.depth {
    ground = @height(Spot { ..spot, depth })
    if (ground - eye_height) * distance(spot.depth) > (height - eye_height) * distance(depth) {
      return false
    }
  }

  true
}

// Nothing that has come into sight goes out of it by rising straight up.
pub proof fn rising_never_hides(land: Land, spot: Spot, low: Height, high: Height) {
  require low <= high
  claim if land.can_see(spot, low) { land.can_see(spot, high) }
}

// Nothing is seen through ground that stands higher than both it and the lookout.
pub proof fn a_high_ridge_hides(land: Land, ridge: Spot, behind: Spot, height: Height) {
  require ridge.bearing == behind.bearing, ridge.depth <= behind.depth
  require land.height(ridge) > height, land.height(ridge) > eye_height
  claim not land.can_see(behind, height)
}

// The tick at which the sun, which rises behind the tower, has crept down to this ground.
pub fn Land.sun_arrives(self, spot: Spot) -> Int {
  claim first_sun <= result <= last_sun

  (first_sun + (1900 - @height(spot)) / 4).clamp(first_sun, last_sun)
}

// The sun comes down from the peaks, so a hollow is never lit before the ground above it.
pub proof fn high_ground_is_lit_first(land: Land, high: Spot, low: Spot) {
  require land.height(high) >= land.height(low)
  claim land.sun_arrives(high) <= land.sun_arrives(low)
}

// A hollow is low on its ridge, and is the lowest ground for some way to either side.
pub fn Land.is_hollow(self, spot: Spot) -> Bool {
  claim if result {
    1 <= spot.depth % depths_per_ridge <= 5 and every bearing: Bearing {
      if (bearing - spot.bearing).abs() <= 2 {
        @profiles[bearing][spot.depth] >= @profiles[spot.bearing][spot.depth]
      }
    }
  }

  if not (1 <= spot.depth % depths_per_ridge <= 5) { return false }
  if not (hollow_width <= spot.bearing < bearing_count - hollow_width) { return false }
  for bearing in spot.bearing - hollow_width..=spot.bearing + hollow_width {
    if @height(Spot { ..spot, bearing }) < @height(spot) { return false }
  }

  true
}

pub fn Land.hollows(self) -> List<Spot> {
  claim every spot in result { @is_hollow(spot) }

  var found = List<Spot>()
  for bearing in 0..bearing_count {
    for depth in 0..depth_count {
      if @is_hollow(Spot { bearing, depth }) { found.push(Spot { bearing, depth }) }
    }
  }

  found
}

// Every crest shows at least this far above the one in front, so that each ridge can be aimed at.
const least_showing = 22.0
const gully_depth = 13.0

// The land is shaped by its slopes, since those are what the lookout sees.
pub fn Land.new(edit rng: Rng) -> Land {
  var profiles = List<Profile>(), crests_in_front = List.filled(bearing_count, -175.0)
  profiles.grow_to(bearing_count, [0; depth_count])
  for number, ridge in Ridge.all {
    peaks = Swell.new(edit rng, 120.0)
    valley = Swell.new(edit rng, 90.0)
    gullies = Swell.new(edit rng, 24.0)
    slant = rng.float() * 3.0 - 1.5

    for bearing in 0..bearing_count {
      across = F64(bearing)
      in_front = crests_in_front[bearing]
      crest = max(ridge.crest_slope + 30.0 * peaks.at(across), in_front + least_showing)
      hidden = if ridge is :cedar { 0.0 } else { 58.0 + 52.0 * valley.at(across) }
      floor = in_front - hidden
      for step in 0..depths_per_ridge {
        climbed = F64(step) / F64(depths_per_ridge - 1)
        cut = gully_depth * (climbed * pi).sin() * (1.0 - gullies.at(across + slant * F64(step)))
        depth = number * depths_per_ridge + step
        profiles[bearing][depth] = height_at(depth, floor + (crest - floor) * climbed - cut / 2.0)
      }

      crests_in_front[bearing] = crest
    }
  }

  Land { profiles }
}

fn height_at(depth: Depth, slope: F64) -> Elevation {
  rise = slope * F64(distance(depth)) / 1000.0
  eye_height + (rise.round().to_int() else panic("a slope is a small number"))
}

// A smooth, uneven wave that stays between -1 and 1.
type Swell { length: F64, phases: List<F64> }

const overtones = [(1.0, 0.52), (2.3, 0.28), (4.9, 0.13), (11.3, 0.07)]

fn Swell.new(edit rng: Rng, length: F64) -> Swell {
  Swell {
    length: length * (0.8 + 0.4 * rng.float()),
    phases: List.filled_by(overtones.size, _ => rng.float() * tau),
  }
}

fn Swell.at(self, x: F64) -> F64 {
  var sum = 0.0
  for index, (pitch, weight) in overtones {
    sum += weight * (tau * pitch * x / @length + @phases[index]).sin()
  }

  sum
}
