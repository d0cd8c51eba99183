import ./samples { land_from }

test "a rising look meets each ridge in turn, and then the sky" (seed: u32, bearing: Bearing) {
  land = land_from(seed)
  var met = List<Ridge?>()
  for slope in -180..=110 { met.push(land.ground_seen(bearing, F64(slope))?.ridge()) }
  met.dedup()
  expect met == [some(Ridge.cedar), :tamarack, :granite, :divide, none]
}

// Flat ground at 1,000 m, with one wall across it, 5 km out.
fn walled(wall: Elevation) -> Land {
  var profile: Profile = [1000; depth_count]
  profile[5] = wall
  Land { profiles: List.filled(bearing_count, profile) }
}

test "a wall hides what's behind it, up to the line over its top" {
  land = walled(1250)
  ten_km_out = Spot { bearing: 7, depth: 30 }
  expect land.can_see(ten_km_out, 1000) and not walled(1251).can_see(ten_km_out, 1000)

  six_km_out = Spot { bearing: 7, depth: 10 }
  expect land.can_see(six_km_out, 1200) and not land.can_see(six_km_out, 1199)
  expect land.can_see(Spot { bearing: 7, depth: 4 }, 1000)
}

test "nothing is seen under the ground" {
  expect not walled(1000).can_see(Spot { bearing: 0, depth: 0 }, 999)
}

test "a point is in sight just when the ground that's painted there lies beyond it" (
  seed: u32,
  spot: Spot,
) {
  land = land_from(seed)
  for above in 1..600 by 7 {
    height = land.height(spot) + above

    // The nudge settles an exact graze, which counts as seen.
    painted = land.ground_seen(spot.bearing, slope_to(spot.depth, height) + 1e-9)
    is_covered = painted is some(ground) and ground.depth <= spot.depth
    expect land.can_see(spot, height) == not is_covered
  }
}

test "every ridge has hollows" (seed: u32) {
  hollows = land_from(seed).hollows()
  for ridge in Ridge.all { expect hollows.count(spot => spot.ridge() == ridge) >= 20 }
}
